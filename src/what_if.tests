import ./cost
import ./memory { Pages }
import ./samples { gib, memory_of, mib, page, pages, region, x86 }
import ./sources { Kind, Source }

fn named(kind: Kind, name: Str, size: Span, resident_bytes: Size = 0) -> Region {
  Region { ..region(kind, 0, size), source: Source { kind, name }, resident_bytes }
}

fn moved(only: Region, limit: Span = gib) -> Span? { larger_pages([only], x86(), limit)[0] }

test "shared memory moves to the largest page that fits in it" {
  name = each(
    "/dev/zero (deleted)",
    "/dev/shm/cache",
    "/SYSV0052e2c1 (deleted)",
    "/memfd:cache",
    "[anon_shmem:cache]",
  )
  expect moved(named(:shared, name, gib)) == gib
  expect moved(named(:shared, name, gib), limit: 2 * mib) == 2 * mib
  expect moved(named(:shared, name, gib - page)) == 2 * mib
  expect moved(named(:shared, name, 2 * mib - page)) is none
}

test "private memory moves only if it's at least half resident" {
  expect moved(named(:anonymous, "[anonymous]", 8 * mib, 4 * mib)) == 2 * mib
  expect moved(named(:anonymous, "[anonymous]", 8 * mib, 4 * mib - page)) is none
}

test "files, the heap and the stack don't move" {
  expect moved(named(each(:shared, :file), "/data/table.db", gib, gib)) is none
  expect moved(named(:anonymous, each("[heap]", "[stack]"), gib, gib)) is none
}

test "a file on a disk doesn't move because its name starts like shared memory's" {
  (name, device) = each(
    ("/SYSVOL/table.db", "fe:00"),
    ("/memfd:old/table.db", "fe:00"),
    ("/SYSVOL/table.db (deleted)", "00:2a"),
    ("/SYSV00000001", "00:2a"),
    ("/dev/zeroes", "00:2a"),
  )
  on_disk = Source { kind: :shared, name, device, inode: "7" }
  expect moved(Region { ..region(:shared, 0, gib), source: on_disk }) is none
}

test "a region that can't be accessed doesn't move" {
  usable = each(
    named(:shared, "/dev/shm/cache", gib),
    named(:anonymous, "[anonymous]", gib, gib),
    region(:shared, 0, gib, page_bytes: 2 * mib),
  )
  expect moved(usable) == gib
  expect moved(Region { ..usable, is_accessible: false }) is none
}

test "reserved huge pages only move to larger ones" {
  cache = region(:shared, 0, gib, page_bytes: 2 * mib)
  expect moved(cache) == gib
  expect moved(cache, limit: 2 * mib) is none
}

data Sample { kind: Kind, is_accessible: Bool, extra_mib: u8, is_touched: [Bool; 3] }

fn layout(samples: [Sample], fills_shared: Bool) -> Memory {
  var regions = List<Region>(), present = List<Pages>(), start = 0
  for sample in samples {
    size = (3 + Int(sample.extra_mib)) * mib
    cache = named(sample.kind, "/dev/shm/cache", size, size)
    regions.push(Region { ..cache, start, end: start + size, is_accessible: sample.is_accessible })
    if fills_shared and sample.kind == :shared and sample.is_accessible {
      present.push(pages(start, size))
    } else {
      for at, offset in [0, size / 2, size - page] {
        if sample.is_touched[at] { present.push(pages(start + offset)) }
      }
    }

    start += size
  }

  memory_of(regions, present)
}

test "projected touching costs what real touching would" (samples: List<Sample>) {
  expect cost.cost_of(with_shared_memory_touched(layout(samples, false)), samples.size, x86())
    == cost.cost_of(layout(samples, true).runs, samples.size, x86())
}

test "a file is filled as if each of its pages were read" (
  offset_pages: u16,
  region_pages: u16,
  file_pages: u16,
  extra_bytes: u8,
) {
  file_bytes = page * Int(file_pages) + extra_bytes
  mapped = Region {
    ..region(:shared, gib - mib, page * (1 + Int(region_pages))),
    offset: page * u64(offset_pages),
    file_size: :bytes(u64(file_bytes)),
  }

  var read = List<Pages>()
  for address in mapped.start..mapped.end by page {
    if page * Int(offset_pages) + address - mapped.start < file_bytes { read.push(pages(address)) }
  }

  expect with_shared_memory_touched(memory_of([mapped], [])) == memory_of([mapped], read).runs
}

test "pages that are present count, even past the end of their file" {
  mapped = Region { ..region(:shared, 0, gib), file_size: :bytes(1) }
  expect with_shared_memory_touched(memory_of([mapped], [pages(8 * mib)]))
    == memory_of([mapped], [pages(0), pages(8 * mib)]).runs
}

test "a file of reserved huge pages is filled to the end of its last one" {
  mapped = Region { ..region(:shared, 0, gib, page_bytes: 2 * mib), file_size: :bytes(2 * mib + 1) }
  expect with_shared_memory_touched(memory_of([mapped], [])).map(run => run.end) == [4 * mib]
}

test "larger pages never cost more tables" (samples: List<Sample>) {
  now = layout(samples, false)
  runs = with_pages(now.runs, larger_pages(now.regions, x86(), each(2 * mib, gib)))
  expect cost.cost_of(runs, samples.size, x86()).bytes()
    <= cost.cost_of(now.runs, samples.size, x86()).bytes()
}
