import ./samples { gib, memory_of, mib, page, pages, region, x86 }
import ./sources { Source }

const file = Source { kind: :shared, name: "/dev/shm/cache", device: "00:1a", inode: "5" }

fn mapping(size: Span, offset: Int = 0, source: Source = file) -> Region {
  Region { ..region(:shared, 0, size), source, offset: u64(offset) }
}

fn caches_of(regions: [Region], limit: Span = gib) -> Caches {
  var caches = Caches()
  caches.add(regions, what_if.larger_pages_for_caches(regions, x86(), limit), x86())
  caches
}

// Each region is in a process of its own, which has all of it in memory.
fn in_memory(regions: [Region]) -> InMemory {
  var found = InMemory()
  for only in regions {
    var memory = memory_of([only], [])
    memory.add_file_pages(pages(only.start, only.size()))
    found.add(memory)
  }

  found
}

fn counts(caches: Caches) -> List<(Int, Int)> {
  caches.huge_pages(x86()).map(pages => (pages.count, Int(pages.page_bytes)))
}

test "each byte counts once, at the largest page that any region gives it" {
  regions: List<Region> = [
    mapping(4 * gib),
    mapping(128 * mib, 4 * gib - 64 * mib),
    mapping(mib, 5 * gib),
  ]
  caches = caches_of(each(regions, regions.reversed(), regions + regions))
  expect counts(caches) == [(4, gib), (32, 2 * mib)]
  expect caches.bytes_to_come(InMemory(), page) == 4 * gib + 65 * mib
}

test "a cache is rounded out by its offsets" {
  (limit, expected, bytes) = each<(Span, List<(Int, Int)>, Int)>(
    (page, [], gib),
    (2 * mib, [(513, 2 * mib)], gib + 2 * mib),
    (gib, [(2, gib)], 2 * gib),
  )
  caches = caches_of([mapping(gib, page)], limit)
  expect counts(caches) == expected and caches.bytes_to_come(InMemory(), page) == bytes
}

test "a cache ends with its file" {
  small = Region { ..mapping(64 * mib), file_size: :bytes(3 * mib - 1) }
  expect caches_of([small], page).bytes_to_come(InMemory(), page) == 3 * mib
  expect counts(caches_of([small])) == [(2, 2 * mib)]

  past_the_end = caches_of([Region { ..small, offset: 3 * mib }])
  expect counts(past_the_end) == [] and past_the_end.bytes_to_come(InMemory(), page) == 0
}

test "an offset can use all 64 bits" {
  caches = caches_of([Region { ..mapping(2 * mib), offset: u64.max_value() - page + 1 }])
  expect counts(caches) == [(2, 2 * mib)]
}

test "what one cache has to spare doesn't pay for another" {
  other = Source { ..file, inode: "6" }
  caches = caches_of([mapping(2 * mib), mapping(2 * mib, source: other)])
  found = in_memory([mapping(3 * mib), mapping(2 * mib), mapping(mib, source: other)])
  expect caches.bytes_to_come(found, page) == mib
}

test "a page in memory counts only in a plan whose full size has it" {
  (limit, bytes) = each<(Span, Int)>((page, 3 * mib), (2 * mib, 4 * mib - page))
  found = in_memory([mapping(page, 3 * mib, Source { ..file, kind: :file })])
  expect caches_of([mapping(3 * mib)], limit).bytes_to_come(found, page) == bytes
}

test "a cache with two names is one cache" {
  other = Source { ..file, name: each("/dev/shm/link", "/dev/shm/cache (deleted)") }
  expect caches_of([mapping(gib), mapping(gib, source: other)]).bytes_to_come(InMemory(), page)
    == gib
}

test "caches that only have the same inode are told apart" {
  other =
    each(Source { ..file, device: "00:2b" }, Source { ..file, name: "/SYSV00000000 (deleted)" })
  expect caches_of([mapping(gib), mapping(gib, source: other)]).bytes_to_come(InMemory(), page)
    == 2 * gib
}

test "no other memory is a cache, or moves" {
  other = each(
    mapping(gib, source: Source { ..file, name: "/data/table", device: "fe:00" }),
    mapping(gib, source: Source { ..file, name: "/dev/fb0" }),
    mapping(gib, source: Source { ..file, kind: :file }),
    Region { ..mapping(gib), is_accessible: false },
    Region { ..mapping(gib), page_bytes: 2 * mib },
    Region { ..region(:anonymous, 0, gib), resident_bytes: gib },
  )
  expect what_if.larger_pages_for_caches([other], x86(), gib) == [none]
  caches = caches_of([mapping(2 * mib), other])
  expect counts(caches) == [(1, 2 * mib)] and caches.bytes_to_come(InMemory(), page) == 2 * mib
}
