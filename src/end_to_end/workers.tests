// The made-up processes that the command is run on.
import /src/fake_linux { FakeProcess, idle }
import /src/memory { FileSize, Pages, Region }
import /src/samples { gib, mib, pages, region }
import /src/sources { Source }

const anonymous_cache = Source { kind: :shared, name: "/dev/zero (deleted)", inode: "6" }

// A program and its heap, which share a table, and a cache of 4 GiB that's `touched` from its
// start.
pub fn worker(id: Int, touched: Size, table_kib: Int) -> FakeProcess {
  cache = Source { kind: :shared, name: "/dev/shm/cache", inode: "5" }
  var present: List<Pages> = [pages(0), pages(mib, 3 * mib)]
  if touched > 0 { present.push(pages(512 * gib, touched)) }
  FakeProcess {
    id,
    regions: [
      region(:file, 0, mib),
      Region {
        ..region(:anonymous, mib, 3 * mib),
        resident_bytes: 3 * mib,
        proportional_bytes: 3 * mib,
      },
      Region { ..region(:shared, 512 * gib, 4 * gib), source: cache, resident_bytes: touched },
    ],
    present,
    table_kib,
  }
}

// The second worker has two tables that nothing explains.
pub fn database() -> List<FakeProcess> {
  [
    worker(10, 0, 16),
    FakeProcess { ..worker(11, gib, 2072), parent_id: 10 },
    FakeProcess { ..worker(12, 2 * gib, 4132), parent_id: 10 },
  ]
}

// A process that maps 1 TiB of a file, and has touched none of it.
pub fn with_a_file(id: Int, file_size: FileSize) -> FakeProcess {
  source = Source { kind: :shared, name: "/data/table", inode: "5" }
  var process = idle(id)
  process.regions.push(Region { ..region(:shared, 1 << 44, 1024 * gib), source, file_size })
  process
}

// A process that maps each (offset, size) of a cache, and has touched none of it.
pub fn with_windows(id: Int, windows: [(Int, Int)]) -> FakeProcess {
  source = Source { kind: :shared, name: "/memfd:cache", inode: "5" }
  var process = idle(id)
  for at, (offset, size) in windows {
    mapped = region(:shared, (at + 1) * 512 * gib, size)
    process.regions.push(Region { ..mapped, source, offset: u64(offset), file_size: :unknown })
  }

  process
}

// Process 10 has written a quarter of 4 GiB that's shared, and 11 none. Each has 8 MiB of its own.
pub fn two_workers(source: Source = anonymous_cache) -> List<FakeProcess> {
  file_size: FileSize = if source == anonymous_cache { :endless } else { :bytes(4 * gib) }
  shared = Region { ..region(:shared, 1 << 44, 4 * gib), source, file_size }
  own = written(region(:anonymous, 1 << 45, 8 * mib), 8 * mib)
  [
    FakeProcess {
      id: 10,
      regions: [written(shared, gib), own],
      present: [pages(shared.start, gib), pages(own.start, 8 * mib)],
      table_kib: 520 * 4,
    },
    FakeProcess {
      id: 11,
      regions: [shared, own],
      present: [pages(own.start, 8 * mib)],
      table_kib: 6 * 4,
    },
  ]
}

// They map the same 4 GiB, of which process 10 has written a quarter. Each is the next one's
// parent, and 12 is a large helper.
pub fn workers_and_a_helper() -> List<FakeProcess> {
  shared = Region { ..region(:shared, 1 << 44, 4 * gib), source: anonymous_cache }
  var running: List<FakeProcess> = [two_workers()[0]]
  for (id, bytes, tables) in [(11, 6 * mib, 5), (12, 900 * mib, 452)] {
    own = written(region(:anonymous, 1 << 45, bytes), bytes)
    running.push(FakeProcess {
      id,
      parent_id: id - 1,
      regions: [shared, own],
      present: [pages(own.start, bytes)],
      table_kib: tables * 4,
    })
  }

  running
}

fn written(region: Region, bytes: Size) -> Region {
  Region { ..region, resident_bytes: bytes, proportional_bytes: bytes, private_dirty_bytes: bytes }
}
