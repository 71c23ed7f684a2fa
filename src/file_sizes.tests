import ./fake_linux { FakeKernel }
import ./samples { gib, region }

with Kernel = FakeKernel.new()

const link = "/proc/7/map_files/1000-40001000"
const file = FileFacts { is_regular: true, size: 100, major: 0x103, minor: 2, inode: 5 }

fn mapping(name: Str, device: Str = "00:01") -> Region {
  Region {
    ..region(:shared, 0x1000, gib),
    source: Source { kind: :shared, name, device, inode: "5" },
  }
}

test "a file has its size, wherever it is, and whether or not it still has a name" {
  Kernel.add_file(link, file)
  mapped = each(
    mapping("/data/table", "fe:00"),
    mapping("/data/table (deleted)", "00:2a"),
    mapping("/dev/shm/cache"),
    mapping("/memfd:cache (deleted)"),
    mapping("[anon_shmem:cache]"),
    mapping("/SYSV0052e2c1 (deleted)", "fe:00"),
  )
  expect size_of(7, mapped) == :bytes(100)
}

test "memory that isn't a file has no end, and isn't asked about" {
  name = each(
    "/dev/zero (deleted)",
    "/anon_hugepage (deleted)",
    "/SYSV0052e2c1 (deleted)",
    "anon_inode:[io_uring]",
    "socket:[5]",
  )
  expect size_of(7, mapping(name)) == :endless
  expect Kernel.stat never called
}

test "a region that won't be filled isn't asked about" {
  expect size_of(7, Region { ..mapping("/data/table"), is_accessible: false }) == :endless
  expect size_of(7, region(each(:file, :anonymous), 0, gib)) == :endless
  expect Kernel.stat never called
}

test "a device has no end, though its size is 0" {
  Kernel.add_file(link, FileFacts { ..file, is_regular: false, size: 0 })
  expect size_of(7, mapping("/dev/fb0")) == :endless
}

test "a file that's been mapped in its place since doesn't give a region its size" {
  Kernel.add_file(link, FileFacts { ..file, inode: 6, is_regular: each(false, true) })
  expect size_of(7, mapping("/data/table")) == :unknown
}

test "without that link, a file is found by its name, from either root" {
  Kernel.add_file("/data/table", FileFacts { ..file, inode: 6, size: 1 })
  Kernel.add_file(each("/data/table", "/proc/7/root/data/table"), file)
  expect size_of(7, mapping("/data/table", "103:02")) == :bytes(100)
}

test "another file that has its name doesn't give a region its size" {
  other = each(
    FileFacts { ..file, inode: 6 },
    FileFacts { ..file, major: 3 },
    FileFacts { ..file, minor: 3 },
  )
  Kernel.add_file(each("/data/table", "/proc/7/root/data/table"), other)
  expect size_of(7, mapping("/data/table", "103:02")) == :unknown
}
