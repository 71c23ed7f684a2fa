// Made-up machines and regions, for the tests of several modules.
import ./geometry { Address, Geometry, Paging, Span }
import ./memory { Memory, Pages, Region }
import ./proc_text { MachineMemory }
import ./processes { Snapshot }
import ./report { Report }
import ./sources { Kind, Source }

pub const page = 4096
pub const mib = 1 << 20
pub const gib = 1 << 30
pub const paging = Paging { page_bytes: page, address_bits: 47 }

pub fn x86() -> Geometry {
  Geometry(paging) catch _ { panic("x86-64's geometry was refused") }
}

pub fn region(kind: Kind, start: Address, size: Span, page_bytes: Span = page) -> Region {
  Region { start, end: start + size, source: Source { kind, name: kind.name }, page_bytes }
}

pub fn pages(start: Address, size: Span = page, is_huge: Bool = false) -> Pages {
  Pages { start, end: start + size, is_huge }
}

// Gives each of `present` to the region that it's in.
pub fn memory_of(regions: [Region], present: [Pages]) -> Memory {
  var memory = Memory(page, 2 * mib)
  for next in regions {
    memory.add_region(next)
    for some_pages in present {
      if next.start <= some_pages.start < next.end { memory.add_pages(some_pages) }
    }
  }

  memory
}

// A process with one page in each of two neighboring regions, and one more in a far-off cache.
pub fn small_snapshot(id: Int, kernel_bytes: Size, has_changed: Bool = false) -> Snapshot {
  cache = Region {
    ..region(:shared, 1024 * gib, 4 * mib),
    source: Source { kind: :shared, name: "/dev/shm/cache", inode: "5" },
    resident_bytes: page,
    proportional_bytes: 1024,
  }

  regions = [region(:file, 0, mib), region(:anonymous, mib, mib), cache]
  memory = memory_of(regions, [pages(0), pages(mib), pages(1024 * gib)])
  Snapshot { id, name: "db", memory, kernel_bytes, has_changed }
}

pub fn report_of(snapshots: [Snapshot], keeps_regions: Bool = false) -> Report {
  var report = Report(x86(), keeps_regions, passed_over: 0, question: none)
  for snapshot in snapshots { report.add(snapshot) }
  report
}

pub const machine = MachineMemory { total_bytes: 8 * gib, available_bytes: gib, table_bytes: mib }
