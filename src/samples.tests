// Made-up machines and regions, for the tests of several modules.
import ./geometry { Address, Geometry, Paging, Span }
import ./memory { Kind, Memory, Pages, Region, Source }

pub const page = 4096
pub const mib = 1 << 20
pub const gib = 1 << 30
pub const paging = Paging { page_bytes: page, address_bits: 47 }

pub fn x86() -> Geometry {
  Geometry(paging) catch _ { panic("x86-64's geometry was refused") }
}

pub fn region(kind: Kind, start: Address, size: Span, page_bytes: Span = page) -> Region {
  Region { start, end: start + size, source: Source { kind, name: kind.name }, page_bytes }
}

pub fn pages(start: Address, size: Span = page, is_huge: Bool = false) -> Pages {
  Pages { start, end: start + size, is_huge }
}

// Gives each of `present` to the region that it's in.
pub fn memory_of(regions: [Region], present: [Pages]) -> Memory {
  var memory = Memory(2 * mib)
  for next in regions {
    memory.add_region(next)
    for some_pages in present {
      if next.start <= some_pages.start < next.end { memory.add_pages(some_pages) }
    }
  }

  memory
}
