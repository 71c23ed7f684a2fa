// How much memory has to be reserved, for regions to move to larger pages.
import ./geometry { Span }
import ./memory { Region, Source }

// Whole pages of a shared source, by their offsets in it.
data Extent { start: i128, end: i128 }

pub type Reserve {
  private_bytes: Int = 0,

  // Unlike their tables, shared pages are needed once, however many regions map them.
  shared: Map<Source, Set<Extent>> = Map(),
}

pub fn Reserve.new() -> Reserve { Reserve {} }

// `sizes` has the size of page that each region moves to, if it does.
pub fn Reserve.add(edit self, regions: [Region], sizes: [Span?]) {
  for at, region in regions {
    size = sizes[at] else continue
    if region.source.kind == :shared {
      @shared.get_or_insert(region.source, Set()).add(extent_of(region, size))
    } else {
      @private_bytes += region.size().round_up(size)
    }
  }
}

pub fn Reserve.bytes(self) -> Int {
  var total = @private_bytes
  for _, extents in @shared { total += bytes_covered(extents) }
  total
}

fn extent_of(region: Region, page_bytes: Span) -> Extent {
  first = i128(region.offset)
  last = first + region.size() - 1
  Extent { start: first / page_bytes * page_bytes, end: (last / page_bytes + 1) * page_bytes }
}

fn bytes_covered(extents: Set<Extent>) -> Int {
  var total = 0, reached: i128 = 0
  for extent in extents.keys().sorted_by(extent => extent.start) {
    if extent.end <= reached { continue }
    total += Int(extent.end - max(extent.start, reached))
    reached = extent.end
  }

  total
}
