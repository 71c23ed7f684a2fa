// How much memory has to be reserved, for regions to move to larger pages.
import ./extents { Extent, bytes_covered }
import ./geometry { Span }
import ./memory { Region }
import ./sources { FileId }

pub type Reserve {
  private_bytes: Int = 0,

  // Unlike their tables, shared pages are needed once, however many regions map them.
  shared: Map<FileId, Set<Extent>> = Map(),
}

pub fn Reserve.new() -> Reserve { Reserve {} }

// `sizes` has the size of page that each region moves to, if it does.
pub fn Reserve.add(edit self, regions: [Region], sizes: [Span?]) {
  for at, region in regions {
    size = sizes[at] else continue
    if region.source.kind == :shared {
      edit mapped = @shared.get_or_insert(region.source.file_id(), Set())
      mapped.add(Extent(region.offset, region.size(), size))
    } else {
      @private_bytes += region.size().round_up(size)
    }
  }
}

pub fn Reserve.bytes(self) -> Int {
  var total = @private_bytes
  for _, mapped in @shared { total += bytes_covered(mapped.keys()) }
  total
}
