// Measures the parts of a shared source that regions map, which may overlap.
import ./geometry { Span }

// Whole pages of a shared source, by their offsets in it.
pub data Extent { start: i128, end: i128, page_bytes: Span }

// The pages that hold `size` bytes from `offset`.
pub fn Extent.new(offset: u64, size: Span, page_bytes: Span) -> Extent {
  first = i128(offset)
  last = first + size - 1
  Extent {
    start: first / page_bytes * page_bytes,
    end: (last / page_bytes + 1) * page_bytes,
    page_bytes,
  }
}

pub fn bytes_covered(extents: [Extent]) -> Int {
  var total = 0, reached: i128 = 0
  for extent in extents.sorted_by(extent => extent.start) {
    if extent.end <= reached { continue }
    total += Int(extent.end - max(extent.start, reached))
    reached = extent.end
  }

  total
}
