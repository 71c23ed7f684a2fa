// Measures the parts of a shared source that regions map, which may overlap.
import ./geometry { Span }
import ./tally

// An offset has 64 bits, and neither a region nor a page is nearly that large.
pub const offset_limit: i128 = 1 << 65

// Whole pages of a shared source, by their offsets in it.
pub data Extent { start: i128, end: i128, page_bytes: Span } where 0 <= start < end <= offset_limit

// The pages that hold `size` bytes from `offset`.
pub fn Extent.new(offset: u64, size: Span, page_bytes: Span) -> Extent {
  claim is_rounded_out(result, offset, offset + size, page_bytes)

  first = i128(offset)
  last = first + size - 1
  Extent {
    start: first / page_bytes * page_bytes,
    end: (last / page_bytes + 1) * page_bytes,
    page_bytes,
  }
}

pub fn bytes_covered(extents: [Extent]) -> Int {
  // Each byte counts once, however many extents have it.
  claim result == count_covered(extents)

  in_order = extents.sorted_by(extent => extent.start)
  var total = 0, reached: i128 = 0
  for at, extent in in_order {
    invariant total == count_covered(in_order[..at])

    // From where the next extent starts, what's covered has no gaps, and ends at `reached`.
    invariant reached >= 0 and (at > 0 or reached == 0)
    invariant every offset in 0..offset_limit {
      if at > 0 and offset >= in_order[at - 1].start {
        is_covered(in_order[..at], offset) == (offset < reached)
      }
    }

    proof add_extent(in_order[..at], extent, reached)
    if extent.end <= reached { continue }
    total += Int(extent.end - max(extent.start, reached))
    reached = extent.end
  }

  total
}

// Tells whether some extents cover each of many offsets, which have to come in order.
pub type Sweep {
  in_order: List<Extent>,
  pub readonly offset: i128 = 0,  // the last one that was asked about
  next: Size = 0,                 // the extents before this one start at or before that offset
  reached: i128 = 0,              // where the last of them to end does
}
  claim every later in 0..@in_order.size {
    every earlier in 0..later { @in_order[earlier].start <= @in_order[later].start }
  }
  claim @next <= @in_order.size and @offset >= 0
  claim every at in 0..@next {
    @in_order[at].start <= @offset and @in_order[at].end <= @reached
  }
  claim @reached == 0 or any at in 0..@next { @in_order[at].end == @reached }

pub fn Sweep.new(extents: [Extent]) -> Sweep {
  claim result.is_over(extents) and result.offset == 0

  Sweep { in_order: extents.sorted_by(extent => extent.start) }
}

pub fn Sweep.covers(edit self, offset: i128) -> Bool {
  require offset >= @offset
  claim result == is_covered(@in_order, offset)
  claim @in_order == old @in_order and @offset == offset

  @offset = offset
  while @in_order.get(@next) is some(extent) and extent.start <= offset {
    @reached = max(@reached, extent.end)
    @next += 1
  }

  offset < @reached
}

pub spec fn Sweep.is_over(self, extents: [Extent]) -> Bool {
  every offset: Int { is_covered(@in_order, offset) == is_covered(extents, offset) }
}

// Whether it's the fewest whole pages that hold the bytes from `start` up to `end`.
pub spec fn is_rounded_out(extent: Extent, start: Int, end: Int, page_bytes: Span) -> Bool {
  extent.page_bytes == page_bytes
    and extent.start % page_bytes == 0
    and extent.end % page_bytes == 0
    and 0 <= start - extent.start < page_bytes
    and 0 <= extent.end - end < page_bytes
}

pub spec fn is_covered(extents: [Extent], offset: Int) -> Bool {
  any extent in extents { extent.start <= offset < extent.end }
}

pub spec fn count_covered(extents: [Extent]) -> Int {
  range_list(0, offset_limit).count(offset => is_covered(extents, offset))
}

proof fn add_extent(done: [Extent], extent: Extent, reached: Int) {
  require every offset in 0..offset_limit {
    if offset >= extent.start { is_covered(done, offset) == (offset < reached) }
  }

  spec all = done + [extent]
  spec from = max(extent.start, reached)
  spec to = max(extent.end, reached)
  claim count_covered(all) == count_covered(done) + to - from

  tally.count_changes(offset_limit, n => is_covered(done, n), n => is_covered(all, n), from, to, -1)
}
