// Why pages can be joined across gaps. A block is what one table of the lowest level maps, and runs
// that touch the same blocks need the same tables at every level. Nothing here runs.
import ./geometry { Span }
import ./tally { Run }

pub spec fn touches(run: Run, block_bytes: Span, block: Int) -> Bool {
  run.start / block_bytes <= block <= (run.end - 1) / block_bytes
}

// Whether a region has pages of this size in this block.
pub spec fn has_pages(
  runs: [Run],
  block_bytes: Span,
  region: Int,
  page_bytes: Int,
  block: Int,
) -> Bool {
  any run in runs {
    run.region == region and run.page_bytes == page_bytes and touches(run, block_bytes, block)
  }
}

// Whether `others` has pages like each run's in every block that the run touches.
pub spec fn are_within(runs: [Run], others: [Run], block_bytes: Span) -> Bool {
  every run in runs {
    every block: Int {
      if touches(run, block_bytes, block) {
        has_pages(others, block_bytes, run.region, run.page_bytes, block)
      }
    }
  }
}

pub spec fn are_same(a: [Run], b: [Run], block_bytes: Span) -> Bool {
  are_within(a, b, block_bytes) and are_within(b, a, block_bytes)
}

pub proof fn same_blocks_need_same_tables(a: [Run], b: [Run], block_bytes: Span, span: Span) {
  require are_same(a, b, block_bytes), span % block_bytes == 0
  claim tally.tables_needed(a, span) == tally.tables_needed(b, span)
  claim every region: Int {
    tally.tables_required(a, span, region) == tally.tables_required(b, span, region)
      and tally.tables_owned(a, span, region) == tally.tables_owned(b, span, region)
  }

  prove every region: Int {
    every number: Int {
      tally.region_needs(a, span, region, number) == tally.region_needs(b, span, region, number)
    }
  } by {
    needs_carry_over(a, b, block_bytes, span, region, number)
    needs_carry_over(b, a, block_bytes, span, region, number)
  }

  tally.same_needs_give_same_counts(a, b, span)
}

proof fn needs_carry_over(
  runs: [Run],
  others: [Run],
  block_bytes: Span,
  span: Span,
  region: Int,
  number: Int,
) {
  require are_within(runs, others, block_bytes), span % block_bytes == 0
  claim if tally.region_needs(runs, span, region, number) {
    tally.region_needs(others, span, region, number)
  }

  if runs.first_where(each => each.region == region and tally.needs(each, span, number))
      is some(run) {
    spec address = max(run.start, number * span)
    spec block = address / block_bytes
    prove touches(run, block_bytes, block)
    prove every other in others {
      if touches(other, block_bytes, block) {
        other.start / span <= number <= (other.end - 1) / span
      }
    } by {
      keeps_order(other.start, address, block_bytes, span)
      keeps_order(address, other.end - 1, block_bytes, span)
    }
  }
}

// An address whose block is no later than another's has a table that's no later.
proof fn keeps_order(a: Int, b: Int, block_bytes: Span, span: Span) {
  require a >= 0, b >= 0, span % block_bytes == 0, a / block_bytes <= b / block_bytes
  claim a / span <= b / span
}
