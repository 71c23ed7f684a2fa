// Counts the tables of one level. Table number n maps the addresses from n * span up to
// (n + 1) * span, so a run of pages needs a range of table numbers. Runs come in address order, so
// the only table that a run can have in common with earlier ones is its first.
import ./geometry { Address, Span }

// Pages of one region that need tables. It may have gaps, but none that covers a whole table.
pub data Run { region: Size, start: Address, end: Address, page_bytes: Span } where start < end

pub data Tally {
  required: List<Int>,  // for each region, the tables that it needs
  own: List<Int>,       // for each region, the tables that no other region needs
  shared: Int,          // the tables that two or more regions need
}

pub fn is_in_order(runs: [Run]) -> Bool {
  every i in 1..runs.size {
    runs[i - 1].end <= runs[i].start and runs[i - 1].region <= runs[i].region
  }
}

pub fn count_tables(runs: [Run], region_count: Size, span: Span) -> Tally {
  require is_in_order(runs), runs.all(run => run.region < region_count)

  var required = List.filled(region_count, 0), own = List.filled(region_count, 0), shared = 0

  // The highest table so far, the last region that needed it, and whether another did too.
  var latest = -1, latest_region = 0, is_latest_shared = false
  for run in runs {
    // A page that's as large as a table's whole span is mapped from the level above.
    if run.page_bytes >= span { continue }

    first = run.start / span
    last = (run.end - 1) / span
    if first == latest and run.region != latest_region {
      required[run.region] += 1
      if not is_latest_shared {
        own[latest_region] -= 1
        shared += 1
        is_latest_shared = true
      }
    }

    added = last - max(first - 1, latest)
    required[run.region] += added
    own[run.region] += added
    if added > 0 { is_latest_shared = false }
    latest = last
    latest_region = run.region
  }

  Tally { required, own, shared }
}
