// Counts the tables of one level. Table number n maps the addresses from n * span up to
// (n + 1) * span, so a run of pages needs a range of table numbers. Runs come in address order, so
// the only table that a run can have in common with earlier ones is its first.
import ./geometry { Address, Span, max_address }

// Pages of one region that need tables. It may have gaps, but none that covers a whole table.
pub data Run { region: Size, start: Address, end: Address, page_bytes: Span } where start < end

pub data Tally {
  required: List<Int>,  // for each region, the tables that it needs
  own: List<Int>,       // for each region, the tables that no other region needs
  neighbors: Int,       // the tables that two or more regions need
}

pub fn is_in_order(runs: [Run]) -> Bool {
  every i in 1..runs.size {
    runs[i - 1].end <= runs[i].start and runs[i - 1].region <= runs[i].region
  }
}

pub fn count_tables(runs: [Run], region_count: Size, span: Span) -> Tally {
  require is_in_order(runs), runs.all(run => run.region < region_count)
  claim result.required.size == region_count and result.own.size == region_count
  claim every region in 0..region_count {
    result.required[region] == tables_required(runs, span, region)
      and result.own[region] == tables_owned(runs, span, region)
  }

  // Every table that's needed is counted once, and no other is.
  claim result.own.sum() + result.neighbors == tables_needed(runs, span)

  var required = List.filled(region_count, 0), own = List.filled(region_count, 0), neighbors = 0

  // The highest table so far, the last region that needed it, and whether another did too.
  var latest = -1, latest_region = 0, latest_serves_neighbors = false
  for at, run in runs {
    invariant every region in 0..region_count {
      required[region] == tables_required(runs[..at], span, region)
        and own[region] == tables_owned(runs[..at], span, region)
    }

    invariant own.sum() + neighbors == tables_needed(runs[..at], span)

    // No table above `latest` is needed yet, so it's the only one that this run can meet again.
    invariant is_latest(runs[..at], span, latest, latest_region, latest_serves_neighbors)
    invariant latest == -1
      or (at > 0
        and latest <= (runs[at - 1].end - 1) / span
        and 0 <= latest_region <= runs[at - 1].region)

    prove runs[..at + 1] == runs[..at] + [run]
    proof add_run(runs[..at], run, span, latest, latest_region, latest_serves_neighbors)

    // A page that's as large as a table's whole span is mapped from the level above.
    if run.page_bytes >= span { continue }

    first = run.start / span
    last = (run.end - 1) / span
    if first == latest and run.region != latest_region {
      required[run.region] += 1
      if not latest_serves_neighbors {
        own[latest_region] -= 1
        neighbors += 1
        latest_serves_neighbors = true
      }
    }

    added = last - max(first - 1, latest)
    required[run.region] += added
    own[run.region] += added
    if added > 0 { latest_serves_neighbors = false }
    latest = last
    latest_region = run.region
  }

  Tally { required, own, neighbors }
}

// What the counts mean.

pub spec fn needs(run: Run, span: Span, number: Int) -> Bool {
  run.page_bytes < span and run.start / span <= number <= (run.end - 1) / span
}

spec fn maps(span: Span, number: Int, address: Int) -> Bool {
  number * span <= address < (number + 1) * span
}

// A run of small enough pages needs just the tables that map one of its addresses.
pub proof fn needs_the_tables_of_its_addresses(run: Run, span: Span, number: Int) {
  require run.page_bytes < span
  claim needs(run, span, number)
    == any address in run.start..run.end { maps(span, number, address) }

  spec witness = max(run.start, number * span)
  prove if needs(run, span, number) {
    run.start <= witness < run.end and maps(span, number, witness)
  }
}

pub spec fn is_needed(runs: [Run], span: Span, number: Int) -> Bool {
  any run in runs { needs(run, span, number) }
}

pub spec fn region_needs(runs: [Run], span: Span, region: Int, number: Int) -> Bool {
  any run in runs { run.region == region and needs(run, span, number) }
}

spec fn another_needs(runs: [Run], span: Span, region: Int, number: Int) -> Bool {
  any run in runs { run.region != region and needs(run, span, number) }
}

spec fn owns(runs: [Run], span: Span, region: Int, number: Int) -> Bool {
  region_needs(runs, span, region, number) and not another_needs(runs, span, region, number)
}

pub spec fn tables_needed(runs: [Run], span: Span) -> Int {
  range_list(0, max_address).count(number => is_needed(runs, span, number))
}

pub spec fn tables_required(runs: [Run], span: Span, region: Int) -> Int {
  range_list(0, max_address).count(number => region_needs(runs, span, region, number))
}

pub spec fn tables_owned(runs: [Run], span: Span, region: Int) -> Int {
  range_list(0, max_address).count(number => owns(runs, span, region, number))
}

// The counts depend only on which regions need which tables.
pub proof fn same_needs_give_same_counts(a: [Run], b: [Run], span: Span) {
  require every region: Int {
    every number: Int {
      region_needs(a, span, region, number) == region_needs(b, span, region, number)
    }
  }

  claim tables_needed(a, span) == tables_needed(b, span)
  claim every region: Int {
    tables_required(a, span, region) == tables_required(b, span, region)
      and tables_owned(a, span, region) == tables_owned(b, span, region)
  }

  prove every number: Int {
    every run in a {
      if needs(run, span, number) { region_needs(b, span, run.region, number) }
    }
  }

  prove every number: Int {
    every run in b {
      if needs(run, span, number) { region_needs(a, span, run.region, number) }
    }
  }

  prove every number: Int { is_needed(a, span, number) == is_needed(b, span, number) }
  prove every region: Int {
    every number: Int {
      another_needs(a, span, region, number) == another_needs(b, span, region, number)
    }
  }
}

// Why the loop gets them right.

spec fn is_latest(
  runs: [Run],
  span: Span,
  latest: Int,
  region: Int,
  serves_neighbors: Bool,
) -> Bool {
  latest >= -1
    and (every run in runs {
      run.page_bytes >= span or ((run.end - 1) / span <= latest and run.region <= region)
    })
    and (latest == -1 or region_needs(runs, span, region, latest))
    and serves_neighbors == another_needs(runs, span, region, latest)
}

// How one more run changes each count.
proof fn add_run(
  done: [Run],
  run: Run,
  span: Span,
  latest: Int,
  latest_region: Int,
  serves_neighbors: Bool,
) {
  require is_latest(done, span, latest, latest_region, serves_neighbors)
  require latest <= run.start / span, latest == -1 or latest_region <= run.region

  spec all = done + [run]
  spec first = run.start / span
  spec last = (run.end - 1) / span
  spec counts = run.page_bytes < span
  spec joins = counts and first == latest and run.region != latest_region
  spec added = if counts { last - max(first - 1, latest) } else { 0 }
  claim tables_needed(all, span) == tables_needed(done, span) + added
  claim every region: Int {
    tables_required(all, span, region)
      == tables_required(done, span, region)
        + if region == run.region { added + Int(joins) } else { 0 }
  } by {
    required_step(done, run, span, latest, latest_region, serves_neighbors, region)
  }

  claim every region: Int {
    tables_owned(all, span, region)
      == tables_owned(done, span, region)
        + (if region == run.region { added } else { 0 })
        - Int(joins and not serves_neighbors and region == latest_region)
  } by {
    owned_step(done, run, span, latest, latest_region, serves_neighbors, region)
  }

  claim if counts {
    is_latest(all, span, last, run.region, added == 0 and (serves_neighbors or joins))
  } else {
    is_latest(all, span, latest, latest_region, serves_neighbors)
  }

  count_changes(
    max_address,
    n => is_needed(done, span, n),
    n => is_needed(all, span, n),
    last + 1 - added,
    last + 1,
    -1,
  )
}

proof fn required_step(
  done: [Run],
  run: Run,
  span: Span,
  latest: Int,
  latest_region: Int,
  serves_neighbors: Bool,
  region: Int,
) {
  require is_latest(done, span, latest, latest_region, serves_neighbors)
  require latest <= run.start / span, latest == -1 or latest_region <= run.region

  spec all = done + [run]
  spec first = run.start / span
  spec last = (run.end - 1) / span
  spec added = if run.page_bytes < span and region == run.region {
    last + 1 - first - Int(first == latest and region == latest_region)
  } else {
    0
  }

  claim tables_required(all, span, region) == tables_required(done, span, region) + added

  count_changes(
    max_address,
    n => region_needs(done, span, region, n),
    n => region_needs(all, span, region, n),
    last + 1 - added,
    last + 1,
    -1,
  )
}

proof fn owned_step(
  done: [Run],
  run: Run,
  span: Span,
  latest: Int,
  latest_region: Int,
  serves_neighbors: Bool,
  region: Int,
) {
  require is_latest(done, span, latest, latest_region, serves_neighbors)
  require latest <= run.start / span, latest == -1 or latest_region <= run.region

  spec all = done + [run]
  spec first = run.start / span
  spec last = (run.end - 1) / span
  spec added = if run.page_bytes < span and region == run.region {
    last - max(first - 1, latest)
  } else {
    0
  }

  spec loses = run.page_bytes < span
    and first == latest
    and region == latest_region
    and region != run.region
    and not serves_neighbors
  claim tables_owned(all, span, region) == tables_owned(done, span, region) + added - Int(loses)

  count_changes(
    max_address,
    n => owns(done, span, region, n),
    n => owns(all, span, region, n),
    last + 1 - added,
    last + 1,
    if loses { latest } else { -1 },
  )
}

// A count of numbers goes up by a range that starts to pass the test, and down by one that stops.
pub proof fn count_changes(
  limit: Int,
  before: fn(Int) -> Bool,
  after: fn(Int) -> Bool,
  from: Int,
  to: Int,
  lost: Int,
) {
  require 0 <= limit, 0 <= from <= to
  require every n in 0..limit {
    Int(after(n)) == Int(before(n)) + Int(from <= n < to) - Int(n == lost)
  }

  claim range_list(0, limit).count(after)
    == range_list(0, limit).count(before)
      + min(to, limit)
      - min(from, limit)
      - Int(0 <= lost < limit)
  decreases limit

  if limit > 0 { count_changes(limit - 1, before, after, from, to, lost) }
}
