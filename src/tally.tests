fn run(region: Size, start: Address, end: Address, page_bytes: Span = 1) -> Run {
  Run { region, start, end, page_bytes }
}

test "no pages need no tables" {
  expect count_tables([], 2, 8) == Tally { required: [0, 0], own: [0, 0], neighbors: 0 }
}

test "a run that ends at a table's edge doesn't need the next" {
  expect count_tables([run(0, 8, 16)], 1, 8).own == [1]
  expect count_tables([run(0, 7, 17)], 1, 8).own == [3]
}

test "a table that serves several regions is counted once" {
  expect count_tables([run(0, 0, 9), run(1, 10, 11), run(2, 15, 17)], 3, 8)
    == Tally { required: [2, 1, 2], own: [1, 0, 1], neighbors: 1 }
}

test "a huge page needs no table at the level that it replaces" {
  runs = [run(0, 0, 16, page_bytes: 8)]
  expect count_tables(runs, 1, 8).required == [0]
  expect count_tables(runs, 1, 64).required == [1]
}

type Few = Int where 0 <= it <= 9
data Step { gap: Few, extra_size: Few, starts_region: Bool, is_huge: Bool }

// The model visits every address, and notes which regions use each table.
test "agrees with a walk of every address" (steps: List<Step>, extra_span: Few) {
  span = extra_span + 2
  var runs = List<Run>(), users = Map<Int, Set<Int>>(), region = 0, end = 0
  for step in steps {
    if step.starts_region { region += 1 }
    start = end + step.gap
    end = start + 1 + step.extra_size
    runs.push(run(region, start, end, if step.is_huge { span } else { 1 }))
    if step.is_huge { continue }
    for address in start..end { _ = users.get_or_insert(address / span, Set()).add(region) }
  }

  expect count_tables(runs, region + 1, span) == Tally {
    required: List.filled_by(region + 1, r => users.count((_, set) => set.has(r))),
    own: List.filled_by(region + 1, r => users.count((_, set) => set.has(r) and set.size == 1)),
    neighbors: users.count((_, set) => set.size > 1),
  }
}
