import ./samples { machine, report_of, small_snapshot }

// The rows of the table of processes, for processes 1, 2 and so on, costliest first.
fn process_rows(has_changed: [Bool], top: Size) -> List<Text> {
  report = report_of(
    List.filled_by(
      has_changed.size,
      at => small_snapshot(at + 1, (40 - 4 * at) * 1024, has_changed[at]),
    )
  )
  parts = render(report, report.projection.forecasts(1), machine, top)
  parts.split_text("\n\n").list()[2].lines()[1..].map(line => line.words().list().join(" "))
}

test "only a process that changed is marked" {
  expect process_rows([false, true], 2)
    == ["40 24 16 1 KiB 1 db", "36 24 12 1 KiB 2 db (changed while it was read)"]
}

test "the row that adds up the rest says how many of them changed" {
  expect process_rows([true, false, false, false], 1)[1] == "96 72 24 3 KiB 3 more"
  expect process_rows([false, false, true, false], 1)[1]
    == "96 72 24 3 KiB 3 more (1 changed while they were read)"
  expect process_rows([true, true, false, true], 1)[1]
    == "96 72 24 3 KiB 3 more (2 changed while they were read)"
  expect process_rows([false, true], 1)[1] == "36 24 12 1 KiB 1 more (changed while it was read)"
}

test "no --top hides that a process changed" {
  has_changed = [each(false, true), each(false, true), each(false, true)]
  rows = process_rows(has_changed, each(0..=4))
  expect rows.any(row => row.contains("changed")) == has_changed.has(true)
}
