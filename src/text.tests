import ./samples { machine, report_of, small_snapshot, x86 }
import ./spacing { words }

// The rows of the table of processes, for processes 1, 2 and so on, costliest first.
fn process_rows(has_changed: [Bool], top: Size) -> List<Text> {
  report = report_of(
    List.filled_by(
      has_changed.size,
      at => small_snapshot(at + 1, (40 - 4 * at) * 1024, has_changed[at]),
    )
  )
  parts = render(report, report.projection.forecasts(1), machine, top)
  parts.split_text("\n\n").list()[2].lines()[1..].map(line => words(line))
}

test "only a process that changed is marked" {
  expect process_rows([false, true], 2)
    == ["40 24 16 1 KiB 1 db", "36 24 12 1 KiB 2 db (changed while it was read)"]
}

test "the row that adds up the rest says how many of them changed" {
  expect process_rows([true, false, false, false], 1)[1] == "96 72 24 3 KiB 3 more"
  expect process_rows([false, false, true, false], 1)[1]
    == "96 72 24 3 KiB 3 more (1 changed while they were read)"
  expect process_rows([true, true, false, true], 1)[1]
    == "96 72 24 3 KiB 3 more (2 changed while they were read)"
  expect process_rows([false, true], 1)[1] == "36 24 12 1 KiB 1 more (changed while it was read)"
}

test "no --top hides that a process changed" {
  has_changed = [each(false, true), each(false, true), each(false, true)]
  rows = process_rows(has_changed, each(0..=4))
  expect rows.any(row => row.contains("changed")) == has_changed.has(true)
}

test "a plan can have two sizes of page, and negative growth" {
  plan = fit.Plan {
    page_limit: 1 << 30,
    huge_pages: [
      HugePages { page_bytes: 1 << 30, count: 4 },
      HugePages { page_bytes: 2 << 20, count: 32 },
    ],
    growth_bytes: -(3 << 19),
    worker_pid: 4000,
    worker_table_bytes: 4096,
    worker_memory_bytes: 0,
    more_workers: 1000,
    short_bytes: 0,
  }

  lines = planned(
    Fit { room_bytes: 0, is_incomplete: false, like_pids: none, plans: [plan] },
    x86(),
  ).lines()
  expect words(lines[3]) == "up to 1 GiB 4 x 1 GiB + 32 x 2 MiB -1.5 MiB 4 KiB 0 B 4000 1,000"
}
