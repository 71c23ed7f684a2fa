// Writes a report for a person to read. Figures that should add up are exact, and in KiB.
import printf
import unicode
import ./caches { HugePages }
import ./fit { Fit }
import ./geometry { Geometry, Span }
import ./proc_text { MachineMemory }
import ./projection { Forecast }
import ./report { ProcessRow, Report }

const neighbors_label = "Serving neighboring regions"
const unexplained_label = "Unexplained"
const kernel_label = "The kernel's figure (VmPTE)"

// Each table lists its `top` costliest rows, and adds up the rest in one more.
pub fn render(
  report: Report,
  forecasts: [Forecast],
  machine: MachineMemory,
  top: Size,
  fit: Fit? = none,
) -> Text {
  var parts: List<Text> = [
    overview(report, machine),
    by_region(report, top),
    by_process(report, top),
    projected(report, forecasts),
  ]
  if report.keeps_regions {
    for process in report.processes { parts.push(regions_of(process, report.geometry)) }
  }

  if fit is some(found) { parts.push(planned(found, report.geometry)) }
  parts.join("\n")
}

fn overview(report: Report, machine: MachineMemory) -> Text {
  geometry = report.geometry
  sizes = report.processes.sum(process => process.proportional_bytes)
  unread = if report.unread.is_empty() {
    ""
  } else {
    ", and {report.unread.size} that couldn't be read"
  }

  passed_over = if report.passed_over == 0 {
    ""
  } else {
    ", and {report.passed_over.with_commas()} passed over"
  }

  entries = geometry.entries.map(count => "{count}").join(",")
  unicode.format_table(
    [
      ["Measured", "{processes(report.processes.size)}{unread}{passed_over}"],
      ["Their sizes", "{rounded(sizes)} (PSS, which leaves out page tables)"],
      ["Their page tables", rounded(report.balance.kernel_bytes)],
      [
        "All page tables",
        "{rounded(machine.table_bytes)} of the machine's {rounded(machine.total_bytes)}, with {rounded(machine.available_bytes)} available",
      ],
      [
        "Geometry",
        "{rounded(geometry.page_bytes)} pages, and tables of {entries} entries of {geometry.entry_bytes} bytes",
      ],
    ],
    [],
  )
}

fn by_region(report: Report, top: Size) -> Text {
  sources = report.sources_by_cost().filter(row => row.own_bytes > 0)
  var rows: List<List<Text>> = [["COST KiB", "TABLES", "TOUCHED BY", "MAPPED", "KIND", "REGION"]]
  for row in sources.first_items(top) {
    rows.push([
      kib(row.own_bytes),
      row.own_tables.with_commas(),
      "{row.touched_by} of {report.processes.size}",
      rounded(row.mapped_bytes),
      row.source.kind.label,
      row.source.name,
    ])
  }

  if sources.size > top {
    rest = sources[top..]
    rows.push(
      total_row(rest.sum(row => row.own_bytes), rest.sum(row => row.own_tables), "{rest.size} more")
    )
  }

  rows.push(total_row(report.neighbors_bytes, report.neighbors_tables, neighbors_label))
  rows.push(total_row(report.balance.unexplained_bytes, none, unexplained_label))
  rows.push(total_row(report.balance.kernel_bytes, none, kernel_label))
  unicode.format_table(rows, [:right, :right, :right, :right])
}

fn total_row(bytes: Int, tables: Int?, label: Str) -> List<Text> {
  [kib(bytes), tables?.with_commas() else "", "", "", "", label]
}

fn by_process(report: Report, top: Size) -> Text {
  all = report.processes.sorted_by(process => -process.balance.kernel_bytes)
  var rows: List<List<Text>> = [["KERNEL KiB", "COUNTED", "UNEXPLAINED", "PSS", "PID", "PROCESS"]]
  for at, process in all.first_items(top) {
    rows.push(process_row(all[at..at + 1], "{process.id}", process.name))
  }

  if all.size > top {
    rows.push(process_row(all[top..], "", "{all.size - top} more"))
  }

  unicode.format_table(rows, [:right, :right, :right, :right, :right])
}

fn process_row(group: [ProcessRow], id: Str, name: Str) -> List<Text> {
  changed = group.count(process => process.has_changed)
  mark = if changed == 0 {
    ""
  } else if group.size == 1 {
    " (changed while it was read)"
  } else {
    " ({changed} changed while they were read)"
  }

  [
    kib(group.sum(process => process.balance.kernel_bytes)),
    kib(group.sum(process => process.balance.counted_bytes)),
    kib(group.sum(process => process.balance.unexplained_bytes)),
    rounded(group.sum(process => process.proportional_bytes)),
    id,
    "{name}{mark}",
  ]
}

const projection_notes = """
    A new worker is taken to be like the costliest process. What's unexplained isn't projected.
    Larger pages are reserved ones (hugetlb), for shared memory and mostly resident private memory.
    PAGES TO RESERVE is for the measured processes only, and leaves out new workers.

    """

fn projected(report: Report, forecasts: [Forecast]) -> Text {
  more = "WITH {forecasts[0].more_workers.with_commas()} MORE"
  var rows: List<List<Text>> = [
    ["PAGES", "SHARED MEMORY", "THESE", "NEW WORKER", more, "PAGES TO RESERVE"],
  ]
  for forecast in forecasts {
    rows.push([
      limit_label(forecast.page_limit, report.geometry),
      if forecast.is_all_touched { "all touched" } else { "as touched" },
      rounded(forecast.total_bytes),
      rounded(forecast.worker_bytes),
      rounded(forecast.with_more_bytes),
      rounded(forecast.reserve_bytes),
    ])
  }

  table_text = unicode.format_table(rows, [:left, :left, :right, :right, :right, :right])
  "What the tables would cost\n{table_text}{unsized_warning(report.unsized_regions)}{projection_notes}"
}

fn limit_label(page_limit: Span, geometry: Geometry) -> Text {
  if page_limit == geometry.page_bytes { "as now" } else { "up to {rounded(page_limit)}" }
}

fn unsized_warning(count: Int) -> Text {
  if count == 0 { return "" }
  regions = count.with_noun("region was", "regions were")
  "{regions} filled whole, as a file's size couldn't be learned, so \"all touched\" may be too high.\n"
}

const incomplete_warning = "Fewer may fit, since some processes were unread or passed over.\n"

fn plan_notes(like_pids: List<Int>?) -> Text {
  worker = match like_pids {
    none => "like process PID"
    some([id]) => "like process {id}"
    some(ids) => "the average of processes {ids.map(id => "{id}").join(", ")}"
  }

  """
      Every plan assumes "all touched", and moves only caches to larger pages.
      GROWTH is what the measured processes still need. A new worker is taken to be {worker}.

      """
}

fn planned(fit: Fit, geometry: Geometry) -> Text {
  var headings: List<Text> = ["PAGES", "HUGE PAGES", "GROWTH", "WORKER'S TABLES", "OWN MEMORY"]
  if fit.like_pids is none { headings.push("PID") }
  var rows: List<List<Text>> = [headings + ["MORE WORKERS"]]
  for plan in fit.plans {
    shortage = if plan.short_bytes > 0 { ", short by {rounded(plan.short_bytes)}" } else { "" }
    var cells: List<Text> = [
      limit_label(plan.page_limit, geometry),
      listed(plan.huge_pages),
      rounded(plan.growth_bytes),
      rounded(plan.worker_table_bytes),
      rounded(plan.worker_memory_bytes),
    ]
    if plan.worker_pid is some(id) { cells.push("{id}") }
    rows.push(cells + ["{plan.more_workers.with_commas()}{shortage}"])
  }

  table_text = unicode.format_table(rows, [:left, :left, :right, :right, :right, :right, :right])
  warning = if fit.is_incomplete { incomplete_warning } else { "" }
  notes = plan_notes(fit.like_pids)
  "How many more workers fit\nRoom: {rounded(fit.room_bytes)}\n{table_text}{warning}{notes}"
}

fn listed(huge_pages: [HugePages]) -> Text {
  if huge_pages.is_empty() { return "none" }
  huge_pages.map(pages => "{pages.count.with_commas()} x {rounded(pages.page_bytes)}").join(" + ")
}

// The levels' columns have all the tables that a region needs, so neighbors' may overlap. COST has
// only those that it needs alone.
fn regions_of(process: ProcessRow, geometry: Geometry) -> Text {
  levels = geometry.levels.map(level => level.name)
  var rows: List<List<Text>> = [
    ["COST KiB"] + levels + ["RESIDENT", "MAPPED", "ADDRESS", "KIND", "REGION"],
  ]
  for row in process.regions {
    region = row.region
    var cells: List<Text> = [kib(row.cost.own_bytes)]
    for count in row.cost.required { cells.push(count.with_commas()) }
    cells.extend([rounded(region.resident_bytes), rounded(region.size()), region.start.hex(1)])
    rows.push(cells + [region.source.kind.label, region.source.name])
  }

  for (bytes, label) in [
    (process.neighbors_bytes, neighbors_label),
    (process.balance.unexplained_bytes, unexplained_label),
    (process.balance.kernel_bytes, kernel_label),
  ] {
    var cells: List<Text> = List.filled(levels.size + 5, "")
    cells[0] = kib(bytes)
    cells.push(label)
    rows.push(cells)
  }

  table_text = unicode.format_table(rows, List.filled(levels.size + 4, unicode.Align.right))
  "Process {process.id} ({printf.replace_control_chars(process.name)})\n{table_text}"
}

fn processes(count: Int) -> Text { count.with_noun("process", "processes") }

// A table can be smaller than 1 KiB, and ten decimal places are enough for any fraction of one.
fn kib(bytes: Int) -> Text {
  if bytes < 0 { return "-{kib(-bytes)}" }
  whole = (bytes / 1024).with_commas()
  if bytes % 1024 == 0 { return whole }
  "{whole}.{(bytes % 1024 * 9_765_625).zero_pad(10)}".without_trailing_zeros()
}

fn rounded(bytes: Int) -> Text { printf.format_size(bytes, :binary).replace(".0 ", " ") }

expect [0, 2 << 20, -4096, 256, -1025].map(bytes => kib(bytes))
  == ["0", "2,048", "-4", "0.25", "-1.0009765625"]
