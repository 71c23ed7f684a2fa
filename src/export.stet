// Writes a report as JSON, for other programs. Every size is in bytes, and no row is left out.
import json { Json }
import ./cost { Balance }
import ./fit { Fit }
import ./proc_text { MachineMemory }
import ./projection { Forecast }
import ./report { ProcessRow, RegionRow, Report, SourceRow }

data Document is Json {
  page_bytes: Int,
  entry_bytes: Int,
  entries: List<Int>,
  machine_table_bytes: Int,
  totals: Totals,
  sources: List<Source>,
  processes: List<Process>,
  unread: List<Unread>,
  passed_over: Int,
  projections: List<Forecast>,
  unsized_regions: Int,
  fit: Fit?,
}

data Totals { counted_bytes: Int, neighbors_bytes: Int, unexplained_bytes: Int, kernel_bytes: Int }

data Source {
  name: Text,
  kind: Text,
  inode: Text,
  touched_by: Int,
  mapped_bytes: Int,
  own_bytes: Int,
}

data Unread { pid: Int, reason: Text }

data Process {
  pid: Int,
  name: Text,
  pss_bytes: Int,
  has_changed: Bool,
  totals: Totals,
  regions: List<Region>?,
}

data Region {
  start: Text,  // in hexadecimal, since many readers would round so large a number
  name: Text,
  kind: Text,
  mapped_bytes: Int,
  resident_bytes: Int,
  required_tables: List<Int>,
  own_bytes: Int,
}

pub fn render(
  report: Report,
  forecasts: [Forecast],
  machine: MachineMemory,
  fit: Fit? = none,
) -> Text {
  document = Document {
    page_bytes: report.geometry.page_bytes,
    entry_bytes: report.geometry.entry_bytes,
    entries: report.geometry.entries,
    machine_table_bytes: machine.table_bytes,
    totals: totals(report.balance, report.neighbors_bytes),
    sources: report.sources_by_cost().map(row => source(row)),
    processes: report.processes.map(row => process(row, report.keeps_regions)),
    unread: report.unread.map(unread => Unread { pid: unread.id, reason: unread.reason.message() }),
    passed_over: report.passed_over,
    projections: forecasts,
    unsized_regions: report.unsized_regions,
    fit,
  }

  json.pretty(json.encode(document)) + "\n"
}

fn totals(balance: Balance, neighbors_bytes: Int) -> Totals {
  Totals {
    counted_bytes: balance.counted_bytes,
    neighbors_bytes,
    unexplained_bytes: balance.unexplained_bytes,
    kernel_bytes: balance.kernel_bytes,
  }
}

fn source(row: SourceRow) -> Source {
  Source {
    name: row.source.name,
    kind: row.source.kind.label,
    inode: row.source.inode,
    touched_by: row.touched_by,
    mapped_bytes: row.mapped_bytes,
    own_bytes: row.own_bytes,
  }
}

fn process(row: ProcessRow, has_regions: Bool) -> Process {
  Process {
    pid: row.id,
    name: row.name,
    pss_bytes: row.proportional_bytes,
    has_changed: row.has_changed,
    totals: totals(row.balance, row.neighbors_bytes),
    regions: if has_regions { row.regions.map(each => region(each)) } else { none },
  }
}

fn region(row: RegionRow) -> Region {
  Region {
    start: row.region.start.hex(1),
    name: row.region.source.name,
    kind: row.region.source.kind.label,
    mapped_bytes: row.region.size(),
    resident_bytes: row.region.resident_bytes,
    required_tables: row.cost.required,
    own_bytes: row.cost.own_bytes,
  }
}
