import cli
import io
import system
import unix { Process }
import ./export
import ./fit { Question, Room }
import ./geometry { Geometry }
import ./kernel { Kernel }
import ./proc_text { MachineMemory, ProcessId }
import ./processes
import ./report { NoNamedWorker, Report, Unread }
import ./selection
import ./text

// Why the command can't go on.
data Stop { exit_code: u8, message: Text }

data Choice { ids: Set<Int>, passed_over: Size = 0 }

// Works out which regions of memory cost these processes their page tables.
data Options {
  ids: List<ProcessId>,
  name: List<Text>,  // also measure every process that has this name
  children: Bool,  // also measure their children, and theirs
  more_workers: Size = 100,  // how many new workers to project
  fit: Bool,  // also say how many more workers fit in the available memory
  room: Text?,  // the same, but in this much memory, as in 512M or 4G
  like: List<ProcessId>,  // as --fit, but for workers like the one with this PID
  regions: Bool,  // also list each process's regions, with their tables at each level
  json: Bool,  // print JSON, with every row, in bytes
  top: Size = 10,  // how many rows to list in each table
  entries: Text?,  // the entries in a table of each level, lowest first, as in 512,512,512,512
  entry_size: Int = 8,  // the bytes in an entry
} where not ids.is_empty() or not name.is_empty() or not like.is_empty(), "give a PID or a --name"

Options is cli.Cli {
  ids as "PID",
  name as "--name NAME",
  room as "--room SIZE",
  like as "--like PID",
  entries as "--entries N,N..."
}

fn geometry_of(options: Options) -> Geometry {
  Geometry(Kernel.paging(), options.entry_size, entries_of(options)) catch problem {
    fail Stop { exit_code: 2, message: problem.message }
  }
}

fn entries_of(options: Options) -> List<Int>? {
  listed = try options.entries
  var entries = List<Int>()
  for count in listed.split(',') {
    entries.push(count.parse_digits(10) else fail geometry.Problem.entries)
  }

  entries
}

fn room_of(options: Options) -> Room? {
  size = try options.room
  parse_room(size) else fail Stop {
    exit_code: 2,
    message: "--room has to be a whole number, perhaps followed by K, M, G or T, and less than 2^63 bytes",
  }
}

// std's parse_size would also take 1.5G, 4g and 2 GiB.
fn parse_room(size: Str) -> Room? {
  for at, unit in ["K", "M", "G", "T"] {
    digits = size.strip_suffix(unit) else continue
    return Room.of(try digits.parse_digits(10)?.checked_mul(1024.pow(at + 1)))
  }

  Room.of(try size.parse_digits(10))
}

// --room and --like each imply --fit. `named` are the processes that --like names.
fn question_of(options: Options, room: Room, named: [Int]) -> Question? {
  if not named.is_empty() { return Question { room, like: :average_of(Set.of(named)) } }
  if options.fit or options.room is not none { Question { room, like: :costliest } } else { none }
}

fn read_machine() -> MachineMemory {
  proc_text.parse_meminfo(io.read("/proc/meminfo")) catch e {
    fail match e {
      io.Error(error) => Stop { exit_code: 1, message: "{error}" }
      proc_text.Malformed(_) => Stop { exit_code: 1, message: "/proc/meminfo can't be understood" }
    }
  }
}

// `given` are the processes whose ids are on the command line.
fn choose(options: Options, given: [Int]) -> Choice {
  // A search that was denied a process always says so, even if it goes on to fail.
  claim after processes.running() returned listing {
    count = listing.denied.count(id => not given.has(id))
    count == 0 or warn_of_passing_over(count) called
  }

  claim if succeeds {
    every processes.running() returned listing {
      result.passed_over == listing.denied.count(id => not given.has(id))
    }
  }

  if options.name.is_empty() and not options.children { return Choice { ids: Set.of(given) } }
  listing = processes.running() catch reason { fail unlisted(reason) }
  passed_over = listing.denied.count(id => not given.has(id))
  if passed_over > 0 { warn_of_passing_over(passed_over) }
  if listing.failure is some(reason) { fail unlisted(reason) }

  own_id = Process.pid()
  others = listing.found.filter(process => process.process_id != own_id)
  for name in options.name {
    if not others.any(process => selection.is_named(process, name)) {
      fail Stop { exit_code: 1, message: "no process is named {name}" }
    }
  }

  Choice { ids: selection.select(others, given, options.name, options.children), passed_over }
}

fn unlisted(reason: processes.Unreadable) -> Stop {
  Stop { exit_code: 1, message: "can't list the processes: {reason.message()}" }
}

fn warn_of_passing_over(count: Size) {
  complain(
    0,
    "{count.with_noun("process was", "processes were")} passed over, since access was denied",
  )
}

// Only one process's pages are held at a time, since the machine may be short of memory.
fn measure(chosen: Set<Int>, edit report: Report) {
  // No process is dropped or listed twice, and only one that was read to the end gets figures.
  claim every id in chosen {
    report.processes.any(process => process.id == id)
      or report.unread.any(unread => unread.id == id)
  }

  claim report.processes.size + report.unread.size
    == old report.processes.size + old report.unread.size + chosen.size
  claim before Report.add(_, added) {
    last processes.snapshot returned taken and identical(taken, added)
  }

  for id in chosen {
    snapshot = processes.snapshot(
      id,
      report.geometry,
      region => report.needs_file_pages(region),
    ) catch reason {
      report.add_unread(id, reason)
      continue
    }

    report.add(snapshot)
  }
}

fn print_report(report: Report, machine: MachineMemory, options: Options) {
  forecasts = report.projection.forecasts(options.more_workers) catch _ {
    fail Stop { exit_code: 2, message: "--more-workers is too large to project" }
  }

  // The rest of the report is still worth having.
  fit = report.fit() catch NoNamedWorker(_) {
    complain(1, "there are no plans, since no process that --like names could be read")
    none
  }

  output = if options.json {
    export.render(report, forecasts, machine, fit)
  } else {
    text.render(report, forecasts, machine, options.top, fit)
  }

  io.with_stdout(add => add(output)) catch e {
    fail Stop { exit_code: 3, message: "the output is incomplete: {e}" }
  }
}

// Workers come and go, so it's no error if one that was found by a search has ended since.
fn is_error(unread: Unread, given: [Int]) -> Bool {
  given.has(unread.id) or unread.reason is not (:gone | :no_memory)
}

fn complain(exit_code: u8, message: Str) -> ignorable u8 {
  io.report(exit_code, "pagetables: {system.unquoted_line(message)}")
}

// Returns the exit code. The options are checked before anything is read.
fn run(options: Options) -> u8 {
  geometry = geometry_of(options)
  room = room_of(options)

  machine = read_machine()
  named = options.like.map(id => processes.process_of(id))
  given = options.ids.map(id => processes.process_of(id)) + named
  chosen = choose(options, given)
  question = question_of(options, room else machine.available_bytes, named)
  var report = Report(geometry, options.regions, chosen.passed_over, question)
  measure(chosen.ids, edit report)
  for unread in report.unread {
    complain(1, "process {unread.id}: {unread.reason.message()}")
  }

  if report.processes.is_empty() { return 1 }
  print_report(report, machine, options)
  if report.unread.any(unread => is_error(unread, given)) { 1 } else { 0 }
}

fn main() -> u8 {
  options = cli.read<Options>("pagetables") catch e { return cli.report(e) }
  run(options) catch Stop(stop) { complain(stop.exit_code, stop.message) }
}
