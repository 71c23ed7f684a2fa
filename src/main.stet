import cli
import io
import system
import ./export
import ./geometry { Geometry }
import ./kernel { Kernel }
import ./proc_text
import ./processes
import ./report { Report }
import ./text

type ProcessId = Int where it >= 1
type ProcessIds = List<ProcessId> where it.size > 0

// Works out which regions of memory cost these processes their page tables.
data Options {
  ids: ProcessIds,
  regions: Bool,        // also list each process's regions, with their tables at each level
  json: Bool,           // print JSON, with every row, in bytes
  top: Size = 10,       // how many rows to list in each table
  entries: Text?,       // the entries in a table of each level, lowest first, as in 512,512,512,512
  entry_size: Int = 8,  // the bytes in an entry
}

Options is cli.Cli { ids as "PID", entries as "--entries N,N..." }

fn geometry_of(options: Options) -> Geometry {
  listed = options.entries else return Geometry(Kernel.paging(), options.entry_size)
  var entries = List<Int>()
  for count in listed.split(',') {
    entries.push(count.parse_digits(10) else fail geometry.Problem.entries)
  }

  Geometry(Kernel.paging(), options.entry_size, entries)
}

// Only one process's pages are held at a time, since the machine may be short of memory.
fn measure(options: Options, geometry: Geometry) -> Report {
  var report = Report(geometry, options.regions)
  for id in Set.of(options.ids) {
    snapshot = processes.snapshot(id, geometry) catch reason {
      report.add_unread(id, reason)
      continue
    }

    report.add(snapshot)
  }

  report
}

fn complain(exit_code: u8, message: Str) -> ignorable u8 {
  io.report(exit_code, "pagetables: {system.unquoted_line(message)}")
}

fn main() -> u8 {
  options = cli.read<Options>("pagetables") catch e { return cli.report(e) }
  geometry = geometry_of(options) catch problem { return complain(2, problem.message) }
  machine = proc_text.parse_meminfo(io.read("/proc/meminfo")) catch e {
    return match e {
      io.Error(error) => complain(1, "{error}")
      proc_text.Malformed(_) => complain(1, "/proc/meminfo can't be understood")
    }
  }

  report = measure(options, geometry)
  for unread in report.unread {
    complain(1, "process {unread.id}: {unread.reason.message()}")
  }

  if report.processes.is_empty() { return 1 }

  output = if options.json {
    export.render(report, machine)
  } else {
    text.render(report, machine, options.top)
  }

  io.with_stdout(add => add(output)) catch e { return complain(3, "the output is incomplete: {e}") }

  if report.unread.is_empty() { 0 } else { 1 }
}
