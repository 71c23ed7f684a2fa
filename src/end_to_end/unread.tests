// Processes that can't be read, or that a search is denied.
import json
import server/scenarios { CommandResult, run_command, write_file }
import /src/fake_linux { FakeKernel, FakeProcess }
import /src/kernel { Kernel }
import /src/main { with_processes }
import /src/samples { gib }
import ./commands { deny_status, has_row }
import ./workers { database, worker }

with Kernel = FakeKernel.new()

test "a process that can't be read is named, and the rest are still reported" with scenarios {
  with_processes(
    [worker(10, 0, 16), FakeProcess { ..worker(11, gib, 2072), refusal: :denied }],
    () => {
      denied = "pagetables: process 11: access is denied (it takes the right to trace the process, which root usually has)\n"
      expect run_command("11") == CommandResult { exit_code: 1, stderr: denied }
      result = run_command("10 11 10")
      expect result.exit_code == 1 and result.stderr == denied
      expect has_row(result, "Measured 1 process, and 1 that couldn't be read")
    },
  )
}

test "a worker that ends meanwhile is named, and is an error only if it was asked for"
    with scenarios {
  with_processes(database() + [FakeProcess { ..worker(13, 0, 16), is_live: false }], () => {
    result = run_command("--name db")
    expect result.exit_code == 0 and result.stderr.starts_with("pagetables: process 13: it isn't")
    expect has_row(result, "Measured 3 processes, and 1 that couldn't be read")
    expect run_command("13 --name db").exit_code == 1
  })
}

test "a reading that finds nothing is like one of a process that has ended" with scenarios {
  (emptied, has_pages) = each<(List<Text>, Bool)>(
    (["smaps", "maps"], true),
    (["smaps"], true),
    (["maps"], true),
    ([], false),
  )
  var running = database()
  if not has_pages { running[2].present = [] }
  with_processes(running, () => {
    for file in emptied { write_file("/proc/12/{file}", "") }
    ended = "pagetables: process 12: it isn't running, or it ended or ran another program while it was being read\n"
    expect run_command("--like 12 --room 1G --regions --json")
      == CommandResult { exit_code: 1, stderr: ended }
    searched = run_command("--name db --fit")
    expect searched.exit_code == 0 and searched.stderr == ended
    expect has_row(searched, "Measured 2 processes, and 1 that couldn't be read")
    expect has_row(searched, "Fewer may fit, since some processes were unread or passed over.")
  })
}

test "a found process with no memory is no error, but one that can't be understood is"
    with scenarios {
  with_processes(database() + [FakeProcess { id: 13, table_kib: none }], () => {
    result = run_command("--name db")
    expect result.exit_code == 0 and result.stderr.starts_with("pagetables: process 13: it has no")
    expect run_command("13 --name db").exit_code == 1

    write_file("/proc/12/smaps", "nonsense")
    damaged = run_command("--name db")
    expect damaged.exit_code == 1
    expect damaged.stderr.lines()[0] == "pagetables: process 12: its smaps file can't be understood"
    expect has_row(damaged, "Measured 2 processes, and 2 that couldn't be read")
  })
}

test "a search doesn't pass over a process whose status can't be understood" with scenarios {
  with_processes(database(), () => {
    write_file("/proc/12/status", "nonsense")
    expect run_command("--name db") == CommandResult {
      exit_code: 1,
      stderr: "pagetables: can't list the processes: its status file can't be understood\n",
    }
  })
}

test "a search says how many processes it was denied" with scenarios {
  with_processes(database().map(process => process.named("dbwork")), () => {
    deny_status([12])
    result = run_command(each("--name dbwork", "10 --children"))
    expect result.stderr == "pagetables: 1 process was passed over, since access was denied\n"
    expect result.exit_code == 0 and has_row(result, "Measured 2 processes, and 1 passed over")
    expect json.parse(run_command("10 --json").stdout).at("passed_over").int() == 0

    deny_status([10, 11, 12])
    expect run_command("--name dbwork") == CommandResult {
      exit_code: 1,
      stderr: """
          pagetables: 3 processes were passed over, since access was denied
          pagetables: no process is named dbwork

          """,
    }
  })
}

type Access = readable | denied | damaged

test "every process is in the report or said to be passed over, however a search ends" (
  access: [Access; 3],
  is_given: [Bool; 3],
) with scenarios {
  search = each("--name db", "--name nobody", "--name db --children --more-workers {1 << 56}")
  ids = [10, 11, 12]
  given = ids.filter(id => is_given[id - 10])
  denied = ids.filter(id => access[id - 10] == :denied)
  passed_over = denied.count(id => not given.has(id))
  with_processes(database(), () => {
    for id in ids {
      if access[id - 10] == :damaged { write_file("/proc/{id}/status", "nonsense") }
    }

    deny_status(denied)
    result = run_command("{given.map(id => "{id} ").join("")}{search} --json")
    warnings = result.stderr.lines().filter(line => line.contains("passed over"))
    expect warnings.size == min(passed_over, 1)
    expect warnings.all(line => line.starts_with("pagetables: {passed_over} "))
    if search != "--name db" or access.has(:damaged) or not access.has(:readable) { return }

    document = json.parse(result.stdout)
    expect document.at("passed_over").int() == passed_over
    expect document.at("processes").items().count() == ids.size - denied.size
    expect document.at("unread").items().count() == denied.size - passed_over
    expect result.exit_code == if passed_over == denied.size { 0 } else { 1 }
  })
}
