// The plans for workers like those that --like names.
import json
import server/scenarios { CommandResult, run_command, write_file }
import /src/fake_linux { FakeKernel, FakeProcess }
import /src/kernel { Kernel }
import /src/main { with_processes }
import ./commands { column, has_row, like_pids, without_fit }
import ./workers { workers_and_a_helper }

with Kernel = FakeKernel.new()

const growth_of_all_three: List<Int> = [3_244_347_392, 3_219_181_568, 3_219_132_416]

test "if none is named, a new worker is like the helper" with scenarios {
  with_processes(workers_and_a_helper(), () => {
    result = run_command("10 11 12 --room 16G --json")
    expect column(result, "growth_bytes") == growth_of_all_three
    expect column(result, "more_workers") == [14; 3] and column(result, "worker_pid") == [12; 3]
    expect not result.stdout.contains("like_pids")
  })
}

test "a new worker is like the one that's named, however the others came to be measured"
    with scenarios {
  others = each("10 12", "10 11 12 --fit", "--name db", "10 --children")
  with_processes(workers_and_a_helper(), () => {
    result = run_command("{others} --like 11 --room 16G --json")
    expect result.exit_code == 0 and result.stderr == ""
    expect like_pids(result) == [11] and not result.stdout.contains("worker_pid")
    expect column(result, "growth_bytes") == growth_of_all_three
    expect column(result, "worker_table_bytes") == [8_429_568, 40_960, 24_576]
    expect column(result, "worker_memory_bytes") == [6_291_456; 3]
    expect column(result, "more_workers") == [946, 2204, 2210]
  })
}

test "a process that's named twice, or by a thread, counts once" with scenarios {
  with_processes(workers_and_a_helper(), () => {
    write_file("/proc/14/status", workers_and_a_helper()[1].status())
    named = each("11 --like 10 --like 11", "11 --like 10 --like 14", "14 --like 10")
    result = run_command("12 --like {named} --room 16G --json")
    expect like_pids(result) == [10, 11] and column(result, "growth_bytes") == growth_of_all_three
    expect column(result, "worker_table_bytes") == [8_431_616, 43_008, 26_624]
    expect column(result, "worker_memory_bytes") == [7_340_032; 3]
    expect column(result, "more_workers") == [883, 1890, 1895]
  })
}

test "--like needs no other PID, and its averages are rounded up" with scenarios {
  with_processes(workers_and_a_helper(), () => {
    result = run_command("--like 10 --like 11 --like 12 --room 16G --json")
    expect column(result, "growth_bytes") == growth_of_all_three
    expect column(result, "worker_table_bytes") == [9_041_238, 652_630, 636_246]
    expect column(result, "worker_memory_bytes") == [319_466_155; 3]
    expect column(result, "more_workers") == [42, 43, 43]
  })
}

test "--like lists the PIDs under the table, in place of their column" with scenarios {
  with_processes(workers_and_a_helper(), () => {
    expect run_command("12 --like 11 --like 10 --room 16G").stdout.split_text("\n\n").last() == """
        How many more workers fit
        Room: 16 GiB
        PAGES        HUGE PAGES     GROWTH  WORKER'S TABLES  OWN MEMORY  MORE WORKERS
        as now       none            3 GiB            8 MiB       7 MiB           883
        up to 2 MiB  2,048 x 2 MiB   3 GiB           42 KiB       7 MiB         1,890
        up to 1 GiB  4 x 1 GiB       3 GiB           26 KiB       7 MiB         1,895
        Every plan assumes "all touched", and moves only caches to larger pages.
        GROWTH is what the measured processes still need. A new worker is taken to be the average of processes 10, 11.

        """
  })
}

test "--like implies --fit, and a named process's children are measured but not named"
    with scenarios {
  with_processes(workers_and_a_helper(), () => {
    result = run_command("--like 11 --children")
    (rest, table) = result.stdout.cut_text("\nHow many more workers fit\nRoom: 1 GiB\n")
    expect CommandResult { ..result, stdout: rest } == run_command("11 12")
    expect has_row(result, "as now none 4 GiB 8 MiB 6 MiB 0, short by 3 GiB")
    expect table?.ends_with("A new worker is taken to be like process 11.\n") == true
  })
}

test "a named process that can't be read isn't averaged in as costing nothing" with scenarios {
  unread: List<FakeProcess> = [
    FakeProcess { id: 13, refusal: :denied },
    FakeProcess { id: 14, is_live: false },
  ]
  id = each(13, 14, 15)
  with_processes(workers_and_a_helper() + unread, () => {
    result = run_command("10 12 --like 11 --like {id} --room 16G --json")
    expect result.exit_code == 1 and without_fit(result) == run_command("10 12 11 {id} --json")
    expect like_pids(result) == [11] and column(result, "more_workers") == [946, 2204, 2210]
    expect json.parse(result.stdout).at("fit").at("is_incomplete").bool()
  })
}

test "if no named process can be read, no other stands in for them" with scenarios {
  format = each("", "--json")
  with_processes(workers_and_a_helper(), () => {
    ordinary = run_command("12 15 {format}")
    expect run_command("12 --like 15 {format}") == CommandResult {
      ..ordinary,
      stderr: "{ordinary.stderr}pagetables: there are no plans, since no process that --like names could be read\n",
    }

    expect run_command("--like 15 {format}") == run_command("15 {format}")
  })
}

test "if nothing can be read, each process that --like names is said to be unread" with scenarios {
  (arguments, mention) = each(
    ("--like 4194305 --room 1G --regions --json", "process 4194305:"),
    ("--like 4194305 --like 4194306", "process 4194305:"),
    ("--like 4194305 --like 4194306", "process 4194306:"),
  )
  with_processes(workers_and_a_helper(), () => {
    result = run_command(arguments)
    expect result.exit_code == 1 and result.stdout == "" and result.stderr.contains(mention)
  })
}
