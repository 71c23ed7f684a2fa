// What the tables would cost with more workers, or with larger pages.
import json
import server/scenarios { CommandResult, run_command }
import /src/fake_linux { FakeKernel, idle }
import /src/kernel { Kernel }
import /src/main { with_processes }
import /src/samples { gib, mib, page }
import ./commands { has_row }
import ./workers { database, with_a_file, with_windows }

with Kernel = FakeKernel.new()

test "the new worker and the mapped size are the largest, in whatever order they come"
    with scenarios {
  var running = database()
  running[0].regions[2].end -= gib
  running[2].regions[2].end -= 2 * gib
  with_processes(running, () => {
    result = run_command(each("10 11 12", "12 10 11", "11 12 10"))
    expect has_row(result, "6,164 1,541 2 of 3 4 GiB shared /dev/shm/cache")
    expect has_row(result, "as now as touched 6.1 MiB 4 MiB 408.8 MiB 0 B")
    expect has_row(result, "as now all touched 18.1 MiB 8 MiB 821.6 MiB 0 B")
    expect has_row(result, "up to 2 MiB as touched 56 KiB 24 KiB 2.4 MiB 4 GiB")
  })
}

test "each new worker adds its own tables, and no more shared pages" (more: u16) with scenarios {
  with_processes(database(), () => {
    document = json.parse(run_command("--name db --json --more-workers {more}").stdout)
    projections = document.at("projections")
    expect projections.item(0).at("with_more_bytes").int() == (6212 + 4124 * Int(more)) * 1024
    expect projections.item(2).at("reserve_bytes").int() == 4 * gib + 3 * 4 * mib
  })
}

test "a projection that's too large to work out is refused" with scenarios {
  with_processes(database(), () => {
    expect run_command("12 --more-workers {1 << 50}") == CommandResult {
      exit_code: 2,
      stderr: "pagetables: --more-workers is too large to project\n",
    }
  })
}

test "the report says how many regions were filled without their file's size" with scenarios {
  with_processes(
    [with_a_file(10, :bytes(gib)), with_a_file(11, :unknown), with_a_file(12, :unknown)],
    () => {
      warning =
        ` filled whole, as a file's size couldn't be learned, so "all touched" may be too high.`
      (ids, tables, count, expected) = each(
        ("10", 514, 0, ""),
        ("11", 525_314, 1, "1 region was{warning}"),
        ("10 11 12", 514 + 2 * 525_314, 2, "2 regions were{warning}"),
      )
      document = json.parse(run_command("{ids} --json").stdout)
      expect document.at("projections").item(1).at("total_bytes").int()
        == document.at("totals").at("counted_bytes").int() + tables * page
      expect document.at("unsized_regions").int() == count
      result = run_command(ids)
      expect result.exit_code == 0 and result.stderr == ""
      expect result.stdout.lines().filter(line => line.contains("too high")).join("") == expected
    },
  )
}

test "a cache's pages are reserved once, however the workers map it" with scenarios {
  (first, second) = each(
    (with_windows(10, [(0, 2 * gib)]), with_windows(11, [(2 * gib, 2 * gib)])),
    (with_windows(10, [(0, 4 * gib), (0, 4 * gib)]), idle(11)),
    (with_windows(10, [(0, gib + page), (gib + page, 3 * gib - page)]), idle(11)),
  )
  with_processes([first, second], () => {
    projections = json.parse(run_command("10 11 --json").stdout).at("projections")
    expect projections.items().map(row => row.at("reserve_bytes").int())
      == [0, 0, 4 * gib, 4 * gib, 4 * gib, 4 * gib]
  })
}
