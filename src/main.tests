// These tests run the real main on a made-up machine. More are in end_to_end/, by subject.
import json
import server/scenarios { CommandResult, run_command, write_file }
import ./end_to_end/commands { column, deny_status, has_row, like_pids, plans_of, without_fit }
import ./end_to_end/workers { two_workers, workers_and_a_helper }
import ./fake_linux { FakeKernel, FakeProcess, idle }
import ./kernel { Kernel }
import ./memory { Region }
import ./plain_count
import ./samples { gib, mib, page, pages, region }
import ./sources { Source }
import ./spacing { compact }

with Kernel = FakeKernel.new()

// Installs the real main, which only this file can see, on a made-up machine.
pub fn with_processes(take running: List<FakeProcess>, scene: fn()) {
  files = Kernel.start(running)
  scenarios.run(main, autostart: false, files: files.map(file => (file.0[..], file.1[..])), scene)
}

type ProcessLayouts = List<plain_count.ProcessLayout> where it.size <= 3

test "the report agrees with a plain list of every table" (layouts: ProcessLayouts, more: u8)
    with scenarios {
  all = [idle(9)] + List.filled_by(layouts.size, at => layouts[at].process(10 + at))
  readable = all.filter(process => plain_count.is_readable(process))
  with_processes(all, () => {
    result = run_command("--name db --json --more-workers {more}")
    expect result.exit_code == u8(all.any(process => process.refusal is not none))
    document = json.parse(result.stdout)
    expect document.at("unread").items().map(unread => unread.at("pid").int())
      == all.filter(process => not plain_count.is_readable(process)).map(process => process.id)
    expect document.at("totals").decode<plain_count.Totals>() == plain_count.totals(readable)
    expect document.at("sources").decode<List<plain_count.Row>>()
        .sorted_by(row => (row.inode[..], row.name[..]))
      == plain_count.rows(readable).sorted_by(row => (row.inode[..], row.name[..]))
    expect document.at("projections").decode<List<plain_count.Projected>>()
      == plain_count.projections(readable, more)
    expect document.at("unsized_regions").int() == plain_count.unsized_regions(readable)
  })
}

test "the plans agree with a plain list of every table, and change nothing else" (
  layouts: ProcessLayouts,
  room_mib: u16,
) with scenarios {
  all = List.filled_by(layouts.size, at => layouts[at].process(10 + at)) + [idle(99)]
  readable = all.filter(process => plain_count.is_readable(process))
  ids = all.reversed().map(process => "{process.id}").join(" ")
  with_processes(all, () => {
    result = run_command("{ids} --json --room {room_mib}M")
    expect without_fit(result) == run_command("{ids} --json")
    document = json.parse(result.stdout)
    expect document.at("fit").at("is_incomplete").bool() == (readable.size < all.size)
    expect document.at("fit").at("plans").decode<List<plain_count.Plan>>()
      == [page, 2 * mib, gib].map(limit => plain_count.plan(readable, limit, Int(room_mib) * mib))
  })
}

test "a cache needs just the pages that no measured process has in memory" (
  users: [plain_count.CacheUser; 3],
  missing_kib: u8,
) with scenarios {
  file_bytes = u64(4 * mib - 15 * 1024 * Int(missing_kib))
  all = List.filled_by(3, at => users[at].process(10 + at, file_bytes))
  with_processes(all, () => {
    result = run_command("10 11 12 --json --room 1G")
    expect without_fit(result) == run_command("10 11 12 --json")
    expect plans_of(result) == [page, 2 * mib, gib].map(limit => plain_count.plan(all, limit, gib))
  })
}

test "on an older kernel, copies beside a cache's huge pages are never taken for its own"
    with scenarios {
  (marks_huge_pages, needed) = each((true, 4 * mib), (false, 8 * mib))
  cache = Source { kind: :shared, name: "/dev/shm/cache", inode: "5" }
  shared = Region { ..region(:shared, gib, 8 * mib), source: cache, file_size: :bytes(8 * mib) }
  private = Region {
    ..region(:file, 2 * gib, 8 * mib),
    source: Source { ..cache, kind: :file },
    resident_bytes: 6 * mib,
    file_huge_bytes: 4 * mib,
    anonymous_bytes: 2 * mib,
  }

  copies = pages(private.start + 4 * mib, 2 * mib)
  process = FakeProcess {
    id: 10,
    regions: [shared, private],
    present: [pages(private.start, 4 * mib, is_huge: true), copies],
    copies: [copies],
    scan_refusal: :unsupported,
    marks_huge_pages,
  }

  with_processes([process], () => {
    // The shared mapping's tables are still to come too. Larger pages need fewer of them.
    expect column(run_command("10 --fit --json"), "growth_bytes")
      == [needed + 5 * page, needed + page, needed + page]
  })
}

type Position = Int where 0 <= it <= 3
type Positions = List<Position> where 1 <= it.size <= 5

test "the plans for named workers agree with the plain list, and only the worker differs" (
  layouts: [plain_count.ProcessLayout; 3],
  named: Positions,
  room_mib: u16,
) with scenarios {
  all = List.filled_by(3, at => layouts[at].process(10 + at)) + [idle(13)]
  readable = all.filter(process => plain_count.is_readable(process))
  like = named.map(at => all[at].id)
  averaged = readable.map(process => process.id).filter(id => like.has(id))
  others = all.map(process => process.id).filter(id => not like.has(id))
  options = "--json --room {room_mib}M {others.map(id => "{id}").join(" ")}"
  with_processes(all, () => {
    result = run_command("{options} {like.map(id => "--like {id}").join(" ")}")
    ordinary = run_command("{options} {like.map(id => "{id}").join(" ")}")
    if averaged.is_empty() {
      expect result.exit_code == 1 and result.stdout == without_fit(ordinary).stdout
      return
    }

    expect without_fit(result) == without_fit(ordinary) and like_pids(result) == averaged
    found = plans_of(result)
    expect found == [page, 2 * mib, gib].map(
      limit => plain_count.plan(readable, limit, Int(room_mib) * mib, like)
    )
    expect found.map(plan => (plan.growth_bytes, plan.huge_pages))
      == plans_of(ordinary).map(plan => (plan.growth_bytes, plan.huge_pages))

    // The worker is the same if no other process is measured at all.
    alone = run_command("--json {averaged.map(id => "--like {id}").join(" ")}")
    for key in ["worker_table_bytes", "worker_memory_bytes"] {
      expect column(result, key) == column(alone, key)
    }
  })
}

test "--fit plans for the available memory, and can be short of it" with scenarios {
  with_processes(two_workers(), () => {
    result = run_command("10 11 --fit")
    expect result.exit_code == 0 and result.stderr == ""
    expect result.stdout.split_text("\n\n").last() == """
        How many more workers fit
        Room: 1 GiB
        PAGES        HUGE PAGES     GROWTH  WORKER'S TABLES  OWN MEMORY  PID       MORE WORKERS
        as now       none            3 GiB            8 MiB       8 MiB   10  0, short by 2 GiB
        up to 2 MiB  2,048 x 2 MiB   3 GiB           44 KiB       8 MiB   10  0, short by 2 GiB
        up to 1 GiB  4 x 1 GiB       3 GiB           28 KiB       8 MiB   10  0, short by 2 GiB
        Every plan assumes "all touched", and moves only caches to larger pages.
        GROWTH is what the measured processes still need. A new worker is taken to be like process PID.

        """
  })
}

test "--fit changes nothing else, and says if a process was left out" with scenarios {
  (chosen, is_incomplete) = each(
    ("10 11 --regions", false),
    ("10 11 12", true),
    ("10 --name ended", true),
    ("10 --children", true),
  )
  others: List<FakeProcess> = [
    FakeProcess { id: 12, refusal: :denied },
    FakeProcess { id: 13, is_live: false }.named("ended"),
    idle(14),
  ]
  with_processes(two_workers() + others, () => {
    if chosen.contains("--children") { deny_status([14]) }
    text = run_command("{chosen} --fit")
    (rest, table) = text.stdout.cut_text("\nHow many more workers fit\n")
    expect CommandResult { ..text, stdout: rest } == run_command(chosen)
    expect table?.contains("\nFewer may fit") == is_incomplete

    exported = run_command("{chosen} --fit --json")
    expect without_fit(exported) == run_command("{chosen} --json")
    expect json.parse(exported.stdout).at("fit").at("is_incomplete").bool() == is_incomplete
  })
}

test "--fit fails as the rest does, if nothing can be measured" with scenarios {
  with_processes(two_workers(), () => {
    chosen = each("--name no-such-worker", "4194305")
    expect run_command("{chosen} {each("--fit", "--room 8388607T --json")}") == run_command(chosen)
  })
}

test parse_room {
  "0"                   => 0
  "007"                 => 7
  "3K"                  => 3072
  "3M"                  => 3_145_728
  "3G"                  => 3_221_225_472
  "8388607T"            => 0x7fff_ff00_0000_0000
  "9223372036854775807" => 0x7fff_ffff_ffff_ffff
}

test "a room that's too large, or isn't a size, is refused before any process is read"
    with scenarios {
  size = each(
    "12X",
    "",
    "G",
    "4g",
    "4GB",
    "4KG",
    "1.5G",
    "4 G",
    " 4",
    "+4",
    "-4",
    "1e9",
    "1_000",
    "1P",
    "8388608T",
    "9223372036854775808",
    "99999999999999999999K",
  )
  with_processes([], () => {
    expect run_command("4194305 --room '{size}'") == CommandResult {
      exit_code: 2,
      stderr: "pagetables: --room has to be a whole number, perhaps followed by K, M, G or T, and less than 2^63 bytes\n",
    }
  })
}

test "the options are checked before any process is read" with scenarios {
  (arguments, exit_code, mention) = each(
    ("4194305 --entries 512", 2, "levels"),
    ("4194305 --entries 512,500,512,512", 2, "power"),
    ("4194305 --entries 2,2", 2, "small"),
    ("4194305 --entry-size 12", 2, "--entry-size"),
    ("4194305 --more-workers -1", 2, "--more-workers"),
    ("0", 2, "PID"),
    ("4194305 --entries 512,512,512,512,512 --top 0 --more-workers 0 --room 0", 1, "4194305"),
  )
  with_processes([], () => {
    result = run_command(arguments)
    expect result.exit_code == exit_code and result.stdout == "" and result.stderr.contains(mention)
  })
}

test "a cache's memory is paid for once, and its tables in every worker" with scenarios {
  (chosen, is_incomplete) =
    each(("10 11", false), ("11 10 --fit --top 0 --more-workers 7", false), ("10 11 12", true))
  with_processes(two_workers() + [FakeProcess { id: 12, refusal: :denied }], () => {
    result = run_command("{chosen} --room 4G --json")
    expect result.exit_code == u8(is_incomplete)
    expect compact(json.parse(result.stdout).at("fit").json()) == compact("""
        \{"room_bytes": 4294967296, "is_incomplete": {is_incomplete}, "plans": [
          \{"page_limit": 4096, "huge_pages": [],
           "growth_bytes": 3235938304, "worker_pid": 10, "worker_table_bytes": 8433664,
           "worker_memory_bytes": 8388608, "more_workers": 62, "short_bytes": 0},
          \{"page_limit": 2097152, "huge_pages": [\{"page_bytes": 2097152, "count": 2048}],
           "growth_bytes": 3219161088, "worker_pid": 10, "worker_table_bytes": 45056,
           "worker_memory_bytes": 8388608, "more_workers": 127, "short_bytes": 0},
          \{"page_limit": 1073741824, "huge_pages": [\{"page_bytes": 1073741824, "count": 4}],
           "growth_bytes": 3219128320, "worker_pid": 10, "worker_table_bytes": 28672,
           "worker_memory_bytes": 8388608, "more_workers": 127, "short_bytes": 0}]}
        """)

    text = run_command("{chosen} --room 4G")
    expect has_row(text, "Room: 4 GiB") and has_row(text, "as now none 3 GiB 8 MiB 8 MiB 10 62")
    expect has_row(text, "Fewer may fit, since some processes were unread or passed over.")
      == is_incomplete
  })
}

test "a worker fits only if all of it does, and a plan is short only if its growth doesn't"
    with scenarios {
  (room, more_workers, short_bytes) = each(
    ("3252760576", [1, 3, 3], 0),
    ("3252760575", [0, 3, 3], 0),
    ("3235938304", [0, 1, 1], 0),
    ("3235938303", [0, 1, 1], 1),
    ("3G", [0, 0, 0], 14_712_832),
  )
  with_processes(two_workers(), () => {
    result = run_command("10 11 --json --room {room}")
    expect result.exit_code == 0 and column(result, "more_workers") == more_workers
    expect column(result, "short_bytes") == [short_bytes, 0, 0]
  })
}

test "a shared file on a disk costs only tables" with scenarios {
  with_processes(two_workers(Source { kind: :shared, name: "/data/table", inode: "5" }), () => {
    result = run_command("10 11 --json --room 4G")
    expect compact(result.stdout).count(`"huge_pages":[]`) == 3
    expect column(result, "growth_bytes") == [14_712_832; 3]
    expect column(result, "more_workers") == [254; 3]
  })
}

const growth_of_all_three: List<Int> = [3_244_347_392, 3_219_181_568, 3_219_132_416]

test "a new worker is like the one that's named, however the others came to be measured"
    with scenarios {
  others = each("10 12", "10 11 12 --fit", "--name db", "10 --children")
  with_processes(workers_and_a_helper(), () => {
    result = run_command("{others} --like 11 --room 16G --json")
    expect result.exit_code == 0 and result.stderr == ""
    expect like_pids(result) == [11] and not result.stdout.contains("worker_pid")
    expect column(result, "growth_bytes") == growth_of_all_three
    expect column(result, "worker_table_bytes") == [8_429_568, 40_960, 24_576]
    expect column(result, "worker_memory_bytes") == [6_291_456; 3]
    expect column(result, "more_workers") == [946, 2204, 2210]
  })
}

test "if none is named, a new worker is like the helper" with scenarios {
  with_processes(workers_and_a_helper(), () => {
    result = run_command("10 11 12 --room 16G --json")
    expect column(result, "growth_bytes") == growth_of_all_three
    expect column(result, "more_workers") == [14; 3] and column(result, "worker_pid") == [12; 3]
    expect not result.stdout.contains("like_pids")
  })
}

test "a process that's named twice, or by a thread, counts once" with scenarios {
  with_processes(workers_and_a_helper(), () => {
    write_file("/proc/14/status", workers_and_a_helper()[1].status())
    named = each("11 --like 10 --like 11", "11 --like 10 --like 14", "14 --like 10")
    result = run_command("12 --like {named} --room 16G --json")
    expect like_pids(result) == [10, 11] and column(result, "growth_bytes") == growth_of_all_three
    expect column(result, "worker_table_bytes") == [8_431_616, 43_008, 26_624]
    expect column(result, "worker_memory_bytes") == [7_340_032; 3]
    expect column(result, "more_workers") == [883, 1890, 1895]
  })
}

test "--like needs no other PID, and its averages are rounded up" with scenarios {
  with_processes(workers_and_a_helper(), () => {
    result = run_command("--like 10 --like 11 --like 12 --room 16G --json")
    expect column(result, "growth_bytes") == growth_of_all_three
    expect column(result, "worker_table_bytes") == [9_041_238, 652_630, 636_246]
    expect column(result, "worker_memory_bytes") == [319_466_155; 3]
    expect column(result, "more_workers") == [42, 43, 43]
  })
}

test "--like lists the PIDs under the table, in place of their column" with scenarios {
  with_processes(workers_and_a_helper(), () => {
    expect run_command("12 --like 11 --like 10 --room 16G").stdout.split_text("\n\n").last() == """
        How many more workers fit
        Room: 16 GiB
        PAGES        HUGE PAGES     GROWTH  WORKER'S TABLES  OWN MEMORY  MORE WORKERS
        as now       none            3 GiB            8 MiB       7 MiB           883
        up to 2 MiB  2,048 x 2 MiB   3 GiB           42 KiB       7 MiB         1,890
        up to 1 GiB  4 x 1 GiB       3 GiB           26 KiB       7 MiB         1,895
        Every plan assumes "all touched", and moves only caches to larger pages.
        GROWTH is what the measured processes still need. A new worker is taken to be the average of processes 10, 11.

        """
  })
}

test "--like implies --fit, and a named process's children are measured but not named"
    with scenarios {
  with_processes(workers_and_a_helper(), () => {
    result = run_command("--like 11 --children")
    (rest, table) = result.stdout.cut_text("\nHow many more workers fit\nRoom: 1 GiB\n")
    expect CommandResult { ..result, stdout: rest } == run_command("11 12")
    expect has_row(result, "as now none 4 GiB 8 MiB 6 MiB 0, short by 3 GiB")
    expect table?.ends_with("A new worker is taken to be like process 11.\n") == true
  })
}

test "a named process that can't be read isn't averaged in as costing nothing" with scenarios {
  unread: List<FakeProcess> = [
    FakeProcess { id: 13, refusal: :denied },
    FakeProcess { id: 14, is_live: false },
  ]
  id = each(13, 14, 15)
  with_processes(workers_and_a_helper() + unread, () => {
    result = run_command("10 12 --like 11 --like {id} --room 16G --json")
    expect result.exit_code == 1 and without_fit(result) == run_command("10 12 11 {id} --json")
    expect like_pids(result) == [11] and column(result, "more_workers") == [946, 2204, 2210]
    expect json.parse(result.stdout).at("fit").at("is_incomplete").bool()
  })
}

test "if no named process can be read, no other stands in for them" with scenarios {
  format = each("", "--json")
  with_processes(workers_and_a_helper(), () => {
    ordinary = run_command("12 15 {format}")
    expect run_command("12 --like 15 {format}") == CommandResult {
      ..ordinary,
      stderr: "{ordinary.stderr}pagetables: there are no plans, since no process that --like names could be read\n",
    }

    expect run_command("--like 15 {format}") == run_command("15 {format}")
  })
}

test "if nothing can be read, each process that --like names is said to be unread" with scenarios {
  (arguments, mention) = each(
    ("--like 4194305 --room 1G --regions --json", "process 4194305:"),
    ("--like 4194305 --like 4194306", "process 4194305:"),
    ("--like 4194305 --like 4194306", "process 4194306:"),
  )
  with_processes(workers_and_a_helper(), () => {
    result = run_command(arguments)
    expect result.exit_code == 1 and result.stdout == "" and result.stderr.contains(mention)
  })
}

test "--like has to be given a PID, and excuses no other mistake" with scenarios {
  (arguments, exit_code, mention) = each(
    ("10 --like worker", 2, "--like"),
    ("10 --like 0", 2, "--like"),
    ("10 --like -1", 2, "--like"),
    ("10 --like 10,11", 2, "--like"),
    ("10 --like 9223372036854775808", 2, "--like"),
    ("10 --like", 2, "--like"),
    ("--like 10 --room 12X", 2, "--room"),
    ("--name no-such-worker --like 10", 1, "no-such-worker"),
  )
  with_processes(workers_and_a_helper(), () => {
    result = run_command(arguments)
    expect result.exit_code == exit_code and result.stdout == "" and result.stderr.contains(mention)
  })
}
