// How many more workers fit, by --fit and --room.
import json
import server/scenarios { CommandResult, run_command }
import /src/fake_linux { FakeKernel, FakeProcess, idle }
import /src/kernel { Kernel }
import /src/main { with_processes }
import /src/memory { Region }
import /src/samples { gib, mib, page, pages, region }
import /src/sources { Source }
import /src/spacing { compact }
import ./commands { column, deny_status, has_row, without_fit }
import ./workers { two_workers }

with Kernel = FakeKernel.new()

test "--fit plans for the available memory, and can be short of it" with scenarios {
  with_processes(two_workers(), () => {
    result = run_command("10 11 --fit")
    expect result.exit_code == 0 and result.stderr == ""
    expect result.stdout.split_text("\n\n").last() == """
        How many more workers fit
        Room: 1 GiB
        PAGES        HUGE PAGES     GROWTH  WORKER'S TABLES  OWN MEMORY  PID       MORE WORKERS
        as now       none            3 GiB            8 MiB       8 MiB   10  0, short by 2 GiB
        up to 2 MiB  2,048 x 2 MiB   3 GiB           44 KiB       8 MiB   10  0, short by 2 GiB
        up to 1 GiB  4 x 1 GiB       3 GiB           28 KiB       8 MiB   10  0, short by 2 GiB
        Every plan assumes "all touched", and moves only caches to larger pages.
        GROWTH is what the measured processes still need. A new worker is taken to be like process PID.

        """
  })
}

test "a worker fits only if all of it does, and a plan is short only if its growth doesn't"
    with scenarios {
  (room, more_workers, short_bytes) = each(
    ("3252760576", [1, 3, 3], 0),
    ("3252760575", [0, 3, 3], 0),
    ("3235938304", [0, 1, 1], 0),
    ("3235938303", [0, 1, 1], 1),
    ("3G", [0, 0, 0], 14_712_832),
  )
  with_processes(two_workers(), () => {
    result = run_command("10 11 --json --room {room}")
    expect result.exit_code == 0 and column(result, "more_workers") == more_workers
    expect column(result, "short_bytes") == [short_bytes, 0, 0]
  })
}

test "a cache's memory is paid for once, and its tables in every worker" with scenarios {
  (chosen, is_incomplete) =
    each(("10 11", false), ("11 10 --fit --top 0 --more-workers 7", false), ("10 11 12", true))
  with_processes(two_workers() + [FakeProcess { id: 12, refusal: :denied }], () => {
    result = run_command("{chosen} --room 4G --json")
    expect result.exit_code == u8(is_incomplete)
    expect compact(json.parse(result.stdout).at("fit").json()) == compact("""
        \{"room_bytes": 4294967296, "is_incomplete": {is_incomplete}, "plans": [
          \{"page_limit": 4096, "huge_pages": [],
           "growth_bytes": 3235938304, "worker_pid": 10, "worker_table_bytes": 8433664,
           "worker_memory_bytes": 8388608, "more_workers": 62, "short_bytes": 0},
          \{"page_limit": 2097152, "huge_pages": [\{"page_bytes": 2097152, "count": 2048}],
           "growth_bytes": 3219161088, "worker_pid": 10, "worker_table_bytes": 45056,
           "worker_memory_bytes": 8388608, "more_workers": 127, "short_bytes": 0},
          \{"page_limit": 1073741824, "huge_pages": [\{"page_bytes": 1073741824, "count": 4}],
           "growth_bytes": 3219128320, "worker_pid": 10, "worker_table_bytes": 28672,
           "worker_memory_bytes": 8388608, "more_workers": 127, "short_bytes": 0}]}
        """)

    text = run_command("{chosen} --room 4G")
    expect has_row(text, "Room: 4 GiB") and has_row(text, "as now none 3 GiB 8 MiB 8 MiB 10 62")
    expect has_row(text, "Fewer may fit, since some processes were unread or passed over.")
      == is_incomplete
  })
}

test "a shared file on a disk costs only tables" with scenarios {
  with_processes(two_workers(Source { kind: :shared, name: "/data/table", inode: "5" }), () => {
    result = run_command("10 11 --json --room 4G")
    expect compact(result.stdout).count(`"huge_pages":[]`) == 3
    expect column(result, "growth_bytes") == [14_712_832; 3]
    expect column(result, "more_workers") == [254; 3]
  })
}

test "on an older kernel, copies beside a cache's huge pages are never taken for its own"
    with scenarios {
  (marks_huge_pages, needed) = each((true, 4 * mib), (false, 8 * mib))
  cache = Source { kind: :shared, name: "/dev/shm/cache", inode: "5" }
  shared = Region { ..region(:shared, gib, 8 * mib), source: cache, file_size: :bytes(8 * mib) }
  private = Region {
    ..region(:file, 2 * gib, 8 * mib),
    source: Source { ..cache, kind: :file },
    resident_bytes: 6 * mib,
    file_huge_bytes: 4 * mib,
    anonymous_bytes: 2 * mib,
  }

  copies = pages(private.start + 4 * mib, 2 * mib)
  process = FakeProcess {
    id: 10,
    regions: [shared, private],
    present: [pages(private.start, 4 * mib, is_huge: true), copies],
    copies: [copies],
    scan_refusal: :unsupported,
    marks_huge_pages,
  }

  with_processes([process], () => {
    // The shared mapping's tables are still to come too. Larger pages need fewer of them.
    expect column(run_command("10 --fit --json"), "growth_bytes")
      == [needed + 5 * page, needed + page, needed + page]
  })
}

test "--fit changes nothing else, and says if a process was left out" with scenarios {
  (chosen, is_incomplete) = each(
    ("10 11 --regions", false),
    ("10 11 12", true),
    ("10 --name ended", true),
    ("10 --children", true),
  )
  others: List<FakeProcess> = [
    FakeProcess { id: 12, refusal: :denied },
    FakeProcess { id: 13, is_live: false }.named("ended"),
    idle(14),
  ]
  with_processes(two_workers() + others, () => {
    if chosen.contains("--children") { deny_status([14]) }
    text = run_command("{chosen} --fit")
    (rest, table) = text.stdout.cut_text("\nHow many more workers fit\n")
    expect CommandResult { ..text, stdout: rest } == run_command(chosen)
    expect table?.contains("\nFewer may fit") == is_incomplete

    exported = run_command("{chosen} --fit --json")
    expect without_fit(exported) == run_command("{chosen} --json")
    expect json.parse(exported.stdout).at("fit").at("is_incomplete").bool() == is_incomplete
  })
}

test "--fit fails as the rest does, if nothing can be measured" with scenarios {
  with_processes(two_workers(), () => {
    chosen = each("--name no-such-worker", "4194305")
    expect run_command("{chosen} {each("--fit", "--room 8388607T --json")}") == run_command(chosen)
  })
}
