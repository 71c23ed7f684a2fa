// Compares the command's JSON with the slow, plain version, on processes that are drawn at random.
import json
import server/scenarios { run_command }
import /src/fake_linux { FakeKernel, idle }
import /src/kernel { Kernel }
import /src/main { with_processes }
import /src/plain_count
import /src/samples { gib, mib, page }
import ./commands { column, like_pids, plans_of, without_fit }

with Kernel = FakeKernel.new()

type ProcessLayouts = List<plain_count.ProcessLayout> where it.size <= 3

type Position = Int where 0 <= it <= 3
type Positions = List<Position> where 1 <= it.size <= 5

test "the report agrees with a plain list of every table" (layouts: ProcessLayouts, more: u8)
    with scenarios {
  all = [idle(9)] + List.filled_by(layouts.size, at => layouts[at].process(10 + at))
  readable = all.filter(process => plain_count.is_readable(process))
  with_processes(all, () => {
    result = run_command("--name db --json --more-workers {more}")
    expect result.exit_code == u8(all.any(process => process.refusal is not none))
    document = json.parse(result.stdout)
    expect document.at("unread").items().map(unread => unread.at("pid").int())
      == all.filter(process => not plain_count.is_readable(process)).map(process => process.id)
    expect document.at("totals").decode<plain_count.Totals>() == plain_count.totals(readable)
    expect document.at("sources").decode<List<plain_count.Row>>()
        .sorted_by(row => (row.inode[..], row.name[..]))
      == plain_count.rows(readable).sorted_by(row => (row.inode[..], row.name[..]))
    expect document.at("projections").decode<List<plain_count.Projected>>()
      == plain_count.projections(readable, more)
    expect document.at("unsized_regions").int() == plain_count.unsized_regions(readable)
  })
}

test "the plans agree with a plain list of every table, and change nothing else" (
  layouts: ProcessLayouts,
  room_mib: u16,
) with scenarios {
  all = List.filled_by(layouts.size, at => layouts[at].process(10 + at)) + [idle(99)]
  readable = all.filter(process => plain_count.is_readable(process))
  ids = all.reversed().map(process => "{process.id}").join(" ")
  with_processes(all, () => {
    result = run_command("{ids} --json --room {room_mib}M")
    expect without_fit(result) == run_command("{ids} --json")
    document = json.parse(result.stdout)
    expect document.at("fit").at("is_incomplete").bool() == (readable.size < all.size)
    expect document.at("fit").at("plans").decode<List<plain_count.Plan>>()
      == [page, 2 * mib, gib].map(limit => plain_count.plan(readable, limit, Int(room_mib) * mib))
  })
}

test "a cache needs just the pages that no measured process has in memory" (
  users: [plain_count.CacheUser; 3],
  missing_kib: u8,
) with scenarios {
  file_bytes = u64(4 * mib - 15 * 1024 * Int(missing_kib))
  all = List.filled_by(3, at => users[at].process(10 + at, file_bytes))
  with_processes(all, () => {
    result = run_command("10 11 12 --json --room 1G")
    expect without_fit(result) == run_command("10 11 12 --json")
    expect plans_of(result) == [page, 2 * mib, gib].map(limit => plain_count.plan(all, limit, gib))
  })
}

test "the plans for named workers agree with the plain list, and only the worker differs" (
  layouts: [plain_count.ProcessLayout; 3],
  named: Positions,
  room_mib: u16,
) with scenarios {
  all = List.filled_by(3, at => layouts[at].process(10 + at)) + [idle(13)]
  readable = all.filter(process => plain_count.is_readable(process))
  like = named.map(at => all[at].id)
  averaged = readable.map(process => process.id).filter(id => like.has(id))
  others = all.map(process => process.id).filter(id => not like.has(id))
  options = "--json --room {room_mib}M {others.map(id => "{id}").join(" ")}"
  with_processes(all, () => {
    result = run_command("{options} {like.map(id => "--like {id}").join(" ")}")
    ordinary = run_command("{options} {like.map(id => "{id}").join(" ")}")
    if averaged.is_empty() {
      expect result.exit_code == 1 and result.stdout == without_fit(ordinary).stdout
      return
    }

    expect without_fit(result) == without_fit(ordinary) and like_pids(result) == averaged
    found = plans_of(result)
    expect found == [page, 2 * mib, gib].map(
      limit => plain_count.plan(readable, limit, Int(room_mib) * mib, like)
    )
    expect found.map(plan => (plan.growth_bytes, plan.huge_pages))
      == plans_of(ordinary).map(plan => (plan.growth_bytes, plan.huge_pages))

    // The worker is the same if no other process is measured at all.
    alone = run_command("--json {averaged.map(id => "--like {id}").join(" ")}")
    for key in ["worker_table_bytes", "worker_memory_bytes"] {
      expect column(result, key) == column(alone, key)
    }
  })
}
