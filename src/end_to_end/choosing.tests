// Which processes are measured, by their ids, names and parents.
import json
import server/scenarios { CommandResult, run_command, write_file }
import /src/fake_linux { FakeKernel, FakeProcess }
import /src/kernel { Kernel }
import /src/main { with_processes }
import ./commands { has_row, search_for }
import ./workers { database, worker }

with Kernel = FakeKernel.new()

test "workers can be found by their parent or their name" with scenarios {
  with_processes(database() + [worker(13, 0, 16).named("other")], () => {
    expect run_command(each("10 --children", "--name db", "10 --name db"))
      == run_command("10 11 12")
    expect run_command("--name nobody")
      == CommandResult { exit_code: 1, stderr: "pagetables: no process is named nobody\n" }
    expect run_command("--children").exit_code == 2
  })
}

test "a thread's id doesn't count its process twice" with scenarios {
  with_processes(database(), () => {
    write_file("/proc/14/status", database()[1].status())
    expect run_command("14 11") == run_command("11")
  })
}

test "a worker that's reaped as it's looked up doesn't bring in the whole machine" with scenarios {
  init = FakeProcess { ..worker(1, 0, 16), parent_id: 0 }.named("init")
  with_processes([init] + database(), () => {
    // Linux shows this if the process is reaped after the read of its status has begun.
    write_file("/proc/13/status", "Name:\tdb\nTgid:\t0\nPPid:\t0\n")
    expect run_command("--name db --children") == run_command("10 11 12")
    asked_for = run_command("13 --children")
    expect asked_for.exit_code == 1 and asked_for.stdout == ""
    expect asked_for.stderr.starts_with("pagetables: process 13: it isn't running")
  })
}

test "a worker is found by a name that Linux escapes" with scenarios {
  with_processes([worker(10, 0, 16).named(`db\main`)], () => {
    result = run_command(`--name 'db\main'`)
    expect result.stderr == "" and has_row(result, `16 16 0 3 MiB 10 db\main`)
  })
}

test "a name isn't taken for another that's shown the same way" with scenarios {
  (own, other, shown) = each<(List<u8>, List<u8>, Text)>(
    (copy "рабочийА".bytes, copy "рабочийя".bytes, "рабочий\u{fffd}"),
    ([0x64, 0x62, 0xfe], [0x64, 0x62, 0xff], "db\u{fffd}"),
  )
  with_processes([worker(10, 0, 16).named(own)], () => {
    expect has_row(search_for(own), "16 16 0 3 MiB 10 {shown}")
    missed = search_for(other)
    expect missed.exit_code == 1 and missed.stdout == ""
    expect missed.stderr.starts_with("pagetables: no process is named ")
  })
}

test "a name that no process has is repeated whole" with scenarios {
  (name, options) = each(("рабочийя", ""), ("рабочийА", "--children --room 512M"))
  with_processes(database(), () => {
    expect search_for(name, options)
      == CommandResult { exit_code: 1, stderr: "pagetables: no process is named {name}\n" }
  })
}

// Parts of a name: halves of a character, what's shown for a bad byte, and what the kernel escapes.
const name_parts: List<List<u8>> = [
  [0xd0],
  [0xd1],
  [0x90],
  [0xff],
  [0xef, 0xbf, 0xbd],
  ['\\'],
  ['\n'],
  ['n'],
]

type NamePart = Int where 0 <= it < 8
type NameEnd = List<NamePart> where it.size <= 3
type NameStart = Int where 11 <= it <= 15

test "a name finds just the processes that have its first 15 bytes" (
  start: NameStart,
  ends: [NameEnd; 3],
) with scenarios {
  names = ends.map(end => concat(["x".repeat(start), end.map(part => name_parts[part]).join([])]))
  ids = [10, 11, 12]
  with_processes(ids.map(id => worker(id, 0, 16).named(names[id - 10])), () => {
    for name in names {
      found = json.parse(search_for(name, "--json").stdout).at("processes")
      expect found.items().map(process => process.at("pid").int())
        == ids.filter(id => names[id - 10].first_items(15) == name.first_items(15))
    }
  })
}
