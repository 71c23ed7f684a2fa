// Tests the command's options. What it then does is tested in end_to_end/, by subject.
import server/scenarios { CommandResult, run_command }
import ./end_to_end/workers { workers_and_a_helper }
import ./fake_linux { FakeKernel, FakeProcess }
import ./kernel { Kernel }

with Kernel = FakeKernel.new()

// Installs the real main, which only this file can see, on a made-up machine.
pub fn with_processes(take running: List<FakeProcess>, scene: fn()) {
  files = Kernel.start(running)
  scenarios.run(main, autostart: false, files: files.map(file => (file.0[..], file.1[..])), scene)
}

test "the options are checked before any process is read" with scenarios {
  (arguments, exit_code, mention) = each(
    ("4194305 --entries 512", 2, "levels"),
    ("4194305 --entries 512,500,512,512", 2, "power"),
    ("4194305 --entries 2,2", 2, "small"),
    ("4194305 --entry-size 12", 2, "--entry-size"),
    ("4194305 --more-workers -1", 2, "--more-workers"),
    ("0", 2, "PID"),
    ("4194305 --entries 512,512,512,512,512 --top 0 --more-workers 0 --room 0", 1, "4194305"),
  )
  with_processes([], () => {
    result = run_command(arguments)
    expect result.exit_code == exit_code and result.stdout == "" and result.stderr.contains(mention)
  })
}

test parse_room {
  "0"                   => 0
  "007"                 => 7
  "3K"                  => 3072
  "3M"                  => 3_145_728
  "3G"                  => 3_221_225_472
  "8388607T"            => 0x7fff_ff00_0000_0000
  "9223372036854775807" => 0x7fff_ffff_ffff_ffff
}

test "a room that's too large, or isn't a size, is refused before any process is read"
    with scenarios {
  size = each(
    "12X",
    "",
    "G",
    "4g",
    "4GB",
    "4KG",
    "1.5G",
    "4 G",
    " 4",
    "+4",
    "-4",
    "1e9",
    "1_000",
    "1P",
    "8388608T",
    "9223372036854775808",
    "99999999999999999999K",
  )
  with_processes([], () => {
    expect run_command("4194305 --room '{size}'") == CommandResult {
      exit_code: 2,
      stderr: "pagetables: --room has to be a whole number, perhaps followed by K, M, G or T, and less than 2^63 bytes\n",
    }
  })
}

test "--like has to be given a PID, and excuses no other mistake" with scenarios {
  (arguments, exit_code, mention) = each(
    ("10 --like worker", 2, "--like"),
    ("10 --like 0", 2, "--like"),
    ("10 --like -1", 2, "--like"),
    ("10 --like 10,11", 2, "--like"),
    ("10 --like 9223372036854775808", 2, "--like"),
    ("10 --like", 2, "--like"),
    ("--like 10 --room 12X", 2, "--room"),
    ("--name no-such-worker --like 10", 1, "no-such-worker"),
  )
  with_processes(workers_and_a_helper(), () => {
    result = run_command(arguments)
    expect result.exit_code == exit_code and result.stdout == "" and result.stderr.contains(mention)
  })
}
