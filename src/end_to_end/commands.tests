// Helps to run the command inside `with_processes`, and to read what it printed.
import json
import system
import server/scenarios { CommandResult, main_host, run_command }
import /src/plain_count
import /src/spacing { words }

pub fn search_for(name: [u8], options: Str = "") -> CommandResult {
  run_command("--name '{system.decode_file_name(name)}' {options}")
}

pub fn deny_status(ids: [Int]) {
  main_host().edit_disk(disk => { disk.denied = ids.map(id => "/proc/{id}/status") })
}

// Whether the text has this row, however its columns are lined up.
pub fn has_row(result: CommandResult, row: Str) -> Bool {
  result.stdout.lines().any(line => words(line) == row)
}

// The rest read what --json printed.

pub fn plans_of(exported: CommandResult) -> List<plain_count.Plan> {
  json.parse(exported.stdout).at("fit").at("plans").decode<List<plain_count.Plan>>()
}

// One figure of each plan.
pub fn column(exported: CommandResult, key: Str) -> List<Int> {
  json.parse(exported.stdout).at("fit").at("plans").items().map(plan => plan.at(key).int())
}

pub fn like_pids(exported: CommandResult) -> List<Int> {
  json.parse(exported.stdout).at("fit").at("like_pids").decode<List<Int>>()
}

pub fn without_fit(exported: CommandResult) -> CommandResult {
  before = exported.stdout.cut_text(",\n  \"fit\"").0
  CommandResult { ..exported, stdout: "{before}\n}\n" }
}
