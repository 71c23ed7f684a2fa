// Chooses the processes to measure.
import system
import ./proc_text { Status }

// The kernel keeps only this much of a process's name.
const max_name_bytes = 15

// Returns `ids`, the processes that have one of the `names`, and perhaps all of their descendants.
pub fn select(running: [Status], ids: [Int], names: [Text], has_children: Bool) -> Set<Int> {
  var chosen = Set.of(ids)
  for process in running {
    if names.any(name => is_named(process, name)) { _ = chosen.add(process.process_id) }
  }

  if not has_children { return chosen }

  children = running.group_by(process => process.parent_id)
  var waiting = Deque<Int>()
  for id in chosen { waiting.push_back(id) }
  while waiting.pop_front() is some(parent) {
    for child in children.get(parent) else continue {
      if chosen.add(child.process_id) { waiting.push_back(child.process_id) }
    }
  }

  chosen
}

pub fn is_named(process: Status, name: Str) -> Bool {
  process.name == system.raw_name_bytes(name).first_items(max_name_bytes)
}
