// The pages that a process would have if it touched more memory, or had larger pages.
import ./geometry { Geometry, Span }
import ./memory { Memory, Region, Source }
import ./tally { Run }

// What a worker's pages come to in the end, once it has read all of its shared memory.
pub fn with_shared_memory_touched(memory: Memory) -> List<Run> {
  var runs = List<Run>(), next = 0
  for at, region in memory.regions {
    fills_gaps = region.source.kind == :shared and region.is_accessible
    var from = region.start
    while memory.runs.get(next) is some(run) and run.region == at {
      if fills_gaps and from < run.start {
        runs.push(Run { region: at, start: from, end: run.start, page_bytes: region.page_bytes })
      }

      runs.push(run)
      from = run.end
      next += 1
    }

    if fills_gaps and from < region.end {
      runs.push(Run { region: at, start: from, end: region.end, page_bytes: region.page_bytes })
    }
  }

  runs
}

// Gives each region's runs the page size that `larger_pages` chose for it.
pub fn with_pages(runs: [Run], sizes: [Span?]) -> List<Run> {
  runs.map(run => Run {
    ..run,
    page_bytes: max(run.page_bytes, sizes[run.region] else run.page_bytes),
  })
}

// For each region, the largest reserved huge page up to `limit` that it could move to, if any.
pub fn larger_pages(regions: [Region], geometry: Geometry, limit: Span) -> List<Span?> {
  sizes = geometry.larger_pages().filter(size => size <= limit)
  regions.map(region => {
    if not can_move(region, geometry) { return none }
    sizes.filter(size => region.page_bytes < size <= region.size()).max()
  })
}

const shared_memory_names: List<Text> = [
  "/dev/zero (deleted)",
  "/dev/shm/",
  "/memfd:",
  "[anon_shmem:",
]

// Any other shared region may be a file on a disk, which can't be put in reserved huge pages. The
// device rules out most disks, but not btrfs or NFS, whose major number is 0 too.
fn is_shared_memory(source: Source) -> Bool {
  if not source.device.starts_with("00:") { return false }
  if source.name.strip_prefix("/SYSV") is some(key) {
    return key.strip_suffix(" (deleted)")?.parse_digits(16) is not none
  }

  shared_memory_names.any(prefix => source.name.starts_with(prefix))
}

fn can_move(region: Region, geometry: Geometry) -> Bool {
  name = region.source.name
  if not region.is_accessible { return false }
  if region.page_bytes > geometry.page_bytes { return true }
  match region.source.kind {
    :shared => is_shared_memory(region.source)
    :file => false

    // A sparse region, such as a thread's stack, would waste far more than its tables cost.
    :anonymous =>
      name != "[heap]" and name != "[stack]" and region.resident_bytes * 2 >= region.size()
  }
}
