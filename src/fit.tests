import ./cost
import ./samples { gib, memory_of, mib, page, pages, region, x86 }
import ./sources { Kind }

fn plans_for(processes: [(Int, Memory)], room: Room, like: Like = :costliest) -> List<Plan> {
  var planner = Planner(Question { room, like }, x86()), counted_bytes = 0
  for (id, memory) in processes {
    planner.add(id, memory, x86())
    counted_bytes += cost.cost_of(memory.runs, memory.regions.size, x86()).bytes()
  }

  planner.plans(counted_bytes, x86())
}

fn average_of(ids: [Int]) -> Like { :average_of(Set.of(ids)) }

// It has a page in each of its first `blocks`, which need two tables more than that.
fn private(blocks: Size, private_dirty_bytes: Size) -> Memory {
  memory_of(
    [Region { ..region(:anonymous, 0, gib), private_dirty_bytes }],
    List.filled_by(blocks, at => pages(at * 2 * mib)),
  )
}

fn full_cache() -> Memory {
  var cache = region(:shared, 0, gib)
  cache.source.name = "/dev/shm/cache"
  var memory = memory_of([cache], [pages(0, gib)])
  memory.add_file_pages(pages(0, gib))
  memory
}

fn worker_of(plan: Plan) -> (Int?, Int, Int) {
  (plan.worker_pid, plan.worker_table_bytes / page, plan.worker_memory_bytes / page)
}

test "the worker has the greatest sum, though others have more tables or more memory" {
  processes: List<(Int, Memory)> = [
    (1, private(8, page)),
    (2, private(6, 6 * page)),
    (3, private(1, 8 * page)),
  ]
  expect worker_of(plans_for(each(processes, processes.reversed()), gib)[0]) == (2, 8, 6)
}

test "a tie goes to the lowest PID, in whatever order they come" {
  processes: List<(Int, Memory)> = [(7, private(1, 5 * page)), (8, private(5, page))]
  expect worker_of(plans_for(each(processes, processes.reversed()), gib)[0]) == (7, 3, 5)
}

test "each plan has a worker of its own" {
  plans = plans_for([(1, full_cache()), (2, private(1, page))], gib)
  expect plans.map(plan => worker_of(plan)) == [(1, 514, 0), (2, 3, 1), (2, 3, 1)]
}

test "the named workers' tables and memory are averaged apart, and each is rounded up" {
  processes: List<(Int, Memory)> = [
    (1, private(1, 0)),
    (2, private(1, 0)),
    (3, private(2, 1)),
    (4, private(9, mib)),
  ]
  plan = plans_for(each(processes, processes.reversed()), 90 * page, average_of([1, 2, 3]))[0]
  expect plan.worker_pid is none
  expect (plan.worker_table_bytes, plan.worker_memory_bytes, plan.more_workers) == (13_654, 1, 26)
}

test "each plan has an average of its own" {
  plans = plans_for([(1, full_cache()), (2, private(2, 2 * page))], gib, average_of([1, 2]))
  expect plans.map(plan => worker_of(plan)) == [(none, 259, 1), (none, 3, 1), (none, 2, 1)]
}

test "it's the average that's taken to cost a page, and not each of those in it" {
  processes: List<(Int, Memory)> = [(1, memory_of([], [])), (2, private(0, page))]
  plan = plans_for(processes, 10 * page - 1, average_of([1, 2]))[0]
  expect (plan.worker_table_bytes, plan.worker_memory_bytes, plan.more_workers) == (0, 2048, 9)
}

test "own memory is what's written or swapped in private regions" {
  kind = each(Kind.all)
  used = Region {
    ..region(kind, 0, gib),
    is_accessible: each(true, false),
    resident_bytes: 1,
    proportional_bytes: 2,
    swapped_bytes: 4,
    private_dirty_bytes: 8,
    anonymous_bytes: each(8, 32),
    proportional_swap_bytes: 16,
  }

  expect own_memory([used]) == if kind == :shared { 0 } else { 24 }
}

test "what was only read in a private mapping of a file isn't own memory" {
  (anonymous_bytes, own_bytes) = each((0, 16), (7, 23))
  mapped = Region {
    ..region(:file, 0, gib),
    private_dirty_bytes: 8,
    anonymous_bytes,
    proportional_swap_bytes: 16,
  }

  // Another region's anonymous pages don't make up the difference.
  forked = Region { ..region(:file, gib, gib), anonymous_bytes: 32 }
  expect own_memory([mapped, forked]) == own_bytes
}

test "a worker that costs nothing is taken to cost a page" {
  plan = plans_for([(1, memory_of([], []))], 10 * page - 1)[0]
  expect worker_of(plan) == (1, 0, 0) and plan.more_workers == 9
}

test "growth that's negative adds to the room, however large that is" {
  (room, more_workers) = each((0, 256), (Int.max_value(), (1 << 50) + 255))
  plan = plans_for([(1, full_cache())], room)[1]
  expect (plan.growth_bytes, plan.more_workers, plan.short_bytes) == (-2 * mib, more_workers, 0)
}
