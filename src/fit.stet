// Works out how many more workers fit in a given amount of memory, for each limit on a page's size.
import ./caches { Caches, HugePages, InMemory }
import ./cost
import ./geometry { Geometry, Span }
import ./memory { Memory, Region }
import ./projection
import ./tally { Run }
import ./what_if

pub type Room = Int where it >= 0

// Which of the measured processes a new worker is taken to be like.
pub type Like = costliest | average_of(ids: Set<Int>)

// How many more workers like this fit in this room?
pub data Question { room: Room, like: Like }

pub data Fit {
  room_bytes: Room,
  is_incomplete: Bool,    // whether a process was left out, so that fewer may fit
  like_pids: List<Int>?,  // the processes that were averaged, lowest first, if any were named
  plans: List<Plan>,
}

pub data Plan {
  page_limit: Span,  // the machine's own page size stands for leaving the pages as they are
  huge_pages: List<HugePages>,
  growth_bytes: Int,  // what the measured processes still need, which can be negative
  worker_pid: Int?,   // none if the new worker is an average
  worker_table_bytes: Int,
  worker_memory_bytes: Int,
  more_workers: Int,
  short_bytes: Int,
}

// What one more process like this one would cost.
data Worker { id: Int, table_bytes: Int, memory_bytes: Int }

// What's been added up for one plan.
type Draft {
  page_limit: Span,
  caches: Caches = Caches(),
  workers: List<Worker> = [],  // one for each process
}

pub type Planner {
  pub readonly question: Question,
  drafts: List<Draft>,
  in_memory: InMemory = InMemory(),
}

pub fn Planner.new(take question: Question, geometry: Geometry) -> Planner {
  claim result.drafts.size == 1 + min(geometry.levels.size, 2)
  claim every at, draft in result.drafts {
    draft.page_limit == (if at == 0 { geometry.page_bytes } else { geometry.levels[at - 1].span })
      and draft.workers.is_empty()
      and draft.caches.is_empty()
  }

  claim result.in_memory.is_empty() and identical(result.question, question)

  var drafts: List<Draft> = [Draft { page_limit: geometry.page_bytes }]
  for page_limit in geometry.larger_pages() { drafts.push(Draft { page_limit }) }
  Planner { question, drafts }
}

pub fn Planner.add(edit self, id: Int, memory: Memory, geometry: Geometry) {
  claim @has_gained(old self, id, memory, what_if.with_shared_memory_touched(memory), geometry)

  touched = what_if.with_shared_memory_touched(memory)
  for edit draft in @drafts { draft.add(id, memory.regions, touched, geometry) }
  @in_memory.add(memory)
}

fn Draft.add(edit self, id: Int, regions: [Region], touched: [Run], geometry: Geometry) {
  claim @has_gained(old self, id, regions, touched, geometry)

  sizes = what_if.larger_pages_for_caches(regions, geometry, @page_limit)
  @caches.add(regions, sizes, geometry)
  @workers.push(Worker {
    id,
    table_bytes: projection.bytes_with(touched, sizes, geometry),
    memory_bytes: own_memory(regions),
  })
}

// The kernel calls a shared page private too, while only one process maps it. So it does with a
// file's dirty page that a private mapping has only read, but that one isn't anonymous.
fn own_memory(regions: [Region]) -> Int {
  regions.sum(region => match region.source.kind {
    :shared => 0
    :anonymous => region.private_dirty_bytes + region.proportional_swap_bytes
    :file =>
      min(region.private_dirty_bytes, region.anonymous_bytes) + region.proportional_swap_bytes
  })
}

// `counted_bytes` is what the processes' tables cost now. At least one process has to have been
// added, and if the question names some, one of those.
pub fn Planner.plans(self, counted_bytes: Int, geometry: Geometry) -> List<Plan> {
  claim @is_answered_by(result, counted_bytes, geometry.page_bytes)
  claim every plan in result { fills(plan, @question.room, geometry.page_bytes) }

  @drafts.map(
    draft => draft.plan(@in_memory, @question.room, counted_bytes, geometry, @question.like)
  )
}

fn Draft.plan(
  self,
  in_memory: InMemory,
  room: Room,
  counted_bytes: Int,
  geometry: Geometry,
  like: Like,
) -> Plan {
  claim is_plan_of(result, self, in_memory, counted_bytes, geometry.page_bytes, like)
  claim fills(result, room, geometry.page_bytes)

  // Unless some are named, no process is so large that this many more would overfill the room.
  claim if like is :costliest {
    every worker in @workers {
      result.more_workers == 0
        or result.growth_bytes + result.more_workers * (worker.table_bytes + worker.memory_bytes)
          <= room
    }
  }

  // A new worker is the average of these.
  (typical, worker_pid) = @typical_workers(like)
  worker_table_bytes = typical.sum(worker => worker.table_bytes).ceil_div(typical.size)
  worker_memory_bytes = typical.sum(worker => worker.memory_bytes).ceil_div(typical.size)
  growth_bytes = @workers.sum(worker => worker.table_bytes)
    - counted_bytes
    + @caches.bytes_to_come(in_memory, geometry.page_bytes)

  // Growth can be negative, so this can be too large for an Int.
  left = i128(room) - growth_bytes
  Plan {
    page_limit: @page_limit,
    huge_pages: @caches.huge_pages(geometry),
    growth_bytes,
    worker_pid,
    worker_table_bytes,
    worker_memory_bytes,
    more_workers: Int(
      max(left, 0) / max(worker_table_bytes + worker_memory_bytes, geometry.page_bytes)
    ),
    short_bytes: Int(max(-left, 0)),
  }
}

// Returns the workers that a new one is like, and the id that the plan shows, if any.
fn Draft.typical_workers(self, like: Like) -> (List<Worker>, Int?) {
  match like {
    :costliest => {
      worker = costliest(@workers)
      ([worker], worker.id)
    }
    :average_of(ids) => (@workers.filter(worker => ids.has(worker.id)), none)
  }
}

// A tie goes to the lowest id.
fn costliest(workers: [Worker]) -> Worker {
  claim is_costliest(result, workers)

  workers.max_by(worker => (worker.table_bytes + worker.memory_bytes, -worker.id))
    else panic("a plan needs a measured process")
}

// What the plans mean.

// The growth and the workers fit in the room, unless the plan is short, and one more never does.
pub spec fn fills(plan: Plan, room: Int, page_bytes: Int) -> Bool {
  each_bytes = max(plan.worker_table_bytes + plan.worker_memory_bytes, page_bytes)
  used = plan.growth_bytes + plan.more_workers * each_bytes
  plan.more_workers >= 0
    and used + each_bytes > room
    and if plan.growth_bytes > room {
      plan.more_workers == 0 and plan.short_bytes == plan.growth_bytes - room
    } else {
      used <= room and plan.short_bytes == 0
    }
}

pub spec fn Planner.has_gained(
  self,
  was: Planner,
  id: Int,
  memory: Memory,
  touched: [Run],
  geometry: Geometry,
) -> Bool {
  identical(@question, was.question)
    and @in_memory.has_gained(was.in_memory, memory)
    and @drafts.size == was.drafts.size
    and every at, draft in @drafts {
      draft.has_gained(was.drafts[at], id, memory.regions, touched, geometry)
    }
}

// A process pays for all of its tables, and for what's in its private regions. Its caches
// are added to the others'.
spec fn Draft.has_gained(
  self,
  was: Draft,
  id: Int,
  regions: [Region],
  touched: [Run],
  geometry: Geometry,
) -> Bool {
  sizes = what_if.larger_pages_for_caches(regions, geometry, was.page_limit)
  private = regions.filter(region => region.source.kind is :anonymous | :file)
  @page_limit == was.page_limit
    and @caches.has_gained(was.caches, regions, sizes, geometry)
    and @workers.last() is some(worker)
    and @workers == was.workers + [worker]
    and worker.id == id
    and worker.table_bytes == cost.bytes_needed(what_if.resized(touched, sizes), geometry.levels)
    and worker.memory_bytes
      == private.sum(region => bytes_written(region) + region.proportional_swap_bytes)
}

spec fn bytes_written(region: Region) -> Int {
  is_partly_read =
    region.source.kind == :file and region.private_dirty_bytes > region.anonymous_bytes
  if is_partly_read { region.anonymous_bytes } else { region.private_dirty_bytes }
}

pub spec fn Planner.has_workers(self, ids: [Int]) -> Bool {
  every draft in @drafts { draft.workers.map(worker => worker.id) == ids }
}

pub spec fn Planner.is_answered_by(
  self,
  plans: [Plan],
  counted_bytes: Int,
  page_bytes: Span,
) -> Bool {
  plans.size == @drafts.size and every at, draft in @drafts {
    is_plan_of(plans[at], draft, @in_memory, counted_bytes, page_bytes, @question.like)
  }
}

spec fn is_plan_of(
  plan: Plan,
  draft: Draft,
  in_memory: InMemory,
  counted_bytes: Int,
  page_bytes: Span,
  like: Like,
) -> Bool {
  plan.page_limit == draft.page_limit
    and match like {
      :costliest => is_for_the_costliest(plan, draft.workers)
      :average_of(ids) =>
        is_for_the_average(plan, draft.workers.filter(worker => ids.has(worker.id)))
    }
    and plan.growth_bytes
      == draft.workers.sum(each => each.table_bytes)
        - counted_bytes
        + draft.caches.bytes_missing(in_memory, page_bytes)
}

spec fn is_for_the_costliest(plan: Plan, workers: [Worker]) -> Bool {
  plan.worker_pid is some(id)
    and is_costliest(
      Worker { id, table_bytes: plan.worker_table_bytes, memory_bytes: plan.worker_memory_bytes },
      workers,
    )
}

spec fn is_costliest(worker: Worker, workers: [Worker]) -> Bool {
  bytes = worker.table_bytes + worker.memory_bytes
  workers.has(worker) and every other in workers {
    other_bytes = other.table_bytes + other.memory_bytes
    other_bytes < bytes or (other_bytes == bytes and worker.id <= other.id)
  }
}

spec fn is_for_the_average(plan: Plan, named: [Worker]) -> Bool {
  plan.worker_pid is none
    and is_rounded_up(plan.worker_table_bytes, named.sum(worker => worker.table_bytes), named.size)
    and is_rounded_up(
      plan.worker_memory_bytes,
      named.sum(worker => worker.memory_bytes),
      named.size,
    )
}

// Whether this is the least that each of `count` can have, for them to have the total between them.
spec fn is_rounded_up(each_bytes: Int, total_bytes: Int, count: Int) -> Bool {
  (each_bytes - 1) * count < total_bytes <= each_bytes * count
}

// Rounding never lets in more than would fit, if the new workers were an even mix of those named.
pub proof fn an_even_mix_fits(plan: Plan, named: [Worker], room: Int, page_bytes: Span) {
  require fills(plan, room, page_bytes), is_for_the_average(plan, named), plan.more_workers > 0
  claim plan.more_workers
      * (named.sum(worker => worker.table_bytes) + named.sum(worker => worker.memory_bytes))
    <= named.size * (room - plan.growth_bytes)

  each_bytes = plan.worker_table_bytes + plan.worker_memory_bytes
  prove plan.more_workers * each_bytes <= room - plan.growth_bytes
}
