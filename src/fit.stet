// Works out how many more workers fit in a given amount of memory, for each limit on a page's size.
import ./caches { Caches, HugePages }
import ./cost
import ./geometry { Geometry, Span }
import ./memory { Memory, Region }
import ./projection
import ./tally { Run }
import ./what_if

pub type Room = Int where it >= 0

pub data Fit {
  room_bytes: Room,
  is_incomplete: Bool,  // whether a process was left out, so that fewer may fit
  plans: List<Plan>,
}

pub data Plan {
  page_limit: Span,  // the machine's own page size stands for leaving the pages as they are
  huge_pages: List<HugePages>,
  growth_bytes: Int,  // what the measured processes still need, which can be negative
  worker_pid: Int,
  worker_table_bytes: Int,
  worker_memory_bytes: Int,
  more_workers: Int,
  short_bytes: Int,
}

// What one more process like this one would cost.
data Worker { id: Int, table_bytes: Int, memory_bytes: Int }

// What's been added up for one plan.
type Draft {
  page_limit: Span,
  table_bytes: Int = 0,
  costliest: Worker? = none,
  caches: Caches = Caches(),
  workers: ProofOnly<List<Worker>> = proof_only([]),  // one for each process
}
  claim @table_bytes == @workers.sum(worker => worker.table_bytes)
  claim if @costliest is some(worker) {
    is_costliest(worker, @workers)
  } else {
    @workers.is_empty()
  }

spec fn is_costliest(worker: Worker, workers: [Worker]) -> Bool {
  bytes = worker.table_bytes + worker.memory_bytes
  workers.has(worker) and every other in workers {
    other_bytes = other.table_bytes + other.memory_bytes
    other_bytes < bytes or (other_bytes == bytes and worker.id <= other.id)
  }
}

pub type Planner { drafts: List<Draft> }

pub fn Planner.new(geometry: Geometry) -> Planner {
  claim result.drafts.size == 1 + min(geometry.levels.size, 2)
  claim every at, draft in result.drafts {
    draft.page_limit == (if at == 0 { geometry.page_bytes } else { geometry.levels[at - 1].span })
      and draft.workers.is_empty()
      and draft.caches.bytes_missing() == 0
  }

  var drafts: List<Draft> = [Draft { page_limit: geometry.page_bytes }]
  for page_limit in geometry.larger_pages() { drafts.push(Draft { page_limit }) }
  Planner { drafts }
}

pub fn Planner.add(edit self, id: Int, memory: Memory, geometry: Geometry) {
  claim @has_gained(
    old self,
    id,
    memory.regions,
    what_if.with_shared_memory_touched(memory),
    geometry,
  )

  touched = what_if.with_shared_memory_touched(memory)
  for edit draft in @drafts { draft.add(id, memory.regions, touched, geometry) }
}

fn Draft.add(edit self, id: Int, regions: [Region], touched: [Run], geometry: Geometry) {
  claim @has_gained(old self, id, regions, touched, geometry)

  sizes = what_if.larger_pages_for_caches(regions, geometry, @page_limit)
  @caches.add(regions, sizes, geometry)
  @add_worker(Worker {
    id,
    table_bytes: projection.bytes_with(touched, sizes, geometry),
    memory_bytes: own_memory(regions),
  })
}

// The kernel calls a shared page private too, while only one process maps it. So it does with a
// file's dirty page that a private mapping has only read, but that one isn't anonymous.
fn own_memory(regions: [Region]) -> Int {
  regions.sum(region => match region.source.kind {
    :shared => 0
    :anonymous => region.private_dirty_bytes + region.proportional_swap_bytes
    :file =>
      min(region.private_dirty_bytes, region.anonymous_bytes) + region.proportional_swap_bytes
  })
}

fn Draft.add_worker(edit self, worker: Worker) {
  claim @workers == old @workers + [worker]
  claim @page_limit == old @page_limit and identical(@caches, old @caches)

  @workers = proof_only(@workers + [worker])
  @table_bytes += worker.table_bytes
  if @costliest is not some(other) or worker.outranks(other) { @costliest = worker }
}

fn Worker.bytes(self) -> Int { @table_bytes + @memory_bytes }

fn Worker.outranks(self, other: Worker) -> Bool {
  @bytes() > other.bytes() or (@bytes() == other.bytes() and @id < other.id)
}

// `counted_bytes` is what the processes' tables cost now. At least one has to have been added.
pub fn Planner.plans(self, room: Room, counted_bytes: Int, geometry: Geometry) -> List<Plan> {
  claim @has_plans(result, counted_bytes)
  claim every plan in result { fills(plan, room, geometry.page_bytes) }

  @drafts.map(draft => draft.plan(room, counted_bytes, geometry))
}

fn Draft.plan(self, room: Room, counted_bytes: Int, geometry: Geometry) -> Plan {
  claim is_plan_of(result, self, counted_bytes) and fills(result, room, geometry.page_bytes)

  // No measured process is so large that this many more of it would overfill the room.
  claim every worker in @workers {
    result.more_workers == 0
      or result.growth_bytes + result.more_workers * (worker.table_bytes + worker.memory_bytes)
        <= room
  }

  worker = @costliest else panic("a plan needs a measured process")
  growth_bytes = @table_bytes - counted_bytes + @caches.bytes_to_come()

  // Growth can be negative, so this can be too large for an Int.
  left = i128(room) - growth_bytes
  Plan {
    page_limit: @page_limit,
    huge_pages: @caches.huge_pages(geometry),
    growth_bytes,
    worker_pid: worker.id,
    worker_table_bytes: worker.table_bytes,
    worker_memory_bytes: worker.memory_bytes,
    more_workers: Int(max(left, 0) / max(worker.bytes(), geometry.page_bytes)),
    short_bytes: Int(max(-left, 0)),
  }
}

// What the plans mean.

// The growth and the workers fit in the room, unless the plan is short, and one more never does.
pub spec fn fills(plan: Plan, room: Int, page_bytes: Int) -> Bool {
  each_bytes = max(plan.worker_table_bytes + plan.worker_memory_bytes, page_bytes)
  used = plan.growth_bytes + plan.more_workers * each_bytes
  plan.more_workers >= 0
    and used + each_bytes > room
    and if plan.growth_bytes > room {
      plan.more_workers == 0 and plan.short_bytes == plan.growth_bytes - room
    } else {
      used <= room and plan.short_bytes == 0
    }
}

pub spec fn Planner.has_gained(
  self,
  was: Planner,
  id: Int,
  regions: [Region],
  touched: [Run],
  geometry: Geometry,
) -> Bool {
  @drafts.size == was.drafts.size and every at, draft in @drafts {
    draft.has_gained(was.drafts[at], id, regions, touched, geometry)
  }
}

// A process pays for all of its tables, and for what's in its private regions. What's in its caches
// is added to theirs.
spec fn Draft.has_gained(
  self,
  was: Draft,
  id: Int,
  regions: [Region],
  touched: [Run],
  geometry: Geometry,
) -> Bool {
  sizes = what_if.larger_pages_for_caches(regions, geometry, was.page_limit)
  private = regions.filter(region => region.source.kind is :anonymous | :file)
  @page_limit == was.page_limit
    and @caches.has_gained(was.caches, regions, sizes, geometry)
    and @workers.last() is some(worker)
    and @workers == was.workers + [worker]
    and worker.id == id
    and worker.table_bytes == cost.bytes_needed(what_if.resized(touched, sizes), geometry.levels)
    and worker.memory_bytes
      == private.sum(region => bytes_written(region) + region.proportional_swap_bytes)
}

spec fn bytes_written(region: Region) -> Int {
  is_partly_read =
    region.source.kind == :file and region.private_dirty_bytes > region.anonymous_bytes
  if is_partly_read { region.anonymous_bytes } else { region.private_dirty_bytes }
}

pub spec fn Planner.has_plans(self, plans: [Plan], counted_bytes: Int) -> Bool {
  plans.size == @drafts.size
    and every at, draft in @drafts { is_plan_of(plans[at], draft, counted_bytes) }
}

spec fn is_plan_of(plan: Plan, draft: Draft, counted_bytes: Int) -> Bool {
  worker = Worker {
    id: plan.worker_pid,
    table_bytes: plan.worker_table_bytes,
    memory_bytes: plan.worker_memory_bytes,
  }

  plan.page_limit == draft.page_limit
    and is_costliest(worker, draft.workers)
    and plan.growth_bytes
      == draft.workers.sum(each => each.table_bytes) - counted_bytes + draft.caches.bytes_missing()
}
