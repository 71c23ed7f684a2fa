// Projects what the tables would cost with more workers, or with larger pages.
import ./cost
import ./geometry { Geometry, Span }
import ./memory { Memory }
import ./reserve { Reserve }
import ./tally { Run }
import ./what_if

// What the processes so far would cost, together and the costliest by itself.
type Costs {
  total_bytes: Int = 0,
  worker_bytes: Int = 0,
  by_process: ProofOnly<List<Int>> = proof_only([]),
}
  claim @total_bytes == @by_process.sum() and is_costliest(@worker_bytes, @by_process)
  claim 0 <= @worker_bytes <= @total_bytes

spec fn is_costliest(bytes: Int, costs: [Int]) -> Bool {
  (bytes == 0 or costs.has(bytes)) and every other in costs { other <= bytes }
}

// What's been added up for one size of page.
type Scenario {
  page_limit: Span,
  as_touched: Costs = Costs {},
  all_touched: Costs = Costs {},
  reserve: Reserve = Reserve(),
}

pub type Projection { scenarios: List<Scenario> }

pub data Forecast {
  page_limit: Span,      // the machine's own page size stands for leaving the pages as they are
  is_all_touched: Bool,  // whether every process has touched all of its shared memory
  total_bytes: Int,
  worker_bytes: Int,
  more_workers: Size,
  with_more_bytes: Int,
  reserve_bytes: Int,  // the huge pages that the measured processes' regions would move to
}

pub data TooManyWorkers {}

pub fn Projection.new(geometry: Geometry) -> Projection {
  claim result.scenarios.size == 1 + min(geometry.levels.size, 2)
  claim every at, scenario in result.scenarios {
    scenario.page_limit
        == (if at == 0 { geometry.page_bytes } else { geometry.levels[at - 1].span })
      and scenario.as_touched.by_process.is_empty()
      and scenario.all_touched.by_process.is_empty()
  }

  var scenarios: List<Scenario> = [Scenario { page_limit: geometry.page_bytes }]
  for page_limit in geometry.larger_pages() { scenarios.push(Scenario { page_limit }) }
  Projection { scenarios }
}

// Whether the first scenario leaves the pages as they are, and has processes that cost this much.
pub spec fn Projection.starts_from(self, geometry: Geometry, costs: [Int]) -> Bool {
  @scenarios.size >= 1
    and @scenarios[0].page_limit == geometry.page_bytes
    and @scenarios[0].as_touched.by_process == costs
}

pub fn Projection.add(edit self, memory: Memory, geometry: Geometry) {
  proved require memory.block_bytes == geometry.block_bytes()
  claim @scenarios.size == old @scenarios.size

  // In each scenario, the process costs exactly the tables that its pages would then need.
  claim every at, scenario in @scenarios {
    was = (old @scenarios)[at]
    sizes = what_if.larger_pages(memory.regions, geometry, was.page_limit)
    scenario.page_limit == was.page_limit
      and scenario.as_touched.by_process
        == was.as_touched.by_process + [bytes_needed_with(memory.found, sizes, geometry)]
      and scenario.all_touched.by_process
        == was.all_touched.by_process
          + [bytes_needed_with(what_if.with_shared_memory_touched(memory), sizes, geometry)]
  }

  claim if @scenarios.size >= 1 and @scenarios[0].page_limit == geometry.page_bytes {
    @scenarios[0].as_touched.by_process
      == (old @scenarios)[0].as_touched.by_process
        + [cost.bytes_needed(memory.found, geometry.levels)]
  }

  // No larger page is as small as the machine's own, so that limit moves nothing.
  prove what_if.resized(
    memory.found,
    what_if.larger_pages(memory.regions, geometry, geometry.page_bytes),
  ) == memory.found

  touched = what_if.with_shared_memory_touched(memory)
  for edit scenario in @scenarios { scenario.add(memory, touched, geometry) }
}

fn Scenario.add(edit self, memory: Memory, touched: [Run], geometry: Geometry) {
  proved require memory.block_bytes == geometry.block_bytes()
  claim @page_limit == old @page_limit
  claim @as_touched.by_process
    == old @as_touched.by_process + [
      bytes_needed_with(
        memory.found,
        what_if.larger_pages(memory.regions, geometry, @page_limit),
        geometry,
      ),
    ]
  claim @all_touched.by_process
    == old @all_touched.by_process + [
      bytes_needed_with(
        touched,
        what_if.larger_pages(memory.regions, geometry, @page_limit),
        geometry,
      ),
    ]

  sizes = what_if.larger_pages(memory.regions, geometry, @page_limit)
  proof what_if.resizing_keeps_blocks_same(memory.runs, memory.found, sizes, memory.block_bytes)
  proof cost.joining_keeps_the_cost(
    what_if.resized(memory.runs, sizes),
    what_if.resized(memory.found, sizes),
    geometry,
  )
  @as_touched.add(bytes_with(memory.runs, sizes, geometry))
  @all_touched.add(bytes_with(touched, sizes, geometry))
  @reserve.add(memory.regions, sizes)
}

pub fn Projection.forecasts(self, more_workers: Size) -> List<Forecast> {
  claim if succeeds { result.size == 2 * @scenarios.size }
  claim if succeeds {
    every at, scenario in @scenarios {
      is_forecast_of(result[2 * at], scenario, false, more_workers)
        and is_forecast_of(result[2 * at + 1], scenario, true, more_workers)
    }
  }

  claim if fails {
    any scenario in @scenarios {
      is_too_large(scenario.as_touched, more_workers)
        or is_too_large(scenario.all_touched, more_workers)
    }
  }

  var forecasts = List<Forecast>()
  for scenario in @scenarios {
    for is_all_touched in [false, true] {
      costs = if is_all_touched { scenario.all_touched } else { scenario.as_touched }
      added_bytes = costs.worker_bytes.checked_mul(more_workers) else fail TooManyWorkers {}
      forecasts.push(Forecast {
        page_limit: scenario.page_limit,
        is_all_touched,
        total_bytes: costs.total_bytes,
        worker_bytes: costs.worker_bytes,
        more_workers,
        with_more_bytes: costs.total_bytes.checked_add(added_bytes) else fail TooManyWorkers {},
        reserve_bytes: scenario.reserve.bytes(),
      })
    }
  }

  forecasts
}

// A forecast has every process, and each new worker costs as much as the costliest of them.
spec fn is_forecast_of(
  forecast: Forecast,
  scenario: Scenario,
  is_all_touched: Bool,
  more_workers: Int,
) -> Bool {
  costs = if is_all_touched { scenario.all_touched } else { scenario.as_touched }
  forecast.page_limit == scenario.page_limit
    and forecast.is_all_touched == is_all_touched
    and forecast.more_workers == more_workers
    and forecast.total_bytes == costs.by_process.sum()
    and is_costliest(forecast.worker_bytes, costs.by_process)
    and forecast.with_more_bytes == forecast.total_bytes + more_workers * forecast.worker_bytes
}

spec fn is_too_large(costs: Costs, more_workers: Int) -> Bool {
  costs.total_bytes + more_workers * costs.worker_bytes > Int.max_value()
}

spec fn bytes_needed_with(runs: [Run], sizes: [Span?], geometry: Geometry) -> Int {
  cost.bytes_needed(what_if.resized(runs, sizes), geometry.levels)
}

pub fn bytes_with(runs: [Run], sizes: [Span?], geometry: Geometry) -> Int {
  claim result == bytes_needed_with(runs, sizes, geometry) and result >= 0

  cost.cost_of(what_if.with_pages(runs, sizes), sizes.size, geometry).bytes()
}

fn Costs.add(edit self, bytes: Int) {
  proved require bytes >= 0
  claim @by_process == old @by_process + [bytes]

  @by_process = proof_only(@by_process + [bytes])
  @total_bytes += bytes
  @worker_bytes = max(@worker_bytes, bytes)
}
