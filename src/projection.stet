// Projects what the tables would cost with more workers, or with larger pages.
import ./cost
import ./geometry { Geometry, Span }
import ./memory { Memory, Region, Source }
import ./tally { Run }
import ./what_if

// What the processes so far would cost, together and the costliest by itself.
data Costs { total_bytes: Int = 0, worker_bytes: Int = 0 }

// What's been added up for one size of page.
type Scenario {
  page_limit: Span,
  as_touched: Costs = Costs {},
  all_touched: Costs = Costs {},
  private_reserve_bytes: Int = 0,
  shared_reserves: Map<Source, Int> = Map(),  // the pages are needed once, unlike their tables
}

pub type Projection { scenarios: List<Scenario> }

pub data Forecast {
  page_limit: Span,      // the machine's own page size stands for leaving the pages as they are
  is_all_touched: Bool,  // whether every process has touched all of its shared memory
  total_bytes: Int,
  worker_bytes: Int,
  more_workers: Size,
  with_more_bytes: Int,
  reserve_bytes: Int,  // the huge pages that the measured processes' regions would move to
}

pub data TooManyWorkers {}

pub fn Projection.new(geometry: Geometry) -> Projection {
  var scenarios: List<Scenario> = [Scenario { page_limit: geometry.page_bytes }]
  for page_limit in geometry.larger_pages() { scenarios.push(Scenario { page_limit }) }
  Projection { scenarios }
}

pub fn Projection.add(edit self, memory: Memory, geometry: Geometry) {
  touched = what_if.with_shared_memory_touched(memory)
  for edit scenario in @scenarios {
    sizes = what_if.larger_pages(memory.regions, geometry, scenario.page_limit)
    scenario.as_touched.add(bytes_with(memory.runs, sizes, geometry))
    scenario.all_touched.add(bytes_with(touched, sizes, geometry))
    scenario.reserve(memory.regions, sizes)
  }
}

pub fn Projection.forecasts(self, more_workers: Size) -> List<Forecast> {
  var forecasts = List<Forecast>()
  for scenario in @scenarios {
    for is_all_touched in [false, true] {
      costs = if is_all_touched { scenario.all_touched } else { scenario.as_touched }
      added_bytes = costs.worker_bytes.checked_mul(more_workers) else fail TooManyWorkers {}
      forecasts.push(Forecast {
        page_limit: scenario.page_limit,
        is_all_touched,
        total_bytes: costs.total_bytes,
        worker_bytes: costs.worker_bytes,
        more_workers,
        with_more_bytes: costs.total_bytes.checked_add(added_bytes) else fail TooManyWorkers {},
        reserve_bytes: scenario.private_reserve_bytes + scenario.shared_reserves.values().sum(),
      })
    }
  }

  forecasts
}

fn bytes_with(runs: [Run], sizes: [Span?], geometry: Geometry) -> Int {
  cost.cost_of(what_if.with_pages(runs, sizes), sizes.size, geometry).bytes()
}

fn Costs.add(edit self, bytes: Int) {
  @total_bytes += bytes
  @worker_bytes = max(@worker_bytes, bytes)
}

fn Scenario.reserve(edit self, regions: [Region], sizes: [Span?]) {
  var shared = Map<Source, Int>()
  for at, region in regions {
    bytes = region.size().round_up(sizes[at] else continue)
    if region.source.kind == :shared {
      shared.get_or_insert(region.source, 0) += bytes
    } else {
      @private_reserve_bytes += bytes
    }
  }

  for source, bytes in shared {
    edit most = @shared_reserves.get_or_insert(source, 0)
    most = max(most, bytes)
  }
}
