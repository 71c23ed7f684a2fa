// Adds up the processes. Each is charged for all of its tables, as in the kernel's figure, even in
// the rare case that it shares some with another.
import ./cost { Balance, Cost, RegionCost }
import ./fit { Fit, Planner, Question }
import ./geometry { Geometry, Level }
import ./memory { Region }
import ./processes { Snapshot, Unreadable }
import ./projection { Projection }
import ./sources { Source }
import ./tally { Run }
import ./what_if

// The regions that map one source, in all of the processes.
pub data SourceRow {
  source: Source,
  touched_by: Int = 0,    // how many processes need a table for it
  mapped_bytes: Int = 0,  // in the process that maps most
  own_tables: Int = 0,
  own_bytes: Int = 0,
}

pub data RegionRow { region: Region, cost: RegionCost }

pub data ProcessRow {
  id: Int,
  name: Text,
  proportional_bytes: Int,
  balance: Balance,
  has_changed: Bool,
  neighbors_bytes: Int,
  regions: List<RegionRow>,  // those that need a table, if the report keeps them
}

pub data Unread { id: Int, reason: Unreadable }

pub data NoNamedWorker {}

pub type Report {
  pub readonly geometry: Geometry,
  pub readonly keeps_regions: Bool,
  pub readonly passed_over: Size,  // how many processes a search was denied
  pub readonly processes: List<ProcessRow> = [],
  pub readonly unread: List<Unread> = [],
  pub readonly neighbors_tables: Int = 0,
  pub readonly neighbors_bytes: Int = 0,
  pub readonly balance: Balance = Balance(0, 0),
  pub readonly projection: Projection,
  pub readonly unsized_regions: Int = 0,  // filled whole, since their files' sizes are unknown
  sources: Map<Source, SourceRow> = Map(),
  planner: Planner?,  // if it's to say how many more workers fit
}
  // The rows add up to what was counted, so none of them holds any of what's unexplained.
  claim @sources.values().sum(row => row.own_bytes) + @neighbors_bytes == @balance.counted_bytes
  claim every source, row in @sources { row.source == source and row.mapped_bytes >= 0 }

  // The totals are those of the processes that were measured.
  claim @balance.counted_bytes == @processes.sum(process => process.balance.counted_bytes)
  claim @balance.kernel_bytes == @processes.sum(process => process.balance.kernel_bytes)

  // Projections start from what was counted in each process, and not from the kernel's figure.
  claim @projection.starts_from(@geometry, @processes.map(process => process.balance.counted_bytes))

  // Each plan has a worker for each measured process, and none for one that's unread.
  claim if @planner is some(planner) { planner.has_workers(@processes.map(process => process.id)) }

pub fn Report.new(
  take geometry: Geometry,
  keeps_regions: Bool,
  passed_over: Size,
  question: Question?,
) -> Report {
  claim result.processes.is_empty() and result.unread.is_empty() and result.sources.is_empty()
  claim result.balance.counted_bytes == 0 and result.balance.kernel_bytes == 0
  claim result.neighbors_tables == 0 and result.unsized_regions == 0
  claim result.passed_over == passed_over
  claim identical(result.planner?.question, question)

  planner = question.map(asked => Planner(asked, geometry))
  Report { geometry, keeps_regions, passed_over, projection: Projection(geometry), planner }
}

// It takes the kernel longer to tell which pages are a file's own, and only the plans' caches need
// that.
pub fn Report.needs_file_pages(self, region: Region) -> Bool {
  @planner is not none and region.may_map_a_cache(@geometry)
}

pub fn Report.add(edit self, snapshot: Snapshot) {
  proved require snapshot.memory.block_bytes == @geometry.block_bytes()

  // A process adds all of its own tables, whatever the others have, and whatever the kernel says.
  claim @balance.counted_bytes
    == old @balance.counted_bytes + cost.bytes_needed(snapshot.memory.found, @geometry.levels)
  claim @balance.kernel_bytes == old @balance.kernel_bytes + snapshot.kernel_bytes

  // Each row gains what its own regions need, and nothing from any other's.
  spec memory = snapshot.memory
  spec levels = (old @geometry).levels
  claim every source: Source {
    was = row_for(old @sources, source)
    now = row_for(@sources, source)
    now.own_bytes
        == was.own_bytes
          + total_for(source, memory.regions, at => cost.bytes_owned(memory.found, levels, at))
      and now.own_tables
        == was.own_tables
          + total_for(source, memory.regions, at => cost.count_owned(memory.found, levels, at))
      and now.touched_by
        == was.touched_by + Int(any at, region in memory.regions {
          region.source == source and cost.needs_a_table(memory.found, levels, at)
        })
      and now.mapped_bytes == max(was.mapped_bytes, bytes_mapped(source, memory.regions))
  }

  // The column of tables, with the neighbors' line, has each of them once.
  claim @sources.values().sum(row => row.own_tables) + @neighbors_tables
    == (old @sources).values().sum(row => row.own_tables)
      + old @neighbors_tables
      + cost.count_needed(memory.found, levels)

  // Each region that "all touched" may fill past the end of its file is counted.
  claim @unsized_regions
    == old @unsized_regions + memory.regions.count(region => region.file_size is :unknown)

  // Every plan takes the process in.
  claim (@planner is none) == (old @planner is none)
  claim if @planner is some(now) and old @planner is some(was) {
    now.has_gained(was, snapshot.id, memory, what_if.with_shared_memory_touched(memory), @geometry)
  }

  // The process gets one row, with its own figures and its mark.
  claim @processes.size == old @processes.size + 1
    and @processes[..@processes.size - 1] == old @processes
    and is_row_of_process(@processes[@processes.size - 1], snapshot, levels, @keeps_regions)
  claim @unread == old @unread
    and @geometry == old @geometry
    and @keeps_regions == old @keeps_regions
    and @passed_over == old @passed_over

  proof cost.joining_keeps_the_cost(snapshot.memory.runs, snapshot.memory.found, @geometry)
  regions = snapshot.memory.regions
  counted = cost.cost_of(snapshot.memory.runs, regions.size, @geometry)
  add_rows(edit @sources, rows_by_source(regions, counted))
  @projection.add(snapshot.memory, @geometry)
  if edit @planner is some(planner) { planner.add(snapshot.id, snapshot.memory, @geometry) }
  @unsized_regions += regions.count(region => region.file_size is :unknown)
  balance = Balance(counted.bytes(), snapshot.kernel_bytes)
  @neighbors_tables += counted.neighbors_tables
  @neighbors_bytes += counted.neighbors_bytes
  @balance = @balance.plus(balance)
  @processes.push(ProcessRow {
    id: snapshot.id,
    name: snapshot.name,
    proportional_bytes: regions.sum(region => region.proportional_bytes),
    balance,
    has_changed: snapshot.has_changed,
    neighbors_bytes: counted.neighbors_bytes,
    regions: if @keeps_regions { touched_regions(regions, counted) } else { [] },
  })
}

pub fn Report.add_unread(edit self, id: Int, take reason: Unreadable) {
  // It's listed, and has no part in any figure.
  claim identical(self, Report { ..old self, unread: @unread })
  claim @unread == old @unread + [Unread { id, reason }]

  @unread.push(Unread { id, reason })
}

// Answers the report's question, if it has one. At least one process has to have been measured. It
// fails if the question names some, and none of those was.
pub fn Report.fit(self) -> Fit? {
  claim fails
    == (@planner?.question.like is some(:average_of(named))
      and not @processes.any(process => named.has(process.id)))
  claim if succeeds { (result is none) == (@planner is none) }
  claim if succeeds and result is some(found) and @planner is some(planner) {
    room = planner.question.room
    found.room_bytes == room
      and found.is_incomplete == (@unread.size + @passed_over > 0)
      and planner.is_answered_by(
        found.plans,
        @processes.sum(process => process.balance.counted_bytes),
        @geometry.page_bytes,
      )
      and every plan in found.plans { fit.fills(plan, room, @geometry.page_bytes) }
  }

  // It lists just the named processes that were measured, which are those in the average.
  claim if succeeds and result is some(found) and @planner is some(planner) {
    match planner.question.like {
      :costliest => found.like_pids is none
      :average_of(named) => found.like_pids is some(ids)
        and ids.is_sorted()
        and is_permutation(ids, @processes.map(process => process.id).filter(id => named.has(id)))
    }
  }

  planner = try @planner
  like_pids: List<Int>? = match planner.question.like {
    :costliest => none
    :average_of(named) => @processes.map(process => process.id).filter(id => named.has(id)).sorted()
  }

  if like_pids is some([]) { fail NoNamedWorker {} }
  Fit {
    room_bytes: planner.question.room,
    is_incomplete: not @unread.is_empty() or @passed_over > 0,
    like_pids,
    plans: planner.plans(@balance.counted_bytes, @geometry),
  }
}

pub fn Report.sources_by_cost(self) -> List<SourceRow> {
  claim is_permutation(result, @sources.values())
  claim every at in 1..result.size { result[at - 1].own_bytes >= result[at].own_bytes }

  @sources.values().sorted_by(row => -row.own_bytes)
}

spec fn is_row_of_process(
  row: ProcessRow,
  snapshot: Snapshot,
  levels: [Level],
  keeps_regions: Bool,
) -> Bool {
  memory = snapshot.memory
  row.id == snapshot.id
    and row.has_changed == snapshot.has_changed
    and row.balance.counted_bytes == cost.bytes_needed(memory.found, levels)
    and row.balance.kernel_bytes == snapshot.kernel_bytes
    and (every listed in row.regions {
      any at, region in memory.regions {
        listed.region == region and is_cost_of(listed.cost, memory.found, levels, at)
      }
    })
    and every at, region in memory.regions {
      if keeps_regions and cost.needs_a_table(memory.found, levels, at) {
        any listed in row.regions { listed.region == region }
      }
    }
}

spec fn is_cost_of(counted: RegionCost, found: [Run], levels: [Level], region: Int) -> Bool {
  counted.own_bytes == cost.bytes_owned(found, levels, region)
    and counted.required.size == levels.size
    and every depth, level in levels {
      counted.required[depth] == tally.tables_required(found, level.span, region)
    }
}

spec fn row_for(rows: Map<Source, SourceRow>, source: Source) -> SourceRow {
  rows.get(source) else SourceRow { source }
}

// Adds up an amount for each region that maps `source`, given by its position.
spec fn total_for(source: Source, regions: [Region], amount: fn(Int) -> Int) -> Int {
  range_list(0, regions.size).sum(at => if regions[at].source == source { amount(at) } else { 0 })
}

spec fn bytes_mapped(source: Source, regions: [Region]) -> Int {
  regions.sum(region => if region.source == source { region.end - region.start } else { 0 })
}

fn add_rows(edit totals: Map<Source, SourceRow>, rows: Map<Source, SourceRow>) {
  proved require every source, row in totals { row.source == source and row.mapped_bytes >= 0 }
  claim every source, row in totals { row.source == source and row.mapped_bytes >= 0 }
  claim totals.values().sum(row => row.own_bytes)
    == (old totals).values().sum(row => row.own_bytes) + rows.values().sum(row => row.own_bytes)
  claim totals.values().sum(row => row.own_tables)
    == (old totals).values().sum(row => row.own_tables) + rows.values().sum(row => row.own_tables)
  claim every source: Source {
    was = row_for(old totals, source)
    added = row_for(rows, source)
    now = row_for(totals, source)
    now.own_bytes == was.own_bytes + added.own_bytes
      and now.own_tables == was.own_tables + added.own_tables
      and now.touched_by == was.touched_by + added.touched_by
      and now.mapped_bytes == max(was.mapped_bytes, added.mapped_bytes)
  }

  for source, added in rows {
    edit total = totals.get_or_insert(source, SourceRow { source })
    total.touched_by += added.touched_by
    total.mapped_bytes = max(total.mapped_bytes, added.mapped_bytes)
    total.own_tables += added.own_tables
    total.own_bytes += added.own_bytes
  }
}

spec fn is_row_of(row: SourceRow, source: Source, regions: [Region], costs: [RegionCost]) -> Bool {
  regions.size <= costs.size
    and row.own_bytes == total_for(source, regions, at => costs.get(at)?.own_bytes else 0)
    and row.own_tables == total_for(source, regions, at => costs.get(at)?.own_tables else 0)
    and row.touched_by
      == Int(any at, region in regions { region.source == source and costs[at].is_touched() })
    and row.mapped_bytes == bytes_mapped(source, regions)
}

fn rows_by_source(regions: [Region], counted: Cost) -> Map<Source, SourceRow> {
  require regions.size == counted.regions.size
  claim result.values().sum(row => row.own_bytes) == counted.regions.sum(region => region.own_bytes)
  claim result.values().sum(row => row.own_tables)
    == counted.regions.sum(region => region.own_tables)
  claim every source: Source {
    is_row_of(row_for(result, source), source, regions, counted.regions)
  }

  var rows = Map<Source, SourceRow>()
  for at, region in regions {
    invariant rows.values().sum(row => row.own_bytes)
      == counted.regions[..at].sum(each => each.own_bytes)
    invariant rows.values().sum(row => row.own_tables)
      == counted.regions[..at].sum(each => each.own_tables)
    invariant every source: Source {
      is_row_of(row_for(rows, source), source, regions[..at], counted.regions)
    }

    edit row = rows.get_or_insert(region.source, SourceRow { source: region.source })
    if counted.regions[at].is_touched() { row.touched_by = 1 }
    row.mapped_bytes += region.size()
    row.own_tables += counted.regions[at].own_tables
    row.own_bytes += counted.regions[at].own_bytes
  }

  rows
}

fn touched_regions(regions: [Region], counted: Cost) -> List<RegionRow> {
  require regions.size == counted.regions.size
  claim every row in result {
    any at, region in regions { row.region == region and row.cost == counted.regions[at] }
  }

  claim every at, region in regions {
    if counted.regions[at].is_touched() {
      any row in result { row.region == region }
    }
  }

  var rows = List<RegionRow>()
  for at, region in regions {
    if counted.regions[at].is_touched() {
      rows.push(RegionRow { region, cost: counted.regions[at] })
    }
  }

  rows
}
