// Adds up the processes. Each is counted by itself, since none can use another's tables.
import ./cost { Balance, Cost, RegionCost }
import ./geometry { Geometry }
import ./memory { Region, Source }
import ./processes { Snapshot, Unreadable }
import ./projection { Projection }

// The regions that map one source, in all of the processes.
pub data SourceRow {
  source: Source,
  touched_by: Int = 0,    // how many processes need a table for it
  mapped_bytes: Int = 0,  // in the process that maps most
  own_tables: Int = 0,
  own_bytes: Int = 0,
}

pub data RegionRow { region: Region, cost: RegionCost }

pub data ProcessRow {
  id: Int,
  name: Text,
  proportional_bytes: Int,
  balance: Balance,
  has_changed: Bool,
  shared_tables: Int,
  shared_bytes: Int,
  regions: List<RegionRow>,  // those that need a table, if the report keeps them
}

pub data Unread { id: Int, reason: Unreadable }

pub type Report {
  pub readonly geometry: Geometry,
  pub readonly keeps_regions: Bool,
  pub readonly processes: List<ProcessRow> = [],
  pub readonly unread: List<Unread> = [],
  pub readonly shared_tables: Int = 0,
  pub readonly shared_bytes: Int = 0,
  pub readonly balance: Balance = Balance(0, 0),
  pub readonly projection: Projection,
  sources: Map<Source, SourceRow> = Map(),
}
  // The rows add up to what was counted, so none of them holds any of what's unexplained.
  claim @sources.values().sum(row => row.own_bytes) + @shared_bytes == @balance.counted_bytes

pub fn Report.new(take geometry: Geometry, keeps_regions: Bool) -> Report {
  Report { geometry, keeps_regions, projection: Projection(geometry) }
}

pub fn Report.add(edit self, snapshot: Snapshot) {
  proved require snapshot.memory.block_bytes == @geometry.block_bytes()

  // A process adds all of its own tables, whatever the others have, and whatever the kernel says.
  claim @balance.counted_bytes
    == old @balance.counted_bytes + cost.bytes_needed(snapshot.memory.found, @geometry.levels)
  claim @balance.kernel_bytes == old @balance.kernel_bytes + snapshot.kernel_bytes

  proof cost.joining_keeps_the_cost(snapshot.memory.runs, snapshot.memory.found, @geometry)
  regions = snapshot.memory.regions
  counted = cost.cost_of(snapshot.memory.runs, regions.size, @geometry)
  add_rows(edit @sources, rows_by_source(regions, counted).values())
  @projection.add(snapshot.memory, @geometry)
  balance = Balance(counted.bytes(), snapshot.kernel_bytes)
  @shared_tables += counted.shared_tables
  @shared_bytes += counted.shared_bytes
  @balance = @balance.plus(balance)
  @processes.push(ProcessRow {
    id: snapshot.id,
    name: snapshot.name,
    proportional_bytes: regions.sum(region => region.proportional_bytes),
    balance,
    has_changed: snapshot.has_changed,
    shared_tables: counted.shared_tables,
    shared_bytes: counted.shared_bytes,
    regions: if @keeps_regions { touched_regions(regions, counted) } else { [] },
  })
}

pub fn Report.add_unread(edit self, id: Int, take reason: Unreadable) {
  @unread.push(Unread { id, reason })
}

pub fn Report.sources_by_cost(self) -> List<SourceRow> {
  @sources.values().sorted_by(row => -row.own_bytes)
}

fn add_rows(edit totals: Map<Source, SourceRow>, rows: [SourceRow]) {
  claim totals.values().sum(row => row.own_bytes)
    == (old totals).values().sum(row => row.own_bytes) + rows.sum(row => row.own_bytes)

  for added in rows {
    edit total = totals.get_or_insert(added.source, SourceRow { source: added.source })
    total.touched_by += added.touched_by
    total.mapped_bytes = max(total.mapped_bytes, added.mapped_bytes)
    total.own_tables += added.own_tables
    total.own_bytes += added.own_bytes
  }
}

fn rows_by_source(regions: [Region], counted: Cost) -> Map<Source, SourceRow> {
  require regions.size == counted.regions.size
  claim result.values().sum(row => row.own_bytes) == counted.regions.sum(region => region.own_bytes)

  var rows = Map<Source, SourceRow>()
  for at, region in regions {
    invariant rows.values().sum(row => row.own_bytes)
      == counted.regions[..at].sum(each => each.own_bytes)

    edit row = rows.get_or_insert(region.source, SourceRow { source: region.source })
    if counted.regions[at].is_touched() { row.touched_by = 1 }
    row.mapped_bytes += region.size()
    row.own_tables += counted.regions[at].own_tables
    row.own_bytes += counted.regions[at].own_bytes
  }

  rows
}

fn touched_regions(regions: [Region], counted: Cost) -> List<RegionRow> {
  var rows = List<RegionRow>()
  for at, region in regions {
    if counted.regions[at].is_touched() {
      rows.push(RegionRow { region, cost: counted.regions[at] })
    }
  }

  rows
}
