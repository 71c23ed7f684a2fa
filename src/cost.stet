// What a process's tables cost at all levels, and how that compares with the kernel's figure.
import ./blocks
import ./geometry { Geometry, Level }
import ./tally { Run, Tally }

pub data RegionCost {
  required: List<Int>,  // the tables that it needs at each level, lowest first
  own_tables: Int,      // those of them that no neighbor needs
  own_bytes: Int,
}

pub fn RegionCost.is_touched(self) -> Bool { @required.any(count => count > 0) }

// Tables that serve neighboring regions are charged to none of them.
pub data Cost { regions: List<RegionCost>, neighbors_tables: Int, neighbors_bytes: Int }

pub fn Cost.bytes(self) -> Int { @regions.sum(region => region.own_bytes) + @neighbors_bytes }

// The size of all the tables that any run needs, each taken once.
pub spec fn bytes_needed(runs: [Run], levels: [Level]) -> Int {
  levels.sum(level => tally.tables_needed(runs, level.span) * level.table_bytes)
}

// The size of the tables that a region needs and no other does.
pub spec fn bytes_owned(runs: [Run], levels: [Level], region: Int) -> Int {
  levels.sum(level => tally.tables_owned(runs, level.span, region) * level.table_bytes)
}

// How many tables those are.
pub spec fn count_needed(runs: [Run], levels: [Level]) -> Int {
  levels.sum(level => tally.tables_needed(runs, level.span))
}

pub spec fn count_owned(runs: [Run], levels: [Level], region: Int) -> Int {
  levels.sum(level => tally.tables_owned(runs, level.span, region))
}

pub spec fn needs_a_table(runs: [Run], levels: [Level], region: Int) -> Bool {
  any level in levels { tally.tables_required(runs, level.span, region) > 0 }
}

pub fn cost_of(runs: [Run], region_count: Size, geometry: Geometry) -> Cost {
  claim result.regions.size == region_count
  claim every at, region in result.regions {
    region.own_bytes == bytes_owned(runs, geometry.levels, at)
      and region.required.size == geometry.levels.size
      and every depth, level in geometry.levels {
        region.required[depth] == tally.tables_required(runs, level.span, at)
      }
  }

  claim result.bytes() == bytes_needed(runs, geometry.levels)
  claim every at, region in result.regions {
    region.own_tables == count_owned(runs, geometry.levels, at)
      and region.is_touched() == needs_a_table(runs, geometry.levels, at)
  }

  claim result.regions.sum(region => region.own_tables) + result.neighbors_tables
    == count_needed(runs, geometry.levels)

  nothing = RegionCost { required: [], own_tables: 0, own_bytes: 0 }
  var cost = Cost {
    regions: List.filled(region_count, nothing),
    neighbors_tables: 0,
    neighbors_bytes: 0,
  }

  for depth, level in geometry.levels {
    invariant every at, region in cost.regions {
      region.own_bytes == bytes_owned(runs, geometry.levels[..depth], at)
        and region.required.size == depth
        and every lower in 0..depth {
          region.required[lower] == tally.tables_required(runs, geometry.levels[lower].span, at)
        }
    }

    invariant cost.regions.sum(region => region.own_bytes) + cost.neighbors_bytes
      == bytes_needed(runs, geometry.levels[..depth])
    invariant every at, region in cost.regions {
      region.own_tables == count_owned(runs, geometry.levels[..depth], at)
    }

    invariant cost.regions.sum(region => region.own_tables) + cost.neighbors_tables
      == count_needed(runs, geometry.levels[..depth])

    cost.add_level(tally.count_tables(runs, region_count, level.span), level.table_bytes)
  }

  cost
}

// The joined runs cost just what the pages that were found do, in all and region by region.
pub proof fn joining_keeps_the_cost(runs: [Run], found: [Run], geometry: Geometry) {
  require blocks.are_same(runs, found, geometry.levels[0].span)
  claim bytes_needed(runs, geometry.levels) == bytes_needed(found, geometry.levels)
  claim count_needed(runs, geometry.levels) == count_needed(found, geometry.levels)
  claim every region: Int {
    bytes_owned(runs, geometry.levels, region) == bytes_owned(found, geometry.levels, region)
      and count_owned(runs, geometry.levels, region) == count_owned(found, geometry.levels, region)
      and every level in geometry.levels {
        tally.tables_required(runs, level.span, region)
          == tally.tables_required(found, level.span, region)
      }
  }

  prove every level in geometry.levels {
    tally.tables_needed(runs, level.span) == tally.tables_needed(found, level.span)
      and every region: Int {
        tally.tables_required(runs, level.span, region)
            == tally.tables_required(found, level.span, region)
          and tally.tables_owned(runs, level.span, region)
            == tally.tables_owned(found, level.span, region)
      }
  } by {
    blocks.same_blocks_need_same_tables(runs, found, geometry.levels[0].span, level.span)
  }
}

fn Cost.add_level(edit self, tables: Tally, table_bytes: Size) {
  require tables.own.size == @regions.size, tables.required.size == @regions.size
  claim @regions.size == old @regions.size
  claim every at, region in @regions {
    region.own_bytes == (old @regions)[at].own_bytes + tables.own[at] * table_bytes
      and region.own_tables == (old @regions)[at].own_tables + tables.own[at]
      and region.required == (old @regions)[at].required + [tables.required[at]]
  }

  claim @regions.sum(region => region.own_bytes)
    == (old @regions).sum(region => region.own_bytes) + tables.own.sum() * table_bytes
  claim @regions.sum(region => region.own_tables)
    == (old @regions).sum(region => region.own_tables) + tables.own.sum()
  claim @neighbors_bytes == old @neighbors_bytes + tables.neighbors * table_bytes
  claim @neighbors_tables == old @neighbors_tables + tables.neighbors

  @neighbors_tables += tables.neighbors
  @neighbors_bytes += tables.neighbors * table_bytes
  for at in 0..@regions.size {
    edit region = @regions[at]
    region.required.push(tables.required[at])
    region.own_tables += tables.own[at]
    region.own_bytes += tables.own[at] * table_bytes
  }
}

// The count beside the kernel's figure. The difference is negative if more was counted.
pub type Balance {
  pub readonly counted_bytes: Int = 0,
  pub readonly unexplained_bytes: Int = 0,
  pub readonly kernel_bytes: Int = 0,
}
  claim @counted_bytes + @unexplained_bytes == @kernel_bytes

pub fn Balance.new(counted_bytes: Int, kernel_bytes: Int) -> Balance {
  claim result.counted_bytes == counted_bytes and result.kernel_bytes == kernel_bytes

  Balance { counted_bytes, unexplained_bytes: kernel_bytes - counted_bytes, kernel_bytes }
}

pub fn Balance.plus(self, other: Balance) -> Balance {
  claim result.counted_bytes == @counted_bytes + other.counted_bytes
  claim result.kernel_bytes == @kernel_bytes + other.kernel_bytes

  Balance(@counted_bytes + other.counted_bytes, @kernel_bytes + other.kernel_bytes)
}
