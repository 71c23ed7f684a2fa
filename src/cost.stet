// What a process's tables cost at all levels, and how that compares with the kernel's figure.
import ./geometry { Geometry }
import ./tally { Run }

pub data RegionCost {
  required: List<Int>,  // the tables that it needs at each level, lowest first
  own_tables: Int,      // those of them that no neighbor needs
  own_bytes: Int,
}

pub fn RegionCost.is_touched(self) -> Bool { @required.any(count => count > 0) }

pub data Cost { regions: List<RegionCost>, shared_tables: Int, shared_bytes: Int }

pub fn Cost.bytes(self) -> Int { @regions.sum(region => region.own_bytes) + @shared_bytes }

pub fn cost_of(runs: [Run], region_count: Size, geometry: Geometry) -> Cost {
  nothing = RegionCost { required: [], own_tables: 0, own_bytes: 0 }
  var cost = Cost { regions: List.filled(region_count, nothing), shared_tables: 0, shared_bytes: 0 }
  for level in geometry.levels {
    tables = tally.count_tables(runs, region_count, level.span)
    cost.shared_tables += tables.shared
    cost.shared_bytes += tables.shared * level.table_bytes
    for at, edit region in cost.regions {
      region.required.push(tables.required[at])
      region.own_tables += tables.own[at]
      region.own_bytes += tables.own[at] * level.table_bytes
    }
  }

  cost
}

// The count beside the kernel's figure. The difference is negative if more was counted.
pub type Balance {
  pub readonly counted_bytes: Int = 0,
  pub readonly unexplained_bytes: Int = 0,
  pub readonly kernel_bytes: Int = 0,
}
  claim @counted_bytes + @unexplained_bytes == @kernel_bytes

pub fn Balance.new(counted_bytes: Int, kernel_bytes: Int) -> Balance {
  claim result.counted_bytes == counted_bytes and result.kernel_bytes == kernel_bytes

  Balance { counted_bytes, unexplained_bytes: kernel_bytes - counted_bytes, kernel_bytes }
}

pub fn Balance.plus(self, other: Balance) -> Balance {
  claim result.counted_bytes == @counted_bytes + other.counted_bytes
  claim result.kernel_bytes == @kernel_bytes + other.kernel_bytes

  Balance(@counted_bytes + other.counted_bytes, @kernel_bytes + other.kernel_bytes)
}
