import ./memory { Pages, Region }
import ./samples { gib, memory_of, mib, page, pages, region, x86 }
import ./sources { Kind }

fn cost(regions: [Region], present: [Pages]) -> Cost {
  cost_of(memory_of(regions, present).runs, regions.size, x86())
}

fn required(only: Region, present: [Pages]) -> List<Int> {
  cost([only], present).regions[0].required
}

test "a region that was never touched costs nothing" {
  expect cost([region(:shared, 0, 100 * gib)], []).bytes() == 0
}

test "one page in each 2 MiB costs as much as all of them" {
  cache = region(:shared, gib, gib)
  scattered = List.filled_by(512, i => pages(gib + i * 2 * mib))
  expect required(cache, scattered) == [512, 1, 1]
  expect required(cache, [pages(gib, gib)]) == [512, 1, 1]
  expect memory_of([cache], scattered).runs.size == 1
}

test "neighbors' tables are charged to neither" {
  regions = [region(:file, 0, 3 * mib), region(:anonymous, 3 * mib, mib)]
  expect cost(regions, [pages(0, 3 * mib), pages(3 * mib)]) == Cost {
    regions: [
      RegionCost { required: [2, 1, 1], own_tables: 1, own_bytes: 4096 },
      RegionCost { required: [1, 1, 1], own_tables: 0, own_bytes: 0 },
    ],
    neighbors_tables: 3,
    neighbors_bytes: 3 * 4096,
  }
}

test "transparent huge pages save tables for files and shared memory, but not private memory" {
  huge = [pages(0, 8 * mib, is_huge: true)]
  expect required(region(each(:shared, :file), 0, gib), huge) == [0, 1, 1]
  expect required(region(:anonymous, 0, gib), huge) == [4, 1, 1]
}

test "reserved huge pages need only the levels above them" {
  kind = each(Kind.all)
  all_of_it = [pages(0, 2 * gib, is_huge: each(false, true))]
  expect required(region(kind, 0, 2 * gib, page_bytes: 2 * mib), all_of_it) == [0, 2, 1]
  expect required(region(kind, 0, 2 * gib, page_bytes: gib), all_of_it) == [0, 0, 1]
}

test "a difference either way is unexplained" {
  expect Balance(8192, 12288).unexplained_bytes == 4096
  expect Balance(8192, 4096).unexplained_bytes == -4096
}

table Gap    | bytes: Int {
  nothing    | 0
  one_page   | page
  almost     | 2 * mib - page
  one_table  | 2 * mib
  two_tables | 4 * mib
  far        | gib - page
  very_far   | 511 * gib
}

// Joining pages into runs mustn't add or lose a table at any level.
test "agrees with a set of tables for each page" (gaps: List<Gap>) {
  var present = List<Pages>(), tables = Set<(Int, Int)>(), at = 0
  for gap in gaps {
    at += gap.bytes
    present.push(pages(at))
    for shift in [21, 30, 39] { _ = tables.add((shift, at >> shift)) }
    at += page
  }

  expect cost([region(:anonymous, 0, 1 << 56)], present).bytes() == tables.size * 4096
}
