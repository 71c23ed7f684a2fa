// A slow, plain version of the whole report, written from README.md and NOTES.md. It lists every
// table, and it shares no code with the tool.
import json { Json }
import ./fake_linux { FakeProcess }
import ./kernel
import ./memory { FileSize, Pages, Region }
import ./samples { gib, mib, page }
import ./sources { Source }

table Backing | source: Source                                         | page_bytes: Int {
  cache       | Source { kind: :shared, name: "/dev/shm/cache", inode: "1" } | page
  same_name   | Source { kind: :shared, name: "/dev/shm/cache", inode: "2" } | page
  hard_link   | Source { kind: :shared, name: "/dev/shm/link", inode: "1" } | page
  bound       | Source { kind: :shared, name: "/mnt/cache", inode: "1" } | page
  private_map | Source { kind: :file, name: "/dev/shm/private", inode: "1" } | page
  segment     | Source { kind: :shared, name: "/SYSV00000000 (deleted)", inode: "6" } | page
  reserved    | Source { kind: :shared, name: "/huge/cache", inode: "3" } | 2 * mib
  huge_link   | Source { kind: :shared, name: "/huge/link", inode: "3" } | 2 * mib
  data_file   | Source { kind: :shared, name: "/data/table", inode: "4" } | page
  zeroes      | Source { kind: :shared, name: "/dev/zero (deleted)", inode: "6" } | page
  device      | Source { kind: :shared, name: "/dev/fb0", inode: "7" } | page
  library     | Source { kind: :file, name: "/lib/libc.so", inode: "5" } | page
  heap        | Source { kind: :anonymous, name: "[heap]" }            | page
  unnamed     | Source { kind: :anonymous, name: "[anonymous]" }       | page
}

table Length | bytes: Int {
  one_page   | page
  almost     | 2 * mib - page
  one_table  | 2 * mib
  a_few      | 9 * mib
  one_gib    | gib
}

table Gap   | bytes: Int {
  nothing   | 0
  one_page  | page
  one_table | 2 * mib
  very_far  | 511 * gib
}

table FileLength | size: FileSize {
  empty          | :bytes(0)
  one_byte       | :bytes(1)
  one_table      | :bytes(2 * mib)
  just_over      | :bytes(2 * mib + 1)
  one_gib        | :bytes(gib)
  very_long      | :bytes(511 * gib + 5 * mib)
  hidden         | :unknown
}

data RegionLayout {
  gap: Gap,
  offset: Gap,
  length: Length,
  backing: Backing,
  file_length: FileLength,
  is_accessible: Bool,
  is_resident: Bool,
  is_touched: [Bool; 4],
  pss_kib: u16,
  dirty_kib: u8,
  anonymous_kib: u8,
  swap_kib: u8,
}

type RegionLayouts = List<RegionLayout> where it.size <= 5
pub data ProcessLayout { regions: RegionLayouts, table_kib: u16, is_denied: Bool }

pub fn ProcessLayout.process(self, id: Int) -> FakeProcess {
  var regions = List<Region>(), present = List<Pages>(), end = 0
  for layout in @regions {
    page_bytes = layout.backing.page_bytes
    start = (end + layout.gap.bytes).round_up(page_bytes)
    size = layout.length.bytes.round_up(page_bytes)
    end = start + size
    is_file =
      layout.backing.source.kind == :shared and layout.backing is not (:segment | :zeroes | :device)
    regions.push(Region {
      start,
      end,
      source: layout.backing.source,
      offset: u64(layout.offset.bytes.round_up(page_bytes)),
      page_bytes,
      is_accessible: layout.is_accessible,
      resident_bytes: if layout.is_resident { size } else { 0 },
      proportional_bytes: 1024 * Int(layout.pss_kib),
      private_dirty_bytes: 1024 * Int(layout.dirty_kib),
      anonymous_bytes: 1024 * Int(layout.anonymous_kib),
      proportional_swap_bytes: 1024 * Int(layout.swap_kib),
      file_size: if is_file { layout.file_length.size } else { :endless },
    })

    for at, is_touched in layout.is_touched {
      address = start + (size / page_bytes - 1) * at / 3 * page_bytes
      if is_touched and (present.last()?.end else 0) <= address {
        present.push(Pages {
          start: address,
          end: address + page_bytes,
          is_huge: page_bytes > page,
        })
      }
    }
  }

  refusal: kernel.Refusal? = if @is_denied { :denied } else { none }
  FakeProcess { id, regions, present, table_kib: @table_kib, refusal }
}

// What a stretch of a window has. A shared window can't have copies, so it has the pages
// themselves.
type Contents = nothing | pages | copies | swapped
data Stretch { contents: Contents, extra_pages: u8 }
type Stretches = List<Stretch> where 1 <= it.size <= 5

table Way | backing: Backing {
  shared  | :cache
  linked  | :hard_link
  bound   | :bound
  private | :private_map
  another | :same_name
}

data Window { way: Way, offset_pages: u8, is_accessible: Bool, stretches: Stretches }
type Windows = List<Window> where it.size <= 3

// A process whose windows on a small cache are likely to overlap each other's, and other users'.
pub data CacheUser { windows: Windows, has_old_kernel: Bool }

pub fn CacheUser.process(self, id: Int, file_bytes: u64) -> FakeProcess {
  var process = fake_linux.idle(id), end = gib
  if @has_old_kernel { process.scan_refusal = :unsupported }
  for window in @windows {
    source = window.way.backing.source
    start = end
    var resident_bytes = 0, anonymous_bytes = 0
    for stretch in window.stretches {
      size = (1 + Int(stretch.extra_pages)) * page
      pages = Pages { start: end, end: end + size }
      end += size
      if stretch.contents != :nothing { process.present.push(pages) }
      if stretch.contents == :swapped { process.swapped.push(pages) }
      if stretch.contents is :pages | :copies { resident_bytes += size }
      if stretch.contents == :copies and source.kind == :file {
        process.copies.push(pages)
        anonymous_bytes += size
      }
    }

    process.regions.push(Region {
      start,
      end,
      source,
      offset: u64(window.offset_pages) * page,
      page_bytes: page,
      is_accessible: window.is_accessible,
      resident_bytes,
      swapped_bytes: if process.swapped.any(pages => pages.start >= start) { page } else { 0 },
      proportional_bytes: resident_bytes,
      anonymous_bytes,
      file_size: :bytes(file_bytes),
    })
  }

  process
}

pub fn is_readable(process: FakeProcess) -> Bool {
  process.refusal is none and not process.present.is_empty()
}

// What a region maps, by whichever name.
fn backing_of(region: Region) -> Backing {
  match Backing.all.first_where(backing => backing.source == region.source) else panic("unknown") {
    :hard_link | :bound | :private_map => :cache
    :huge_link => :reserved
    other => other
  }
}

// The cache whose full size a region adds to, if any.
fn cache_of(region: Region) -> Backing? {
  backing = backing_of(region)
  is_cache = backing is :cache | :same_name | :segment | :zeroes
    and region.source != Backing.bound.source
    and region.source != Backing.private_map.source
  if is_cache and region.is_accessible { backing } else { none }
}

fn page_with(region: Region, limit: Int) -> Int {
  can_move = match region.source.name {
    "/huge/cache" | "/huge/link" => true
    "[anonymous]" => region.resident_bytes > 0
    else => cache_of(region) is not none
  }

  for size in [gib, 2 * mib] {
    if can_move and region.is_accessible and size <= min(limit, region.end - region.start) {
      return size
    }
  }

  region.page_bytes
}

// The addresses of bytes that can be read: one in each 2 MiB, and the last.
fn readable_bytes(region: Region) -> List<Int> {
  var addresses: List<Int> = [region.end - 1]
  for address in region.start..region.end by 2 * mib { addresses.push(address) }
  :bytes(size) = region.file_size else return addresses
  last_byte = region.start - Int(region.offset) + Int(size) - 1
  addresses.push(last_byte)
  addresses.filter(address => region.start <= address < region.end and address <= last_byte)
}

// Each table that the process would have, with the regions that need it.
fn tables(
  process: FakeProcess,
  limit: Int = page,
  is_all_touched: Bool = false,
  moves_only_caches: Bool = false,
) -> Map<(Int, Int), Set<Int>> {
  var users = Map<(Int, Int), Set<Int>>()
  for at, region in process.regions {
    // No range of pages is long enough to need a table that neither of its ends does.
    var addresses = process.present.flat_map(pages => [Int(pages.start), pages.end - 1])
    addresses.retain(address => region.start <= address < region.end)
    if is_all_touched and region.source.kind == :shared and region.is_accessible {
      addresses.extend(readable_bytes(region))
    }

    stays = moves_only_caches and cache_of(region) is none
    page_bytes = if stays { region.page_bytes } else { page_with(region, limit) }
    for span in [2 * mib, gib, 512 * gib] {
      if span <= page_bytes { continue }
      for address in addresses {
        _ = users.get_or_insert((span, address / span), Set()).add(at)
      }
    }
  }

  users
}

pub data Row is Json {
  name: Text,
  inode: Text,
  touched_by: Int = 0,
  mapped_bytes: Int = 0,
  own_bytes: Int = 0,
}

pub fn rows(processes: [FakeProcess]) -> List<Row> {
  var found = List<Row>()
  for backing in Backing.all {
    var row = Row { name: backing.source.name, inode: backing.source.inode }
    for process in processes {
      var mine = Set<Int>(), mapped = 0
      for at, region in process.regions {
        if region.source == backing.source and mine.add(at) { mapped += region.end - region.start }
      }

      all = tables(process)
      row.mapped_bytes = max(row.mapped_bytes, mapped)
      row.touched_by += Int(all.any((_, users) => users.has_any(mine)))
      row.own_bytes += 4096 * all.count((_, users) => users.size == 1 and users.has_any(mine))
    }

    if row.mapped_bytes > 0 { found.push(row) }
  }

  found
}

pub data Totals is Json {
  counted_bytes: Int,
  neighbors_bytes: Int,
  unexplained_bytes: Int,
  kernel_bytes: Int,
}

pub fn totals(processes: [FakeProcess]) -> Totals {
  counted_bytes = 4096 * processes.sum(process => tables(process).size)
  kernel_bytes = 1024 * processes.sum(process => process.table_kib else 0)
  Totals {
    counted_bytes,
    neighbors_bytes: 4096
      * processes.sum(process => tables(process).count((_, users) => users.size > 1)),
    unexplained_bytes: kernel_bytes - counted_bytes,
    kernel_bytes,
  }
}

pub data Projected is Json {
  page_limit: Int,
  is_all_touched: Bool,
  total_bytes: Int,
  worker_bytes: Int,
  with_more_bytes: Int,
  reserve_bytes: Int,
}

pub fn projections(processes: [FakeProcess], more_workers: Int) -> List<Projected> {
  var found = List<Projected>()
  for page_limit in [page, 2 * mib, gib] {
    for is_all_touched in [false, true] {
      costs = processes.map(process => 4096 * tables(process, page_limit, is_all_touched).size)
      worker_bytes = costs.max() else 0
      found.push(Projected {
        page_limit,
        is_all_touched,
        total_bytes: costs.sum(),
        worker_bytes,
        with_more_bytes: costs.sum() + more_workers * worker_bytes,
        reserve_bytes: Backing.all.sum(backing => reserve(processes, backing, page_limit)),
      })
    }
  }

  found
}

pub fn unsized_regions(processes: [FakeProcess]) -> Int {
  processes.sum(process => {
    process.regions.count(region => region.is_accessible and region.file_size == :unknown)
  })
}

// Lists each 2 MiB that would be in a larger page. Shared memory is the same whoever maps it, and
// each private region is memory of its own.
fn reserve(processes: [FakeProcess], backing: Backing, limit: Int) -> Int {
  var pieces = Set<(Int, Int, Int)>()
  for process in processes {
    for region in process.regions {
      size = page_with(region, limit)
      if backing_of(region) != backing or size == region.page_bytes { continue }
      (owner, place, first) = if region.source.kind == :shared {
        (0, 0, Int(region.offset))
      } else {
        (process.id, Int(region.start), 0)
      }

      last = first + region.end - region.start - 1
      for number in first / size..=last / size {
        for at in 0..size by 2 * mib { _ = pieces.add((owner, place, number * size + at)) }
      }
    }
  }

  pieces.size * 2 * mib
}

data HugePages { page_bytes: Int, count: Int }

pub data Plan is Json {
  page_limit: Int,
  huge_pages: List<HugePages>,
  growth_bytes: Int,
  worker_pid: Int?,
  worker_table_bytes: Int,
  worker_memory_bytes: Int,
  more_workers: Int,
  short_bytes: Int,
}

pub fn plan(processes: [FakeProcess], page_limit: Int, room: Int, like: [Int] = []) -> Plan {
  workers = processes.map(process => {
    private = process.regions.filter(region => region.source.kind != :shared)
    files = private.filter(region => region.source.kind == :file)
    only_read = files.sum(region => max(region.private_dirty_bytes - region.anonymous_bytes, 0))
    (
      process.id,
      4096 * tables(process, page_limit, is_all_touched: true, moves_only_caches: true).size,
      private.sum(region => region.private_dirty_bytes + region.proportional_swap_bytes)
        - only_read,
    )
  })

  var growth_bytes = workers.sum(worker => worker.1) - totals(processes).counted_bytes
  var by_page = Map.of_pairs([(gib, 0), (2 * mib, 0), (page, 0)])
  for cache in Backing.all {
    regions = processes.flat_map(process => process.regions.filter(each => cache_of(each) == cache))
    pieces = pieces_of(regions, page_limit)
    in_memory = offsets_in_memory(processes, cache)
    for (start, end, page_bytes) in pieces {
      by_page.get_or_insert(page_bytes, 0) += end - start
      growth_bytes += end - start - page * in_memory.count(offset => start <= offset < end)
    }
  }

  by_cost = workers.sorted_by(worker => (-worker.1 - worker.2, worker.0))
  typical =
    by_cost.filter(worker => like.has(worker.0) or (like.is_empty() and worker == by_cost[0]))
  worker_table_bytes = (typical.sum(worker => worker.1) + typical.size - 1) / typical.size
  worker_memory_bytes = (typical.sum(worker => worker.2) + typical.size - 1) / typical.size
  worker_bytes = max(worker_table_bytes + worker_memory_bytes, page)
  Plan {
    page_limit,
    huge_pages: by_page
      .map((page_bytes, bytes) => HugePages { page_bytes, count: bytes / page_bytes })
      .filter(pages => pages.page_bytes > page and pages.count > 0),
    growth_bytes,
    worker_pid: if like.is_empty() { by_cost[0].0 } else { none },
    worker_table_bytes,
    worker_memory_bytes,
    more_workers: if growth_bytes > room { 0 } else { (room - growth_bytes) / worker_bytes },
    short_bytes: if growth_bytes > room { growth_bytes - room } else { 0 },
  }
}

// Lists each page of a cache that any of the processes has in memory.
fn offsets_in_memory(processes: [FakeProcess], cache: Backing) -> Set<Int> {
  var offsets = Set<Int>()
  for process in processes {
    for region in process.regions {
      if backing_of(region) != cache or not region.is_accessible { continue }
      for pages in process.present {
        if process.copies.has(pages) or process.swapped.has(pages) { continue }
        for address in max(pages.start, region.start)..min(pages.end, region.end) by page {
          _ = offsets.add(Int(region.offset) + address - region.start)
        }
      }
    }
  }

  offsets
}

// Cuts a cache wherever a region's pages start or end. For each piece that's in any page, it gives
// the piece's start and end, and the largest of those pages.
fn pieces_of(regions: [Region], limit: Int) -> List<(Int, Int, Int)> {
  spans = regions.filter_map(region => {
    size = page_with(region, limit)
    last = (try readable_bytes(region).max()) - region.start + Int(region.offset)
    (Int(region.offset) / size * size, (last + 1).round_up(size), size)
  })

  cuts = (spans.map(span => span.0) + spans.map(span => span.1)).sorted()
  var pieces = List<(Int, Int, Int)>()
  for at in 1..cuts.size {
    around = spans.filter(span => span.0 <= cuts[at - 1] and cuts[at] <= span.1)
    if around.map(span => span.2).max() is some(size) {
      pieces.push((cuts[at - 1], cuts[at], size))
    }
  }

  pieces
}
