// The pages that a process would have if it touched more memory, or had larger pages.
import ./blocks
import ./cost
import ./geometry { Address, Geometry, Span }
import ./memory { Memory, Region, is_inside }
import ./tally { Run }

// What a worker's pages come to in the end, once it has read all of its shared memory.
pub fn with_shared_memory_touched(memory: Memory) -> List<Run> {
  // It keeps the pages that there are, fills all usable shared memory up to the end of its file,
  // and adds nothing elsewhere.
  claim every run in memory.runs { result.has(run) }
  claim every at, region in memory.regions {
    if is_usable_shared(region) { covers(result, at, region, region.end) }
  }

  claim every run in result { memory.runs.has(run) or is_filling(run, memory.regions) }

  var runs = List<Run>(), next = 0
  for at, region in memory.regions {
    invariant every i in next..memory.runs.size { memory.runs[i].region >= at }
    invariant every i in 0..next { runs.has(memory.runs[i]) }

    // So far, only shared memory has gained pages.
    invariant every run in runs { memory.runs.has(run) or is_filling(run, memory.regions) }

    // Each usable region of it is full, up to the end of its file.
    invariant every done in 0..at {
      if is_usable_shared(memory.regions[done]) {
        covers(runs, done, memory.regions[done], memory.regions[done].end)
      }
    }

    fill_end = end_of_filling(region)
    var from = region.start
    while memory.runs.get(next) is some(run) and run.region == at {
      invariant 0 <= next <= memory.runs.size and region.start <= from <= region.end
      invariant if is_usable_shared(region) { covers(runs, at, region, from) }

      gap_end = min(run.start, fill_end)
      if from < gap_end {
        runs.push(Run { region: at, start: from, end: gap_end, page_bytes: region.page_bytes })
      }

      runs.push(run)
      from = run.end
      next += 1
    }

    if from < fill_end {
      runs.push(Run { region: at, start: from, end: fill_end, page_bytes: region.page_bytes })
    }
  }

  runs
}

// A page past the end of a file can't be touched, since the process would get SIGBUS.
pub fn end_of_filling(region: Region) -> Address {
  claim region.start <= result <= region.end
  claim every address in region.start..region.end {
    (address < result) == (is_usable_shared(region) and not is_past_the_file(region, address))
  }

  if not region.is_usable_shared() { return region.start }
  :bytes(size) = region.file_size else return region.end
  pages_end = (i128(size) + region.page_bytes - 1) / region.page_bytes * region.page_bytes
  region.start + Int(min(max(pages_end - region.offset, 0), region.size()))
}

spec fn is_usable_shared(region: Region) -> Bool {
  region.source.kind == :shared and region.is_accessible
}

// Whether the page at this address comes after the one that holds its file's last byte.
spec fn is_past_the_file(region: Region, address: Int) -> Bool {
  position = region.offset + address - region.start
  region.file_size is :bytes(size) and position / region.page_bytes * region.page_bytes >= size
}

spec fn covers(runs: [Run], at: Int, region: Region, end: Int) -> Bool {
  every address in region.start..end {
    is_past_the_file(region, address)
      or any run in runs { run.region == at and run.start <= address < run.end }
  }
}

spec fn is_filling(run: Run, regions: [Region]) -> Bool {
  regions.get(run.region) is some(region)
    and is_usable_shared(region)
    and is_inside(run, region)
    and run.page_bytes == region.page_bytes
    and every address in run.start..run.end { not is_past_the_file(region, address) }
}

// Gives each region's runs the page size that `larger_pages` chose for it.
pub fn with_pages(runs: [Run], sizes: [Span?]) -> List<Run> {
  claim result == resized(runs, sizes)

  runs.map(run => Run {
    ..run,
    page_bytes: max(run.page_bytes, sizes[run.region] else run.page_bytes),
  })
}

pub spec fn resized(runs: [Run], sizes: [Span?]) -> [Run] {
  runs.map(run => resized_run(run, sizes))
}

spec fn resized_run(run: Run, sizes: [Span?]) -> Run {
  if run.region < sizes.size and sizes[run.region] is some(size) and size > run.page_bytes {
    Run { ..run, page_bytes: size }
  } else {
    run
  }
}

// For each region, the largest reserved huge page up to `limit` that it could move to, if any.
pub fn larger_pages(regions: [Region], geometry: Geometry, limit: Span) -> List<Span?> {
  claim result.size == regions.size
  claim every at, region in regions {
    if result[at] is some(size) { could_use(region, size, geometry) and size <= limit }
  }

  // It passes over no page that a region could use.
  claim every at, region in regions {
    every level in geometry.levels {
      if could_use(region, level.span, geometry) and level.span <= limit {
        result[at] is some(size) and size >= level.span
      }
    }
  }

  sizes = geometry.larger_pages().filter(size => size <= limit)
  regions.map(region => {
    if not can_move(region, geometry) { return none }
    sizes.filter(size => region.page_bytes < size <= region.size()).max()
  })
}

// The same, but any region that isn't a cache keeps its pages.
pub fn larger_pages_for_caches(regions: [Region], geometry: Geometry, limit: Span) -> List<Span?> {
  claim result.size == regions.size
  claim every at, region in regions {
    result[at]
      == if region.is_cache(geometry) { larger_pages(regions, geometry, limit)[at] } else { none }
  }

  var sizes = larger_pages(regions, geometry, limit)
  for at, region in regions {
    if not region.is_cache(geometry) { sizes[at] = none }
  }

  sizes
}

// Which memory gets larger pages, as NOTES.md says. Telling shared memory by its name is only
// tested.
pub spec fn could_use(region: Region, size: Span, geometry: Geometry) -> Bool {
  source = region.source
  is_reserved = region.page_bytes > geometry.page_bytes
  is_shared = source.kind == :shared and source.is_shared_memory()
  is_dense = source.kind == :anonymous
    and source.name != "[heap]"
    and source.name != "[stack]"
    and 2 * region.resident_bytes >= region.end - region.start
  region.is_accessible
    and (is_reserved or is_shared or is_dense)
    and region.page_bytes < size <= region.end - region.start
    and any depth, level in geometry.levels { depth < 2 and level.span == size }
}

fn can_move(region: Region, geometry: Geometry) -> Bool {
  if not region.is_accessible { return false }
  if region.page_bytes > geometry.page_bytes { return true }
  match region.source.kind {
    :shared => region.source.is_shared_memory()
    :file => false

    // A sparse region, such as a thread's stack, would waste far more than its tables cost.
    :anonymous =>
      not region.source.is_heap_or_stack() and region.resident_bytes * 2 >= region.size()
  }
}

// No saving is promised for a region that stays as it is: each table that it needs is still needed.
pub proof fn an_unmoved_region_saves_nothing(
  runs: [Run],
  sizes: [Span?],
  region: Size,
  span: Span,
) {
  require region < sizes.size, sizes[region] is none
  claim every number: Int {
    tally.region_needs(resized(runs, sizes), span, region, number)
      == tally.region_needs(runs, span, region, number)
  }
}

pub proof fn larger_pages_never_cost_more(runs: [Run], sizes: [Span?], geometry: Geometry) {
  claim cost.bytes_needed(resized(runs, sizes), geometry.levels)
    <= cost.bytes_needed(runs, geometry.levels)

  prove every level in geometry.levels {
    tally.tables_needed(resized(runs, sizes), level.span) * level.table_bytes
      <= tally.tables_needed(runs, level.span) * level.table_bytes
  }
}

// Joining pages into runs doesn't change what larger pages would cost.
pub proof fn resizing_keeps_blocks_same(a: [Run], b: [Run], sizes: [Span?], block_bytes: Span) {
  require blocks.are_same(a, b, block_bytes)
  claim blocks.are_same(resized(a, sizes), resized(b, sizes), block_bytes)
}
