// Adds up the caches' memory. Unlike their tables, it's needed once, however many regions map it.
import ./extents { Extent, bytes_covered }
import ./geometry { Geometry, Span }
import ./memory { Memory, Region }
import ./page_set { PageSet }
import ./sources { FileId }
import ./what_if

// Each cache's full size, in one plan.
pub type Caches { by_id: Map<FileId, Set<Extent>> = Map() }

// The pages that the measured processes have in memory, which are the same in every plan. A file
// that's here may not be a cache, as when it's only mapped privately.
pub type InMemory { by_id: Map<FileId, PageSet> = Map() }

pub data HugePages { page_bytes: Span, count: Int }

pub fn Caches.new() -> Caches { Caches {} }

// `sizes` has the size of page that each region moves to, if it does.
pub fn Caches.add(edit self, regions: [Region], sizes: [Span?], geometry: Geometry) {
  claim @has_gained(old self, regions, sizes, geometry)

  for at, region in regions {
    if region.is_cache(geometry) { @add_region(region, sizes[at] else region.page_bytes) }
  }
}

fn Caches.add_region(edit self, region: Region, page_bytes: Span) {
  claim every id: FileId {
    every extent: Extent {
      @filled(id).has(extent)
        == ((old self).filled(id).has(extent)
          or (id == region.source.file_id() and is_filled_by(extent, region, page_bytes)))
    }
  }

  filled_bytes = what_if.end_of_filling(region) - region.start
  if filled_bytes > 0 {
    edit filled = @by_id.get_or_insert(region.source.file_id(), Set())
    _ = filled.add(Extent(region.offset, filled_bytes, page_bytes))
  }
}

pub fn InMemory.new() -> InMemory { InMemory {} }

pub fn InMemory.add(edit self, memory: Memory) {
  claim @has_gained(old self, memory)

  for at, region in memory.regions {
    invariant every id: FileId {
      every number: Int {
        @has(id, number)
          == ((old self).has(id, number) or any done in 0..at { gives(memory, done, id, number) })
      }
    }

    if region.is_accessible and memory.file_pages.get(at) is some(pages) {
      @by_id.get_or_insert(region.source.file_id(), PageSet()).add_all(pages)
    }
  }
}

// What the caches need to be full, beyond what's in memory. `page_bytes` is the machine's page.
pub fn Caches.bytes_to_come(self, in_memory: InMemory, page_bytes: Span) -> Int {
  claim result == @bytes_missing(in_memory, page_bytes)

  var total = 0
  for id, filled in @by_id {
    total += match in_memory.by_id.get(id) {
      some(pages) => pages.bytes_missing_from(filled.keys(), page_bytes)
      none => bytes_covered(filled.keys())
    }
  }

  total
}

// Lists the largest first, and leaves out a size that no cache needs.
pub fn Caches.huge_pages(self, geometry: Geometry) -> List<HugePages> {
  // Each page is a whole number of the smaller ones, and replaces those that it overlaps.
  var needed = List<HugePages>(), in_larger_pages = 0
  for page_bytes in reverse geometry.larger_pages() {
    bytes = @bytes_in_pages_of_at_least(page_bytes)
    count = (bytes - in_larger_pages) / page_bytes
    if count > 0 { needed.push(HugePages { page_bytes, count }) }
    in_larger_pages = bytes
  }

  needed
}

fn Caches.bytes_in_pages_of_at_least(self, page_bytes: Span) -> Int {
  var total = 0
  for _, filled in @by_id {
    total += bytes_covered(filled.keys().filter(extent => extent.page_bytes >= page_bytes))
  }

  total
}

// What the figures mean.

// Each byte of a cache's full size counts once, unless its page is in memory.
pub spec fn Caches.bytes_missing(self, in_memory: InMemory, page_bytes: Span) -> Int {
  @by_id.entry_list().sum(cache => {
    range_list(0, extents.offset_limit).count(offset => {
      extents.is_covered(cache.value.keys(), offset)
        and not in_memory.has(cache.key, offset / page_bytes)
    })
  })
}

pub spec fn Caches.is_empty(self) -> Bool { @by_id.is_empty() }

// Each cache has gained the filled pages of its own regions, and nothing else.
pub spec fn Caches.has_gained(
  self,
  before: Caches,
  regions: [Region],
  sizes: [Span?],
  geometry: Geometry,
) -> Bool {
  every id: FileId {
    every extent: Extent {
      @filled(id).has(extent)
        == (before.filled(id).has(extent) or any at, region in regions {
          maps(region, id, geometry)
            and at < sizes.size
            and is_filled_by(extent, region, sizes[at] else region.page_bytes)
        })
    }
  }
}

spec fn Caches.filled(self, id: FileId) -> Set<Extent> { @by_id.get(id) else Set() }

pub spec fn InMemory.is_empty(self) -> Bool { @by_id.is_empty() }

spec fn InMemory.has(self, id: FileId, number: Int) -> Bool {
  @by_id.get(id) is some(pages) and pages.has(number)
}

// A page is in memory if any accessible region has it, whether that's shared or private, and
// however many others do.
pub spec fn InMemory.has_gained(self, before: InMemory, memory: Memory) -> Bool {
  every id: FileId {
    every number: Int {
      @has(id, number)
        == (before.has(id, number)
          or any at in 0..memory.regions.size { gives(memory, at, id, number) })
    }
  }
}

spec fn gives(memory: Memory, at: Size, id: FileId, number: Int) -> Bool {
  memory.regions.get(at) is some(region)
    and region.is_accessible
    and region.source.file_id() == id
    and memory.has_file_page(at, number)
}

spec fn maps(region: Region, id: FileId, geometry: Geometry) -> Bool {
  region.is_cache(geometry) and region.source.file_id() == id
}

spec fn is_filled_by(extent: Extent, region: Region, page_bytes: Span) -> Bool {
  size = what_if.end_of_filling(region) - region.start
  size > 0 and extents.is_rounded_out(extent, region.offset, region.offset + size, page_bytes)
}
