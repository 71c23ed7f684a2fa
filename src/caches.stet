// Adds up the caches' memory. Unlike their tables, it's needed once, however many regions map it.
import ./extents { Extent, bytes_covered }
import ./geometry { Geometry, Span }
import ./memory { FileId, Region }
import ./what_if

data Cache { filled: Set<Extent> = Set(), proportional_bytes: Int = 0 }

pub type Caches { by_id: Map<FileId, Cache> = Map() }

pub data HugePages { page_bytes: Span, count: Int }

pub fn Caches.new() -> Caches { Caches {} }

// `sizes` has the size of page that each region moves to, if it does.
pub fn Caches.add(edit self, regions: [Region], sizes: [Span?], geometry: Geometry) {
  claim @has_gained(old self, regions, sizes, geometry)

  for at, region in regions {
    if what_if.is_cache(region, geometry) { @add_region(region, sizes[at] else region.page_bytes) }
  }
}

fn Caches.add_region(edit self, region: Region, page_bytes: Span) {
  claim every id: FileId {
    was = (old self).cache(id)
    now = @cache(id)
    if id == region.source.file_id() {
      now.proportional_bytes == was.proportional_bytes + region.proportional_bytes
        and every extent: Extent {
          now.filled.has(extent)
            == (was.filled.has(extent) or is_filled_by(extent, region, page_bytes))
        }
    } else {
      identical(now, was)
    }
  }

  edit cache = @by_id.get_or_insert(region.source.file_id(), Cache {})
  cache.proportional_bytes += region.proportional_bytes
  filled_bytes = what_if.end_of_filling(region) - region.start
  if filled_bytes > 0 {
    _ = cache.filled.add(Extent(region.offset, filled_bytes, page_bytes))
  }
}

// What the caches need to be full, beyond what the measured processes have of them.
pub fn Caches.bytes_to_come(self) -> Int {
  claim result == @bytes_missing()

  var total = 0
  for _, cache in @by_id {
    total += max(bytes_covered(cache.filled.keys()) - cache.proportional_bytes, 0)
  }

  total
}

// Lists the largest first, and leaves out a size that no cache needs.
pub fn Caches.huge_pages(self, geometry: Geometry) -> List<HugePages> {
  // Each page is a whole number of the smaller ones, and replaces those that it overlaps.
  var needed = List<HugePages>(), in_larger_pages = 0
  for page_bytes in reverse geometry.larger_pages() {
    bytes = @bytes_in_pages_of_at_least(page_bytes)
    count = (bytes - in_larger_pages) / page_bytes
    if count > 0 { needed.push(HugePages { page_bytes, count }) }
    in_larger_pages = bytes
  }

  needed
}

fn Caches.bytes_in_pages_of_at_least(self, page_bytes: Span) -> Int {
  var total = 0
  for _, cache in @by_id {
    total += bytes_covered(cache.filled.keys().filter(extent => extent.page_bytes >= page_bytes))
  }

  total
}

// What the figures mean.

pub spec fn Caches.bytes_missing(self) -> Int {
  @by_id.values()
    .sum(cache => max(extents.count_covered(cache.filled.keys()) - cache.proportional_bytes, 0))
}

// Each cache has gained the PSS and the filled pages of its own regions, and nothing else.
pub spec fn Caches.has_gained(
  self,
  before: Caches,
  regions: [Region],
  sizes: [Span?],
  geometry: Geometry,
) -> Bool {
  every id: FileId {
    was = before.cache(id)
    now = @cache(id)
    now.proportional_bytes
        == was.proportional_bytes + regions.sum(region => if maps(region, id, geometry) {
          region.proportional_bytes
        } else {
          0
        })
      and every extent: Extent {
        now.filled.has(extent)
          == (was.filled.has(extent) or any at, region in regions {
            maps(region, id, geometry)
              and at < sizes.size
              and is_filled_by(extent, region, sizes[at] else region.page_bytes)
          })
      }
  }
}

spec fn Caches.cache(self, id: FileId) -> Cache { @by_id.get(id) else Cache {} }

spec fn maps(region: Region, id: FileId, geometry: Geometry) -> Bool {
  what_if.is_cache(region, geometry) and region.source.file_id() == id
}

spec fn is_filled_by(extent: Extent, region: Region, page_bytes: Span) -> Bool {
  size = what_if.end_of_filling(region) - region.start
  size > 0 and extents.is_rounded_out(extent, region.offset, region.offset + size, page_bytes)
}
