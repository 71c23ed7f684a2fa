// Asks the kernel which pages of each region are present.
import ./geometry { Address, Geometry, Span }
import ./kernel { Kernel, Pagemap, Refusal }
import ./memory { Memory, Pages, Region }

const ranges_per_scan = 512
const entries_per_read = 16_384

// The top bits of an entry.
const present: u64 = 1 << 63
const swapped: u64 = 1 << 62
const of_a_file: u64 = 1 << 61  // a file's own page, in memory, and not a private copy of one

pub fn read_memory(
  pagemap: Pagemap,
  take regions: List<Region>,
  geometry: Geometry,
  needs_file_pages: pure fn(Region) -> Bool,
) -> Memory {
  claim if succeeds {
    result.page_bytes == geometry.page_bytes and result.block_bytes == geometry.block_bytes()
  }

  claim if succeeds {
    Kernel.entries never failed and not Kernel.scan failed (:denied | :gone | :other(_))
  }

  var memory = Memory(geometry.page_bytes, geometry.block_bytes())
  for region in regions {
    memory.add_region(region)
    finds_file_pages = needs_file_pages(region)
    scan(pagemap, region, finds_file_pages, edit memory) catch Refusal.unsupported {
      read_entries(pagemap, region, geometry.page_bytes, finds_file_pages, edit memory)
    }
  }

  memory
}

// Linux 6.7 and later can list the present ranges, and skip the holes between them.
fn scan(pagemap: Pagemap, region: Region, finds_file_pages: Bool, edit memory: Memory) {
  var from = region.start
  while from < region.end {
    found = Kernel.scan(pagemap.descriptor, from, region.end, ranges_per_scan, finds_file_pages)
    for at in 0..found.size by 3 {
      from = Address(found[at + 1])
      flags = found[at + 2]
      pages = Pages {
        start: Address(found[at]),
        end: from,
        is_huge: (flags & kernel.huge_flag) != 0,
      }

      memory.add_pages(pages)
      if (flags & kernel.file_flag) != 0 { memory.add_file_pages(pages) }
    }

    if found.size < 3 * ranges_per_scan { return }
  }
}

// An older kernel gives an entry for every page, present or not.
fn read_entries(
  pagemap: Pagemap,
  region: Region,
  page_bytes: Span,
  finds_file_pages: Bool,
  edit memory: Memory,
) {
  // Runtimes reserve terabytes that they never use, which would take minutes to read.
  if not region.is_accessible and region.resident_bytes == 0 and region.swapped_bytes == 0 {
    return
  }

  var huge_blocks = region.file_huge_bytes / memory.block_bytes
  var from = region.start, present_since: Address? = none
  while from < region.end {
    count = min(entries_per_read, (region.end - from) / page_bytes)
    entries = Kernel.entries(pagemap.descriptor, from / page_bytes, count)
    if entries.is_empty() { fail Refusal.gone }
    if finds_file_pages { add_file_entries(entries, from, region, edit memory) }
    for entry in entries {
      if (entry & (present | swapped)) != 0 {
        if present_since is none { present_since = from }
      } else if present_since.take() is some(start) {
        add_with_huge_blocks(Pages { start, end: from }, edit huge_blocks, edit memory)
      }

      from += page_bytes
    }
  }

  if present_since is some(start) {
    add_with_huge_blocks(Pages { start, end: from }, edit huge_blocks, edit memory)
  }
}

// `entries` are those of the region's pages, from `start` on.
fn add_file_entries(entries: [u64], start: Address, region: Region, edit memory: Memory) {
  // These kernels may leave `of_a_file` off a file's huge pages. But where there are no copies, any
  // page that's in memory is the file's.
  goes_by_presence = region.file_huge_bytes > 0 and region.anonymous_bytes == 0
  bits = if goes_by_presence { of_a_file | present } else { of_a_file }
  var from = start
  for alike in entries.chunks_by(entry => (entry & bits) != 0) {
    end = from + alike.size * memory.page_bytes
    if (alike[0] & bits) != 0 { memory.add_file_pages(Pages { start: from, end }) }
    from = end
  }
}

// Entries don't say which pages are huge, but smaps says how many are. Each fills an aligned block,
// and the count of tables is the same whichever full blocks they are, so take the first ones.
fn add_with_huge_blocks(pages: Pages, edit huge_blocks: Int, edit memory: Memory) {
  block = memory.block_bytes
  huge_start = pages.start.round_up(block)
  count = min(huge_blocks, (pages.end - huge_start) / block)
  if count <= 0 { return memory.add_pages(pages) }

  huge_blocks -= count
  huge_end = huge_start + count * block
  if pages.start < huge_start {
    memory.add_pages(Pages { start: pages.start, end: huge_start })
  }

  memory.add_pages(Pages { start: huge_start, end: huge_end, is_huge: true })
  if huge_end < pages.end { memory.add_pages(Pages { start: huge_end, end: pages.end }) }
}
