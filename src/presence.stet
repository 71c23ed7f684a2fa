// Asks the kernel which pages of each region are present.
import ./geometry { Address, Geometry, Span }
import ./kernel { Kernel, Pagemap, Refusal }
import ./memory { Memory, Pages, Region }

const ranges_per_scan = 512
const entries_per_read = 16_384

// The top bits of an entry say that its page is in memory, or that it's swapped out.
const present_or_swapped: u64 = 3 << 62

pub fn read_memory(pagemap: Pagemap, take regions: List<Region>, geometry: Geometry) -> Memory {
  claim if succeeds {
    result.page_bytes == geometry.page_bytes and result.block_bytes == geometry.block_bytes()
  }

  claim if succeeds {
    Kernel.entries never failed and not Kernel.scan failed (:denied | :gone | :other(_))
  }

  var memory = Memory(geometry.page_bytes, geometry.block_bytes())
  for region in regions {
    memory.add_region(region)
    scan(pagemap, region, edit memory) catch Refusal.unsupported {
      read_entries(pagemap, region, geometry.page_bytes, edit memory)
    }
  }

  memory
}

// Linux 6.7 and later can list the present ranges, and skip the holes between them.
fn scan(pagemap: Pagemap, region: Region, edit memory: Memory) {
  var from = region.start
  while from < region.end {
    found = Kernel.scan(pagemap.descriptor, from, region.end, ranges_per_scan)
    for at in 0..found.size by 3 {
      from = Address(found[at + 1])
      memory.add_pages(Pages { start: Address(found[at]), end: from, is_huge: found[at + 2] == 1 })
    }

    if found.size < 3 * ranges_per_scan { return }
  }
}

// An older kernel gives an entry for every page, present or not.
fn read_entries(pagemap: Pagemap, region: Region, page_bytes: Span, edit memory: Memory) {
  // Runtimes reserve terabytes that they never use, which would take minutes to read.
  if not region.is_accessible and region.resident_bytes == 0 and region.swapped_bytes == 0 {
    return
  }

  var huge_blocks = region.file_huge_bytes / memory.block_bytes
  var from = region.start, present_since: Address? = none
  while from < region.end {
    count = min(entries_per_read, (region.end - from) / page_bytes)
    entries = Kernel.entries(pagemap.descriptor, from / page_bytes, count)
    if entries.is_empty() { fail Refusal.gone }
    for entry in entries {
      if (entry & present_or_swapped) != 0 {
        if present_since is none { present_since = from }
      } else if present_since.take() is some(start) {
        add_with_huge_blocks(Pages { start, end: from }, edit huge_blocks, edit memory)
      }

      from += page_bytes
    }
  }

  if present_since is some(start) {
    add_with_huge_blocks(Pages { start, end: from }, edit huge_blocks, edit memory)
  }
}

// Entries don't say which pages are huge, but smaps says how many are. Each fills an aligned block,
// and the count of tables is the same whichever full blocks they are, so take the first ones.
fn add_with_huge_blocks(pages: Pages, edit huge_blocks: Int, edit memory: Memory) {
  block = memory.block_bytes
  huge_start = pages.start.round_up(block)
  count = min(huge_blocks, (pages.end - huge_start) / block)
  if count <= 0 { return memory.add_pages(pages) }

  huge_blocks -= count
  huge_end = huge_start + count * block
  if pages.start < huge_start {
    memory.add_pages(Pages { start: pages.start, end: huge_start })
  }

  memory.add_pages(Pages { start: huge_start, end: huge_end, is_huge: true })
  if huge_end < pages.end { memory.add_pages(Pages { start: huge_end, end: pages.end }) }
}
