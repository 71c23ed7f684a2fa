// Asks the kernel which pages of each region are present.
import ./geometry { Address, Geometry }
import ./kernel { Kernel, Pagemap }
import ./memory { Memory, Pages, Region }

const ranges_per_scan = 512

pub fn read_memory(pagemap: Pagemap, take regions: List<Region>, geometry: Geometry) -> Memory {
  var memory = Memory(geometry.block_bytes())
  for region in regions {
    memory.add_region(region)
    scan(pagemap, region, edit memory)
  }

  memory
}

fn scan(pagemap: Pagemap, region: Region, edit memory: Memory) {
  var from = region.start
  while from < region.end {
    found = Kernel.scan(pagemap.descriptor, from, region.end, ranges_per_scan)
    for at in 0..found.size by 3 {
      from = Address(found[at + 1])
      memory.add_pages(Pages { start: Address(found[at]), end: from, is_huge: found[at + 2] == 1 })
    }

    if found.size < 3 * ranges_per_scan { return }
  }
}
