// A process's regions, and which of their pages are present.
import ./blocks
import ./geometry { Address, Geometry, Span }
import ./page_set { PageSet }
import ./sources { Source }
import ./tally { Run }

// How long the file is that a shared region maps. Anonymous shared memory, System V memory and
// devices have no end to stop at, and nobody asks about a region that isn't shared and usable.
pub type FileSize = bytes(u64) | unknown | endless

pub data Region {
  start: Address,
  end: Address,
  source: Source,
  offset: u64 = 0,             // where it starts in its source
  page_bytes: Span,            // larger than the machine's if it's made of reserved huge pages
  is_accessible: Bool = true,  // false if it can't be read, written or run
  resident_bytes: Size = 0,
  swapped_bytes: Size = 0,
  proportional_bytes: Size = 0,  // PSS, which divides each page among the processes that map it
  private_dirty_bytes: Size = 0,  // written, and mapped nowhere else, even in a shared region
  anonymous_bytes: Size = 0,  // in no file, as a page of a private mapping is once it's written
  proportional_swap_bytes: Size = 0,  // SwapPss
  file_huge_bytes: Size = 0,  // in transparent huge pages of a file or of shared memory
  file_size: FileSize = :endless,
} where start < end

pub fn Region.size(self) -> Span { @end - @start }

// These are the regions that "all touched" fills.
pub fn Region.is_usable_shared(self) -> Bool { @source.kind == :shared and @is_accessible }

// A cache is accessible shared memory that isn't in reserved huge pages already.
pub fn Region.is_cache(self, geometry: Geometry) -> Bool {
  // Only shared memory is a cache, so none of one is counted as a worker's own.
  claim if result {
    @source.kind == :shared and @is_accessible and @page_bytes <= geometry.page_bytes
  }

  @is_usable_shared() and @source.is_shared_memory() and @page_bytes <= geometry.page_bytes
}

// Whether its file could be some region's cache, though this one is private or has another name.
pub fn Region.may_map_a_cache(self, geometry: Geometry) -> Bool {
  @source.may_be_shared_memory() and @page_bytes <= geometry.page_bytes
}

// Adjacent pages that all have entries, whether they're in memory or swapped out.
pub data Pages { start: Address, end: Address, is_huge: Bool = false } where start < end

pub type Memory {
  pub readonly regions: List<Region> = [],
  pub readonly runs: List<Run> = [],
  pub readonly page_bytes: Span,   // the machine's ordinary page
  pub readonly block_bytes: Span,  // what one table of the lowest level maps

  // For the regions that were asked about, by position, the pages of their files that they have in
  // memory. Unlike the runs, these have no gaps filled in.
  pub readonly file_pages: Map<Size, PageSet> = Map(),

  // Every range of pages that was added, just as it came. Only claims read it, so it takes no room.
  pub readonly found: ProofOnly<List<Run>> = proof_only([]),
}
  // Joining ranges into runs neither adds a block to a region nor loses one.
  claim blocks.are_same(@runs, @found, @block_bytes)

  // Reserved huge pages are counted at their own size, so they're never let off a table.
  claim every run in @found {
    @regions.get(run.region) is some(region)
      and (region.page_bytes <= @page_bytes or run.page_bytes == region.page_bytes)
  }

  // The runs are in order, and each is inside its region.
  claim every run in @runs {
    run.region < @regions.size and is_inside(run, @regions[run.region])
  }
  claim every later in 0..@runs.size {
    every earlier in 0..later {
      @runs[earlier].end <= @runs[later].start and @runs[earlier].region <= @runs[later].region
    }
  }

pub spec fn is_inside(run: Run, region: Region) -> Bool {
  region.start <= run.start and run.end <= region.end
}

pub spec fn Memory.has_file_page(self, region: Size, number: Int) -> Bool {
  @file_pages.get(region) is some(pages) and pages.has(number)
}

pub fn Memory.new(page_bytes: Span, block_bytes: Span) -> Memory {
  claim result.page_bytes == page_bytes and result.block_bytes == block_bytes
  claim result.regions.is_empty() and result.found.is_empty()

  Memory { page_bytes, block_bytes }
}

pub fn Memory.add_region(edit self, take region: Region) {
  require @regions.last() is not some(last) or last.end <= region.start
  claim @regions == old @regions + [region] and @found == old @found

  @regions.push(region)
}

// Adds pages to the last region. Those that need the same or adjacent tables join one run, so
// that a cache with a hundred million scattered pages takes little room.
pub fn Memory.add_pages(edit self, pages: Pages) {
  require @regions.last() is some(region)
    and region.start <= pages.start
    and pages.end <= region.end
  require @runs.last() is not some(last) or last.end <= pages.start
  claim @regions == old @regions and @block_bytes == old @block_bytes
  claim @found == old @found + [as_run(pages, @regions, @page_bytes, @block_bytes)]

  region = @regions.size - 1
  page_bytes = @page_bytes_of(@regions[region], pages)
  block_bytes = @block_bytes
  @found = proof_only(@found + [Run { region, start: pages.start, end: pages.end, page_bytes }])
  if edit @runs.last() is some(last)
      and last.region == region
      and last.page_bytes == page_bytes
      and pages.start / block_bytes <= (last.end - 1) / block_bytes + 1 {
    last.end = pages.end
  } else {
    @runs.push(Run { region, start: pages.start, end: pages.end, page_bytes })
  }
}

// Notes that these pages of the last region are its file's own, and are in memory.
pub fn Memory.add_file_pages(edit self, pages: Pages) {
  require @regions.last() is some(region)
    and region.start <= pages.start
    and pages.end <= region.end

  // The region gains just those pages, numbered by their offsets, and nothing else changes.
  spec last = (old @regions).size - 1
  spec mapped = (old @regions)[last]
  spec first_page = (mapped.offset + pages.start - mapped.start) / old @page_bytes
  spec end_page = first_page + (pages.end - pages.start) / old @page_bytes
  claim identical(self, Memory { ..old self, file_pages: @file_pages })
  claim every position: Size {
    every number: Int {
      @has_file_page(position, number)
        == ((old self).has_file_page(position, number)
          or (position == last and first_page <= number < end_page))
    }
  }

  at = @regions.size - 1
  first = Size((i128(@regions[at].offset) + pages.start - @regions[at].start) / @page_bytes)
  count = (pages.end - pages.start) / @page_bytes
  @file_pages.get_or_insert(at, PageSet()).add(first, first + count)
}

// Pages belong to the last region, and are of its size, apart from a file's or shared memory's
// transparent huge pages, which fill a block.
spec fn as_run(pages: Pages, regions: [Region], ordinary_bytes: Span, block_bytes: Span) -> Run {
  require regions.size >= 1, regions.size <= 1 << 48

  region = regions[regions.size - 1]
  fills_block =
    pages.is_huge and region.source.kind is :shared | :file and region.page_bytes <= ordinary_bytes
  page_bytes = if fills_block { block_bytes } else { region.page_bytes }
  Run { region: regions.size - 1, start: pages.start, end: pages.end, page_bytes }
}

// A transparent huge page of anonymous memory counts as small pages, since the kernel keeps a spare
// table for each, in case it has to be split. It keeps none for a file's.
fn Memory.page_bytes_of(self, region: Region, pages: Pages) -> Span {
  // The kernel calls reserved pages huge too, though some are smaller than a block.
  is_transparent = pages.is_huge and region.page_bytes <= @page_bytes
  if is_transparent and region.source.kind is not :anonymous {
    @block_bytes
  } else {
    region.page_bytes
  }
}
