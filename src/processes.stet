// Reads a running process, which may change or end at any moment.
import io
import ./blocks
import ./file_sizes
import ./geometry { Geometry }
import ./kernel { Kernel, Pagemap, Refusal }
import ./memory { Memory, Region }
import ./presence
import ./proc_text { Malformed, Reaped, Status }

pub type Unreadable = denied | gone | no_memory | failed(Text)

pub fn Unreadable.message(self) -> Text {
  match self {
    :denied => "access is denied (it takes the right to trace the process, which root usually has)"
    :gone => "it isn't running, or it ended or ran another program while it was being read"
    :no_memory => "it has no memory (it's a kernel thread, or has exited)"
    :failed(why) => why
  }
}

pub data Snapshot {
  id: Int,
  name: Text,
  memory: Memory,
  kernel_bytes: Size,  // the kernel's figure, just after the pages were read
  has_changed: Bool,   // whether that figure or the regions changed, or some regions were missed
}

// For each region that `needs_file_pages`, it also finds which of its file's pages are in memory.
pub fn snapshot(
  id: Int,
  geometry: Geometry,
  needs_file_pages: pure fn(Region) -> Bool,
) -> Snapshot {
  claim if succeeds {
    result.id == id and result.memory.block_bytes == geometry.block_bytes()
  }

  // Each thread can have a name, and the process's is that of its first.
  claim if succeeds {
    any status(asked) returned own { asked == id and own.name.utf8_lossy() == result.name }
  }

  // A running process always has some pages, so none is measured as having nothing.
  claim if succeeds {
    not result.memory.regions.is_empty() and not result.memory.found.is_empty()
  }

  // A read that failed, or that outlasted the process, is never taken for an empty region.
  claim if succeeds {
    last presence.read_memory returned memory and identical(memory, result.memory)
  }

  claim if succeeds { last Pagemap.is_live returned true }
  claim before presence.read_memory(_, _, _, _) { Pagemap.is_live never called }
  claim if succeeds {
    Kernel.entries never failed and not Kernel.scan failed (:denied | :gone | :other(_))
  }

  // It's marked unless its regions were read again after its pages, and were the same.
  claim if succeeds {
    after presence.read_memory(_, _, _, _) returned _ { read_regions called }
  }

  claim if succeeds and not result.has_changed {
    last read_regions returned later and is_same_layout(result.memory.regions, later)
  }

  thread = thread_with_memory(id)

  // This has to come before the open. If a child of vfork runs another program just after that, its
  // pagemap stays live on the parent's memory, and only the change in this figure shows it.
  before = status(thread)
  pagemap = Pagemap.open(thread) catch refusal {
    // Once a process has exited, its pagemap belongs to root, so its own user is denied too.
    if status(thread).table_bytes is none { fail Unreadable.gone }
    fail unreadable(refusal)
  }

  var regions = read_regions(thread, "smaps", geometry)
  for edit region in regions { region.file_size = file_sizes.size_of(thread, region) }
  memory = presence.read_memory(pagemap, regions, geometry, needs_file_pages) catch refusal {
    fail unreadable(refusal)
  }

  // While the kernel starts another program, it moves the stack, which is then the only region.
  if memory.runs.is_empty() { fail Unreadable.gone }

  // A run is only there if some pages were found in its first block.
  prove blocks.touches(
    memory.runs[0],
    memory.block_bytes,
    memory.runs[0].start / memory.block_bytes,
  )

  // This has the headings of smaps, without the walk through every page that smaps takes.
  regions_after = read_regions(thread, "maps", geometry)
  after = status(thread)

  // The files of a process that has ended read as empty, and give no error.
  is_live = pagemap.is_live() catch refusal { fail unreadable(refusal) }
  if not is_live { fail Unreadable.gone }
  kernel_bytes = after.table_bytes else fail Unreadable.gone
  Snapshot {
    id,
    name: (if thread == id { after.name } else { status(id).name }).utf8_lossy(),
    memory,
    kernel_bytes,
    has_changed: before.table_bytes != kernel_bytes
      or not is_same_layout(memory.regions, regions_after)
      or not is_whole(memory.regions, after),
  }
}

fn read_regions(id: Int, file: Str, geometry: Geometry) -> List<Region> {
  regions = proc_text.parse_smaps(read(id, file), geometry.page_bytes) catch Malformed(_) {
    fail malformed(Malformed { file })
  }

  // When one thread runs another program, the others end first, while the pagemap is still live.
  if regions.is_empty() { fail Unreadable.gone }
  regions
}

// Two readings can agree and still lack some regions, as they do while a program is being loaded.
fn is_whole(regions: [Region], status: Status) -> Bool {
  status.code_bytes != 0
    and (status.mapped_bytes is not some(bytes) or regions.sum(region => region.size()) >= bytes)
}

fn is_same_layout(before: [Region], after: [Region]) -> Bool {
  before.size == after.size and every at, region in before { is_same_mapping(region, after[at]) }
}

// The kinds can't be compared whole, since it can take smaps to tell that a region is anonymous.
fn is_same_mapping(a: Region, b: Region) -> Bool {
  a.start == b.start
    and a.end == b.end
    and a.offset == b.offset
    and a.source.device == b.source.device
    and a.source.inode == b.source.inode
    and a.source.name == b.source.name
    and (a.source.kind == :shared) == (b.source.kind == :shared)
}

pub data Listing {
  found: List<Status> = [],
  denied: List<Int> = [],
  failure: Unreadable? = none,  // the first other reason that a running process wasn't found
}

// Lists every process that this user can see.
pub fn running() -> Listing {
  // No denial is forgotten, so one status that can't be read mustn't make the whole call fail.
  claim if succeeds {
    every status(id) failed reason {
      if reason is :denied { result.denied.has(id) }
    }
  }

  claim if fails { status never called }

  names = io.list_names("/proc") catch e { fail Unreadable.failed("{e}") }
  var listing = Listing {}
  for id in names.filter_map(name => name.parse_digits(10)).sorted() {
    listing.found.push(status(id) catch reason {
      match reason {
        :gone => {}
        :denied => listing.denied.push(id)
        else => listing.failure = listing.failure else reason
      }

      continue
    })
  }

  listing
}

// A thread has an id too, but no tables of its own, so it stands for its process. An id that can't
// be read is left as it is, for `snapshot` to say why.
pub fn process_of(id: Int) -> Int {
  (status(id).process_id) catch _ { id }
}

fn status(id: Int) -> Status {
  text = read(id, "status")
  proc_text.parse_status(text) catch e {
    fail match e {
      Malformed(error) => malformed(error)
      Reaped(_) => Unreadable.gone
    }
  }
}

// A process whose first thread has exited keeps its memory, but only its other threads show it.
fn thread_with_memory(id: Int) -> Int {
  if status(id).table_bytes is not none { return id }
  names = io.list_names("/proc/{id}/task") catch e { fail unreadable_file(id, e) }
  for thread in names.filter_map(name => name.parse_digits(10)) {
    thread_status = status(thread) catch Unreadable.gone { continue }
    if thread_status.table_bytes is not none { return thread }
  }

  fail Unreadable.no_memory
}

fn read(id: Int, file: Str) -> List<u8> {
  io.read("/proc/{id}/{file}") catch e { fail unreadable_file(id, e) }
}

// A process that ends partway through a read gives an error other than `missing`.
fn unreadable_file(id: Int, error: io.Error) -> Unreadable {
  is_there = io.exists("/proc/{id}") catch _ { true }
  if not is_there { :gone } else if error.reason is :denied { :denied } else { :failed("{error}") }
}

fn unreadable(refusal: Refusal) -> Unreadable {
  match refusal {
    :denied => :denied
    :gone => :gone
    :unsupported => :failed("its pagemap doesn't support that call")
    :other(why) => :failed("its pagemap can't be read: {why}")
  }
}

fn malformed(error: Malformed) -> Unreadable {
  :failed("its {error.file} file can't be understood")
}
