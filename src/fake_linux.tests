// A made-up kernel, and the files that it would show in /proc.
import ./geometry { Address, Paging }
import ./kernel { FileFacts, Kernel, Refusal }
import ./memory { Pages, Region }
import ./samples { page }

pub data FakeProcess {
  id: Int,
  parent_id: Int = 1,
  name: List<u8> = "db".bytes,  // which needn't be UTF-8
  regions: List<Region> = [],
  present: List<Pages> = [],
  copies: List<Pages> = [],   // those of `present` that are private copies of a file's pages
  swapped: List<Pages> = [],  // those that have entries, but aren't in memory
  table_kib: Int? = 0,
  code_kib: Int = 4,
  refusal: Refusal? = none,
  scan_refusal: Refusal? = none,
  is_live: Bool = true,
  marks_huge_pages: Bool = false,  // whether entries say whose they are, as older kernels' may not
}

// It has one page, which is the least that a running process can have.
pub fn idle(id: Int) -> FakeProcess {
  var heap = samples.region(:anonymous, 0, page)
  heap.source.name = "[heap]"
  FakeProcess { id, regions: [heap], present: [samples.pages(0)] }
}

// Gives it a name as the kernel would, which keeps 15 bytes.
pub fn FakeProcess.named(self, name: [u8]) -> FakeProcess {
  FakeProcess { ..self, name: name.first_items(15) }
}

pub shared type FakeKernel {
  processes: List<FakeProcess> = [],
  files: Map<Text, FileFacts> = Map(),
  pub open_count: Int = 0,
}

pub fn FakeKernel.new() -> FakeKernel { FakeKernel {} }

pub fn FakeKernel.add_file(edit self, path: Str, file: FileFacts) { @files[path] = file }

// Starts the processes, and returns the files of /proc.
pub fn FakeKernel.start(edit self, take processes: List<FakeProcess>) -> List<(Text, List<u8>)> {
  meminfo = "MemTotal: 8388608 kB\nMemAvailable: 1048576 kB\nPageTables: 20480 kB\n"
  var files: List<(Text, List<u8>)> = [("/proc/meminfo", meminfo.bytes)]
  for process in processes {
    smaps = process.regions.map(region => smaps_entry(region)).join("")
    files.push(("/proc/{process.id}/status", process.status()))
    files.push(("/proc/{process.id}/smaps", smaps.into_bytes()))
    files.push(("/proc/{process.id}/maps", maps(process.regions).into_bytes()))
    files.push(("/proc/{process.id}/task/{process.id}/status", process.status()))
    for region in process.regions {
      link = "/proc/{process.id}/map_files/{region.start.hex(1)}-{region.end.hex(1)}"
      if facts_of(region) is some(file) { @files[link] = file }
    }
  }

  @processes = processes
  files
}

// Linux keeps anonymous shared memory in a regular file, and only its name says so.
fn facts_of(region: Region) -> FileFacts? {
  inode = try region.source.inode.to_u64()
  file = FileFacts { is_regular: true, size: 0, major: 0, minor: 1, inode }
  match region.file_size {
    :bytes(size) => FileFacts { ..file, size }
    :endless => FileFacts { ..file, is_regular: region.source.name == "/dev/zero (deleted)" }
    :unknown => none
  }
}

pub fn FakeProcess.status(self) -> List<u8> {
  mapped_kib = @regions.sum(region => region.size()) / 1024
  sizes = if @table_kib is some(kib) {
    "VmSize:\t{mapped_kib} kB\nVmExe:\t{@code_kib} kB\nVmPTE:\t{kib} kB\n"
  } else {
    ""
  }

  escaped = @name.replace("\\", "\\\\").replace("\n", "\\n")
  concat(["Name:\t", escaped, "\nTgid:\t{@id}\nPPid:\t{@parent_id}\n{sizes}"])
}

fn FakeProcess.is_of_a_file(self, pages: Pages) -> Bool {
  region = @regions.first_where(each => each.start <= pages.start < each.end)
  region?.source.kind != :anonymous and not @copies.has(pages) and not @swapped.has(pages)
}

pub fn maps(regions: [Region]) -> Text {
  regions.map(region => "{smaps_entry(region).lines()[0]}\n").join("")
}

fn smaps_entry(region: Region) -> Text {
  access = if region.is_accessible { "rw-" } else { "---" }
  offset = region.offset.hex(8)
  mapping = match region.source.kind {
    :shared => "s {offset} 00:01"
    :anonymous => "p {offset} 00:00"
    :file =>
      "p {offset} {if region.source.name.starts_with("/dev/shm/") { "00:01" } else { "fe:00" }}"
  }

  """
      {region.start.hex(8)}-{region.end.hex(8)} {access}{mapping} {region.source.inode} {region.source.name}
      KernelPageSize: {region.page_bytes / 1024} kB
      Rss: {region.resident_bytes / 1024} kB
      Pss: {region.proportional_bytes / 1024} kB
      Private_Dirty: {region.private_dirty_bytes / 1024} kB
      Anonymous: {region.anonymous_bytes / 1024} kB
      Swap: {region.swapped_bytes / 1024} kB
      SwapPss: {region.proportional_swap_bytes / 1024} kB
      ShmemPmdMapped: {region.file_huge_bytes / 1024} kB

      """
}

// A descriptor is its process's position in the list.
pub FakeKernel is Kernel {
  fn paging(self) -> Paging { samples.paging }

  fn open(edit self, id: Int) -> Int fails Refusal {
    at = @processes.find_where(process => process.id == id) else fail Refusal.gone
    if @processes[at].refusal is some(refusal) { fail refusal }
    @open_count += 1
    at
  }

  fn close(edit self, _descriptor: Int) { @open_count -= 1 }

  fn scan(
    self,
    descriptor: Int,
    start: Address,
    end: Address,
    limit: Size,
    finds_file_pages: Bool,
  ) -> List<u64> fails Refusal {
    if @processes[descriptor].scan_refusal is some(refusal) { fail refusal }
    var found = List<u64>()
    for pages in @processes[descriptor].present {
      if pages.end <= start or end <= pages.start or found.size == 3 * limit { continue }
      is_file = finds_file_pages and @processes[descriptor].is_of_a_file(pages)
      flags = u64(pages.is_huge) << 6 | u64(is_file) << 2
      found.extend([u64(max(pages.start, start)), u64(min(pages.end, end)), flags])
    }

    found
  }

  fn entries(self, descriptor: Int, first_page: Size, count: Size) -> List<u64> {
    process = @processes[descriptor]
    if not process.is_live { return [] }
    var entries = List.filled(count, u64(0))
    for pages in process.present {
      is_file = process.is_of_a_file(pages) and (process.marks_huge_pages or not pages.is_huge)
      for number in max(pages.start / page, first_page)..min(pages.end / page, first_page + count) {
        // A page that the kernel is moving looks swapped, though it's in memory.
        is_swapped = process.swapped.has(pages) or (number % 3 == 0 and not pages.is_huge)
        place: u64 = if is_swapped { 1 << 62 } else { 1 << 63 }
        entries[number - first_page] = place | (u64(is_file) << 61)
      }
    }

    entries
  }

  fn stat(self, path: Str) -> FileFacts? { @files.get(path) }
}
