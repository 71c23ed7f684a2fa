// Reads the text files of /proc.
import ./geometry { Address, Span }
import ./memory { Region }
import ./sources { Source }

pub data Malformed { file: Text }

// The process ended, and was reaped, while its status was being read.
pub data Reaped {}

pub type ProcessId = Int where it >= 1

pub data Status {
  name: List<u8>,  // which needn't be UTF-8, since the kernel may cut it inside a character
  process_id: ProcessId,  // for a thread, the id of its process
  parent_id: Int,  // 0 if it has none
  table_bytes: Size?,  // VmPTE, which is missing if it has no memory
  mapped_bytes: Size? = none,  // VmSize, the size of all its regions
  code_bytes: Size? = none,  // VmExe, which is 0 until the kernel has loaded its program
}

pub data MachineMemory { total_bytes: Size, available_bytes: Size, table_bytes: Size }

pub fn parse_status(text: [u8]) -> Status {
  malformed = Malformed { file: "status" }
  name = field(text, "Name") else fail malformed
  process_id = field(text, "Tgid")?.trim().parse_digits(10) else fail malformed
  if process_id == 0 { fail Reaped {} }
  Status {
    name: unescape(name.strip_prefix("\t") else name),
    process_id,
    parent_id: field(text, "PPid")?.trim().parse_digits(10) else fail malformed,
    table_bytes: status_size(text, "VmPTE"),
    mapped_bytes: status_size(text, "VmSize"),
    code_bytes: status_size(text, "VmExe"),
  }
}

fn status_size(text: [u8], key: Str) -> Size? { parse_size(try field(text, key), "status") }

// The kernel escapes only backslashes and newlines in a process's name.
fn unescape(name: [u8]) -> List<u8> {
  name.split_bytes(`\\`).map(part => part.replace(`\n`, "\n")).join(`\`)
}

pub fn parse_meminfo(text: [u8]) -> MachineMemory {
  MachineMemory {
    total_bytes: meminfo_size(text, "MemTotal"),
    available_bytes: meminfo_size(text, "MemAvailable"),
    table_bytes: meminfo_size(text, "PageTables"),
  }
}

// Returns the regions in address order, and none overlaps another. It reads maps too, which has
// only the headings.
pub fn parse_smaps(text: [u8], page_bytes: Span) -> List<Region> {
  var regions = List<Region>(), is_skipping = false
  for line in text.split('\n') {
    if line.is_empty() { continue }

    // A heading has a colon too, in its device, but only after some spaces.
    if line.cut(':') is (key, some(value)) and not key.has(' ') {
      if is_skipping { continue }
      edit region = regions.last() else fail Malformed { file: "smaps" }
      set_field(edit region, key, value)
    } else {
      is_skipping = is_kernel_address(line)
      if not is_skipping { add_region(edit regions, parse_heading(line, page_bytes)) }
    }
  }

  regions
}

// [vsyscall] is listed with a process's regions, but is mapped by the kernel's own tables.
fn is_kernel_address(heading: [u8]) -> Bool {
  heading.find('-') == 16 and heading.starts_with("ff")
}

// The kernel writes smaps a piece at a time, so a region that grew or was merged meanwhile can
// overlap some that came before. The later one is the newer.
fn add_region(edit regions: List<Region>, take region: Region) {
  while regions.last() is some(last) and last.start >= region.start { _ = regions.pop() }
  if edit regions.last() is some(last) and last.end > region.start { last.end = region.start }
  regions.push(region)
}

// Reads a line such as "7f00-8f00 rw-s 00000000 00:01 1024    /dev/zero (deleted)".
fn parse_heading(line: [u8], page_bytes: Span) -> Region {
  malformed = Malformed { file: "smaps" }
  [range, access, offset, device, inode, ..] = line.split(' ').list()[..] else fail malformed
  (start_digits, some(end_digits)) = range.cut('-') else fail malformed
  start = Address.of(start_digits.parse_digits(16) else fail malformed) else fail malformed
  end = Address.of(end_digits.parse_digits(16) else fail malformed) else fail malformed
  if start >= end or start % page_bytes != 0 or end % page_bytes != 0 { fail malformed }

  name_at = range.size + access.size + offset.size + device.size + inode.size + 4
  name = line[name_at..].trim_start().utf8_lossy()
  source = Source(access.ends_with("s"), name, device.utf8_lossy(), inode.utf8_lossy())
  Region {
    start,
    end,
    source,
    offset: offset.parse_digits_u64(16) else fail malformed,
    page_bytes,
    is_accessible: not access.starts_with("---"),
  }
}

fn set_field(edit region: Region, key: [u8], value: [u8]) {
  match key {
    "KernelPageSize" => {
      region.page_bytes = Span.of(parse_size(value, "smaps")) else fail Malformed { file: "smaps" }
    }
    "Rss" | "Shared_Hugetlb" | "Private_Hugetlb" => add_size(edit region.resident_bytes, value)
    "Swap" => add_size(edit region.swapped_bytes, value)
    "Pss" => add_size(edit region.proportional_bytes, value)
    "Private_Dirty" => add_size(edit region.private_dirty_bytes, value)
    "Anonymous" => add_size(edit region.anonymous_bytes, value)
    "SwapPss" => add_size(edit region.proportional_swap_bytes, value)
    "ShmemPmdMapped" | "FilePmdMapped" => add_size(edit region.file_huge_bytes, value)

    // Only anonymous memory has these, so its file must be /dev/zero by another path.
    "AnonHugePages" if region.source.kind == :file and parse_size(value, "smaps") > 0 =>
      region.source.kind = :anonymous
    else => {}
  }
}

fn add_size(edit total: Size, value: [u8]) {
  total = Size.of(total + parse_size(value, "smaps")) else fail Malformed { file: "smaps" }
}

fn meminfo_size(text: [u8], key: Str) -> Size {
  parse_size(field(text, key) else fail Malformed { file: "meminfo" }, "meminfo")
}

// Returns what follows "KEY:" on the line that starts with it.
fn field(text: [u8], key: Str) -> [u8]? {
  for line in text.split('\n') {
    (name, value) = line.cut(':')
    if name == key { return value }
  }

  none
}

// Reads a size such as "  44 kB", and returns it in bytes.
fn parse_size(text: [u8], file: Str) -> Size {
  kib = text.trim().strip_suffix(" kB")?.parse_digits(10) else fail Malformed { file }
  Size.of(kib.checked_mul(1024) else fail Malformed { file }) else fail Malformed { file }
}
