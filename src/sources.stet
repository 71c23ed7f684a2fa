// Tells what a region maps, from the names and devices that the kernel gives.

pub table Kind | label: Str {
  shared       | "shared"  // what one process writes there, the others see
  anonymous    | "private"
  file         | "file"  // a private mapping of a file, such as a library
}

// What a region maps, by the name that it has there.
pub data Source { kind: Kind, name: Text, device: Text = "00:00", inode: Text = "0" }

// The kernel keeps anonymous shared memory, and anonymous reserved huge pages, in files of its own.
const anonymous_shared_name = "/dev/zero (deleted)"
const anonymous_huge_name = "/anon_hugepage (deleted)"

// This starts the name that a process gave to its anonymous shared memory, or to a memfd.
const label_prefix = "[anon_shmem:"

const shared_memory_prefixes: List<Text> = [
  anonymous_shared_name,
  "/dev/shm/",
  "/memfd:",
  label_prefix,
]

// Takes the fields of a region's heading in smaps.
pub fn Source.new(is_shared: Bool, take name: Text, take device: Text, take inode: Text) -> Source {
  Source {
    kind: kind_of(is_shared, name, device),
    name: if name.is_empty() { "[anonymous]" } else { name },
    device,
    inode,
  }
}

// The kernel turns a private mapping of /dev/zero into anonymous memory, but keeps its name.
fn kind_of(is_shared: Bool, name: Str, device: Str) -> Kind {
  if is_shared { return :shared }
  if device == "00:00" or name == "/dev/zero" or name == anonymous_huge_name {
    :anonymous
  } else {
    :file
  }
}

pub fn Source.is_heap_or_stack(self) -> Bool { @name == "[heap]" or @name == "[stack]" }

// Any other shared region may be a file on a disk, which can't be put in reserved huge pages.
pub fn Source.is_shared_memory(self) -> Bool {
  if @is_on_a_disk() { return false }
  @is_system_v() or shared_memory_prefixes.any(prefix => @name.starts_with(prefix))
}

// Whether another region could map the same file as shared memory, perhaps by another name.
pub fn Source.may_be_shared_memory(self) -> Bool { @kind != :anonymous and not @is_on_a_disk() }

// Whether it may be a file that has an end. Only their names tell the kernel's own files from
// others, and a label doesn't, since a memfd can have one too.
pub fn Source.may_be_file(self) -> Bool {
  if @is_on_a_disk() { return true }
  if @name == anonymous_shared_name or @name == anonymous_huge_name { return false }
  not @is_system_v() and (@name.starts_with("/") or @name.starts_with(label_prefix))
}

// What's only in memory is on a device whose major number is 0. But so are files on btrfs or NFS,
// so this misses some disks.
fn Source.is_on_a_disk(self) -> Bool { not @device.starts_with("00:") }

// A segment from shmget is named by its key.
fn Source.is_system_v(self) -> Bool {
  @name.strip_prefix("/SYSV")?.strip_suffix(" (deleted)")?.parse_digits(16) is not none
}

// Tells one file, or one piece of shared memory, from another, in every process. The name is left
// out, since there can be several, as with a hard link. But System V memory shows its id as its
// inode, which a memfd or anonymous memory on the same device may have too.
pub data FileId { device: Text, inode: Text, system_v_name: Text? }

pub fn Source.file_id(self) -> FileId {
  FileId {
    device: @device,
    inode: @inode,
    system_v_name: if @is_system_v() { @name } else { none },
  }
}
