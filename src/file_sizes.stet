// Learns how long the files are that a process shares, without opening them.
import ./kernel { FileFacts, Kernel }
import ./memory { FileSize, Region }
import ./sources { Source }

pub fn size_of(id: Int, region: Region) -> FileSize {
  // A size is always that of a regular file with the mapped one's inode.
  claim if result is :bytes(size) {
    last Kernel.stat returned some(file)
      and file.is_regular
      and file.size == size
      and has_inode_of(file, region.source)
  }

  // What may be a file is only taken to have no end if the kernel said that it's something else.
  claim if result is :endless and region.is_usable_shared() and region.source.may_be_file() {
    last Kernel.stat returned some(file)
      and not file.is_regular
      and has_inode_of(file, region.source)
  }

  if not region.is_usable_shared() or not region.source.may_be_file() { return :endless }
  file = by_link(id, region) else by_name(id, region.source) else return :unknown
  if file.is_regular { :bytes(file.size) } else { :endless }
}

// This link leads to the file even if it has no name. Its inode shows if another has been mapped
// there since. Its device can't be compared, since btrfs gives a different one in smaps.
fn by_link(id: Int, region: Region) -> FileFacts? {
  file = try Kernel.stat("/proc/{id}/map_files/{region.start.hex(1)}-{region.end.hex(1)}")
  if has_inode_of(file, region.source) { file } else { none }
}

// Only root can usually follow that link. A name may lead to another file by now, and it's from the
// process's own root if that has mounts of its own, as in a container.
fn by_name(id: Int, source: Source) -> FileFacts? {
  claim if result is some(file) { has_inode_of(file, source) and is_on_device_of(file, source) }

  if not source.name.starts_with("/") { return none }
  for path in [source.name, "/proc/{id}/root{source.name}"] {
    file = Kernel.stat(path) else continue
    if has_inode_of(file, source) and is_on_device_of(file, source) { return file }
  }

  none
}

fn is_on_device_of(file: FileFacts, source: Source) -> Bool {
  source.device == "{file.major.hex(2)}:{file.minor.hex(2)}"
}

fn has_inode_of(file: FileFacts, source: Source) -> Bool { source.inode == "{file.inode}" }
