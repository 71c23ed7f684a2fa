// The system calls that std doesn't offer. kernel.c answers the port.
import ./geometry { Address, Paging }

pub type Refusal = denied | gone | unsupported | other(Text)

pub data FileFacts { is_regular: Bool, size: u64, major: u32, minor: u32, inode: u64 }

// A range's flags have the kernel's values.
pub const huge_flag: u64 = 1 << 6

// This one says that they're a file's own pages, in memory, and not private copies of them.
pub const file_flag: u64 = 1 << 2

pub port Kernel {
  paging() readonly -> Paging

  // Opens /proc/ID/pagemap, and returns its descriptor.
  open(id: Int) -> Int fails Refusal
  close(descriptor: Int)

  // Finds the first `limit` ranges of pages that have entries, by the ioctl PAGEMAP_SCAN. Each is
  // three numbers: its start, its end and its flags. It only has `file_flag` if `finds_file_pages`.
  scan(descriptor: Int, start: Address, end: Address, limit: Size, finds_file_pages: Bool) readonly
    -> List<u64> fails Refusal

  // Reads the entries of `count` pages. It returns none once the process has ended or run another
  // program.
  entries(descriptor: Int, first_page: Size, count: Size) readonly -> List<u64> fails Refusal

  // Asks about the file that a path leads to, without opening it. It returns none if it can't.
  stat(path: Str) readonly -> FileFacts?
}

// An open pagemap stays with the memory that it was opened on, even if the id is used again.
pub unique type Pagemap { pub readonly descriptor: Int } cleanup Kernel.close(descriptor)

pub fn Pagemap.open(id: Int) -> Pagemap { Pagemap { descriptor: Kernel.open(id) } }

pub fn Pagemap.is_live(self) -> Bool { Kernel.entries(@descriptor, 0, 1).size == 1 }
