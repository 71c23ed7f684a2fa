import ./sources { Kind }

const smaps = """
    00400000-00402000 r-xp 00000000 fe:00 247278                     /opt/my db/server (deleted)
    Size:                  8 kB
    KernelPageSize:        4 kB
    Rss:                   8 kB
    Pss:                   2 kB
    Pss_Dirty:             1 kB
    Shared_Dirty:          1 kB
    Private_Clean:         2 kB
    Private_Dirty:         5 kB
    Anonymous:             6 kB
    Swap:                  4 kB
    SwapPss:               3 kB
    THPeligible:           0
    VmFlags: rd ex mr mw me
    00600000-00800000 ---p 00000000 00:00 0
    7f0000000000-7f0040000000 rw-s 00000000 00:0f 7                  /SYSV0052e2c1 (deleted)
    KernelPageSize:     2048 kB
    Rss:                   0 kB
    Shared_Hugetlb:     4096 kB
    Private_Hugetlb:    2048 kB
    7f0040000000-7f0040400000 rw-s 00000000 00:01 9                  /dev/zero (deleted)
    ShmemPmdMapped:     2048 kB
    ffffffffff600000-ffffffffff601000 --xp 00000000 00:00 0          [vsyscall]
    Rss:                   4 kB
    """

test "reads each region of smaps, and leaves out the kernel's" {
  expect parse_smaps(smaps, 4096) == [
    Region {
      start: 0x400000,
      end: 0x402000,
      source: Source {
        kind: :file,
        name: "/opt/my db/server (deleted)",
        device: "fe:00",
        inode: "247278",
      },
      page_bytes: 4096,
      resident_bytes: 8192,
      swapped_bytes: 4096,
      proportional_bytes: 2048,
      private_dirty_bytes: 5120,
      anonymous_bytes: 6144,
      proportional_swap_bytes: 3072,
    },
    Region {
      start: 0x600000,
      end: 0x800000,
      source: Source { kind: :anonymous, name: "[anonymous]" },
      page_bytes: 4096,
      is_accessible: false,
    },
    Region {
      start: 0x7f00_0000_0000,
      end: 0x7f00_4000_0000,
      source: Source {
        kind: :shared,
        name: "/SYSV0052e2c1 (deleted)",
        device: "00:0f",
        inode: "7",
      },
      page_bytes: 2 << 20,
      resident_bytes: 6 << 20,
    },
    Region {
      start: 0x7f00_4000_0000,
      end: 0x7f00_4040_0000,
      source: Source { kind: :shared, name: "/dev/zero (deleted)", device: "00:01", inode: "9" },
      page_bytes: 4096,
      file_huge_bytes: 2 << 20,
    },
  ]
}

test "reads the smaps of Linux 5.3 to 5.8, which put tabs after THPeligible" {
  with_tabs = smaps.replace("THPeligible:           0", "THPeligible:\t\t0")
  expect with_tabs != smaps and parse_smaps(with_tabs, 4096) == parse_smaps(smaps, 4096)
}

type Blank = space | tab

test "the blanks after a key change nothing, whether or not the key is known" (
  blanks: List<Blank>,
) {
  padding = blanks.map(blank => if blank == :tab { "\t" } else { " " }).join("")
  var padded = ""
  for line in smaps.lines() {
    if line[0] is 'A'..='Z' and line.cut(':') is (key, some(value)) {
      padded.add("{key}:{padding}{value.trim()}\n")
    } else {
      padded.add("{line}\n")
    }
  }

  expect parse_smaps(padded, 4096) == parse_smaps(smaps, 4096)
}

test "an offset can use all 64 bits, as some devices' do" (offset: u64) {
  expect parse_smaps("1000-2000 rw-s {offset.hex(8)} 00:05 4 /dev/kfd", 4096)[0].offset == offset
}

test "a private mapping of /dev/zero is anonymous" {
  expect parse_smaps("1000-2000 rw-p 0 00:05 4 /dev/zero", 4096)[0].source.kind == :anonymous
}

test "a private region with anonymous huge pages is anonymous, whatever it maps" (
  inode: u32,
  huge_pages: u8,
  is_shared: Bool,
) {
  heading = "0-40000000 rw-{if is_shared { "s" } else { "p" }} 0 fe:00 {inode} /srv/{inode}"
  text = "{heading}\nAnonHugePages: {2048 * Int(huge_pages)} kB\n"
  expected: Kind = if is_shared { :shared } else if huge_pages > 0 { :anonymous } else { :file }
  expect parse_smaps(text, 4096)[0].source.kind == expected
}

test "a private mapping of reserved huge pages is anonymous" {
  heading = "200000-400000 rw-p 0 00:0f 4 /anon_hugepage (deleted)"
  expect parse_smaps(heading, 4096)[0].source.kind == :anonymous
}

test "a region is accessible if it can be read, written or run" {
  access = each("r--p", "-w-s", "--xp", "---p", "---s")
  expect parse_smaps("1000-2000 {access} 0 00:00 0", 4096)[0].is_accessible
    == (access is not ("---p" | "---s"))
}

test "a file's huge pages are counted with shared memory's" {
  text = "0-800000 r-xp 0 fe:00 4 /bin/db\nShmemPmdMapped: 2048 kB\nFilePmdMapped: 4096 kB\n"
  expect parse_smaps(text, 4096)[0].file_huge_bytes == 6 << 20
}

test "a region that changed while smaps was read replaces what it overlaps" {
  text = ["1000-3000", "3000-4000", "2000-6000"].map(range => "{range} rw-p 0 00:00 0 ").join("\n")
  expect parse_smaps(text, 4096).map(region => (region.start, region.end))
    == [(0x1000, 0x2000), (0x2000, 0x6000)]
}

test "a line that can't be understood is refused" {
  heading = "1000-2000 rw-p 0 00:00 0\n"
  text: Text = each(
    "Rss: 4 kB",
    "2000-1000 rw-p 0 00:00 0",
    "1000-2001 rw-p 0 00:00 0",
    "1000-2000 rw-p",
    "1000-2000 rw-p x 00:00 0",
    "{heading}Rss: 4 MB",
    "{heading}Rss: 99999999999999999 kB",
    "{heading}KernelPageSize: 0 kB",
  )
  expect parse_smaps(text, 4096) fails Malformed { file: "smaps" }
}

test "damaged smaps is refused, or gives regions in order" (position: u16, new_byte: u8?) {
  var text = copy smaps.bytes
  at = Int(position) % text.size
  if new_byte is some(byte) { text[at] = byte } else { text.truncate(at) }
  regions = parse_smaps(text, 4096) catch _ { return }
  for i in 1..regions.size { expect regions[i - 1].end <= regions[i].start }
}

test "reads a process's status, whatever it calls itself" {
  expect parse_status("Name:\tVmPTE: 1 kB\nTgid:\t12\nPid:\t13\nPPid:\t1\nVmPTE:\t   44 kB\n")
    == Status { name: "VmPTE: 1 kB".bytes, process_id: 12, parent_id: 1, table_bytes: 44 * 1024 }
  sized = parse_status("Name:\tdb\nTgid:\t2\nPPid:\t1\nVmSize:\t 8 kB\nVmExe:\t 0 kB\n")
  expect sized.mapped_bytes == 8192 and sized.code_bytes == 0
  expect parse_status("Name:\tkthreadd\nTgid:\t2\nPPid:\t0\n").table_bytes is none
  expect parse_status("Name:\tx\n") fails Malformed { file: "status" }
}

test "reads the machine's totals" {
  expect parse_meminfo(
    "MemTotal: 9 kB\nMemAvailable: 2 kB\nSecPageTables: 5 kB\nPageTables: 1 kB\n"
  ) == MachineMemory { total_bytes: 9216, available_bytes: 2048, table_bytes: 1024 }
  expect parse_meminfo("") fails Malformed { file: "meminfo" }
}
