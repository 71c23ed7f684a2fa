import ./caches { Caches }
import ./samples { gib, mib, region, x86 }
import ./sources { Source }
import ./what_if

table Name | text: Text {
  own      | "/dev/shm/cache"
  link     | "/dev/shm/link"
  deleted  | "/dev/shm/cache (deleted)"
  labeled  | "[anon_shmem:cache]"
  segment  | "/SYSV00000000 (deleted)"
}

data Window { name: Name, device: Bool, inode: Bool, offset_mib: u8, extra_mib: u8 }

fn Window.region(self) -> Region {
  Region {
    ..region(:shared, 0, (1 + 8 * Int(@extra_mib)) * mib),
    source: Source {
      kind: :shared,
      name: @name.text,
      device: "00:0{Int(@device)}",
      inode: "{Int(@inode)}",
    },
    offset: u64(@offset_mib) * mib,
  }
}

test "caches take as much reserve as their plan has huge pages, whatever they're called" (
  windows: List<Window>,
) {
  regions = windows.map(window => window.region())
  sizes = what_if.larger_pages(regions, x86(), each(2 * mib, gib))
  var reserve = Reserve(), caches = Caches()
  reserve.add(regions, sizes)
  caches.add(regions, sizes, x86())
  expect reserve.bytes() == caches.huge_pages(x86()).sum(pages => pages.count * pages.page_bytes)
}
