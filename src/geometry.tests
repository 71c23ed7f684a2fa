const x86 = Paging { page_bytes: 4096, address_bits: 47 }

fn spans(page_bytes: Span, address_bits: Int) -> List<Span> {
  Geometry(Paging { page_bytes, address_bits }).levels.map(level => level.span)
}

test "x86-64 has three counted levels of 4 KiB tables" {
  geometry = Geometry(x86)
  expect geometry.entries == [512, 512, 512, 512]
  expect geometry.levels == [
    Level { name: "PTE", span: 1 << 21, table_bytes: 4096 },
    Level { name: "PMD", span: 1 << 30, table_bytes: 4096 },
    Level { name: "PUD", span: 1 << 39, table_bytes: 4096 },
  ]
  expect geometry.larger_pages() == [1 << 21, 1 << 30]
}

test "a fifth level isn't counted, as the kernel doesn't count it" {
  expect Geometry(x86, entries: [512, 512, 512, 512, 512]).levels == Geometry(x86).levels
}

test "arm64's levels follow from its page size and address bits" {
  expect spans(4096, 39) == [1 << 21, 1 << 30]
  expect spans(16384, 47) == [1 << 25, 1 << 36]
  expect spans(16384, 48) == [1 << 25, 1 << 36, 1 << 47]
  expect spans(65536, 42) == [1 << 29]
  expect spans(65536, 48) == [1 << 29, 1 << 42]
}

test "tables may differ in size, as on POWER9" {
  geometry = Geometry(Paging { page_bytes: 65536, address_bits: 47 }, entries: [32, 512, 512, 8192])
  expect geometry.levels.map(level => level.table_bytes) == [256, 4096, 4096]
  expect geometry.block_bytes() == 1 << 21
}

test "an impossible geometry is refused" {
  expect Geometry(x86, entry_bytes: each(-8, 0, 7)) fails Problem.entry_size
  expect Geometry(x86, entries: [1 << 40]) fails Problem.level_count
  expect Geometry(x86, entries: [512, 512, 512, 512, 512, 512]) fails Problem.level_count
  expect Geometry(x86, entries: [512, each(-2, 0, 1, 500), 512, 512]) fails Problem.entries
  expect Geometry(x86, entries: [512, 512, 512]) fails Problem.too_small
  expect Geometry(x86, entries: [each(1 << 46, 1 << 62), 2]) fails Problem.too_large
}
