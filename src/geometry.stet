// The shape of a machine's page tables: how much memory a table maps at each level, and how much
// it takes up.

// No machine that Linux runs on gives a process more than 57 bits of address.
pub const max_address = 1 << 57

pub type Address = Int where 0 <= it <= max_address

// How much memory a page or a table maps, in bytes.
pub type Span = Int where 1 <= it <= max_address

pub data Level { name: Text, span: Span, table_bytes: Size }

// What the kernel says of the machine.
pub data Paging { page_bytes: Span, address_bits: Int }

pub type Geometry {
  pub readonly page_bytes: Span,
  pub readonly entry_bytes: Int,
  pub readonly entries: List<Int>,   // in a table of each level, lowest first
  pub readonly levels: List<Level>,  // only those that are counted, lowest first
}
  // Each table maps more than a page, and a whole number of the lowest level's blocks.
  claim @levels.size >= 1
  claim every level in @levels {
    level.span > @page_bytes and level.span % @levels[0].span == 0
  }

pub table Problem | message: Str {
  level_count     | "--entries needs 2 to 5 levels"
  entries         | "each of --entries has to be a power of two, from 2 up"
  entry_size      | "--entry-size has to be 4, 8 or 16"
  too_small       | "those tables are too small to map this machine's addresses"
  too_large       | "those tables map more than any machine's addresses"
}

// The kernel's figure covers these levels, apart from whichever is at the top.
const counted_names: List<Text> = ["PTE", "PMD", "PUD"]

// Without `entries`, each table fills a page, and there are just enough levels for the machine's
// addresses. That's so on x86-64, arm64 and RISC-V.
pub fn Geometry.new(paging: Paging, entry_bytes: Int = 8, entries: List<Int>? = none) -> Geometry {
  if entry_bytes is not (4 | 8 | 16) { fail Problem.entry_size }
  counts = entries else page_sized_tables(paging, entry_bytes)
  if not 2 <= counts.size <= 5 { fail Problem.level_count }
  if not counts.all(count => count >= 2 and (count & (count - 1)) == 0) { fail Problem.entries }
  if bits_mapped(paging.page_bytes, counts) < paging.address_bits { fail Problem.too_small }

  var levels = List<Level>(), span = paging.page_bytes
  for at, name in counted_names.first_items(counts.size - 1) {
    span =
      Span.of(span.checked_mul(counts[at]) else fail Problem.too_large) else fail Problem.too_large
    levels.push(Level { name, span, table_bytes: counts[at] * entry_bytes })
  }

  Geometry { page_bytes: paging.page_bytes, entry_bytes, entries: counts, levels }
}

// What one table of the lowest level maps, which is also the size of a transparent huge page.
pub fn Geometry.block_bytes(self) -> Span { @levels[0].span }

// The sizes of page that take the place of a whole table, such as 2 MiB and 1 GiB.
pub fn Geometry.larger_pages(self) -> List<Span> { @levels.first_items(2).map(level => level.span) }

fn page_sized_tables(paging: Paging, entry_bytes: Int) -> List<Int> {
  count = paging.page_bytes / entry_bytes
  var counts: List<Int> = [count, count]
  while counts.size < 5 and bits_mapped(paging.page_bytes, counts) < paging.address_bits {
    counts.push(count)
  }

  counts
}

fn bits_mapped(page_bytes: Span, counts: [Int]) -> Int {
  log2(page_bytes) + counts.sum(count => log2(count))
}

fn log2(power_of_two: Int) -> Int { Int(u64(power_of_two).trailing_zeros()) }
