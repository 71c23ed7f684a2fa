import ./samples { gib, page }

data Stretch { first: u8, extra_pages: u8 }

fn Stretch.end(self) -> Size { Int(@first) + 1 + Int(@extra_pages) }

fn Stretch.has(self, number: Int) -> Bool { @first <= number < @end() }

fn set_of(stretches: [Stretch]) -> PageSet {
  var pages = PageSet()
  for stretch in stretches { pages.add(stretch.first, stretch.end()) }
  pages
}

test "what's missing is each page of the extents that neither set had" (
  ours: List<Stretch>,
  theirs: List<Stretch>,
  wanted: List<Stretch>,
) {
  var pages = set_of(ours)
  pages.add_all(set_of(theirs))
  var missing = 0
  for number in 0..512 {
    if wanted.any(each => each.has(number)) and not (ours + theirs).any(each => each.has(number)) {
      missing += page
    }
  }

  parts = wanted.map(each => Extent(u64(each.first) * page, (each.end() - each.first) * page, page))
  expect pages.bytes_missing_from(parts, page) == missing
}

test "pages can be as far apart as offsets can" {
  var pages = PageSet()
  pages.add((1 << 52) - 1, (1 << 52) + 1)
  pages.add(0, 1)
  parts = [Extent(0, 1 << 46, page), Extent(u64.max_value() - page + 1, gib, page)]
  expect pages.bytes_missing_from(parts, page) == (1 << 46) + gib - 3 * page
}
