// Some of a file's pages, by their numbers in it. Each takes a bit, so that a hundred million
// scattered pages take little room, and so do a few that are terabytes apart.
import ./extents { Extent, Sweep, bytes_covered, is_covered, offset_limit }
import ./geometry { Span }
import ./tally

// Bit b of word w stands for page w * 64 + b.
pub type PageSet { words: Map<Int, u64> = Map() }
  claim every at, _ in @words { at >= 0 }

pub spec fn PageSet.has(self, number: Int) -> Bool {
  number >= 0
    and number / 64 <= Int.max_value()
    and @words.get(number / 64) is some(word)
    and has_bit(word, number % 64)
}

type Bit = Int where 0 <= it < 64

fn has_bit(word: u64, bit: Bit) -> Bool { ((word >> bit) & 1) == 1 }

pub fn PageSet.new() -> PageSet {
  claim every number: Int { not result.has(number) }

  PageSet {}
}

// Adds the pages from `first` up to `end`.
pub fn PageSet.add(edit self, first: Size, end: Size) {
  claim every number: Int {
    @has(number) == ((old self).has(number) or first <= number < end)
  }

  var from = first
  while from < end {
    invariant first <= from and (from == first or from <= end)

    count = min(end - from, 64 - from % 64)
    @add_word(from / 64, bits(from % 64, count))
    from += count
  }
}

fn bits(first: Int, count: Int) -> u64 {
  require first >= 0, count >= 1, count <= 64 - first
  claim every bit in 0..64 { has_bit(result, bit) == (first <= bit < first + count) }

  u64.max_value() >> (64 - count) << first
}

pub fn PageSet.add_all(edit self, other: PageSet) {
  claim every number: Int {
    @has(number) == ((old self).has(number) or other.has(number))
  }

  for at, word in other.words {
    invariant every number: Int {
      @has(number) == ((old self).has(number) or (other.has(number) and not _rest.has(number / 64)))
    }

    @add_word(at, word)
  }
}

fn PageSet.add_word(edit self, at: Int, word: u64) {
  require at >= 0
  claim every number: Int {
    @has(number)
      == ((old self).has(number)
        or (number >= 0 and number / 64 == at and has_bit(word, number % 64)))
  }

  @words.get_or_insert(at, 0) |= word
}

// How many bytes of the extents are in none of these pages.
pub fn PageSet.bytes_missing_from(self, extents: [Extent], page_bytes: Span) -> Int {
  require extents.all(extent => extent.start % page_bytes == 0 and extent.end % page_bytes == 0)
  claim result == @count_missing(extents, page_bytes, offset_limit)

  var missing = bytes_covered(extents), sweep = Sweep(extents)
  in_order = @words.keys().sorted()
  for done, at in in_order {
    invariant sweep.offset <= end_of(in_order[..done]) * page_bytes
    invariant missing == @count_missing(extents, page_bytes, end_of(in_order[..done]))

    // The set has no page between the last word and this one.
    prove every later in 0..in_order.size {
      in_order[later] >= at or (done > 0 and in_order[later] <= in_order[done - 1])
    }

    proof pass_gap(self, extents, page_bytes, end_of(in_order[..done]), at * 64)
    word = @words[at]
    for bit in 0..64 {
      invariant missing == @count_missing(extents, page_bytes, at * 64 + bit)

      number = at * 64 + bit
      proof pass_page(self, extents, page_bytes, number)
      prove @has(number) == has_bit(word, bit)
      is_found = has_bit(word, bit) and sweep.covers(i128(number) * page_bytes)
      prove is_found == (@has(number) and is_covered(extents, number * page_bytes))
      if is_found { missing -= page_bytes }
    }
  }

  proof pass_gap(self, extents, page_bytes, end_of(in_order), offset_limit)
  missing
}

// The bytes of the extents, apart from those in the set's pages before page `end`.
pub spec fn PageSet.count_missing(self, extents: [Extent], page_bytes: Span, end: Int) -> Int {
  range_list(0, offset_limit).count(offset => @lacks(extents, page_bytes, end, offset))
}

spec fn PageSet.lacks(self, extents: [Extent], page_bytes: Span, end: Int, offset: Int) -> Bool {
  is_covered(extents, offset) and not (offset / page_bytes < end and @has(offset / page_bytes))
}

// The page after the last of these words.
spec fn end_of(words: [Int]) -> Int {
  if words.last() is some(last) { (last + 1) * 64 } else { 0 }
}

proof fn pass_gap(pages: PageSet, extents: [Extent], page_bytes: Span, from: Int, to: Int) {
  require every number in from..to { not pages.has(number) }
  require from <= to or to == offset_limit
  claim pages.count_missing(extents, page_bytes, from)
    == pages.count_missing(extents, page_bytes, to)
}

// The extents are whole pages, so they have all of this one or none of it.
proof fn pass_page(pages: PageSet, extents: [Extent], page_bytes: Span, number: Int) {
  require number >= 0
  require every extent in extents {
    extent.start % page_bytes == 0 and extent.end % page_bytes == 0
  }

  spec start = number * page_bytes
  spec found = if pages.has(number) and is_covered(extents, start) { page_bytes } else { 0 }
  claim pages.count_missing(extents, page_bytes, number + 1)
    == pages.count_missing(extents, page_bytes, number) - found

  tally.count_changes(
    offset_limit,
    offset => pages.lacks(extents, page_bytes, number + 1, offset),
    offset => pages.lacks(extents, page_bytes, number, offset),
    start,
    start + found,
    -1,
  )
}
