// Some of a file's pages, by their numbers in it. Each takes a bit, so that a hundred million
// scattered pages take little room, and so do a few that are terabytes apart.
import ./extents { Extent, bytes_covered }
import ./geometry { Span }

const word_bits = 64

// Bit b of word w stands for page w * 64 + b.
pub type PageSet { words: Map<Size, u64> = Map() }

pub fn PageSet.new() -> PageSet { PageSet {} }

pub spec fn PageSet.has(self, number: Int) -> Bool {
  0 <= number < word_bits * (1 << 56)
    and has_bit(@words.get(number / word_bits) else 0, number % word_bits)
}

// Adds the pages from `first` up to `end`.
pub fn PageSet.add(edit self, first: Size, end: Size) {
  var from = first
  while from < end {
    bit = from % word_bits
    count = min(end - from, word_bits - bit)
    @add_word(from / word_bits, u64.max_value() >> (word_bits - count) << bit)
    from += count
  }
}

pub fn PageSet.add_all(edit self, other: PageSet) {
  for at, word in other.words { @add_word(at, word) }
}

fn PageSet.add_word(edit self, at: Size, word: u64) { @words.get_or_insert(at, 0) |= word }

// How many bytes of the extents are in none of these pages.
pub fn PageSet.bytes_missing_from(self, extents: [Extent], page_bytes: Span) -> Int {
  require extents.all(extent => extent.start % page_bytes == 0 and extent.end % page_bytes == 0)

  in_order = extents.sorted_by(extent => extent.start)

  // The extents before `next` start at or before the page, and the last of them to end does so at
  // `reached`.
  var missing = bytes_covered(extents), next = 0, reached: i128 = 0
  for at in @words.keys().sorted() {
    word = @words[at]
    for bit in 0..word_bits {
      if not has_bit(word, bit) { continue }
      offset = i128(at * word_bits + bit) * page_bytes
      while in_order.get(next) is some(extent) and extent.start <= offset {
        reached = max(reached, extent.end)
        next += 1
      }

      if offset < reached { missing -= page_bytes }
    }
  }

  missing
}

fn has_bit(word: u64, bit: Int) -> Bool { ((word >> bit) & 1) == 1 }
