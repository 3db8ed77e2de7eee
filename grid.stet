// Rows of bits, with one bit in each for every slot of a tree. Work on a span of slots goes 64 at
// a time.

import bitset { BitSet }

import ./shape { Span }

const all_ones = u64.max_value()

pub type Grid { words: List<u64>, row_words: Size }

// Every bit starts clear.
pub fn Grid.new(rows: Size, slots: Size) -> Grid {
  row_words = slots.ceil_div(64)
  Grid { words: List.filled(rows * row_words, u64(0)), row_words }
}

pub fn Grid.has(self, row: Size, slot: Size) -> Bool {
  ((@word(row, slot / 64) >> (slot % 64)) & 1) == 1
}

pub fn Grid.add(edit self, row: Size, slot: Size) {
  @add_bits(row, slot / 64, u64(1) << (slot % 64))
}

pub fn Grid.add_span(edit self, row: Size, span: Span) {
  for index in span.start / 64..span.end.ceil_div(64) { @add_bits(row, index, mask(span, index)) }
}

// Within a span, adds to `row` the bits that `mix` makes of two other rows.
pub fn Grid.add_mixed(
  edit self,
  row: Size,
  left: Size,
  right: Size,
  span: Span,
  mix: fn(u64, u64) -> u64,
) {
  for index in span.start / 64..span.end.ceil_div(64) {
    @add_bits(row, index, mix(@word(left, index), @word(right, index)) & mask(span, index))
  }
}

// Returns the first slot in the span whose bit is `wanted`.
pub fn Grid.first(self, row: Size, span: Span, wanted: Bool = true) -> Size? {
  for index in span.start / 64..span.end.ceil_div(64) {
    word = @word(row, index)
    bits = (if wanted { word } else { ~word }) & mask(span, index)
    if bits != 0 { return index * 64 + bits.trailing_zeros() }
  }

  none
}

// Returns the last slot in the span whose bit is set.
pub fn Grid.last(self, row: Size, span: Span) -> Size? {
  for index in reverse span.start / 64..span.end.ceil_div(64) {
    bits = @word(row, index) & mask(span, index)
    if bits != 0 { return index * 64 + 63 - bits.leading_zeros() }
  }

  none
}

// Calls `visit` with each slot in the span whose bit is set, in order.
pub fn Grid.each(self, row: Size, span: Span, visit: fn(Size)) {
  for index in span.start / 64..span.end.ceil_div(64) {
    var bits = @word(row, index) & mask(span, index)
    while bits != 0 {
      visit(index * 64 + bits.trailing_zeros())
      bits &= bits - 1
    }
  }
}

pub fn Grid.count(self, row: Size, span: Span) -> Size {
  var total: Size = 0
  for index in span.start / 64..span.end.ceil_div(64) {
    total += (@word(row, index) & mask(span, index)).count_ones()
  }

  total
}

fn Grid.word(self, row: Size, index: Size) -> u64 { @words[row * @row_words + index] }

fn Grid.add_bits(edit self, row: Size, index: Size, bits: u64) {
  @words[row * @row_words + index] |= bits
}

// Some of the slots that one word of a row stands for.
pub data Block { index: Size, bits: u64 }

// Takes spans that are in order, and returns their slots as blocks, none of which is empty.
pub fn blocks_of(spans: [Span]) -> List<Block> {
  var blocks = List<Block>()
  for span in spans {
    if span.start == span.end { continue }
    for index in span.start / 64..span.end.ceil_div(64) {
      if blocks.last()?.index != index { blocks.push(Block { index, bits: 0 }) }
      blocks[blocks.size - 1].bits |= mask(span, index)
    }
  }

  blocks
}

// Returns a row's bits for the slots of some blocks, with the blocks laid end to end.
pub fn Grid.among(self, row: Size, blocks: [Block]) -> BitSet {
  BitSet.of_words(blocks.map(block => @word(row, block.index) & block.bits))
}

// Returns the slot that a bit from `among` stands for.
pub fn slot_in(blocks: [Block], bit: Size) -> Size { blocks[bit / 64].index * 64 + bit % 64 }

// Returns the bits of a row's word that stand for slots in the span.
fn mask(span: Span, index: Size) -> u64 {
  claim every bit in 0..64 {
    (((result >> bit) & 1) == 1) == (span.start <= index * 64 + bit < span.end)
  }

  bits_below(span.end - index * 64) & ~bits_below(span.start - index * 64)
}

fn bits_below(limit: Int) -> u64 {
  if limit <= 0 { 0 } else if limit >= 64 { all_ones } else { all_ones >> (64 - limit) }
}
