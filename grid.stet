// Rows of bits, with one bit in each for every slot of a tree. Work on a span of slots goes 64 at
// a time.

import bitset { BitSet }

import ./rows { Row }
import ./shape { Span, covers }

const all_ones = u64.max_value()

pub type Grid { words: List<u64>, row_words: Size }
  claim every method { @width() == (old self).width() }

// Returns how many slots a row has room for.
pub spec fn Grid.width(self) -> Int { @row_words * 64 }

// Says whether a bit is set. All that's claimed of a grid is in terms of this.
pub spec fn Grid.bit(self, row: Int, slot: Int) -> Bool {
  opaque

  row >= 0 and 0 <= slot < @width() and has_bit(@word_or_zero(row, slot / 64), slot % 64)
}

pub spec fn Grid.row(self, row: Int) -> Row {
  opaque

  claim every s: Size { result.has(s) == @bit(row, s) }

  Row { bits: range_list(0, @width()).map(slot => @bit(row, slot)) }
}

spec fn Grid.word_or_zero(self, row: Int, index: Int) -> u64 {
  @words.get(row * @row_words + index) else 0
}

// Every bit starts clear.
pub fn Grid.new(rows: Size, slots: Size) -> Grid {
  claim result.width() >= slots
  claim every r: Size, s: Size { not result.bit(r, s) }

  row_words = slots.ceil_div(64)
  Grid { words: List.filled(rows * row_words, u64(0)), row_words }
}

internal fn Grid.has(self, row: Size, slot: Size) -> Bool {
  proved require slot < @width()
  claim result == @bit(row, slot)

  ((@word(row, slot / 64) >> (slot % 64)) & 1) == 1
}

internal fn Grid.add(edit self, row: Size, slot: Size) {
  proved require slot < @width()
  claim every r: Size, s: Size {
    @bit(r, s) == ((old self).bit(r, s) or (r == row and s == slot))
  }

  @add_bits(row, slot / 64, u64(1) << (slot % 64))
}

internal fn Grid.add_span(edit self, row: Size, span: Span) {
  proved require span.end <= @width()
  claim every r: Size, s: Size {
    @bit(r, s) == ((old self).bit(r, s) or (r == row and span.has(s)))
  }

  for index in span.start / 64..span.end.ceil_div(64) {
    invariant every r: Size, s: Size {
      @bit(r, s) == ((old self).bit(r, s) or (r == row and span.has(s) and s < index * 64))
    }

    @add_bits(row, index, mask(span, index))
  }
}

// Within a span, adds to `row` the bits that `mix` makes of two other rows.
internal fn Grid.add_mixed(
  edit self,
  row: Size,
  left: Size,
  right: Size,
  span: Span,
  mix: fn(u64, u64) -> u64,
) {
  proved require span.end <= @width()
  claim every r: Size, s: Size {
    @bit(r, s)
      == ((old self).bit(r, s)
        or (r == row and span.has(s) and (old self).mixed_bit(left, right, s, mix)))
  }

  for index in span.start / 64..span.end.ceil_div(64) {
    invariant every r: Size, s: Size {
      @bit(r, s)
        == ((old self).bit(r, s)
          or (r == row
            and span.has(s)
            and s < index * 64
            and (old self).mixed_bit(left, right, s, mix)))
    }

    @add_bits(row, index, mix(@word(left, index), @word(right, index)) & mask(span, index))
  }
}

// Returns the first slot in the span whose bit is `wanted`.
internal fn Grid.first(self, row: Size, span: Span, wanted: Bool = true) -> Size? {
  proved require span.end <= @width()
  claim if result is some(slot) { span.has(slot) and @bit(row, slot) == wanted }
  claim every s in span.start..(result else span.end) { @bit(row, s) != wanted }

  for index in span.start / 64..span.end.ceil_div(64) {
    invariant every s in span.start..min(span.end, index * 64) { @bit(row, s) != wanted }

    word = @word(row, index)
    bits = (if wanted { word } else { ~word }) & mask(span, index)
    if bits != 0 { return index * 64 + lowest_bit(bits) }
  }

  none
}

// Returns the last slot in the span whose bit is set.
internal fn Grid.last(self, row: Size, span: Span) -> Size? {
  proved require span.end <= @width()
  claim if result is some(slot) { span.has(slot) and @bit(row, slot) }
  claim every s in span.start..span.end {
    if @bit(row, s) { result is some(slot) and s <= slot }
  }

  for index in reverse span.start / 64..span.end.ceil_div(64) {
    invariant every s in max(span.start, index * 64)..span.end { not @bit(row, s) }

    bits = @word_in(row, index, span)
    if bits != 0 { return index * 64 + highest_bit(bits) }
  }

  none
}

// Returns the slots in the span whose bits are set, in order.
internal fn Grid.list(self, row: Size, span: Span) -> List<Size> {
  proved require span.end <= @width()
  claim every s: Size { result.has(s) == (span.has(s) and @bit(row, s)) }

  var slots = List<Size>()
  for index in span.start / 64..span.end.ceil_div(64) {
    invariant every s: Size {
      slots.has(s) == (span.has(s) and @bit(row, s) and s < index * 64)
    }

    var bits = @word_in(row, index, span)
    while bits != 0 {
      invariant every s: Size {
        (slots.has(s) or has_bit(bits, s - index * 64))
          == (span.has(s) and @bit(row, s) and s < index * 64 + 64)
      }

      slots.push(index * 64 + lowest_bit(bits))
      bits = without_lowest_bit(bits)
    }
  }

  slots
}

internal fn Grid.count(self, row: Size, span: Span) -> Size {
  proved require span.start <= span.end <= @width()
  claim result == @bit_count(row, span.start, span.end)

  var total: Size = 0
  for index in span.start / 64..span.end.ceil_div(64) {
    invariant total == @bit_count(row, span.start, min(span.end, index * 64))

    proof counts_word(self, row, span, index, @word_in(row, index, span), 64)
    total += @word_in(row, index, span).count_ones()
  }

  total
}

// Returns how many bits a row has before each of its words, and then in all.
internal fn Grid.running_totals(self, row: Size) -> List<Size> {
  claim @has_totals(row, result)

  var totals: List<Size> = [0]
  for index in 0..@row_words {
    totals.push(totals[index] + @count(row, Span { start: index * 64, end: index * 64 + 64 }))
  }

  totals
}

// Returns how many bits a row has before a slot, given its running totals.
internal fn Grid.count_before(self, row: Size, end: Size, totals: [Size]) -> Size {
  proved require end <= @width(), @has_totals(row, totals)
  claim result == @bit_count(row, 0, end)

  totals[end / 64] + @count(row, Span { start: end / 64 * 64, end })
}

pub spec fn Grid.has_totals(self, row: Int, totals: [Size]) -> Bool {
  every index, total in totals { total == @bit_count(row, 0, index * 64) }
}

// Counts the bits that a row has from `start` up to `end`.
pub spec fn Grid.bit_count(self, row: Int, start: Int, end: Int) -> Int {
  decreases end - start

  if end <= start { 0 } else { @bit_count(row, start, end - 1) + Int(@bit(row, end - 1)) }
}

// Returns what `mix` makes of one slot's two bits.
pub spec fn Grid.mixed_bit(
  self,
  left: Int,
  right: Int,
  slot: Int,
  mix: fn(u64, u64) -> u64,
) -> Bool {
  has_bit(mix(u64(@bit(left, slot)), u64(@bit(right, slot))), 0)
}

fn Grid.word(self, row: Size, index: Size) -> u64 {
  claim if index < @row_words {
    every s in index * 64..index * 64 + 64 { has_bit(result, s - index * 64) == @bit(row, s) }
  }

  @words[row * @row_words + index]
}

// Returns a word without the bits for slots that are outside the span.
inline fn Grid.word_in(self, row: Size, index: Size, span: Span) -> u64 {
  proved require index < @row_words
  claim every s in index * 64..index * 64 + 64 {
    has_bit(result, s - index * 64) == (span.has(s) and @bit(row, s))
  }

  @word(row, index) & mask(span, index)
}

// The low `n` bits of a word add as many to a count as they have ones.
proof fn counts_word(grid: Grid, row: Size, span: Span, index: Size, bits: u64, n: Int) {
  require 0 <= n <= 64
  require every s in index * 64..index * 64 + 64 {
    has_bit(bits, s - index * 64) == (span.has(s) and grid.bit(row, s))
  }

  decreases n
  claim grid.bit_count(row, span.start, min(span.end, index * 64 + n))
    == grid.bit_count(row, span.start, min(span.end, index * 64)) + count_ones(bits, n)

  if n > 0 { counts_word(grid, row, span, index, bits, n - 1) }
}

fn Grid.add_bits(edit self, row: Size, index: Size, bits: u64) {
  proved require index < @row_words
  claim every r: Size, s: Size {
    @bit(r, s) == ((old self).bit(r, s) or (r == row and has_bit(bits, s - index * 64)))
  }

  @words[row * @row_words + index] |= bits
}

// Some of the slots that one word of a row stands for.
pub data Block { index: Size, bits: u64 }

// Says whether a bit from `among` stands for one of the blocks' slots.
pub spec fn is_in_blocks(blocks: [Block], bit: Int) -> Bool {
  0 <= bit < blocks.size * 64 and has_bit(blocks[bit / 64].bits, bit % 64)
}

// Says that each of the block's slots is in one of the spans.
pub spec fn Block.is_within(self, spans: [Span]) -> Bool {
  every k in 0..64 {
    if has_bit(@bits, k) { covers(spans, @index * 64 + k) }
  }
}

pub spec fn Block.has(self, slot: Int) -> Bool { has_bit(@bits, slot - @index * 64) }

// Returns the spans' slots as blocks, none of which is empty. Spans that are in order take fewest.
pub fn blocks_of(spans: [Span]) -> List<Block> {
  claim every block in result { block.is_within(spans) }
  claim every block in result {
    any span in spans { block.index * 64 < span.end }
  }

  claim every s: Size {
    if covers(spans, s) {
      any block in result { block.has(s) }
    }
  }

  var blocks = List<Block>()
  for done, span in spans {
    if span.start == span.end { continue }
    for index in span.start / 64..span.end.ceil_div(64) {
      invariant every s: Size {
        if covers(spans[..done], s) or (span.has(s) and s < index * 64) {
          any block in blocks { block.has(s) }
        }
      }

      if blocks.last()?.index != index { blocks.push(Block { index, bits: 0 }) }
      blocks[blocks.size - 1].bits |= mask(span, index)
    }
  }

  blocks
}

// Returns a row's bits for the slots of some blocks, with the blocks laid end to end.
internal fn Grid.among(self, row: Size, blocks: [Block]) -> BitSet {
  proved require every block in blocks { block.index * 64 < @width() }
  claim every bit: Int {
    result.has(bit) == (is_in_blocks(blocks, bit) and @bit(row, slot_for(blocks, bit)))
  }

  BitSet.of_words(blocks.map(block => @word(row, block.index) & block.bits))
}

// Returns the slot that a bit from `among` stands for.
pub fn slot_in(blocks: [Block], bit: Size) -> Size {
  claim result == slot_for(blocks, bit) and bit < blocks.size * 64

  blocks[bit / 64].index * 64 + bit % 64
}

// This is `slot_in`, for claims.
pub spec fn slot_for(blocks: [Block], bit: Int) -> Int {
  block = blocks.get(bit / 64) else return -1
  block.index * 64 + bit % 64
}

// Returns the first of the slots that some bits from `among` stand for, or else the last.
pub fn end_slot(blocks: [Block], bits: BitSet, is_last: Bool) -> Size? {
  claim if result is some(end) {
    any bit in 0..blocks.size * 64 { bits.has(bit) and slot_for(blocks, bit) == end }
  }

  claim every bit in 0..blocks.size * 64 {
    if bits.has(bit) { is_as_far_as(result, is_last, slot_for(blocks, bit)) }
  }

  var end: Size? = none
  for at, word in bits.key() {
    invariant every bit in 0..at * 64 {
      if bits.has(bit) { is_as_far_as(end, is_last, slot_for(blocks, bit)) }
    }

    if word == 0 { continue }
    slot = slot_in(blocks, at * 64 + if is_last { highest_bit(word) } else { lowest_bit(word) })
    so_far = end else slot
    end = if is_last { max(so_far, slot) } else { min(so_far, slot) }
  }

  end
}

// Says that `end` is no later than a slot, or if it's to be the last, no earlier.
spec fn is_as_far_as(end: Size?, is_last: Bool, slot: Int) -> Bool {
  end is some(at) and if is_last { slot <= at } else { at <= slot }
}

// Returns the bits of a row's word that stand for slots in the span.
fn mask(span: Span, index: Size) -> u64 {
  claim every bit in 0..64 {
    (((result >> bit) & 1) == 1) == (span.start <= index * 64 + bit < span.end)
  }

  bits_below(span.end - index * 64) & ~bits_below(span.start - index * 64)
}

fn bits_below(limit: Int) -> u64 {
  if limit <= 0 { 0 } else if limit >= 64 { all_ones } else { all_ones >> (64 - limit) }
}

inline fn lowest_bit(bits: u64) -> Int {
  claim if bits != 0 { has_bit(bits, result) }
  claim every k in 0..result { not has_bit(bits, k) }

  bits.trailing_zeros()
}

inline fn highest_bit(bits: u64) -> Int {
  claim if bits != 0 { has_bit(bits, result) }
  claim every k in 0..64 {
    if k > result { not has_bit(bits, k) }
  }

  63 - bits.leading_zeros()
}

inline fn without_lowest_bit(bits: u64) -> u64 {
  claim every k in 0..64 {
    has_bit(result, k) == (has_bit(bits, k) and k != lowest_bit(bits))
  }

  bits & (bits - 1)
}
