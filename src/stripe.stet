// Counts the tags that a job shares with hundreds of profiles at once.
//
// A *stripe* holds some profiles as a matrix of bits, with a column for each tag and a *lane* for
// each profile. Adding up a job's columns, with the logic of a binary adder, gives the exact number
// of shared tags in every lane.

import masks
import ./sets { Shelf }

// A row is one vector, where the processor has AVX-512. A stripe has `rows` of them in each column.
const row_words = 8
internal const row_lanes = 64 * row_words

type Row = [u64; row_words]

// Tags that no job has all go in the first column. The second is always empty, and pads a job's
// columns to a multiple of `columns_per_step`.
internal const unused_column: u32 = 0
internal const empty_column: u32 = 1
internal const columns_per_step = 4

// How many profiles ahead to load.
const lookahead = 12

// A bit for each lane.
internal type Lanes<rows> { bits: [Row; rows] }

// A number for each lane, as the lanes' lowest bits, then their next bits, and so on.
internal type Tally<rows, digits> { bits: [[Row; rows]; digits] }

// The calls that read a stripe have to give the same `rows` as the one that filled it.
internal type Stripe { words: List<u64> = [] }

internal fn Stripe.new() -> Stripe { Stripe {} }

// Replaces the stripe's profiles with some from a shelf. `column_of` has a column below
// `column_count` for each tag.
internal simd fn Stripe.fill<rows>(
  edit self,
  shelf: Shelf,
  places: [u32],
  column_of: [u32],
  column_count: Int,
) {
  require places.size <= rows * row_lanes

  for place in places.first_items(lookahead) { shelf.prefetch(place) }
  @words.clear()
  @words.grow_by(column_count * rows * row_words, 0)

  edit words = @words[..]
  for lane, place in places {
    if places.get(lane + lookahead) is some(soon) { shelf.prefetch(soon) }
    (word, bit) = (lane >> 6, u64(1) << (lane & 63))
    shelf.each_tag(place, tag => { words[Int(column_of[tag]) * rows * row_words + word] |= bit })
  }
}

inline fn Stripe.column<rows>(self, column: u32) -> [u64] {
  start = Int(column) * rows * row_words
  @words[start..start + rows * row_words]
}

// Counts how many of the columns each lane is in. Every count has to fit in `digits` bits.
internal inline fn Stripe.tally<rows, digits>(self, columns: [u32]) -> Tally<rows, digits> {
  require columns.size % columns_per_step == 0

  var tally = Tally<rows, digits> { bits: [[[u64(0); row_words]; rows]; digits] }
  for at in 0..columns.size by columns_per_step {
    add_columns<rows, digits, 4>(edit tally, self, columns[at..at + 4])
  }

  tally
}

// The same for the first `count` columns, which is even and at most 12, with no loop to go round.
internal inline fn Stripe.tally_first<rows, count>(self, columns: [u32]) -> Tally<rows, 4> {
  first = columns[..count]
  var tally = Tally<rows, 4> { bits: [[[u64(0); row_words]; rows]; 4] }
  add_columns<rows, 4, 4>(edit tally, self, first)
  if count > 4 {
    add_columns<rows, 4, min(4, count - 4)>(edit tally, self, first[4..])
  }

  if count > 8 {
    add_columns<rows, 4, max(0, count - 8)>(edit tally, self, first[8..])
  }

  tally
}

// Adds the first two or four columns.
inline fn add_columns<rows, digits, count>(
  edit tally: Tally<rows, digits>,
  stripe: Stripe,
  columns: [u32],
) {
  (first, second) = (stripe.column<rows>(columns[0]), stripe.column<rows>(columns[1]))
  third = stripe.column<rows>(columns[count - 2])
  fourth = stripe.column<rows>(columns[count - 1])
  for row in 0..rows {
    var carry = [u64(0); row_words]
    for k in 0..row_words {
      word = row * row_words + k
      (ones, two) = add_bits(tally.bits[0][row][k], first[word], second[word])
      (last_ones, another_two) = if count == 4 {
        add_bits(ones, third[word], fourth[word])
      } else {
        (ones, u64(0))
      }

      (twos, four) = add_bits(tally.bits[1][row][k], two, another_two)
      (tally.bits[0][row][k], tally.bits[1][row][k], carry[k]) = (last_ones, twos, four)
    }

    for digit in 2..digits {
      for k in 0..row_words {
        before = tally.bits[digit][row][k]
        (tally.bits[digit][row][k], carry[k]) = (before ^ carry[k], before & carry[k])
      }
    }
  }
}

// Adds three bits in each lane, and returns the low and high bits of the sums.
inline fn add_bits(a: u64, b: u64, c: u64) -> (u64, u64) { (a ^ b ^ c, majority(a, b, c)) }

inline fn majority(a: u64, b: u64, c: u64) -> u64 { (a & b) | (c & (a ^ b)) }

// Returns the lanes whose count is at least `least`.
internal inline fn Tally.at_least(self, least: Int) -> Lanes<rows> {
  require 0 < least <= 1 << digits

  // Those are the lanes where adding this carries out of the last digit.
  addend = u64((1 << digits) - least)
  var carry = [[u64(0); row_words]; rows]
  for digit in 0..digits {
    added = 0 -% ((addend >> digit) & 1)
    for row in 0..rows {
      for k in 0..row_words {
        carry[row][k] = majority(carry[row][k], @bits[digit][row][k], added)
      }
    }
  }

  Lanes { bits: carry }
}

internal inline fn Stripe.lanes_in<rows>(self, column: u32) -> Lanes<rows> {
  words = @column<rows>(column)
  var bits = [[u64(0); row_words]; rows]
  for row in 0..rows {
    for k in 0..row_words { bits[row][k] = words[row * row_words + k] }
  }

  Lanes { bits }
}

// Returns every lane, or none of them.
internal inline fn Lanes.all_if(condition: Bool) -> Lanes<rows> {
  Lanes { bits: [[0 -% u64(condition); row_words]; rows] }
}

inline fn Lanes.combined(self, other: Lanes<rows>, combine: fn(u64, u64) -> u64) -> Lanes<rows> {
  var bits = [[u64(0); row_words]; rows]
  for row in 0..rows {
    for k in 0..row_words { bits[row][k] = combine(@bits[row][k], other.bits[row][k]) }
  }

  Lanes { bits }
}

internal inline fn Lanes.union(self, other: Lanes<rows>) -> Lanes<rows> {
  @combined(other, (a, b) => a | b)
}

internal inline fn Lanes.within(self, other: Lanes<rows>) -> Lanes<rows> {
  @combined(other, (a, b) => a & b)
}

internal inline fn Lanes.without(self, other: Lanes<rows>) -> Lanes<rows> {
  @combined(other, (a, b) => a & ~b)
}

internal inline fn Lanes.is_empty(self) -> Bool {
  var any = [u64(0); row_words]
  for row in 0..rows {
    for k in 0..row_words { any[k] |= @bits[row][k] }
  }

  var words: u32 = 0
  for k in 0..row_words {
    words |= if any[k] != 0 { u32(1) << k } else { 0 }
  }

  words == 0
}

// Calls `accept` for each lane in order, until it returns false. Returns true if it never did.
internal inline fn Lanes.all(self, accept: fn(Int) -> Bool) -> Bool {
  var flat = [u64(0); rows * row_words], words: u64 = 0
  for row in 0..rows {
    var in_row: u32 = 0
    for k in 0..row_words {
      in_row |= if @bits[row][k] != 0 { u32(1) << k } else { 0 }
    }

    for k in 0..row_words { flat[row * row_words + k] = @bits[row][k] }
    words |= u64(in_row) << (row * row_words)
  }

  while words != 0 {
    word = masks.first_set_bit(words)
    bits = flat[word]
    if not accept(64 * word + masks.first_set_bit(bits)) { return false }
    flat[word] = masks.clear_first_set_bit(bits)
    words &= words - u64(flat[word] == 0)
  }

  true
}
