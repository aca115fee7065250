// Counts the tags that a job shares with hundreds of profiles at once.
//
// A *stripe* holds some profiles as a matrix of bits, with a column for each tag and a *lane* for
// each profile. Adding up a job's columns, with the logic of a binary adder, gives the exact number
// of shared tags in every lane.

part proofs/stripe

import masks
import ./sets { Shelf }

// A row is one vector, where the processor has AVX-512. A stripe has `rows` of them in each column.
const row_words = 8
internal const row_lanes = 64 * row_words

type Row = [u64; row_words]

// Tags that no job has all go in the first column. The second is always empty, and pads a job's
// columns to a multiple of `columns_per_step`.
internal const unused_column: u32 = 0
internal const empty_column: u32 = 1
internal const columns_per_step = 4

// How many profiles ahead to load.
const lookahead = 12

// A bit for each lane.
internal type Lanes<rows> { bits: [Row; rows] }

// A number for each lane, as the lanes' lowest bits, then their next bits, and so on.
internal type Tally<rows, digits> { bits: [[Row; rows]; digits] }

// The calls that read a stripe have to give the same `rows` as the one that filled it.
internal type Stripe { words: List<u64> = [] }

internal fn Stripe.new() -> Stripe { Stripe {} }

internal spec fn Stripe.has<rows>(self, column: u32, lane: Int) -> Bool {
  opaque
  has_lane(@words, rows, column, lane)
}

// How many of the columns a lane is in.
internal spec fn Stripe.count<rows>(self, columns: [u32], lane: Int) -> Int {
  columns.count(column => @has<rows>(column, lane))
}

internal spec fn Lanes.has(self, lane: Int) -> Bool {
  0 <= lane < rows * row_lanes
    and has_bit(@bits[lane / row_lanes][lane / 64 % row_words], lane % 64)
}

internal spec fn Tally.count(self, lane: Int) -> Int {
  opaque
  if 0 <= lane < rows * row_lanes {
    @count_at(lane / row_lanes, lane / 64 % row_words, lane % 64)
  } else {
    0
  }
}

// The tally has each lane's count, as far as that fits.
internal spec fn Tally.is_of(self, stripe: Stripe, columns: [u32]) -> Bool {
  every lane in 0..rows * row_lanes {
    @count(lane) == stripe.count<rows>(columns, lane) % (1 << digits)
  }
}

// Replaces the stripe's profiles with some from a shelf. `column_of` has a column below
// `column_count` for each tag.
internal simd fn Stripe.fill<rows>(
  edit self,
  shelf: Shelf,
  places: [u32],
  column_of: [u32],
  column_count: Int,
) {
  require places.size <= rows * row_lanes

  claim every column: u32 {
    every lane in 0..rows * row_lanes {
      @has<rows>(column, lane)
        == (lane < places.size and has_column(shelf.tags_at(places[lane]), column_of, column))
    }
  }

  for place in places.first_items(lookahead) { shelf.prefetch(place) }
  @words.clear()
  @words.grow_by(column_count * rows * row_words, 0)

  edit words = @words[..]
  for lane, place in places {
    invariant every column: u32 {
      every other in 0..rows * row_lanes {
        has_lane(words, rows, column, other)
          == (other < lane and has_column(shelf.tags_at(places[other]), column_of, column))
      }
    }

    if places.get(lane + lookahead) is some(soon) { shelf.prefetch(soon) }
    fill_lane<rows>(edit words, lane, shelf, place, column_of)
  }
}

inline fn fill_lane<rows>(
  edit words: [u64],
  lane: Int,
  shelf: Shelf,
  place: u32,
  column_of: [u32],
) {
  spec tags = shelf.tags_at(place)

  proved require 0 <= lane < rows * row_lanes
  claim adds_lane(words, old words, rows, lane, tags, column_of)

  (word, bit) = (lane >> 6, u64(1) << (lane & 63))
  shelf.each_tag(place, (at, tag) => {
    invariant adds_lane(words, old words, rows, lane, tags[..at], column_of)

    spec before = words
    words[Int(column_of[tag]) * rows * row_words + word] |= bit
    proof setting_a_bit<rows>(before, column_of[tag], lane)
  })
}

inline fn Stripe.column<rows>(self, column: u32) -> [u64] {
  claim result.size == rows * row_words
  claim every lane in 0..rows * row_lanes {
    has_bit(result[lane / 64], lane % 64) == @has<rows>(column, lane)
  }

  start = Int(column) * rows * row_words
  @words[start..start + rows * row_words]
}

// Counts how many of the columns each lane is in. Every count has to fit in `digits` bits.
internal inline fn Stripe.tally<rows, digits>(self, columns: [u32]) -> Tally<rows, digits> {
  require columns.size % columns_per_step == 0

  claim result.is_of(self, columns)

  var tally = Tally<rows, digits>.zero(), at = 0
  while at < columns.size {
    // Each lane's digits are the number of these columns that have it.
    invariant 0 <= at <= columns.size
      and at % columns_per_step == 0
      and tally.is_of(self, columns[..at])

    add_columns<rows, digits, 4>(edit tally, self, columns, at)
    at += columns_per_step
  }

  tally
}

// The same for the first `count` columns, which is even and at most 12, with no loop to go round.
internal inline fn Stripe.tally_first<rows, count>(self, columns: [u32]) -> Tally<rows, 4> {
  claim result.is_of(self, columns[..count])

  first = columns[..count]
  var tally = Tally<rows, 4>.zero()
  add_columns<rows, 4, 4>(edit tally, self, first, 0)
  if count > 4 {
    add_columns<rows, 4, max(2, min(4, count - 4))>(edit tally, self, first, 4)
  }

  if count > 8 {
    add_columns<rows, 4, max(2, count - 8)>(edit tally, self, first, 8)
  }

  tally
}

inline fn Tally.zero() -> Tally<rows, digits> {
  claim every lane in 0..rows * row_lanes { result.count(lane) == 0 }

  Tally { bits: [[[u64(0); row_words]; rows]; digits] }
}

// Adds the next two or four columns.
inline fn add_columns<rows, digits, count>(
  edit tally: Tally<rows, digits>,
  stripe: Stripe,
  columns: [u32],
  at: Int,
) {
  require 0 <= at <= columns.size - count
  proved require tally.is_of(stripe, columns[..at])

  claim tally.is_of(stripe, columns[..at + count])

  (first, second) = (stripe.column<rows>(columns[at]), stripe.column<rows>(columns[at + 1]))
  third = stripe.column<rows>(columns[at + count - 2])
  fourth = stripe.column<rows>(columns[at + count - 1])
  tally.add(first, second, third, fourth, has_four: count == 4)
  proof counting_more<rows>(stripe, columns, at, count)
}

// Adds the first two of these columns, or all four.
inline fn Tally.add(
  edit self,
  first: [u64],
  second: [u64],
  third: [u64],
  fourth: [u64],
  has_four: Bool,
) {
  spec addend = Addend { first, second, third, fourth, has_four }

  claim every lane in 0..rows * row_lanes {
    @count(lane) == ((old self).count(lane) + addend.count(lane / 64, lane % 64)) % (1 << digits)
  }

  for row in 0..rows {
    var carry = [u64(0); row_words]
    for k in 0..row_words {
      invariant @is_adding(old self, addend, row, 0, k)
      invariant every done in 0..k { carry[done] == (old self).carry_into(addend, row, done, 2) }

      word = row * row_words + k
      (ones, two) = add_bits(@bits[0][row][k], first[word], second[word])
      (last_ones, another_two) = if has_four {
        add_bits(ones, third[word], fourth[word])
      } else {
        (ones, u64(0))
      }

      (twos, four) = add_bits(@bits[1][row][k], two, another_two)
      (@bits[0][row][k], @bits[1][row][k], carry[k]) = (last_ones, twos, four)
    }

    for digit in 2..digits {
      for k in 0..row_words {
        invariant @is_adding(old self, addend, row, digit, k)
        invariant every other in 0..row_words {
          carry[other] == (old self).carry_into(addend, row, other, digit + Int(other < k))
        }

        before = @bits[digit][row][k]
        (@bits[digit][row][k], carry[k]) = (before ^ carry[k], before & carry[k])
      }
    }
  }

  proof adding_adds(self, old self, addend)
}

// Adds three bits in each lane, and returns the low and high bits of the sums.
inline fn add_bits(a: u64, b: u64, c: u64) -> (u64, u64) { (a ^ b ^ c, majority(a, b, c)) }

inline fn majority(a: u64, b: u64, c: u64) -> u64 { (a & b) | (c & (a ^ b)) }

// Returns the lanes whose count is at least `least`.
internal inline fn Tally.at_least(self, least: Int) -> Lanes<rows> {
  require 0 < least <= 1 << digits

  claim every lane in 0..rows * row_lanes { result.has(lane) == (@count(lane) >= least) }

  // Those are the lanes where adding this carries out of the last digit.
  addend = u64((1 << digits) - least)
  var carry = [[u64(0); row_words]; rows]
  for digit in 0..digits {
    added = 0 -% ((addend >> digit) & 1)
    for row in 0..rows {
      for k in 0..row_words {
        invariant @is_comparing(carry, addend, digit, row * row_words + k)

        carry[row][k] = majority(carry[row][k], @bits[digit][row][k], added)
      }
    }
  }

  proof carrying_out_compares(self, addend)
  Lanes { bits: carry }
}

internal inline fn Stripe.lanes_in<rows>(self, column: u32) -> Lanes<rows> {
  claim every lane in 0..rows * row_lanes { result.has(lane) == @has<rows>(column, lane) }

  words = @column<rows>(column)
  var bits = [[u64(0); row_words]; rows]
  for row in 0..rows {
    for k in 0..row_words { bits[row][k] = words[row * row_words + k] }
  }

  Lanes { bits }
}

// Returns every lane, or none of them.
internal inline fn Lanes.all_if(condition: Bool) -> Lanes<rows> {
  claim every lane in 0..rows * row_lanes { result.has(lane) == condition }

  Lanes { bits: [[0 -% u64(condition); row_words]; rows] }
}

inline fn Lanes.combined(self, other: Lanes<rows>, combine: fn(u64, u64) -> u64) -> Lanes<rows> {
  claim every row in 0..rows {
    every k in 0..row_words {
      result.bits[row][k] == combine(@bits[row][k], other.bits[row][k])
    }
  }

  var bits = [[u64(0); row_words]; rows]
  for row in 0..rows {
    for k in 0..row_words { bits[row][k] = combine(@bits[row][k], other.bits[row][k]) }
  }

  Lanes { bits }
}

internal inline fn Lanes.union(self, other: Lanes<rows>) -> Lanes<rows> {
  claim every lane in 0..rows * row_lanes { result.has(lane) == (@has(lane) or other.has(lane)) }

  @combined(other, (a, b) => a | b)
}

internal inline fn Lanes.within(self, other: Lanes<rows>) -> Lanes<rows> {
  claim every lane in 0..rows * row_lanes { result.has(lane) == (@has(lane) and other.has(lane)) }

  @combined(other, (a, b) => a & b)
}

internal inline fn Lanes.without(self, other: Lanes<rows>) -> Lanes<rows> {
  claim every lane in 0..rows * row_lanes {
    result.has(lane) == (@has(lane) and not other.has(lane))
  }

  @combined(other, (a, b) => a & ~b)
}

internal inline fn Lanes.is_empty(self) -> Bool {
  claim result == every lane in 0..rows * row_lanes { not @has(lane) }

  var any = [u64(0); row_words]
  for row in 0..rows {
    // The union so far is empty only if each of its rows is.
    invariant is_blank(any) == every done in 0..row { is_blank(@bits[done]) }

    spec before = any
    for k in 0..row_words { any[k] |= @bits[row][k] }
    proof uniting(before, @bits[row], any)
  }

  proof words_have_lanes(self)
  nonzero_words(any) == 0
}

// Returns a mask of the words that have any bits.
inline fn nonzero_words(row: Row) -> u32 {
  claim every k in 0..64 { has_bit(result, k) == (k < row_words and row[k] != 0) }
  claim (result == 0) == is_blank(row)

  var words: u32 = 0
  for k in 0..row_words {
    invariant every other in 0..64 { has_bit(words, other) == (other < k and row[other] != 0) }

    words |= if row[k] != 0 { u32(1) << k } else { 0 }
  }

  words
}

// Some lanes that are taken in order. `words` is a mask of the words in `flat` that have any left.
internal type LaneQueue<rows> { flat: [u64; rows * row_words], words: u64 }
  claim every word in 0..64 {
    has_bit(@words, word) == (word < rows * row_words and @flat[word] != 0)
  }

internal spec fn LaneQueue.has(self, lane: Int) -> Bool {
  0 <= lane < rows * row_lanes and has_bit(@flat[lane / 64], lane % 64)
}

internal inline fn Lanes.queue(self) -> LaneQueue<rows> {
  claim every lane in 0..rows * row_lanes { result.has(lane) == @has(lane) }

  var flat = [u64(0); rows * row_words], words: u64 = 0
  for row in 0..rows {
    invariant every word in 0..64 {
      has_bit(words, word) == (word < row * row_words and flat[word] != 0)
    }

    in_row = nonzero_words(@bits[row])
    for k in 0..row_words { flat[row * row_words + k] = @bits[row][k] }
    words |= u64(in_row) << (row * row_words)
  }

  LaneQueue { flat, words }
}

// Removes the first lane that's left, and returns it.
internal inline fn LaneQueue.pop(edit self) -> Int? {
  claim if result is some(first) {
    (old self).has(first) and every lane in 0..rows * row_lanes {
      @has(lane) == ((old self).has(lane) and lane != first) and (lane >= first or not @has(lane))
    }
  } else {
    every lane in 0..rows * row_lanes { not (old self).has(lane) }
  }

  if @words == 0 { return none }

  word = masks.first_set_bit(@words)
  bits = @flat[word]
  @flat[word] = masks.clear_first_set_bit(bits)
  prove @words & (@words - 1) == masks.clear_first_set_bit(@words)
  @words &= @words - u64(@flat[word] == 0)
  64 * word + masks.first_set_bit(bits)
}
