// What a stripe's bits mean, and why the adder's logic adds and compares them.

part of stripe

spec fn has_lane(words: [u64], rows: Int, column: u32, lane: Int) -> Bool {
  0 <= lane < rows * row_lanes
    and has_bit(words.get(column * rows * row_words + lane / 64) else 0, lane % 64)
}

internal spec fn has_column(tags: [u32], column_of: [u32], column: u32) -> Bool {
  any tag in tags { column_of.get(tag) == column }
}

// The only change is that the lane is now in these tags' columns.
spec fn adds_lane(
  words: [u64],
  before: [u64],
  rows: Int,
  lane: Int,
  tags: [u32],
  column_of: [u32],
) -> Bool {
  every column: u32 {
    every other in 0..rows * row_lanes {
      has_lane(words, rows, column, other)
        == (has_lane(before, rows, column, other)
          or (other == lane and has_column(tags, column_of, column)))
    }
  }
}

proof fn setting_a_bit<rows>(words: [u64], column: u32, lane: Int) {
  spec at = column * rows * row_words + lane / 64

  require 0 <= lane < rows * row_lanes, at < words.size

  claim every other_column: u32 {
    every other in 0..rows * row_lanes {
      has_lane(
        words.with_item_at(at, words[at] | (u64(1) << (lane % 64))),
        rows,
        other_column,
        other,
      )
        == (has_lane(words, rows, other_column, other)
          or (other_column == column and other == lane))
    }
  }
}

proof fn counting_more<rows>(stripe: Stripe, columns: [u32], at: Int, count: Int) {
  require 0 <= at <= columns.size - count, count == 2 or count == 4

  claim every lane in 0..rows * row_lanes {
    has = range_list(0, 4).map(n => Int(n < count and stripe.has<rows>(columns[at + n], lane)))
    stripe.count<rows>(columns[..at + count], lane)
      == stripe.count<rows>(columns[..at], lane) + has[0] + has[1] + has[2] + has[3]
  }

  prove count == 2 or columns[..at + 4] == columns[..at + 2] + [columns[at + 2]] + [columns[at + 3]]
}

spec fn bit(word: u64, at: Int) -> Int { Int(has_bit(word, at)) }

spec fn Tally.word(self, digit: Int, row: Int, k: Int) -> u64 {
  if 0 <= digit < digits and 0 <= row < rows and 0 <= k < row_words {
    @bits[digit][row][k]
  } else {
    0
  }
}

// The number that the digits below `end` make, in one bit of one word.
spec fn Tally.count_below(self, end: Int, row: Int, k: Int, at: Int) -> Int {
  claim 0 <= result < 1 << max(end, 0)

  if end <= 0 { return 0 }
  @count_below(end - 1, row, k, at)
    + if has_bit(@word(end - 1, row, k), at) { 1 << (end - 1) } else { 0 }
}

spec fn Tally.count_at(self, row: Int, k: Int, at: Int) -> Int { @count_below(digits, row, k, at) }

// Two or four columns.
spec data Addend {
  first: List<u64>,
  second: List<u64>,
  third: List<u64>,
  fourth: List<u64>,
  has_four: Bool,
}

spec fn Addend.words(self, word: Int) -> (u64, u64, u64, u64) {
  (first, second) = (@first.get(word) else 0, @second.get(word) else 0)
  if @has_four {
    (first, second, @third.get(word) else 0, @fourth.get(word) else 0)
  } else {
    (first, second, 0, 0)
  }
}

spec fn Addend.count(self, word: Int, at: Int) -> Int {
  (a, b, c, d) = @words(word)
  bit(a, at) + bit(b, at) + bit(c, at) + bit(d, at)
}

// The lowest two digits of a sum, and its carry into the third.
spec fn Tally.low_sum(self, addend: Addend, row: Int, k: Int) -> (u64, u64, u64) {
  (a, b, c, d) = addend.words(row * row_words + k)
  (ones, two) = add_bits(@word(0, row, k), a, b)
  (last_ones, another_two) = if addend.has_four { add_bits(ones, c, d) } else { (ones, u64(0)) }
  (twos, four) = add_bits(@word(1, row, k), two, another_two)
  (last_ones, twos, four)
}

spec fn Tally.carry_into(self, addend: Addend, row: Int, k: Int, digit: Int) -> u64 {
  if digit <= 2 { return @low_sum(addend, row, k).2 }
  @word(digit - 1, row, k) & @carry_into(addend, row, k, digit - 1)
}

spec fn Tally.sum_word(self, addend: Addend, digit: Int, row: Int, k: Int) -> u64 {
  match digit {
    0 => @low_sum(addend, row, k).0
    1 => @low_sum(addend, row, k).1
    else => @word(digit, row, k) ^ @carry_into(addend, row, k, digit)
  }
}

// The sum is in the words that come before this one. The lowest two digits are done together.
spec fn Tally.is_adding(
  self,
  before: Tally<rows, digits>,
  addend: Addend,
  row: Int,
  digit: Int,
  k: Int,
) -> Bool {
  every d in 0..digits {
    every r in 0..rows {
      every n in 0..row_words {
        is_done = r < row or (r == row and (d < digit or (d <= max(digit, 1) and n < k)))
        @bits[d][r][n]
          == if is_done { before.sum_word(addend, d, r, n) } else { before.bits[d][r][n] }
      }
    }
  }
}

proof fn adding_bits(a: u64, b: u64, c: u64, at: Int) {
  require 0 <= at < 64

  claim bit(add_bits(a, b, c).0, at) + 2 * bit(add_bits(a, b, c).1, at)
    == bit(a, at) + bit(b, at) + bit(c, at)
  claim bit(a ^ b, at) + 2 * bit(a & b, at) == bit(a, at) + bit(b, at)
}

proof fn carrying<rows, digits>(
  sum: Tally<rows, digits>,
  before: Tally<rows, digits>,
  addend: Addend,
  row: Int,
  k: Int,
  at: Int,
  end: Int,
) {
  require 2 <= end <= digits, 0 <= at < 64
  require every digit in 0..digits {
    sum.word(digit, row, k) == before.sum_word(addend, digit, row, k)
  }

  claim sum.count_below(end, row, k, at)
      + (if has_bit(before.carry_into(addend, row, k, end), at) { 1 << end } else { 0 })
    == before.count_below(end, row, k, at) + addend.count(row * row_words + k, at)

  decreases end

  if end > 2 {
    carrying(sum, before, addend, row, k, at, end - 1)
    adding_bits(before.word(end - 1, row, k), before.carry_into(addend, row, k, end - 1), 0, at)
  } else {
    (a, b, c, d) = addend.words(row * row_words + k)
    (ones, two) = add_bits(before.word(0, row, k), a, b)
    adding_bits(before.word(0, row, k), a, b, at)
    adding_bits(ones, c, d, at)
    adding_bits(
      before.word(1, row, k),
      two,
      if addend.has_four { add_bits(ones, c, d).1 } else { 0 },
      at,
    )
    unfold sum.count_below(2, row, k, at) 3
  }
}

proof fn adding_adds<rows, digits>(
  sum: Tally<rows, digits>,
  before: Tally<rows, digits>,
  addend: Addend,
) {
  require digits >= 2, sum.is_adding(before, addend, rows, 0, 0)

  claim every lane in 0..rows * row_lanes {
    sum.count(lane) == (before.count(lane) + addend.count(lane / 64, lane % 64)) % (1 << digits)
  } by {
    carrying(sum, before, addend, lane / row_lanes, lane / 64 % row_words, lane % 64, digits)
  }
}

// The carry out of the digits below `end`, when the same number is added to every lane.
spec fn Tally.carry_out(self, addend: u64, row: Int, k: Int, end: Int) -> u64 {
  if end <= 0 or end > 64 { return 0 }
  majority(
    @carry_out(addend, row, k, end - 1),
    @word(end - 1, row, k),
    0 -% ((addend >> (end - 1)) & 1),
  )
}

spec fn Tally.is_comparing(self, carry: [Row; rows], addend: u64, digit: Int, word: Int) -> Bool {
  every row in 0..rows {
    every k in 0..row_words {
      carry[row][k] == @carry_out(addend, row, k, digit + Int(row * row_words + k < word))
    }
  }
}

proof fn comparing<rows, digits>(
  tally: Tally<rows, digits>,
  addend: u64,
  row: Int,
  k: Int,
  at: Int,
  end: Int,
) {
  require 0 <= end <= 7, 0 <= at < 64

  claim has_bit(tally.carry_out(addend, row, k, end), at)
    == (tally.count_below(end, row, k, at) + addend % (1 << end) >= 1 << end)

  decreases end

  if end > 0 {
    last = end - 1
    comparing(tally, addend, row, k, at, last)
    added = 0 -% ((addend >> last) & 1)
    adding_bits(tally.carry_out(addend, row, k, last), tally.word(last, row, k), added, at)
    prove addend % (1 << end)
      == addend % (1 << last) + if has_bit(added, at) { 1 << last } else { 0 }
  }
}

proof fn carrying_out_compares<rows, digits>(tally: Tally<rows, digits>, addend: u64) {
  require digits <= 7, addend < 1 << digits

  claim every lane in 0..rows * row_lanes {
    has_bit(tally.carry_out(addend, lane / row_lanes, lane / 64 % row_words, digits), lane % 64)
      == (tally.count(lane) + addend >= 1 << digits)
  } by {
    comparing(tally, addend, lane / row_lanes, lane / 64 % row_words, lane % 64, digits)
  }
}

spec fn is_blank(row: Row) -> Bool {
  opaque
  every k in 0..row_words { row[k] == 0 }
}

proof fn uniting(a: Row, b: Row, union: Row) {
  require every k in 0..row_words { union[k] == a[k] | b[k] }

  claim is_blank(union) == (is_blank(a) and is_blank(b))
}

proof fn words_have_lanes<rows>(lanes: Lanes<rows>) {
  claim (every lane in 0..rows * row_lanes { not lanes.has(lane) })
    == every row in 0..rows { is_blank(lanes.bits[row]) }

  // A word that isn't 0 has a first bit, which is some lane's.
  prove every row in 0..rows {
    every k in 0..row_words {
      lanes.bits[row][k] == 0
        or lanes.has(row * row_lanes + 64 * k + masks.first_set_bit(lanes.bits[row][k]))
    }
  }
}
