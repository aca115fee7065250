// Finds the jobs that have enough tags in some lane of a stripe. Most have none, so they're all
// screened first, in a loop with no branch on the result, and the few that hit are counted again.

import ./columns { padded }
import ./counting { is_ascending }
import ./grade { largest_short_size }
import ./stripe { Stripe, columns_per_step, row_lanes }

// A visitor that could find a match among profiles of the current size, and all that a stripe needs
// to know of it unless some lane has `needed` tags. A `needed` of 0 marks it to be dropped.
internal data Hopeful { first_column: Int, visitor: u32, tag_count: u8, needed: u8 }

// How many of its columns a lane is in.
internal spec fn Hopeful.count<rows>(self, stripe: Stripe, columns: [u32], lane: Int) -> Int {
  opaque

  claim 0 <= result <= @tag_count

  end = @first_column + @tag_count
  if 0 <= @first_column and end <= columns.size {
    stripe.count<rows>(columns[@first_column..end], lane)
  } else {
    0
  }
}

// No lane is in the columns that pad its own.
internal spec fn Hopeful.is_padded<rows>(self, stripe: Stripe, columns: [u32]) -> Bool {
  opaque
  @tag_count <= largest_short_size
    and 0 <= @first_column <= columns.size - padded(@tag_count)
    and every at in @tag_count..padded(@tag_count) {
      every lane in 0..rows * row_lanes { not stripe.has<rows>(columns[@first_column + at], lane) }
    }
}

// None of the lanes has enough of its tags.
internal spec fn Hopeful.misses<rows>(self, stripe: Stripe, columns: [u32]) -> Bool {
  opaque
  not @is_padded<rows>(stripe, columns)
    or every lane in 0..rows * row_lanes { @count<rows>(stripe, columns, lane) < @needed }
}

// Writes the positions of the hopefuls that don't miss, and returns their number.
internal simd fn screen<rows>(
  stripe: Stripe,
  columns: [u32],
  hopefuls: [Hopeful],
  edit hits: [u32],
) -> Int {
  claim 0 <= result <= hits.size and are_hits<rows>(hits[..result], hopefuls, stripe, columns)

  var count = 0
  for at, hopeful in hopefuls {
    // A miss is written too, but past `count`, where the next one overwrites it.
    invariant 0 <= count <= hits.size
      and are_hits<rows>(hits[..count], hopefuls[..at], stripe, columns)

    is_miss = hopeful.is_miss<rows>(stripe, columns)
    hits[count] = u32(at)
    count += Int(not is_miss)
  }

  count
}

internal spec fn are_hits<rows>(
  hits: [u32],
  hopefuls: [Hopeful],
  stripe: Stripe,
  columns: [u32],
) -> Bool {
  is_ascending(hits)
    and (every hit in hits { hit < hopefuls.size })
    and every at, hopeful in hopefuls {
      hopeful.misses<rows>(stripe, columns) or any hit in hits { hit == at }
    }
}

inline fn Hopeful.is_miss<rows>(self, stripe: Stripe, all_columns: [u32]) -> Bool {
  claim if result { @misses<rows>(stripe, all_columns) }

  proof if @is_padded<rows>(stripe, all_columns) {
    padding_adds_nothing<rows>(self, stripe, all_columns)
  }

  (columns, needed) = (all_columns[@first_column..], Int(@needed))
  match @tag_count {
    0..=4 => stripe.tally_first<rows, 4>(columns).at_least(needed).is_empty()
    5..=6 => stripe.tally_first<rows, 6>(columns).at_least(needed).is_empty()
    7..=8 => stripe.tally_first<rows, 8>(columns).at_least(needed).is_empty()
    9..=10 => stripe.tally_first<rows, 10>(columns).at_least(needed).is_empty()
    11..=12 => stripe.tally_first<rows, 12>(columns).at_least(needed).is_empty()
    else => is_long_miss<rows>(stripe, @columns_in(all_columns), needed)
  }
}

simd fn is_long_miss<rows>(stripe: Stripe, columns: [u32], needed: Int) -> Bool {
  claim if result {
    every lane in 0..rows * row_lanes { stripe.count<rows>(columns, lane) % (1 << 7) < needed }
  }

  if columns.size < 32 {
    stripe.tally<rows, 5>(columns).at_least(needed).is_empty()
  } else {
    stripe.tally<rows, 7>(columns).at_least(needed).is_empty()
  }
}

internal inline fn Hopeful.columns_in(self, all_columns: [u32]) -> [u32] {
  claim result == all_columns[@first_column..@first_column + padded(@tag_count)]

  all_columns[@first_column..@first_column + Int(@tag_count).round_up(columns_per_step)]
}

internal proof fn padding_adds_nothing<rows>(hopeful: Hopeful, stripe: Stripe, columns: [u32]) {
  spec (first, size) = (hopeful.first_column, hopeful.tag_count)

  require hopeful.is_padded<rows>(stripe, columns)

  claim size <= largest_short_size and 0 <= first <= columns.size - padded(size)
  claim every taken in size..=padded(size) {
    every lane in 0..rows * row_lanes {
      stripe.count<rows>(columns[first..][..taken], lane)
        == hopeful.count<rows>(stripe, columns, lane)
    }
  }
}
