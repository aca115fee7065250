// The rule for which pairs qualify, and the bounds that the search derives from it. All of it is in
// whole numbers, so nothing is rounded.

// Tags and sets are numbered in 32 bits, and the size of two sets together has to fit there too.
pub const max_count = (1 << 31) - 1

// A number of tags or sets.
pub type Count = Int where 0 <= it <= max_count

// The least similarity that a pair needs, as a fraction that's above 0 and at most 1.
pub type Threshold { pub readonly numerator: Int, pub readonly denominator: Int }
  where 0 < numerator <= denominator

internal const highest_threshold = Threshold { numerator: 1, denominator: 1 }

pub data BadThreshold { numerator: Int, denominator: Int }

BadThreshold is Shown {
  fn text(self) -> Text {
    "a threshold has to be above 0 and at most 1, in positive numbers, but this one is "
      + "{@numerator}/{@denominator}"
  }
}

// 0 is refused because sets with no tag in common would qualify, and the index can't find those.
pub fn Threshold.new(numerator: Int, denominator: Int) -> Threshold fails BadThreshold {
  claim succeeds == (0 < numerator <= denominator)
  claim if succeeds {
    result.numerator == numerator and result.denominator == denominator
  }

  if not (0 < numerator <= denominator) { fail BadThreshold { numerator, denominator } }
  Threshold { numerator, denominator }
}

pub fn Threshold.percent(percent: Int) -> Threshold fails BadThreshold {
  claim succeeds == (0 < percent <= 100)
  claim if succeeds { result.numerator == percent and result.denominator == 100 }

  Threshold(percent, 100)
}

// The rule itself.
pub spec fn reaches(threshold: Threshold, shared: Int, combined: Int) -> Bool {
  combined > 0 and shared * threshold.denominator >= combined * threshold.numerator
}

// The same, for sets of sizes `a` and `b` that have `shared` tags in common.
pub spec fn qualifies(threshold: Threshold, shared: Int, a: Int, b: Int) -> Bool {
  reaches(threshold, shared, a + b - shared)
}

internal fn Threshold.is_reached_by(self, shared: Int, combined: Int) -> Bool {
  require combined > 0

  claim result == reaches(self, shared, combined)

  i128(shared) * @denominator >= i128(combined) * @numerator
}

internal fn Threshold.is_below(self, other: Threshold) -> Bool {
  claim result == (@numerator * other.denominator < other.numerator * @denominator)

  not other.is_reached_by(@numerator, @denominator)
}

// The thresholds from `floor` on that are below `ceiling`, if there is one.
internal data Band { floor: Threshold, ceiling: Threshold? = none }

internal fn Band.has(self, threshold: Threshold) -> Bool {
  if threshold.is_below(@floor) { return false }
  ceiling = @ceiling else return true
  threshold.is_below(ceiling)
}

internal spec fn Band.is_in_order(self) -> Bool { not (@ceiling else @floor).is_below(@floor) }

internal proof fn reaching_a_lower(high: Threshold, low: Threshold, shared: Int, combined: Int) {
  require not high.is_below(low)

  claim if reaches(high, shared, combined) { reaches(low, shared, combined) }
}

// Returns how many tags two sets of these sizes have to share. That may be more than either has.
internal fn Threshold.least_shared(self, a: Count, b: Count) -> Int {
  require a > 0

  claim every shared in 0..=min(a, b) { qualifies(self, shared, a, b) == (shared >= result) }
  claim result > 0

  weight = i128(@numerator) + @denominator
  Int((i128(a + b) * @numerator + weight - 1) / weight)
}

// Returns how many tags a set of this size shares, at least, with any set that it qualifies with.
// So it's also the least size of such a set.
internal fn Threshold.smallest_partner(self, size: Count) -> Int {
  claim every other: Count {
    every shared in 0..=min(size, other) {
      if qualifies(self, shared, size, other) { shared >= result }
    }
  }

  claim size == 0 or every shared in 0..=size { reaches(self, shared, size) == (shared >= result) }
  claim 0 <= result <= size and (result == 0) == (size == 0)

  Int((i128(size) * @numerator + @denominator - 1) / @denominator)
}

// Returns how many of a set's tags are enough to include one that it shares with each partner.
internal fn Threshold.prefix_size(self, size: Count) -> Int {
  // The tags after the prefix are too few to qualify by themselves.
  claim every other: Count {
    every shared in 0..=min(size - result, other) { not qualifies(self, shared, size, other) }
  }

  claim every position in 0..size { (position < result) == reaches(self, size - position, size) }
  claim 0 <= result <= size and (result == 0) == (size == 0)

  if size == 0 { 0 } else { size - @smallest_partner(size) + 1 }
}

// Returns the greatest size of a set that qualifies with one of this size, if the two share at most
// `most_shared` tags.
internal fn Threshold.largest_partner(self, size: Count, most_shared: Count) -> Int {
  claim every other: Count {
    every shared in 0..=most_shared {
      if qualifies(self, shared, size, other) { other <= result }
    }
  }

  most_combined = i128(most_shared) * @denominator / @numerator
  Int(min(most_combined + most_shared - size, max_count))
}
