// Why 16 bits are enough to put grades in order, and why the first cutoff is exact.

part of grade

proof fn fractions_stay_apart(a: Int, b: Int, c: Int, d: Int) {
  require 0 <= a, 0 < b <= most_combined, 0 <= c, 0 < d <= most_combined

  claim if a * d < c * b { a * (1 << 16) / b < c * (1 << 16) / d }
  claim if a * d == c * b { a * (1 << 16) / b == c * (1 << 16) / d }

  if a * d < c * b {
    // They're at least 1 / (b * d) apart, which is more than one step of the 16 bits.
    prove b * d < 1 << 16
    rounding_down(a * (1 << 16), b, c * (1 << 16), d, 1)
  } else if a * d == c * b {
    // Each is at least the other.
    rounding_down(a * (1 << 16), b, c * (1 << 16), d, 0)
    rounding_down(c * (1 << 16), d, a * (1 << 16), b, 0)
  }
}

// Fractions that are `gap` apart are still that far apart when they're rounded down.
proof fn rounding_down(a: Int, b: Int, c: Int, d: Int, gap: Int) {
  require 0 <= a, 0 < b, 0 <= c, 0 < d, a * d + gap * (b * d) <= c * b

  claim a / b + gap <= c / d

  // Multiply through by both denominators, and then cancel them one at a time.
  (left, right) = (a / b, c / d)
  scaling(left * b, a, d)
  scaling((left + gap) * d, c, b)
  scaling(right + 1, left + gap, d)
}

proof fn scaling(a: Int, b: Int, factor: Int) {
  require factor > 0

  claim (a <= b) == (a * factor <= b * factor)
}

internal proof fn packing_keeps_order(shared: Int, combined: Int, profile: Int, grade: Grade) {
  require 0 < shared <= combined <= most_combined, 0 <= profile <= max_count, is_grade(grade)

  claim if beats(shared, combined, profile, grade) { packed(shared, combined, profile) < grade }
  claim if packed(shared, combined, profile) <= grade { is_as_similar(shared, combined, grade) }
  claim if packed(shared, combined, profile) < grade and profile != unpacked(grade).profile {
    beats(shared, combined, profile, grade)
  }

  other = unpacked(grade)
  fractions_stay_apart(combined - shared, combined, other.combined - other.shared, other.combined)
  fractions_stay_apart(other.combined - other.shared, other.combined, combined - shared, combined)
}

// Two similarities, as shared and combined tags, that are as close as their denominators allow.
spec fn are_neighbors(low: (Int, Int), high: (Int, Int)) -> Bool {
  0 <= low.0 < low.1 <= most_combined
    and 0 < high.0 <= high.1 <= most_combined
    and high.0 * low.1 - low.0 * high.1 == 1
}

proof fn nothing_lies_between(threshold: Threshold, low: (Int, Int), high: (Int, Int)) {
  require are_neighbors(low, high), low.1 + high.1 > most_combined
  require reaches(threshold, high.0, high.1), not reaches(threshold, low.0, low.1)

  claim every combined in 1..=most_combined {
    every shared in 1..=combined {
      reaches(threshold, shared, combined) == (shared * high.1 >= high.0 * combined)
    }
  } by {
    // If it were both above one and below the other, `combined` would be too large.
    (above, below) = (shared * low.1 - low.0 * combined, high.0 * combined - shared * high.1)
    prove combined == above * high.1 + below * low.1
    prove above <= 0 or below <= 0
  }
}

internal proof fn unpacking(shared: Int, combined: Int, profile: Int) {
  spec grade = packed(shared, combined, profile)

  require 0 < shared <= combined <= most_combined, 0 <= profile <= max_count

  claim is_grade(grade) and 0 < grade <= Int.max_value()
  claim unpacked(grade).shared == shared and unpacked(grade).combined == combined
  claim unpacked(grade).profile == profile
}
