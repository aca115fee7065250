// Why 16 bits are enough to put grades in order.

part of grade

proof fn fractions_stay_apart(a: Int, b: Int, c: Int, d: Int) {
  require 0 <= a, 0 < b <= most_combined, 0 <= c, 0 < d <= most_combined

  claim if a * d < c * b { a * (1 << 16) / b < c * (1 << 16) / d }
  claim if a * d == c * b { a * (1 << 16) / b == c * (1 << 16) / d }

  if a * d < c * b {
    // They're at least 1 / (b * d) apart, which is more than one step of the 16 bits.
    prove b * d < 1 << 16
    rounding_down(a * (1 << 16), b, c * (1 << 16), d, 1)
  } else if a * d == c * b {
    // Each is at least the other.
    rounding_down(a * (1 << 16), b, c * (1 << 16), d, 0)
    rounding_down(c * (1 << 16), d, a * (1 << 16), b, 0)
  }
}

// Fractions that are `gap` apart are still that far apart when they're rounded down.
proof fn rounding_down(a: Int, b: Int, c: Int, d: Int, gap: Int) {
  require 0 <= a, 0 < b, 0 <= c, 0 < d, a * d + gap * (b * d) <= c * b

  claim a / b + gap <= c / d

  // Multiply through by both denominators, and then cancel them one at a time.
  (left, right) = (a / b, c / d)
  scaling(left * b, a, d)
  scaling((left + gap) * d, c, b)
  scaling(right + 1, left + gap, d)
}

proof fn scaling(a: Int, b: Int, factor: Int) {
  require factor > 0

  claim (a <= b) == (a * factor <= b * factor)
}

internal proof fn packing_keeps_order(shared: Int, combined: Int, profile: Int, grade: Grade) {
  require 0 < shared <= combined <= most_combined, 0 <= profile <= max_count, is_grade(grade)

  claim if beats(shared, combined, profile, grade) { packed(shared, combined, profile) < grade }
  claim if packed(shared, combined, profile) <= grade { is_as_similar(shared, combined, grade) }
  claim if packed(shared, combined, profile) < grade and profile != unpacked(grade).profile {
    beats(shared, combined, profile, grade)
  }

  other = unpacked(grade)
  fractions_stay_apart(combined - shared, combined, other.combined - other.shared, other.combined)
  fractions_stay_apart(other.combined - other.shared, other.combined, combined - shared, combined)
}

// Every pair that qualifies with fewer than `end` combined tags is as similar as the cutoff.
spec fn lets_in_all(cutoff: Grade, threshold: Threshold, end: Int) -> Bool {
  every combined in 1..end {
    every shared in 1..=combined {
      if reaches(threshold, shared, combined) { is_as_similar(shared, combined, cutoff) }
    }
  }
}

proof fn higher_cutoff_lets_in_more(a: Grade, b: Grade, threshold: Threshold, end: Int) {
  require is_grade(a), is_grade(b), lets_in_all(a, threshold, end), combined_of(b) == end
  require every shared in 0..=end { reaches(threshold, shared, end) == (shared >= shared_of(b)) }

  claim lets_in_all(max(a, b), threshold, end + 1)

  packing_keeps_order(shared_of(b), combined_of(b), profile_of(b), a)
}

internal proof fn unpacking(shared: Int, combined: Int, profile: Int) {
  spec grade = packed(shared, combined, profile)

  require 0 < shared <= combined <= most_combined, 0 <= profile <= max_count

  claim is_grade(grade) and 0 < grade <= Int.max_value()
  claim unpacked(grade).shared == shared and unpacked(grade).combined == combined
  claim unpacked(grade).profile == profile
}
