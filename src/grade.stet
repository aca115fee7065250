// A match between two short sets, packed into one number that's lower for a better match.

part proofs/grade

import ./matches { Match, is_better, outranks }
import ./threshold { Threshold, max_count, reaches }

// A set is *short* if it has at most this many tags, so that two of them have at most 254 together.
internal const largest_short_size = 127

internal const most_combined = 2 * largest_short_size

// From the top, that's 16 bits for the part of the combined tags that isn't shared, 31 for the
// profile, and 8 each for the shared and combined tags. Different fractions with denominators below
// 256 are over 1/65,536 apart, so the 16 bits order them exactly.
internal type Grade = Int

// What `grade_of` packs, in plain arithmetic.
internal spec fn packed(shared: Int, combined: Int, profile: Int) -> Int {
  unshared = if combined > 0 { (combined - shared) * (1 << 16) / combined } else { 0 }
  unshared * (1 << 47) + profile * (1 << 16) + shared * (1 << 8) + combined
}

// The match that a grade stands for, as job 0's.
internal spec fn unpacked(grade: Int) -> Match {
  (shared, combined) = (u32((grade >> 8) & 255), u32(grade & 255))
  Match { job: 0, profile: u32((grade >> 16) & max_count), shared, combined }
}

// Whether `grade_of` could have made this number.
internal spec fn is_grade(grade: Int) -> Bool {
  Match { profile, shared, combined, .. } = unpacked(grade)
  0 < shared <= combined <= most_combined and grade == packed(shared, combined, profile)
}

// Whether a pair comes before the match that a grade stands for.
internal spec fn beats(shared: Int, combined: Int, profile: Int, grade: Int) -> Bool {
  outranks(shared, combined, profile, unpacked(grade))
}

internal spec fn is_as_similar(shared: Int, combined: Int, grade: Int) -> Bool {
  shared * unpacked(grade).combined >= unpacked(grade).shared * combined
}

// One grade is below another exactly when its match is the better one, unless both have the same
// profile. A job has only one match with each.
pub proof fn grades_are_in_order(job: u32, a: Grade, b: Grade) {
  require is_grade(a), is_grade(b)

  claim if is_better(match_of(job, a), match_of(job, b)) { a < b }
  claim if a < b and profile_of(a) != profile_of(b) {
    is_better(match_of(job, a), match_of(job, b))
  }

  packing_keeps_order(shared_of(a), combined_of(a), profile_of(a), b)
}

internal fn grade_of(shared: Int, combined: Int, profile: u32) -> Grade {
  require 0 < shared <= combined <= most_combined, profile <= max_count

  claim result == packed(shared, combined, profile) and is_grade(result)
  claim shared_of(result) == shared and combined_of(result) == combined
  claim profile_of(result) == profile

  unshared = (u32(combined - shared) << 16) / u32(combined)
  (Int(unshared) << 47) | (Int(profile) << 16) | (shared << 8) | combined
}

// Returns what to add to a grade for profile 0, to make it the same one for this profile.
internal fn profile_part(profile: u32) -> Int {
  claim every shared: u8, combined: u8 {
    packed(shared, combined, 0) + result == packed(shared, combined, profile)
  }

  Int(profile) << 16
}

fn profile_of(grade: Grade) -> u32 { u32((grade >> 16) & max_count) }
fn shared_of(grade: Grade) -> u32 { u32((grade >> 8) & 255) }
fn combined_of(grade: Grade) -> u32 { u32(grade & 255) }

internal fn match_of(job: u32, grade: Grade) -> Match {
  claim result == Match { ..unpacked(grade), job }

  Match { job, profile: profile_of(grade), shared: shared_of(grade), combined: combined_of(grade) }
}

// A *cutoff* is a grade that a match has to be below. This one lets in exactly the short pairs that
// qualify: it has the least similarity that does, and a profile that comes after every real one.
internal fn first_cutoff(threshold: Threshold) -> Grade {
  claim is_grade(result) and profile_of(result) == max_count
  claim every combined in 1..=most_combined {
    every shared in 1..=combined {
      reaches(threshold, shared, combined) == is_as_similar(shared, combined, result)
    }
  }

  // Two fractions close in on the threshold, as neighbors in a Farey sequence. The simplest
  // fraction between two such neighbors has the sums of their parts.
  var low = (0, 1), high = (1, 1)
  while low.1 + high.1 <= most_combined {
    invariant are_neighbors(low, high)
    invariant reaches(threshold, high.0, high.1) and not reaches(threshold, low.0, low.1)
    decreases 2 * most_combined - low.1 - high.1

    middle = (low.0 + high.0, low.1 + high.1)
    if threshold.is_reached_by(middle.0, middle.1) { high = middle } else { low = middle }
  }

  proof nothing_lies_between(threshold, low, high)
  grade_of(high.0, high.1, max_count)
}

// A short pair's grade is below the first cutoff exactly when the pair qualifies.
pub proof fn first_cutoff_is_exact(threshold: Threshold, shared: u8, combined: u8, profile: u32) {
  require 0 < shared <= combined <= most_combined, profile < max_count

  claim (grade_of(shared, combined, profile) < first_cutoff(threshold))
    == reaches(threshold, shared, combined)

  packing_keeps_order(shared, combined, profile, first_cutoff(threshold))
}

// Returns how many tags two sets have to share to beat a cutoff, given their sizes added together.
// That depends on the profile, since a tie goes to the earlier one, and never falls for a later
// one.
internal inline fn needed_to_beat(cutoff: Grade, both_sizes: u8, profile: u32) -> Int {
  claim if is_grade(cutoff) and both_sizes > 0 {
    every tags in 0..=both_sizes {
      (tags >= result) == beats(tags, both_sizes - tags, profile, cutoff)
    }
  }

  claim if both_sizes > 0 and is_grade(cutoff) { result > 0 }

  (shared, combined) = (shared_of(cutoff), combined_of(cutoff))
  wins_ties = profile < profile_of(cutoff)
  (u32(both_sizes) * shared - u32(wins_ties)) / (shared + combined) + 1
}

// Returns false if a set that shares this many tags falls short of the cutoff, whatever its
// partner.
internal fn could_share_enough(cutoff: Grade, size: u8, shared: u8) -> Bool {
  claim result == is_as_similar(shared, size, cutoff)
  claim if not result {
    every tags in 0..=shared {
      every combined in size..=most_combined {
        every profile: u32 { not beats(tags, combined, profile, cutoff) }
      }
    }
  }

  u32(shared) * combined_of(cutoff) >= u32(size) * shared_of(cutoff)
}

// Returns the cutoff's similarity, which any match that beats it reaches.
internal fn threshold_of(cutoff: Grade) -> Threshold {
  claim result.numerator == shared_of(cutoff) and result.denominator == combined_of(cutoff)

  Threshold(shared_of(cutoff), combined_of(cutoff)) catch _ { panic("a grade has shared tags") }
}
