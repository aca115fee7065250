// A match between two short sets, packed into one number that's lower for a better match.

import ./matches { Match }
import ./threshold { Threshold, max_count }

// A set is *short* if it has at most this many tags, so that two of them have at most 254 together.
internal const largest_short_size = 127

const most_combined = 2 * largest_short_size

// From the top, that's 16 bits for the part of the combined tags that isn't shared, 31 for the
// profile, and 8 each for the shared and combined tags. Different fractions with denominators below
// 256 are over 1/65,536 apart, so the 16 bits order them exactly.
internal type Grade = Int

internal fn grade_of(shared: Int, combined: Int, profile: u32) -> Grade {
  require 0 < shared <= combined <= most_combined, profile <= max_count

  unshared = (u32(combined - shared) << 16) / u32(combined)
  (Int(unshared) << 47) | (Int(profile) << 16) | (shared << 8) | combined
}

// Returns what to add to a grade for profile 0, to make it the same one for this profile.
internal fn profile_part(profile: u32) -> Int { Int(profile) << 16 }

fn profile_of(grade: Grade) -> u32 { u32((grade >> 16) & max_count) }
fn shared_of(grade: Grade) -> u32 { u32((grade >> 8) & 255) }
fn combined_of(grade: Grade) -> u32 { u32(grade & 255) }

internal fn match_of(job: u32, grade: Grade) -> Match {
  Match { job, profile: profile_of(grade), shared: shared_of(grade), combined: combined_of(grade) }
}

// A *cutoff* is a grade that a match has to be below. This one lets in exactly the short pairs that
// qualify: it has the least similarity that does, and a profile that comes after every real one.
internal fn first_cutoff(threshold: Threshold) -> Grade {
  var cutoff = 0
  for combined in 1..=most_combined {
    cutoff = max(cutoff, grade_of(threshold.smallest_partner(combined), combined, max_count))
  }

  cutoff
}

// Returns how many tags two sets have to share to beat a cutoff, given their sizes added together.
// That depends on the profile, since a tie goes to the earlier one, and never falls for a later
// one.
internal inline fn needed_to_beat(cutoff: Grade, both_sizes: u8, profile: u32) -> Int {
  (shared, combined) = (shared_of(cutoff), combined_of(cutoff))
  wins_ties = profile < profile_of(cutoff)
  (u32(both_sizes) * shared - u32(wins_ties)) / (shared + combined) + 1
}

// Returns false if a set that shares this many tags falls short of the cutoff, whatever its
// partner.
internal fn could_share_enough(cutoff: Grade, size: u8, shared: u8) -> Bool {
  u32(shared) * combined_of(cutoff) >= u32(size) * shared_of(cutoff)
}

// Returns the cutoff's similarity, which any match that beats it reaches.
internal fn threshold_of(cutoff: Grade) -> Threshold {
  Threshold(shared_of(cutoff), combined_of(cutoff)) catch _ { panic("a grade has shared tags") }
}
