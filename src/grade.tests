import ./matches { is_better }

type Short = Int where 1 <= it <= largest_short_size

fn any_match(a: Short, b: Short, overlap: u8, profile: u32) -> Match {
  shared = 1 + overlap % min(a, b)
  Match { job: 7, profile: profile >> 1, shared: u32(shared), combined: u32(a + b - shared) }
}

fn Match.grade(self) -> Grade { grade_of(@shared, @combined, @profile) }

test "a grade gives its match back" (a: Short, b: Short, overlap: u8, profile: u32) {
  found = any_match(a, b, overlap, profile)
  expect match_of(7, found.grade()) == found
  expect grade_of(found.shared, found.combined, 0) + profile_part(found.profile) == found.grade()
}

test "grades are in the order of their matches, for every similarity" {
  var all = List<Match>()
  for combined in 1..=most_combined {
    for shared in 1..=combined {
      all.push(Match {
        job: 0,
        profile: u32(all.size),
        shared: u32(shared),
        combined: u32(combined),
      })
    }
  }

  all.sort_by_int(found => found.grade())
  for at in 1..all.size { expect is_better(all[at - 1], all[at]) }
}

type Positive = Int where it > 0

test "the first cutoff asks for as many shared tags as the threshold" (
  x: Positive,
  y: Positive,
  a: Short,
) {
  threshold = Threshold(min(x, y), max(x, y))
  cutoff = first_cutoff(threshold)
  for b in 1..=largest_short_size {
    needed = needed_to_beat(cutoff, u8(a + b), max_count - 1)
    expect min(needed, min(a, b) + 1) == min(threshold.least_shared(a, b), min(a, b) + 1)
  }
}

test "the first cutoff is exact for a threshold on a short pair's similarity, or just beside it" (
  a: Short,
  b: Short,
  overlap: u8,
) {
  (found, scale) = (any_match(a, b, overlap, 0), 1 << 55)
  nudge = each(-1, 0, Int(found.shared < found.combined))
  cutoff = first_cutoff(Threshold(scale * found.shared + nudge, scale * found.combined))
  expect (found.grade() < cutoff) == (nudge <= 0)
}

expect first_cutoff(Threshold(1, Int.max_value())) == grade_of(1, most_combined, max_count)

test "a pair beats a cutoff exactly when it shares as many tags as are needed" (
  a: Short,
  b: Short,
  other: Short,
  overlap: u8,
) {
  cutoff = any_match(a, each(b, other), overlap, 10)
  profile: u32 = each(4, 6)
  for shared in 1..=min(a, b) {
    found = Match { job: 7, profile, shared: u32(shared), combined: u32(a + b - shared) }
    expect is_better(found, cutoff)
      == (shared >= needed_to_beat(cutoff.grade(), u8(a + b), profile))
  }
}
