// The best few need no more memory than the best 1, beyond what README.md allows for their matches.

import random
import similar { Index, Match, TagSets, Threshold }
import ../memory { memory }
import ./trials { Pool, Trial, Verdict, drawn_sets }

const most_bytes_per_match = 48

pub fn at_full_size(edit verdict: Verdict) {
  matches = compare_with_best_one(edit verdict, 400_000, 1_000_000, Pool(20, 5000), 5, 100)
  verdict.check(matches.size == 100 * 400_000, "each job gets 100 matches")
}

// Each job has far more pairs that qualify than it may keep. They're spread over many lists, or for
// a few long jobs, over many blocks.
pub fn drawn(edit verdict: Verdict, seed: Int) {
  var rng = random.new(seed)
  limit = [30, 100, 300, 1000, 10_000][seed % 5]
  (size, spread, profile_count) = if limit < 10_000 {
    (8 + rng.below(25), 200 + rng.below(200), 200_000)
  } else {
    (150 + rng.below(50), 5 + rng.below(10), 50_000)
  }

  _ = compare_with_best_one(
    edit verdict,
    5_000_000 / limit,
    profile_count,
    Pool(size, size * spread),
    1,
    limit,
  )
}

fn compare_with_best_one(
  edit verdict: Verdict,
  job_count: Int,
  profile_count: Int,
  pool: Pool,
  percent: Int,
  limit: Size,
) -> List<Match> {
  (jobs, profiles) = (drawn_sets(1, job_count, [pool]), drawn_sets(2, profile_count, [pool]))
  (batch, index) =
    (TagSets<Int>.of(jobs), Index(TagSets<Int>.of(profiles), Threshold.percent(percent)))

  one = Trial("the best 1", () => index.best_matches(batch, 1))
  peak_of_one = peak()
  few = Trial("the best {limit}", () => index.best_matches(batch, limit))
  (added, allowed) = (peak() - peak_of_one, (most_bytes_per_match * few.matches.size) >> 20)
  Console.print("they add {added} MB to the peak")
  verdict.check(added <= allowed, "they add at most {allowed} MB")

  firsts = few.matches.chunks_by(found => found.job).map(matches => matches[0])
  verdict.check(firsts == one.matches, "each job's first is its best 1")
  verdict.check_sample(few, jobs, profiles, percent, limit)
  few.matches
}

fn peak() -> Int { memory("VmHWM:") else panic("Linux gives the peak") }
