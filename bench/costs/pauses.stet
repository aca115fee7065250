// A search with paused profiles costs about what it would without them.

import parallel
import random
import similar { Index, TagSets, Threshold }
import ../skills { Side, draw_skills }
import ./trials { Trial, Verdict }

// The full run's sets, except for those that `size_of` gives a size.
fn market_sets(side: Side, count: Int, size_of: pure fn(Int) -> Int?) -> TagSets<Int> {
  TagSets<Int>.of(parallel.filled_by(count, number => {
    var skills = List<Int>(), rng = random.stream(3, number)
    match size_of(number) {
      some(size) => draw_skills(edit rng, size, edit skills)
      none => side.draw(number, edit skills)
    }

    skills
  }))
}

pub fn at_full_size(edit verdict: Verdict) {
  jobs = market_sets(:job, 1_000_000, _ => none)
  trials = [127, 128, 1000].map(size => {
    profiles = market_sets(:profile, 4_000_000, n => if n % 100 == 0 { size } else { none })
    var index = Index(profiles, Threshold.percent(5))
    for profile in 0..profiles.count() by 100 { index.pause(profile) }
    Trial("paused profiles of {size} skills", () => index.best_matches(jobs, 10))
  })

  for trial in trials[1..] {
    verdict.check(trial.matches == trials[0].matches, "paused profiles change no match")
    verdict.check_work(trial, trials[0].work)
  }
}

// A few of the jobs may be long too, and so may a few profiles that aren't paused.
pub fn drawn(edit verdict: Verdict, seed: Int) {
  var rng = random.new(seed)
  (step, least, spread) = (5 + rng.below(20), 100 + rng.below(100), 1 + rng.below(100))
  (long_jobs, long_unpaused) = (seed % 2 * rng.below(20), seed % 3)
  (percent, limit) = (1 + rng.below(5), 1 + rng.below(20))
  jobs = market_sets(:job, 100_000, n => if n < long_jobs { 150 } else { none })
  trials = [false, true].map(has_skills => {
    profiles = market_sets(:profile, 400_000, n => {
      if n % step == 0 { return Int(has_skills) * (least + n / step % spread) }
      if n <= long_unpaused { 128 * n } else { none }
    })

    var index = Index(profiles, Threshold.percent(percent))
    for profile in 0..profiles.count() by step { index.pause(profile) }
    name = "1 in {step} paused, with {Int(has_skills) * least} skills or so"
    Trial(name, () => index.best_matches(jobs, limit))
  })

  verdict.check(trials[1].matches == trials[0].matches, "paused profiles change no match")
  verdict.check_work(trials[1], trials[0].work)
}
