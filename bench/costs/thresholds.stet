// A batch with several thresholds costs about what an index and a batch for each of them would.

import random
import similar { Conditions, Index, Match, TagSets, Threshold }
import ../checks { as_thresholds }
import ./trials { Pool, Trial, Verdict, drawn_sets }

fn with_percents(jobs: [List<Int>], percent_of: fn(Int) -> Int?) -> TagSets<Int> {
  thresholds = as_thresholds(List.filled_by(jobs.size, percent_of))
  TagSets<Int>.of_jobs(jobs, jobs.map(_ => Conditions<Int> {}), thresholds)
}

pub fn at_full_size(edit verdict: Verdict) {
  with_long_sets(edit verdict)
  with_short_sets(edit verdict)
}

fn with_long_sets(edit verdict: Verdict) {
  var lists = drawn_sets(1, 100_000, [Pool(150, 3000), Pool(150, 50_000)])
  lists.push(List.filled_by(150, tag => tag))
  lists.push(List.filled_by(240, tag => tag))
  profiles = TagSets<Int>.of(lists)
  var jobs = drawn_sets(2, 20_000, [Pool(300, 3000)])
  for job in 0..2 { jobs[job] = List.filled_by(300, tag => tag) }

  expected = [
    Match { job: 0, profile: 100_001, shared: 240, combined: 300 },
    Match { job: 0, profile: 100_000, shared: 150, combined: 300 },
    Match { job: 1, profile: 100_001, shared: 240, combined: 300 },
  ]

  percents = List.filled_by(jobs.size, job => if job == 0 { 40 } else { 70 })
  apart = one_threshold_at_a_time(jobs, percents, profiles)
  for usual in [70, 40] {
    index = Index(profiles, Threshold.percent(usual))
    batch = with_percents(jobs, job => if percents[job] == usual { none } else { percents[job] })
    together = Trial("long sets indexed at {usual}%", () => index.all_matches(batch))
    verdict.check(together.matches == expected, "just the added profiles match")
    verdict.check_work(together, apart.work)
  }
}

fn with_short_sets(edit verdict: Verdict) {
  profiles = TagSets<Int>.of(drawn_sets(1, 4_000_000, [Pool(4, 30), Pool(4, 50_000)]))
  index = Index(profiles, Threshold.percent(70))
  jobs = drawn_sets(2, 1_000_000, [Pool(8, 30)])
  (first, others) = (with_percents(jobs[..1], _ => 30), TagSets<Int>.of(jobs[1..]))
  batch = with_percents(jobs, job => if job == 0 { 30 } else { none })

  alone = Trial("job 0 at 30%", () => index.all_matches(first))
  rest = Trial("the other jobs", () => index.all_matches(others))
  together = Trial("both together", () => index.all_matches(batch))
  expected = alone.matches + rest.matches.map(found => Match { ..found, job: found.job + 1 })
  verdict.check(together.matches == expected, "each job gets what it does apart")
  verdict.check_work(together, alone.work + rest.work)
}

// The jobs have only common tags, so a lower threshold brings far more profiles into their lists.
pub fn drawn(edit verdict: Verdict, seed: Int) {
  var rng = random.new(seed)
  size = [10, 30, 100, 200][seed % 4]
  common = size * (4 + rng.below(6))
  rare = size * (45 + rng.below(15)) / 100
  profiles = TagSets<Int>.of(drawn_sets(seed, 12_000_000 / size, [
    Pool(size - rare, common),
    Pool(rare, 50_000),
  ]))

  jobs =
    drawn_sets(seed + 1, if size > 127 { 3000 } else { 8_000_000 / size }, [Pool(size, common)])
  high = List.filled_by(1 + rng.below(2), _ => 60 + rng.below(21))
  low = List.filled_by(1 + rng.below(2), _ => 15 + rng.below(20))
  var percents = jobs.map(_ => high[rng.below(high.size)])
  for percent in low { percents[rng.below(jobs.size)] = percent }

  apart = one_threshold_at_a_time(jobs, percents, profiles)
  batch = with_percents(jobs, job => percents[job])
  for usual in [low[0], 35 + rng.below(25), high[0]] {
    index = Index(profiles, Threshold.percent(usual))
    together =
      Trial("{size} tags at {low} and {high}, indexed at {usual}%", () => index.all_matches(batch))
    verdict.check(together.matches == apart.matches, "each job gets what it does apart")
    verdict.check_work(together, apart.work)
  }
}

fn one_threshold_at_a_time(jobs: [List<Int>], percents: [Int], profiles: TagSets<Int>) -> Trial {
  // The jobs keep their numbers, since those at other thresholds are left empty.
  batches = Set.of(percents).map(percent => {
    lists = List<List<Int>>.filled_by(jobs.size, job => if percents[job] == percent {
      jobs[job]
    } else {
      []
    })

    (Threshold.percent(percent), TagSets<Int>.of(lists))
  })

  Trial("an index and a batch for each threshold", () => {
    var matches =
      batches.flat_map(((threshold, batch)) => Index(profiles, threshold).all_matches(batch))
    matches.sort_by_int(found => found.job)
    matches
  })
}
