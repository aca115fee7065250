// Matches collections of many odd shapes, each made from a seed, and prints a digest for each call.
//
// The proofs are about calls that return. This looks for a panic, with the real threads and tuning.

import random
import similar { Conditions, Index, TagSets, Threshold }
import ./checks { Job, Question, as_thresholds, summary, wrong_job }
import ./shapes { popular }

// The search changes its methods around most of these.
const set_sizes = [1, 2, 4, 12, 16, 17, 32, 33, 64, 65, 127, 128, 300]

// Each set is a variation on one of `originals`. `noise` is the most of it that's changed.
data Population { originals: List<List<Int>>, tag_count: Int, noise: F64 }

fn Population.new(edit rng: random.Rng, size: Int) -> Population {
  tag_count = size + popular(edit rng, 3_000_000)
  has_one_size = rng.chance(0.4)
  originals = List.filled_by(1 + popular(edit rng, 1000), _ => {
    first = rng.below(tag_count)
    own_size = if has_one_size { size } else { 1 + rng.below(2 * size) }
    List.filled_by(own_size, n => {
      if has_one_size { (first + n) % tag_count } else { popular(edit rng, tag_count) }
    })
  })

  Population { originals, tag_count, noise: [0.0, 0.02, 0.2, 1.0][rng.below(4)] }
}

fn Population.draw(self, edit rng: random.Rng, count: Int) -> List<List<Int>> {
  List.filled_by(count, _ => {
    original = @originals[popular(edit rng, @originals.size)]
    (dropped, added) = (@noise * rng.float(), @noise * rng.float())
    var tags = original.filter(_ => not rng.chance(dropped))
    for _ in original {
      if rng.chance(added) { tags.push(popular(edit rng, @tag_count)) }
    }

    tags
  })
}

fn Population.draw_conditions(self, edit rng: random.Rng, profile_count: Int) -> Conditions<Int> {
  Conditions {
    needs: List.filled_by(
      popular(edit rng, 4),
      _ => @draw_tags(edit rng, 1 + popular(edit rng, 50)),
    ),
    unwanted: @draw_tags(edit rng, popular(edit rng, 5)),
    barred: List.filled_by(popular(edit rng, 1000), _ => rng.below(profile_count + 2) - 1),
  }
}

fn Population.draw_tags(self, edit rng: random.Rng, count: Int) -> List<Int> {
  List.filled_by(count, _ => {
    original = @originals[popular(edit rng, @originals.size)]
    if rng.chance(0.2) { popular(edit rng, @tag_count) } else { original[rng.below(original.size)] }
  })
}

// Returns false if a job that's checked against every profile has the wrong matches.
fn try_shape(seed: Int) -> Bool {
  var rng = random.new(seed)
  size = set_sizes[rng.below(set_sizes.size)]
  population = Population(edit rng, size)
  profiles = population.draw(edit rng, rng.below(1 + popular(edit rng, 4_000_000 / (size + 10))))
  jobs = population.draw(edit rng, popular(edit rng, 1 + 3_000_000 / (profiles.size + 100)))
  percent = [1, 100, 1 + rng.below(100), 1 + rng.below(100)][rng.below(4)]

  // Some of the profiles are collected at once, and the rest are added to those.
  at_once = rng.below(profiles.size + 1)
  var collected = TagSets<Int>.of(profiles[..at_once])
  for tags in profiles[at_once..] { collected.add(tags) }

  var index = Index(collected, Threshold.percent(percent))
  limits: List<Size?> = [none, 1 + rng.below(32), 33 + popular(edit rng, 1000)]
  var market = Market { seed, jobs, profiles, percent }
  if not market.is_matched(index, TagSets<Int>.of(jobs), limits) { return false }

  // And again, with some of the profiles ruled out.
  paused_part = [0.0, 0.3, 0.99][rng.below(3)]
  market.paused = List.filled_by(profiles.size, n => n).filter(_ => rng.chance(paused_part))
  for profile in market.paused { index.pause(profile) }

  market.conditions = jobs.map(_ => population.draw_conditions(edit rng, profiles.size))
  with_conditions = TagSets<Int>.of_jobs(jobs, market.conditions)
  if not market.is_matched(index, with_conditions, limits) { return false }

  // And with the jobs' own thresholds, which in half of the shapes may be below the index's.
  least = if rng.chance(0.5) { 1 } else { percent }
  market.own_percents =
    jobs.map(_ => if rng.chance(0.7) { some(least + rng.below(101 - least)) } else { none })
  thresholds = as_thresholds(market.own_percents)
  market.is_matched(index, TagSets<Int>.of_jobs(jobs, market.conditions, thresholds), limits)
}

data Market {
  seed: Int,
  jobs: [List<Int>],
  profiles: [List<Int>],
  percent: Int,
  conditions: List<Conditions<Int>> = [],
  paused: List<Int> = [],
  own_percents: List<Int?> = [],
}

fn Market.job(self, number: Int) -> Job {
  Job {
    tags: @jobs[number],
    conditions: @conditions.get(number) else Conditions {},
    own_percent: @own_percents.get(number) else none,
  }
}

fn Market.is_matched(self, index: Index<Int>, job_sets: TagSets<Int>, limits: [Size?]) -> Bool {
  limits.all(limit => {
    matches = match limit {
      some(most) => index.best_matches(job_sets, most)
      none => index.all_matches(job_sets)
    }

    Console.print("seed {@seed}: {summary(matches)}")
    wrong = wrong_job(
      Question {
        jobs: @jobs.size,
        profiles: @profiles.size,
        percent: @percent,
        limit,
        paused: @paused,
      },
      matches,
      job => @job(job),
      (profile, edit tags) => { tags = @profiles[profile] },
    )

    wrong is none
  })
}

fn main() -> u8 {
  count = Env.args().first()?.to_int() else {
    Log.line("usage: odd_shapes COUNT")
    return 2
  }

  for seed in 0..count {
    if not try_shape(seed) {
      Log.line("seed {seed} has wrong matches")
      return 1
    }
  }

  0
}
