// The plain version, which compares every pair. It's written from the spec, and calls nothing of
// the package's. Also some inputs to try it on.

import random
import ./conditions { Conditions }
import ./matches { Match }
import ./threshold { Threshold }

pub fn plain_matches(
  jobs: [List<Int>],
  profiles: [List<Int>],
  numerator: Int,
  denominator: Int,
  own_thresholds: [Threshold?] = [],
) -> List<Match> {
  profile_sets = profiles.map(tags => Set.of(tags))
  var all = List<Match>()
  for job, tags in jobs {
    job_set = Set.of(tags)
    (part, whole) = if job < own_thresholds.size and own_thresholds[job] is some(own) {
      (own.numerator, own.denominator)
    } else {
      (numerator, denominator)
    }

    var found = List<Match>()
    for profile, profile_set in profile_sets {
      shared = u32(job_set.count(tag => profile_set.has(tag)))
      combined = u32(profile_set.size + job_set.count(tag => not profile_set.has(tag)))
      if combined > 0 and i128(shared) * whole >= i128(combined) * part {
        found.push(Match { job: u32(job), profile: u32(profile), shared, combined })
      }
    }

    // The sort is stable, so ties stay in order of profile.
    found.sort_with((a, b) => Int(a.shared) * b.combined > Int(b.shared) * a.combined)
    all.append(found)
  }

  all
}

pub fn suitable(
  all: [Match],
  profiles: [List<Int>],
  conditions: [Conditions<Int>],
  paused: Set<Int>,
) -> List<Match> {
  all.filter(found => {
    (asked, tags) = (conditions[found.job], profiles[found.profile])
    not paused.has(found.profile)
      and not asked.barred.has(found.profile)
      and not tags.any(tag => asked.unwanted.has(tag))
      and asked.needs.all(need => tags.any(tag => need.has(tag)))
  })
}

pub fn first_of_each_job(all: [Match], limit: Int) -> List<Match> {
  all.chunks_by(found => found.job).flat_map(matches => matches.first_items(limit).list())
}

// Returns sets that are each a few changes away from one of `bases`, so that many pairs are close
// to any threshold. Tags are below `tag_count`.
pub fn variations(
  edit rng: random.Rng,
  bases: [List<Int>],
  count: Int,
  tag_count: Int,
) -> List<List<Int>> {
  List.filled_by(count, _ => {
    base = bases[rng.below(bases.size)]
    change = rng.float() * rng.float()
    var tags = base.filter(_ => not rng.chance(change))
    for _ in base {
      if rng.chance(change) { tags.push(rng.below(tag_count)) }
    }

    tags
  })
}

// Returns jobs and profiles that resemble each other, with about `size` tags at most.
pub fn related_sets(
  seed: Int,
  count: Int,
  size: Int,
  tag_count: Int,
) -> (List<List<Int>>, List<List<Int>>) {
  var rng = random.new(seed)
  bases = List.filled_by(3, _ => List.filled_by(1 + rng.below(size), _ => rng.below(tag_count)))
  jobs = variations(edit rng, bases, count, tag_count)
  (jobs, variations(edit rng, bases, 3 * count, tag_count))
}

// Returns conditions for each job, of which any part may be left out. They name the tags of the
// sets, and now and then a tag or a number that nobody has.
pub fn some_conditions(
  edit rng: random.Rng,
  jobs: [List<Int>],
  profiles: [List<Int>],
) -> List<Conditions<Int>> {
  tags = (jobs + profiles).flatten() + [-1]
  jobs.map(_ => Conditions {
    needs: List.filled_by(rng.below(3), _ => some_of(edit rng, tags, 1 + rng.below(3))),
    unwanted: some_of(edit rng, tags, rng.below(2) * rng.below(3)),
    barred: List.filled_by(rng.below(2) * rng.below(profiles.size + 1), _ => {
      rng.below(profiles.size + 2) - 1
    }),
  })
}

fn some_of(edit rng: random.Rng, tags: [Int], count: Int) -> List<Int> {
  List.filled_by(count, _ => tags[rng.below(tags.size)])
}

// Returns a threshold for most jobs. The fractions are simple, so many pairs are exactly on one.
pub fn some_thresholds(edit rng: random.Rng, job_count: Int) -> List<Threshold?> {
  List<Threshold?>.filled_by(job_count, _ => {
    if rng.chance(0.3) { return none }
    whole = 1 + rng.below(12)
    Threshold(1 + rng.below(whole), whole)
  })
}

// Returns the profiles to pause, which may be anything from none of them to nearly all.
pub fn some_pauses(edit rng: random.Rng, profile_count: Int) -> Set<Int> {
  chance = [0.0, 0.3, 0.3, 0.9][rng.below(4)]
  Set.of(List.filled_by(profile_count, profile => profile).filter(_ => rng.chance(chance)))
}
