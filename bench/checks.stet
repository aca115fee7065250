// Checks on a benchmark's matches.

import bitset { BitSet }
import similar { Conditions, Match, Threshold }

const checked_jobs = 16

// Returns the number of matches, and a digest of them in order.
pub fn summary(matches: [Match]) -> Text {
  var hash: u64 = 0
  for found in matches {
    for part in [found.job, found.profile, found.shared, found.combined] {
      hash = (hash.rotate_left(5) ^ u64(part)) *% 0x517c_c1b7_2722_0a95
    }
  }

  "{matches.size} matches, digest {hash.hex(16)}"
}

// One call to an index. `percent` is the index's threshold.
pub data Question { jobs: Size, profiles: Size, percent: Int, limit: Size?, paused: [Int] = [] }

pub data Job {
  tags: List<Int>,
  conditions: Conditions<Int> = Conditions {},
  own_percent: Int? = none,
}

pub fn as_thresholds(own_percents: [Int?]) -> List<Threshold?> {
  own_percents.map(own => own.map(percent => Threshold.percent(percent)))
}

// Returns a job whose matches aren't those that comparing it with every profile gives. There are
// millions of profiles, so `draw_profile` replaces a list with one's tags, and doesn't make its
// own.
pub fn wrong_job(
  question: Question,
  matches: [Match],
  draw_job: fn(Int) -> Job,
  draw_profile: fn(Int, edit List<Int>),
) -> Int? {
  count = min(checked_jobs, question.jobs)
  numbers = List.filled_by(count, n => n * question.jobs / count)
  jobs = numbers.map(draw_job)
  tag_sets = jobs.map(job => Set.of(job.tags))
  percents = jobs.map(job => job.own_percent else question.percent)
  var paused = BitSet()
  for profile in question.paused { paused.add(profile) }

  var tags = List<Int>(), expected = List.filled(count, List<Match>())
  for profile in 0..question.profiles {
    if paused.has(profile) { continue }

    draw_profile(profile, edit tags)
    tags.sort()
    tags.dedup()
    for n, job in tag_sets {
      shared = u32(tags.count(tag => job.has(tag)))
      combined = u32(job.size + tags.size - shared)
      if combined > 0
          and 100 * Int(shared) >= percents[n] * combined
          and allow(jobs[n].conditions, profile, tags) {
        expected[n].push(Match { job: u32(numbers[n]), profile: u32(profile), shared, combined })
      }
    }
  }

  for n, number in numbers {
    expected[n].sort_with((a, b) => a.shared * b.combined > b.shared * a.combined)
    if question.limit is some(limit) { expected[n].truncate(limit) }
    start = matches.partition_point(found => found.job < number)
    end = matches.partition_point(found => found.job <= number)
    if matches[start..end] != expected[n] { return number }
  }

  none
}

fn allow(conditions: Conditions<Int>, profile: Int, tags: [Int]) -> Bool {
  conditions.needs.all(need => need.any(tag => tags.has(tag)))
    and not conditions.unwanted.any(tag => tags.has(tag))
    and not conditions.barred.has(profile)
}
