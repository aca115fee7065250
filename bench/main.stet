// Times the package on made-up sets, and checks some of the jobs against every profile.
//
// It prints the number of matches and a digest of them in order. The times go to standard error.

import similar { Index, Match, TagSets, Threshold }
import ./shapes { Shape }

const job_seed = 1
const profile_seed = 2
const checked_jobs = 16

data Options { shape: Shape, jobs: Size, profiles: Size, percent: Int, limit: Size? }

fn read_options() -> Options? {
  args = Env.args()
  [shape, jobs, profiles, percent, limit] = args else return none
  Options {
    shape: try Shape.from_name(try shape.utf8()),
    jobs: try Size.of(try jobs.to_int()),
    profiles: try Size.of(try profiles.to_int()),
    percent: try percent.to_int(),
    limit: if limit == "all" { none } else { try Size.of(try limit.to_int()) },
  }
}

fn collection(shape: Shape, seed: Int, count: Int) -> TagSets<Int> {
  var sets = TagSets<Int>.new(), tags = List<Int>()
  for number in 0..count {
    shape.draw(seed, number, edit tags)
    sets.add(tags)
  }

  sets
}

fn digest(matches: [Match]) -> u64 {
  var hash: u64 = 0
  for found in matches {
    for part in [found.job, found.profile, found.shared, found.combined] {
      hash = (hash.rotate_left(5) ^ u64(part)) *% 0x517c_c1b7_2722_0a95
    }
  }

  hash
}

// Returns a job whose matches aren't those that comparing it with every profile gives.
fn wrong_job(options: Options, matches: [Match]) -> Int? {
  count = min(checked_jobs, options.jobs)
  numbers = List.filled_by(count, n => n * options.jobs / count)
  var tags = List<Int>(), jobs = List<Set<Int>>()
  for number in numbers {
    options.shape.draw(job_seed, number, edit tags)
    jobs.push(Set.of(tags))
  }

  var expected = List.filled(count, List<Match>())
  for profile in 0..options.profiles {
    options.shape.draw(profile_seed, profile, edit tags)
    tags.sort()
    tags.dedup()
    for n, job in jobs {
      shared = u32(tags.count(tag => job.has(tag)))
      combined = u32(job.size + tags.size - shared)
      if 100 * Int(shared) >= options.percent * combined {
        expected[n].push(Match { job: u32(numbers[n]), profile: u32(profile), shared, combined })
      }
    }
  }

  for n, number in numbers {
    expected[n].sort_with((a, b) => a.shared * b.combined > b.shared * a.combined)
    if options.limit is some(limit) { expected[n].truncate(limit) }
    start = matches.partition_point(found => found.job < number)
    end = matches.partition_point(found => found.job <= number)
    if matches[start..end] != expected[n] { return number }
  }

  none
}

fn main() -> u8 {
  options = read_options() else {
    Log.line("usage: bench market|crowded|long JOBS PROFILES PERCENT all|LIMIT")
    return 2
  }

  threshold = Threshold.percent(options.percent)
  started = Clock.monotonic()
  jobs = collection(options.shape, job_seed, options.jobs)
  profiles = collection(options.shape, profile_seed, options.profiles)
  made = Clock.monotonic()
  index = Index(profiles, threshold)
  indexed = Clock.monotonic()
  matches = match options.limit {
    some(limit) => index.best_matches(jobs, limit)
    none => index.all_matches(jobs)
  }

  matched = Clock.monotonic()
  Log.line(
    "make {(made - started).ms()} ms, index {(indexed - made).ms()} ms, match {(matched - indexed).ms()} ms"
  )

  if wrong_job(options, matches) is some(job) {
    Log.line("job {job} has the wrong matches")
    return 1
  }

  Console.print("{matches.size} matches, digest {digest(matches).hex(16)}")
  0
}
