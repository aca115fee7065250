// Times a marketplace's full run, from adding sets of skill names to having the matches. It asks
// once for all matches at 50%, and once for each job's best 10 at 30%. With `conditions`, each
// job needs one of its own skills and bars five profiles, and a third of the profiles are paused.
// With `thresholds`, two jobs in three have their own, from 40% to 100%.
//
// It prints a digest of each answer. The times, and on Linux the memory, go to standard error.

import parallel
import random
import similar { Conditions, Index, Match, TagSets, Threshold }
import ./checks { Question, as_thresholds, summary, wrong_job }
import ./memory { memory }
import ./skills { Side, skill_count }

const barred_per_job = 5

// Returns a different name for each skill, of 4 to 20 letters and digits.
fn skill_names() -> List<Text> {
  var rng = random.new(3)
  List.filled_by(skill_count, skill => {
    letters = List.filled_by(3 + rng.below(13), _ => Char(u8(97 + rng.below(26))))
    "{Text.from_chars(letters)}{skill}"
  })
}

// Each set has its own copies of its names, as it would if it came from a file or a database.
fn listings_of(side: Side, count: Size, names: [Text]) -> List<List<Text>> {
  parallel.filled_by(count, number => {
    var skills = List<Int>()
    side.draw(number, edit skills)
    skills.map(skill => copy names[skill])
  })
}

fn draw_conditions(job: Int, profile_count: Int) -> Conditions<Int> {
  var rng = random.stream(4, job), skills = List<Int>()
  Side.job.draw(job, edit skills)
  Conditions {
    needs: [[skills[rng.below(skills.size)]]],
    barred: List.filled_by(barred_per_job, _ => rng.below(max(1, profile_count))),
  }
}

fn named(conditions: Conditions<Int>, names: [Text]) -> Conditions<Text> {
  needs = conditions.needs.map(need => need.map(skill => copy names[skill]))
  Conditions { needs, barred: conditions.barred }
}

fn is_booked(profile: Int) -> Bool {
  var rng = random.stream(5, profile)
  rng.below(3) == 0
}

fn draw_percent(job: Int) -> Int? {
  var rng = random.stream(6, job)
  if rng.below(3) == 0 { none } else { 40 + rng.below(61) }
}

type Adding = one_by_one | all_at_once

fn Adding.collect(self, listings: [List<Text>]) -> TagSets<Text> {
  if self is :all_at_once { return TagSets<Text>.of(listings) }

  var sets = TagSets<Text>.new()
  for skills in listings { sets.add(skills) }
  sets
}

fn Adding.collect_jobs(
  self,
  listings: [List<Text>],
  take conditions: List<Conditions<Text>>,
  take thresholds: List<Threshold?>,
) -> TagSets<Text> {
  if self is :all_at_once {
    return TagSets<Text>.of_jobs(listings, conditions, thresholds)
  }

  var jobs = TagSets<Text>.new()
  for job, of_job in take conditions {
    jobs.add_job(listings[job], of_job, thresholds.get(job) else none)
  }

  jobs
}

fn read_options() -> (Adding, Size, Size, Bool, Bool)? {
  args = Env.args()
  has_conditions = args.size > 3 and args[3] == "conditions"
  has_thresholds = args.size > 3 and args[args.size - 1] == "thresholds"
  [adding, jobs, profiles] =
    args[..args.size - Int(has_conditions) - Int(has_thresholds)] else return none
  (
    try Adding.from_name(try adding.utf8()),
    try Size.of(try jobs.to_int()),
    try Size.of(try profiles.to_int()),
    has_conditions,
    has_thresholds,
  )
}

fn answer(
  jobs: TagSets<Text>,
  profiles: TagSets<Text>,
  question: Question,
  booked: [Int],
) -> List<Match> {
  started = Clock.monotonic()
  var index = Index(profiles, Threshold.percent(question.percent))
  for profile in booked { index.pause(profile) }

  indexed = Clock.monotonic()
  matches = match question.limit {
    some(limit) => index.best_matches(jobs, limit)
    none => index.all_matches(jobs)
  }

  Log.line("index {(indexed - started).ms()} ms, match {(Clock.monotonic() - indexed).ms()} ms")
  matches
}

fn main() -> u8 {
  (adding, job_count, profile_count, has_conditions, has_thresholds) = read_options() else {
    Log.line("usage: full_run one_by_one|all_at_once JOBS PROFILES [conditions] [thresholds]")
    return 2
  }

  names = skill_names()
  job_listings = listings_of(:job, job_count, names)
  profile_listings = listings_of(:profile, profile_count, names)
  has_only_tags = not has_conditions and not has_thresholds
  conditions = parallel.filled_by(if has_only_tags { 0 } else { job_count }, job => {
    if has_conditions { named(draw_conditions(job, profile_count), names) } else { Conditions {} }
  })

  own_percents = List.filled_by(if has_thresholds { job_count } else { 0 }, draw_percent)
  booked = List.filled_by(if has_conditions { profile_count } else { 0 }, n => n).filter(is_booked)
  questions = [
    Question { jobs: job_count, profiles: profile_count, percent: 50, limit: none },
    Question { jobs: job_count, profiles: profile_count, percent: 30, limit: 10 },
  ]

  memory_before = memory("VmRSS:")
  started = Clock.monotonic()
  jobs = if has_only_tags {
    adding.collect(job_listings)
  } else {
    adding.collect_jobs(job_listings, conditions, as_thresholds(own_percents))
  }

  profiles = adding.collect(profile_listings)
  Log.line("add {(Clock.monotonic() - started).ms()} ms")
  answers = questions.map(question => answer(jobs, profiles, question, booked))
  Log.line("total {(Clock.monotonic() - started).ms()} ms")
  if memory_before is some(before) and memory("VmHWM:") is some(peak) {
    // Using the listings here keeps their memory from being freed for the package to reuse.
    count = job_listings.size + profile_listings.size
    Log.line("peak {peak - before} MB, beyond the {before} MB of the caller's {count} listings")
  }

  for n, question in questions {
    wrong = wrong_job(
      question,
      answers[n],
      (job, edit skills) => Side.job.draw(job, edit skills),
      (profile, edit skills) => Side.profile.draw(profile, edit skills),
      job => if has_conditions { draw_conditions(job, profile_count) } else { Conditions {} },
      profile => has_conditions and is_booked(profile),
      own_percents,
    )

    if wrong is some(job) {
      Log.line("job {job} has the wrong matches")
      return 1
    }

    Console.print(summary(answers[n]))
  }

  0
}
