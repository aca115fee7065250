// Times a marketplace's full run, from adding sets of skill names to having the matches. It asks
// once for all matches at 50%, and once for each job's best 10 at 30%. marketplace.stet says what
// the words `conditions` and `thresholds` add.
//
// It prints a digest of each answer. The times, and on Linux the memory, go to standard error.

import similar { Conditions, Index, Match, TagSets, Threshold }
import ./checks { Question, as_thresholds, summary, wrong_job }
import ./marketplace { Extra, Listings, Marketplace }
import ./memory { memory }
import ./skills { Side }

type Adding = one_by_one | all_at_once

fn Adding.collect(self, listings: [List<Text>]) -> TagSets<Text> {
  if self is :all_at_once { return TagSets<Text>.of(listings) }

  var sets = TagSets<Text>.new()
  for skills in listings { sets.add(skills) }
  sets
}

fn Adding.collect_jobs(
  self,
  listings: [List<Text>],
  take conditions: List<Conditions<Text>>,
  take thresholds: List<Threshold?>,
) -> TagSets<Text> {
  if conditions.is_empty() { return @collect(listings) }
  if self is :all_at_once {
    return TagSets<Text>.of_jobs(listings, conditions, thresholds)
  }

  var jobs = TagSets<Text>.new()
  for job, of_job in take conditions {
    jobs.add_job(listings[job], of_job, thresholds.get(job) else none)
  }

  jobs
}

fn read_options() -> (Adding, Marketplace)? {
  args = Env.args().map(arg => arg.utf8_lossy())
  [adding, jobs, profiles, ..] = args else return none
  var extras = List<Extra>()
  for word in args[3..] { extras.push(try Extra.from_name(word)) }

  market = Marketplace {
    job_count: try Size.of(try jobs.to_int()),
    profile_count: try Size.of(try profiles.to_int()),
    extras,
  }

  (try Adding.from_name(adding), market)
}

fn answer(jobs: TagSets<Text>, profiles: TagSets<Text>, question: Question) -> List<Match> {
  started = Clock.monotonic()
  var index = Index(profiles, Threshold.percent(question.percent))
  for profile in question.paused { index.pause(profile) }

  indexed = Clock.monotonic()
  matches = match question.limit {
    some(limit) => index.best_matches(jobs, limit)
    none => index.all_matches(jobs)
  }

  Log.line("index {(indexed - started).ms()} ms, match {(Clock.monotonic() - indexed).ms()} ms")
  matches
}

// Collects the sets and answers the questions, and logs what that takes.
fn timed_run(adding: Adding, take listings: Listings, questions: [Question]) -> List<List<Match>> {
  memory_before = memory("VmRSS:")
  started = Clock.monotonic()
  thresholds = as_thresholds(listings.own_percents)
  jobs = adding.collect_jobs(listings.jobs, take listings.conditions, thresholds)
  profiles = adding.collect(listings.profiles)
  Log.line("add {(Clock.monotonic() - started).ms()} ms")
  answers = questions.map(question => answer(jobs, profiles, question))
  Log.line("total {(Clock.monotonic() - started).ms()} ms")
  if memory_before is some(before) and memory("VmHWM:") is some(peak) {
    // Using the listings here keeps their memory from being freed for the package to reuse.
    count = listings.jobs.size + listings.profiles.size
    Log.line("peak {peak - before} MB, beyond the {before} MB of the caller's {count} listings")
  }

  answers
}

fn main() -> u8 {
  (adding, market) = read_options() else {
    Log.line("usage: full_run one_by_one|all_at_once JOBS PROFILES [conditions] [thresholds]")
    return 2
  }

  listings = market.listings()
  paused = market.booked_profiles()
  (jobs, profiles) = (market.job_count, market.profile_count)
  questions = [
    Question { jobs, profiles, percent: 50, limit: none, paused },
    Question { jobs, profiles, percent: 30, limit: 10, paused },
  ]

  answers = timed_run(adding, listings, questions)
  for n, question in questions {
    wrong = wrong_job(
      question,
      answers[n],
      job => market.job(job),
      (profile, edit skills) => Side.profile.draw(profile, edit skills),
    )

    if wrong is some(job) {
      Log.line("job {job} has the wrong matches")
      return 1
    }

    Console.print(summary(answers[n]))
  }

  0
}
