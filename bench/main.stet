// Times the package on made-up sets, and checks some of the jobs against every profile.
//
// It prints the number of matches and a digest of them in order. The times go to standard error.

import similar { Index, TagSets, Threshold }
import ./checks { Job, Question, summary, wrong_job }
import ./shapes { Shape }

const job_seed = 1
const profile_seed = 2

fn read_options() -> (Shape, Question)? {
  args = Env.args()
  [shape, jobs, profiles, percent, limit] = args else return none
  question = Question {
    jobs: try Size.of(try jobs.to_int()),
    profiles: try Size.of(try profiles.to_int()),
    percent: try percent.to_int(),
    limit: if limit == "all" { none } else { try Size.of(try limit.to_int()) },
  }

  (try Shape.from_name(try shape.utf8()), question)
}

fn collection(shape: Shape, seed: Int, count: Int) -> TagSets<Int> {
  var sets = TagSets<Int>.new(), tags = List<Int>()
  for number in 0..count {
    shape.draw(seed, number, edit tags)
    sets.add(tags)
  }

  sets
}

fn draw_job(shape: Shape, number: Int) -> Job {
  var tags = List<Int>()
  shape.draw(job_seed, number, edit tags)
  Job { tags }
}

fn main() -> u8 {
  (shape, question) = read_options() else {
    Log.line("usage: bench market|crowded|long|scattered|documents JOBS PROFILES PERCENT all|LIMIT")
    return 2
  }

  threshold = Threshold.percent(question.percent)
  started = Clock.monotonic()
  jobs = collection(shape, job_seed, question.jobs)
  profiles = collection(shape, profile_seed, question.profiles)
  made = Clock.monotonic()
  index = Index(profiles, threshold)
  indexed = Clock.monotonic()
  matches = match question.limit {
    some(limit) => index.best_matches(jobs, limit)
    none => index.all_matches(jobs)
  }

  matched = Clock.monotonic()
  Log.line(
    "make {(made - started).ms()} ms, index {(indexed - made).ms()} ms, match {(matched - indexed).ms()} ms"
  )

  wrong = wrong_job(
    question,
    matches,
    job => draw_job(shape, job),
    (profile, edit tags) => shape.draw(profile_seed, profile, edit tags),
  )

  if wrong is some(job) {
    Log.line("job {job} has the wrong matches")
    return 1
  }

  Console.print(summary(matches))
  0
}
