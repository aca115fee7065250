// Draws sets, and compares what searches of them cost.

import io
import parallel
import random
import similar { Match }
import ../checks { Job, Question, summary, wrong_job }

// A set draws from `least` to `most` of a pool's tags, each picked evenly and separately.
pub data Pool { least: Int, most: Int, size: Int }

pub fn Pool.new(count: Int, size: Int) -> Pool { Pool { least: count, most: count, size } }

// The pools' tags are numbered from 0, one pool after another.
pub fn drawn_sets(seed: Int, count: Int, pools: [Pool]) -> List<List<Int>> {
  parallel.filled_by(count, number => {
    var rng = random.stream(seed, number), tags = List<Int>(), first = 0
    for pool in pools {
      for _ in 0..pool.least + rng.below(pool.most - pool.least + 1) {
        tags.push(first + rng.below(pool.size))
      }

      first += pool.size
    }

    tags
  })
}

// `work` is the processor time of all the threads, which a busy machine hardly changes.
pub data Trial { name: Text, matches: List<Match>, work: Duration }

pub fn Trial.new(name: Str, search: fn() -> List<Match>) -> Trial {
  (started, work_before) = (Clock.monotonic(), processor_time())
  matches = search()
  (time, work) = (Clock.monotonic() - started, processor_time() - work_before)
  Console.print("{name}: {time.ms()} ms, {work.ms()} ms of work, {summary(matches)}")
  Trial { name, matches, work }
}

// Linux counts it in hundredths of a second, for the program and for the kernel.
fn processor_time() -> Duration {
  fields = io.read("/proc/self/stat").utf8_lossy().words().map(word => word.to_int())
  [some(own), some(kernel)] = fields[13..15] else panic("Linux gives the times as numbers")
  Duration.from_ms(10 * (own + kernel))
}

// Prints each check that fails, and carries on.
pub data Verdict { has_failed: Bool = false }

pub fn Verdict.check(edit self, holds: Bool, what: Str) {
  if not holds { Console.print("FAILED: {what}") }
  @has_failed |= not holds
}

// This allows for noise, and for searches that are too quick to measure.
pub fn Verdict.check_work(edit self, trial: Trial, fair: Duration) {
  @check(trial.work <= fair * 3 + 300ms, "{trial.name} takes about {fair.ms()} ms of work")
}

// Compares some of the jobs with every profile.
pub fn Verdict.check_sample(
  edit self,
  trial: Trial,
  jobs: [List<Int>],
  profiles: [List<Int>],
  percent: Int,
  limit: Size?,
) {
  wrong = wrong_job(
    Question { jobs: jobs.size, profiles: profiles.size, percent, limit },
    trial.matches,
    job => Job { tags: jobs[job] },
    (profile, edit tags) => { tags = profiles[profile] },
  )

  @check(wrong is none, "{trial.name} gives what comparing with every profile does")
}
