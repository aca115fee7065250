// Why runs keep each job's grades, through being hauled, grouped and written out.

part of findings

spec fn slice(grades: [Int], start: Int, count: u32) -> [Int] {
  if 0 <= start and start + count <= grades.size { grades[start..start + count] } else { [] }
}

spec fn of_job(runs: [LooseRun], job: u32) -> [LooseRun] { with_key(runs, job, run => run.job) }

spec fn LooseRun.grades(self, hauls: [Haul]) -> [Int] {
  haul = hauls.get(@haul()) else return []
  slice(haul.grades, @start(), @count)
}

spec fn grades_of(hauls: [Haul], runs: [LooseRun]) -> [Int] {
  runs.flat_map(run => run.grades(hauls))
}

internal spec fn hauled(hauls: [Haul], job: u32) -> [Int] { hauls.flat_map(haul => haul.of(job)) }

internal spec fn matches_of(job: u32, grades: [Int]) -> [Match] {
  grades.map(grade => Match { ..unpacked(grade), job })
}

spec fn is_run(grades: [Int], count: Int, limit: Int) -> Bool {
  0 < count <= limit and grades.size == count and is_rising(grades)
}

internal spec fn Haul.is_sound(self, limit: Int) -> Bool {
  opaque
  every run in @runs {
    is_run(slice(@grades, run.start, run.count), run.count, limit)
  }
}

proof fn same_pieces<T: Exact>(items: [T], f: fn(T) -> [Int], g: fn(T) -> [Int]) {
  require every item in items { f(item) == g(item) }

  claim items.flat_map(f) == items.flat_map(g)
}

proof fn adding_a_run(haul: Haul, earlier: Haul, job: u32, limit: Int) {
  spec added = haul.grades[earlier.grades.size..]

  require earlier.is_sound(limit), earlier.grades.is_prefix_of(haul.grades)
  require is_rising(added), added.size <= limit
  require if added.size == 0 {
    haul.runs == earlier.runs
  } else {
    haul.runs.last() is some(run)
      and haul.runs == earlier.runs + [run]
      and run.job == job
      and run.count == added.size
      and run.start == earlier.grades.size
  }

  claim haul.is_sound(limit)
  claim every other: u32 {
    haul.of(other) == earlier.of(other) + if other == job { added } else { [] }
  } by {
    same_pieces(
      with_key(earlier.runs, other, run => run.job),
      run => slice(earlier.grades, run.start, run.count),
      run => slice(haul.grades, run.start, run.count),
    )
  }
}

// The runs are those of a haul that has this number.
spec fn are_taken_from(runs: [LooseRun], haul: Haul, number: Int) -> Bool {
  opaque
  runs.size == haul.runs.size and every at, run in haul.runs {
    (runs[at].job, runs[at].count) == (run.job, run.count)
      and if 0 <= run.start < haul.grades.size {
        runs[at].haul() == number and runs[at].start() == run.start
      }
  }
}

proof fn moving_runs(moved: [LooseRun], runs: [Run], hauls: [Haul], grades: [Int], job: u32) {
  require moved.size == runs.size
  require every at, run in runs {
    moved[at].job == run.job and moved[at].grades(hauls) == slice(grades, run.start, run.count)
  }

  claim grades_of(hauls, of_job(moved, job))
    == with_key(runs, job, run => run.job).flat_map(run => slice(grades, run.start, run.count))
  decreases runs.size

  if runs.size > 0 {
    last = runs.size - 1
    moving_runs(moved[..last], runs[..last], hauls, grades, job)
  }
}

proof fn taking_runs(runs: [LooseRun], hauls: [Haul], number: Int, whole: Haul, limit: Int) {
  require 0 <= number < hauls.size, hauls[number].grades == whole.grades
  require whole.is_sound(limit), are_taken_from(runs, whole, number)

  claim every run in runs { is_run(run.grades(hauls), run.count, limit) }
  claim every job: u32 { grades_of(hauls, of_job(runs, job)) == whole.of(job) } by {
    moving_runs(runs, whole.runs, hauls, whole.grades, job)
  }
}

// The runs that were taken from the first `count` hauls lead to all the grades that those had.
proof fn taking_all_runs(
  lists: [List<LooseRun>],
  hauls: [Haul],
  wholes: [Haul],
  limit: Int,
  count: Int,
) {
  spec runs = flattened(lists[..count])

  require 0 <= count <= lists.size, lists.size == hauls.size, hauls.size == wholes.size
  require every at, whole in wholes {
    whole.is_sound(limit)
      and hauls[at].grades == whole.grades
      and are_taken_from(lists[at], whole, at)
  }

  claim every run in runs { is_run(run.grades(hauls), run.count, limit) }
  claim every job: u32 {
    grades_of(hauls, of_job(runs, job)) == hauled(wholes[..count], job)
  }

  decreases count

  if count > 0 {
    last = count - 1
    taking_all_runs(lists, hauls, wholes, limit, last)
    taking_runs(lists[last], hauls, last, wholes[last], limit)
  }
}

// Each cutoff is as it was, or else a grade that the job has, and has `limit` as good as.
internal spec fn have_lowered(hauls: [Haul], limit: Int, before: [Int], cutoffs: [Int]) -> Bool {
  before.size == cutoffs.size and every job: u32 {
    job >= cutoffs.size
      or cutoffs[job] == before[job]
      or is_enough(hauled(hauls, job), cutoffs[job], limit)
  }
}

spec fn is_enough(grades: [Int], cutoff: Int, limit: Int) -> Bool {
  grades.has(cutoff) and count_up_to(grades, cutoff) >= limit
}

proof fn a_full_run_is_enough(hauls: [Haul], limit: Int, at: Int, n: Int) {
  spec haul = hauls[at]
  spec run = haul.runs[n]

  require 0 <= at < hauls.size, haul.is_sound(limit), 0 <= n < haul.runs.size, run.count == limit

  claim haul.grades.get(run.start + run.count - 1) is some(last)
    and is_enough(hauled(hauls, run.job), last, limit)

  own = slice(haul.grades, run.start, run.count)
  prove haul.runs == haul.runs[..n] + [run] + haul.runs[n + 1..]
  prove count_up_to(own, own[run.count - 1]) == run.count
  prove is_enough(haul.of(run.job), own[run.count - 1], limit)
  prove identical(hauls, hauls[..at] + [haul] + hauls[at + 1..])
}

spec fn is_between_jobs(runs: [LooseRun], at: Int) -> Bool {
  at == 0 or at == runs.size or (0 < at < runs.size and runs[at - 1].job < runs[at].job)
}

spec fn ByJob.is_cut_between_jobs(self) -> Bool {
  @bounds.first() == 0
    and @bounds.last() == @runs.size
    and every bound in @bounds { is_between_jobs(@runs, bound) }
}

spec fn ByJob.can_write(self, runs: [LooseRun]) -> Bool {
  is_chain(runs, (a, b) => a.job <= b.job)
    and every run in runs { is_run(run.grades(@hauls), run.count, @limit) }
}

// The matches are the best of each job's runs, in order.
spec fn ByJob.has_written(self, matches: [Match], runs: [LooseRun]) -> Bool {
  opaque
  is_chain(matches, (a, b) => a.job <= b.job)
    and (every found in matches {
      any run in runs { run.job == found.job }
    })
    and every job: u32 {
      with_key(matches, job, found => found.job)
        == matches_of(job, best_of(grades_of(@hauls, of_job(runs, job)), @limit))
    }
}

proof fn writing_a_job(by_job: ByJob, runs: [LooseRun]) {
  spec matches = matches_of(runs[0].job, best_of(grades_of(by_job.hauls, runs), by_job.limit))

  require runs.size > 0, every run in runs { run.job == runs[0].job }

  claim by_job.has_written(matches, runs)
}

proof fn writing_more(by_job: ByJob, added: [Match], runs: [LooseRun], start: Int, end: Int) {
  require 0 <= start <= end <= runs.size,
    is_chain(runs, (a, b) => a.job <= b.job),
    is_between_jobs(runs, start)
  require by_job.has_written(added, runs[start..end])

  claim every matches: List<Match> {
    if by_job.has_written(matches, runs[..start]) {
      by_job.has_written(matches + added, runs[..end])
    }
  }
}

spec fn ByJob.can_thin(self, runs: [LooseRun]) -> Bool {
  @can_write(runs) and every job: u32 { is_distinct(grades_of(@hauls, of_job(runs, job))) }
}

// The hauls have the best of each job's runs.
spec fn ByJob.has_thinned(self, hauls: [Haul], runs: [LooseRun]) -> Bool {
  (every haul in hauls { haul.is_sound(@limit) }) and every job: u32 {
    hauled(hauls, job) == best_of(grades_of(@hauls, of_job(runs, job)), @limit)
  }
}

// A job's runs are all on one side of a cut that's between jobs.
proof fn cutting_between_jobs(runs: [LooseRun], start: Int, end: Int) {
  require is_chain(runs, (a, b) => a.job <= b.job), 0 <= start <= end <= runs.size
  require is_between_jobs(runs, start), is_between_jobs(runs, end)

  claim every job: u32 {
    (before, within) = (of_job(runs[..start], job), of_job(runs[start..end], job))
    of_job(runs[..end], job) == before + within
      and (within == [] or (before == [] and within == of_job(runs, job)))
  }
}

proof fn thinning_a_job(by_job: ByJob, runs: [LooseRun], start: Int, end: Int) {
  spec best = best_of(grades_of(by_job.hauls, runs[start..end]), by_job.limit)

  require by_job.can_thin(runs), 0 <= start < end <= runs.size
  require is_between_jobs(runs, start), is_between_jobs(runs, end)
  require every at in start..end { runs[at].job == runs[start].job }

  claim is_run(best, best.size, by_job.limit) and of_job(runs[..start], runs[start].job) == []
  claim every job: u32 {
    of_job(runs[..end], job)
      == if job == runs[start].job { runs[start..end] } else { of_job(runs[..start], job) }
  }

  cutting_between_jobs(runs, start, end)
  prove of_job(runs[start..end], runs[start].job) == runs[start..end]
  sorting_rises(grades_of(by_job.hauls, runs[start..end]))
}

proof fn thinning_parts(by_job: ByJob, hauls: [Haul], count: Int) {
  spec (runs, bounds) = (by_job.runs, by_job.bounds)

  require by_job.can_thin(runs), bounds.size == hauls.size + 1, 0 <= count <= hauls.size
  require by_job.is_cut_between_jobs()
  require every at, haul in hauls {
    bounds[at] <= bounds[at + 1]
      and if by_job.can_thin(runs[bounds[at]..bounds[at + 1]]) {
        by_job.has_thinned([haul], runs[bounds[at]..bounds[at + 1]])
      }
  }

  claim by_job.has_thinned(hauls[..count], runs[..bounds[count]])

  decreases count

  if count > 0 {
    (start, end) = (bounds[count - 1], bounds[count])
    thinning_parts(by_job, hauls, count - 1)
    cutting_between_jobs(runs, start, end)
    prove by_job.can_thin(runs[start..end])
    prove identical(hauls[..count], hauls[..count - 1] + [hauls[count - 1]])
  }
}
