// Why runs keep each job's grades, through being hauled, grouped and written out.

part of findings

spec fn slice(grades: [Int], start: Int, count: u32) -> [Int] {
  if 0 <= start and start + count <= grades.size { grades[start..start + count] } else { [] }
}

spec fn of_job(runs: [Run], job: u32) -> [Run] { with_key(runs, job, run => run.job) }

spec fn Run.grades(self, blocks: [List<Int>]) -> [Int] {
  slice(blocks.get(@block()) else [], @start(), @count)
}

spec fn grades_of(blocks: [List<Int>], runs: [Run]) -> [Int] {
  runs.flat_map(run => run.grades(blocks))
}

internal spec fn hauled(hauls: [Haul], job: u32) -> [Int] { hauls.flat_map(haul => haul.of(job)) }

internal spec fn matches_of(job: u32, grades: [Int]) -> [Match] {
  grades.map(grade => Match { ..unpacked(grade), job })
}

spec fn is_run(grades: [Int], count: Int, limit: Int) -> Bool {
  0 < count <= limit and grades.size == count and is_rising(grades)
}

internal spec fn Haul.is_sound(self, limit: Int) -> Bool {
  opaque
  every run in @runs {
    is_run(slice(@grades, run.position, run.count), run.count, limit)
  }
}

internal spec fn Findings.is_sound(self) -> Bool {
  opaque
  @runs.size == @grades.size and every block, runs in @runs {
    every run in runs {
      run.block() == block and is_run(run.grades(@grades), run.count, @limit)
    }
  }
}

proof fn same_pieces<T: Exact>(items: [T], f: fn(T) -> [Int], g: fn(T) -> [Int]) {
  require every item in items { f(item) == g(item) }

  claim items.flat_map(f) == items.flat_map(g)
}

proof fn adding_a_run(haul: Haul, earlier: Haul, job: u32, limit: Int) {
  spec added = haul.grades[earlier.grades.size..]

  require earlier.is_sound(limit), earlier.grades.is_prefix_of(haul.grades)
  require is_rising(added), added.size <= limit
  require if added.size == 0 {
    haul.runs == earlier.runs
  } else {
    haul.runs.last() is some(run)
      and haul.runs == earlier.runs + [run]
      and run.job == job
      and run.count == added.size
      and run.position == earlier.grades.size
  }

  claim haul.is_sound(limit)
  claim every other: u32 {
    haul.of(other) == earlier.of(other) + if other == job { added } else { [] }
  } by {
    same_pieces(
      of_job(earlier.runs, other),
      run => slice(earlier.grades, run.position, run.count),
      run => slice(haul.grades, run.position, run.count),
    )
  }
}

proof fn moving_runs(moved: [Run], runs: [Run], blocks: [List<Int>], grades: [Int], job: u32) {
  require moved.size == runs.size
  require every at, run in runs {
    moved[at].job == run.job and moved[at].grades(blocks) == slice(grades, run.position, run.count)
  }

  claim grades_of(blocks, of_job(moved, job))
    == of_job(runs, job).flat_map(run => slice(grades, run.position, run.count))
  decreases runs.size

  if runs.size > 0 {
    last = runs.size - 1
    moving_runs(moved[..last], runs[..last], blocks, grades, job)
  }
}

proof fn adding_a_haul(findings: Findings, earlier: Findings, haul: Haul) {
  spec block = earlier.grades.size

  require earlier.is_sound(), haul.is_sound(earlier.limit), haul.grades.size < 1 << start_bits
  require findings.limit == earlier.limit, findings.grades == earlier.grades + [haul.grades]
  require findings.runs.last() is some(moved)
    and findings.runs == earlier.runs + [moved]
    and moved.size == haul.runs.size
    and every at, run in haul.runs {
      moved[at].job == run.job
        and moved[at].count == run.count
        and moved[at].position == run.position + (block << start_bits)
    }

  claim findings.is_sound()
  claim every job: u32 { findings.of(job) == earlier.of(job) + haul.of(job) } by {
    moved = findings.runs[block]
    moving_runs(moved, haul.runs, findings.grades, haul.grades, job)
    same_pieces(
      of_job(flattened(earlier.runs), job),
      run => run.grades(earlier.grades),
      run => run.grades(findings.grades),
    )
  }

  prove every run in flattened(earlier.runs) {
    run.grades(findings.grades) == run.grades(earlier.grades)
  }
}

// Each cutoff is as it was, or else a grade that the job has, and has `limit` as good as.
internal spec fn Findings.has_lowered(self, before: [Grade], cutoffs: [Grade]) -> Bool {
  before.size == cutoffs.size and every job: u32 {
    job >= cutoffs.size or cutoffs[job] == before[job] or is_enough(@of(job), cutoffs[job], @limit)
  }
}

// The same, for some hauls.
internal spec fn have_lowered(hauls: [Haul], limit: Int, before: [Int], cutoffs: [Int]) -> Bool {
  before.size == cutoffs.size and every job: u32 {
    job >= cutoffs.size
      or cutoffs[job] == before[job]
      or is_enough(hauled(hauls, job), cutoffs[job], limit)
  }
}

spec fn is_enough(grades: [Int], cutoff: Int, limit: Int) -> Bool {
  grades.has(cutoff) and count_up_to(grades, cutoff) >= limit
}

proof fn a_full_run_is_enough(hauls: [Haul], limit: Int, at: Int, n: Int) {
  spec haul = hauls[at]
  spec run = haul.runs[n]

  require 0 <= at < hauls.size, haul.is_sound(limit), 0 <= n < haul.runs.size, run.count == limit

  claim haul.grades.get(run.position + run.count - 1) is some(last)
    and is_enough(hauled(hauls, run.job), last, limit)

  own = slice(haul.grades, run.position, run.count)
  prove haul.runs == haul.runs[..n] + [run] + haul.runs[n + 1..]
  prove count_up_to(own, own[run.count - 1]) == run.count
  prove is_enough(haul.of(run.job), own[run.count - 1], limit)
  prove identical(hauls, hauls[..at] + [haul] + hauls[at + 1..])
}

proof fn a_full_run_sets_a_cutoff(findings: Findings, block: Int, n: Int) {
  spec run = findings.runs[block][n]

  require findings.is_sound(), 0 <= block < findings.runs.size, 0 <= n < findings.runs[block].size
  require run.count == findings.limit

  claim findings.grades.get(block) is some(grades)
    and grades.get(run.start() + run.count - 1) is some(last)
    and is_enough(findings.of(run.job), last, findings.limit)

  unfold findings.is_sound()
  (runs, own) = (findings.runs[block], run.grades(findings.grades))
  before = flattened(findings.runs[..block]) + runs[..n]
  after = runs[n + 1..] + flattened(findings.runs[block + 1..])
  prove flattened(findings.runs) == before + [run] + after
  prove count_up_to(own, own[run.count - 1]) == run.count
}

spec fn is_between_jobs(runs: [Run], at: Int) -> Bool {
  at == 0 or at == runs.size or (0 < at < runs.size and runs[at - 1].job < runs[at].job)
}

spec fn Findings.can_write(self, runs: [Run]) -> Bool {
  is_chain(runs, (a, b) => a.job <= b.job)
    and every run in runs { is_run(run.grades(@grades), run.count, @limit) }
}

// The matches are the best of each job's runs, in order.
spec fn Findings.has_written(self, matches: [Match], runs: [Run]) -> Bool {
  opaque
  is_chain(matches, (a, b) => a.job <= b.job)
    and (every found in matches {
      any run in runs { run.job == found.job }
    })
    and every job: u32 {
      with_key(matches, job, found => found.job)
        == matches_of(job, best_of(grades_of(@grades, of_job(runs, job)), @limit))
    }
}

proof fn grouping_the_runs(findings: Findings, runs: [Run]) {
  require findings.is_sound(), is_grouping_of(runs, flattened(findings.runs), run => run.job)

  claim findings.can_write(runs)
  claim every job: u32 {
    grades_of(findings.grades, of_job(runs, job)) == findings.of(job)
  }

  grouping_keeps(runs, flattened(findings.runs), run => run.job, (_, _) => true)
}

proof fn writing_a_job(findings: Findings, runs: [Run]) {
  spec matches = matches_of(runs[0].job, best_of(grades_of(findings.grades, runs), findings.limit))

  require runs.size > 0, every run in runs { run.job == runs[0].job }

  claim findings.has_written(matches, runs)
}

proof fn writing_more(findings: Findings, added: [Match], runs: [Run], start: Int, end: Int) {
  require 0 <= start <= end <= runs.size,
    is_chain(runs, (a, b) => a.job <= b.job),
    is_between_jobs(runs, start)
  require findings.has_written(added, runs[start..end])

  claim every matches: List<Match> {
    if findings.has_written(matches, runs[..start]) {
      findings.has_written(matches + added, runs[..end])
    }
  }
}

spec fn Findings.can_thin(self, runs: [Run]) -> Bool {
  @can_write(runs) and every job: u32 { is_distinct(grades_of(@grades, of_job(runs, job))) }
}

// The hauls have the best of each job's runs.
spec fn Findings.has_thinned(self, hauls: [Haul], runs: [Run]) -> Bool {
  (every haul in hauls { haul.is_sound(@limit) }) and every job: u32 {
    hauled(hauls, job) == best_of(grades_of(@grades, of_job(runs, job)), @limit)
  }
}

// A job's runs are all on one side of a cut that's between jobs.
proof fn cutting_between_jobs(runs: [Run], start: Int, end: Int) {
  require is_chain(runs, (a, b) => a.job <= b.job), 0 <= start <= end <= runs.size
  require is_between_jobs(runs, start), is_between_jobs(runs, end)

  claim every job: u32 {
    (before, within) = (of_job(runs[..start], job), of_job(runs[start..end], job))
    of_job(runs[..end], job) == before + within
      and (within == [] or (before == [] and within == of_job(runs, job)))
  } by {
    if of_job(runs[start..end], job).first() is some(first) {
      prove of_job(runs[..start], job) == [] and of_job(runs[end..], job) == []
    }
  }
}

proof fn thinning_a_job(findings: Findings, runs: [Run], start: Int, end: Int) {
  spec best = best_of(grades_of(findings.grades, runs[start..end]), findings.limit)

  require findings.can_thin(runs), 0 <= start < end <= runs.size
  require is_between_jobs(runs, start), is_between_jobs(runs, end)
  require every at in start..end { runs[at].job == runs[start].job }

  claim is_run(best, best.size, findings.limit) and of_job(runs[..start], runs[start].job) == []
  claim every job: u32 {
    of_job(runs[..end], job)
      == if job == runs[start].job { runs[start..end] } else { of_job(runs[..start], job) }
  }

  cutting_between_jobs(runs, start, end)
  prove of_job(runs[start..end], runs[start].job) == runs[start..end]
  sorting_rises(grades_of(findings.grades, runs[start..end]))
}

proof fn thinning_parts(findings: Findings, hauls: [Haul], runs: [Run], bounds: [Int], count: Int) {
  require findings.can_thin(runs), bounds.size == hauls.size + 1, 0 <= count <= hauls.size
  require bounds[0] == 0, every bound in bounds { is_between_jobs(runs, bound) }
  require every at, haul in hauls {
    bounds[at] <= bounds[at + 1]
      and if findings.can_thin(runs[bounds[at]..bounds[at + 1]]) {
        findings.has_thinned([haul], runs[bounds[at]..bounds[at + 1]])
      }
  }

  claim findings.has_thinned(hauls[..count], runs[..bounds[count]])
  decreases count

  if count > 0 {
    (start, end) = (bounds[count - 1], bounds[count])
    thinning_parts(findings, hauls, runs, bounds, count - 1)
    cutting_between_jobs(runs, start, end)
    prove findings.can_thin(runs[start..end])
    prove identical(hauls[..count], hauls[..count - 1] + [hauls[count - 1]])
  }
}
