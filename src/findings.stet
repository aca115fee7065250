// Collects the grades of each job's best matches, from blocks of work that run in any order.

part proofs/findings

import parallel
import ./counting { flattened, is_chain, is_distinct }
import ./grade { Grade, match_of, unpacked }
import ./grouping { end_of_group, grouped, grouping_keeps, is_grouping_of, with_key }
import ./matches { Match }
import ./picks {
  Picks, best_of, count_up_to, is_rising, keep_best, rising_is_in_order, sorting_rises,
}

// The matches are written out in up to this many parts, if each has enough runs for a thread.
const most_parts = 64
const least_part_size = 1000

// How many runs ahead to load.
const lookahead = 8

// Some of a job's grades, best first. There's a run or more for most jobs, so `position` packs the
// number of their block and their start in its list.
type Run { job: u32, count: u32, position: Int }

const start_bits = 40

fn Run.block(self) -> Int { @position >> start_bits }
fn Run.start(self) -> Int { @position & ((1 << start_bits) - 1) }

// What one block of work has found.
internal type Haul { grades: List<Grade> = [], runs: List<Run> = [] }

// All the grades that it has for a job.
internal spec fn Haul.of(self, job: u32) -> [Int] {
  opaque
  of_job(@runs, job).flat_map(run => slice(@grades, run.position, run.count))
}

internal fn Haul.new() -> Haul {
  claim every job: u32 { result.of(job) == [] }
  claim every limit: Int { result.is_sound(limit) }

  Haul {}
}

internal fn Haul.add(edit self, job: u32, picks: Picks, limit: Int) {
  spec earlier = (old self).of(job)

  claim if (old self).is_sound(limit) and picks.is_sound(limit) {
    @is_sound(limit)
      and earlier.is_prefix_of(@of(job))
      and picks.is_written(@of(job)[earlier.size..], limit)
      and every other: u32 { other == job or @of(other) == (old self).of(other) }
  }

  position = @grades.size
  picks.write(edit @grades, limit)
  if @grades.size > position {
    @runs.push(Run { job, count: u32(@grades.size - position), position })
  }

  proof if (old self).is_sound(limit) and picks.is_sound(limit) {
    adding_a_run(self, old self, job, limit)
  }
}

fn Haul.add_best(edit self, job: u32, grades: [Grade], limit: ProofOnly<Int>) {
  spec is_ready = (old self).is_sound(limit) and is_run(grades, grades.size, limit)

  claim if is_ready {
    @is_sound(limit) and every other: u32 {
      @of(other) == (old self).of(other) + if other == job { grades } else { [] }
    }
  }

  @runs.push(Run { job, count: u32(grades.size), position: @grades.size })
  @grades.extend(grades)
  proof if is_ready { adding_a_run(self, old self, job, limit) }
}

internal fn Haul.size(self) -> Int { @grades.size }

// Returns hauls that have one run for each job, with its best `limit` grades.
internal fn thinned(take hauls: List<Haul>, job_count: Size, limit: Int) -> List<Haul> {
  proved require every haul in hauls { haul.is_sound(limit) }
  proved require every job: u32 { is_distinct(hauled(hauls, job)) }

  claim every haul in result { haul.is_sound(limit) }
  claim every job: u32 {
    hauled(result, job) == best_of(hauled(old hauls, job), limit)
  }

  var findings = Findings(limit)
  findings.add(hauls)
  spec all = findings
  runs = grouped(findings.runs.take(), job_count, run => run.job)
  proof grouping_the_runs(all, runs)
  bounds = cut_between_jobs(runs, (runs.size / least_part_size).clamp(1, most_parts))
  best = parallel.filled_by(
    bounds.size - 1,
    part => findings.best_of_each(runs[bounds[part]..bounds[part + 1]]),
  )
  proof thinning_parts(findings, best, runs, bounds, best.size)
  best
}

// Lowers the cutoff of each job that has enough matches in one run.
internal fn lower_cutoffs_by(hauls: [Haul], limit: Int, edit cutoffs: [Grade]) {
  proved require every haul in hauls { haul.is_sound(limit) }
  claim have_lowered(hauls, limit, old cutoffs, cutoffs)

  for at, haul in hauls {
    for n, run in haul.runs {
      if run.count == limit {
        last = haul.grades[run.position + run.count - 1]
        proof a_full_run_is_enough(hauls, limit, at, n)
        cutoffs[run.job] = min(cutoffs[run.job], last)
      }
    }
  }
}

// `grades` and `runs` each have a list for every block.
internal type Findings {
  internal readonly limit: Int,
  grades: List<List<Grade>> = [],
  runs: List<List<Run>> = [],
}

// All the grades that have been found for a job.
internal spec fn Findings.of(self, job: u32) -> [Int] {
  opaque
  grades_of(@grades, of_job(flattened(@runs), job))
}

internal fn Findings.new(limit: Int) -> Findings {
  claim result.limit == limit and result.is_sound() and every job: u32 { result.of(job) == [] }

  Findings { limit }
}

internal fn Findings.add(edit self, take hauls: List<Haul>) {
  spec are_sound = (old self).is_sound() and every haul in old hauls { haul.is_sound(old @limit) }

  claim @limit == old @limit
  claim if are_sound {
    @is_sound() and every job: u32 { @of(job) == (old self).of(job) + hauled(old hauls, job) }
  }

  for haul in take hauls { @add_haul(haul) }
}

fn Findings.add_haul(edit self, take haul: Haul) {
  require haul.grades.size < 1 << start_bits

  spec are_sound = (old self).is_sound() and (old haul).is_sound(old @limit)

  claim @limit == old @limit
  claim if are_sound {
    @is_sound() and every job: u32 { @of(job) == (old self).of(job) + (old haul).of(job) }
  }

  Haul { grades, runs: in_haul } = take haul
  var runs = in_haul
  for edit run in runs { run.position += @grades.size << start_bits }
  @grades.push(grades)
  @runs.push(runs)
  proof if are_sound { adding_a_haul(self, old self, old haul) }
}

// Lowers the cutoff of each job that has enough matches in one run.
internal fn Findings.lower_cutoffs(self, edit cutoffs: [Grade]) {
  claim if @is_sound() { @has_lowered(old cutoffs, cutoffs) }

  for block, runs in @runs {
    for n, run in runs {
      if run.count == @limit {
        last = @grades[block][run.start() + run.count - 1]
        proof if @is_sound() { a_full_run_sets_a_cutoff(self, block, n) }
        cutoffs[run.job] = min(cutoffs[run.job], last)
      }
    }
  }
}

// Returns each job's best matches, in order.
internal fn Findings.into_matches(take self, job_count: Size) -> List<Match> {
  claim if (old self).is_sound() {
    is_chain(result, (a, b) => a.job <= b.job) and every job: u32 {
      with_key(result, job, found => found.job)
        == matches_of(job, best_of((old self).of(job), old @limit))
    }
  }

  runs = grouped(@runs.take(), job_count, run => run.job)
  run_bounds = cut_between_jobs(runs, (runs.size / least_part_size).clamp(1, most_parts))
  counts = parallel.filled_by(run_bounds.size - 1, part => {
    @count_matches(runs[run_bounds[part]..run_bounds[part + 1]])
  })

  var bounds: List<Int> = [0]
  for part, count in counts { bounds.push(bounds[part] + count) }

  spec is_sound = (old self).is_sound()
  proof if is_sound { grouping_the_runs(old self, runs) }
  var matches =
    List.filled(bounds[counts.size], Match { job: 0, profile: 0, shared: 0, combined: 0 })
  parallel.parts(edit matches, bounds, (part, edit out) => {
    invariant if is_sound {
      @has_written(matches[..bounds[part]], runs[..run_bounds[part]])
    }

    @write(runs[run_bounds[part]..run_bounds[part + 1]], edit out)
    proof if is_sound {
      writing_more(self, out, runs, run_bounds[part], run_bounds[part + 1])
    }
  })

  matches
}

// Returns the bounds of `count` parts of about the same size, which each have whole jobs.
fn cut_between_jobs(runs: [Run], count: Int) -> List<Int> {
  require count > 0
  proved require is_chain(runs, (a, b) => a.job <= b.job)

  claim result.size == count + 1 and result[0] == 0 and result[count] == runs.size
  claim every bound in result { is_between_jobs(runs, bound) }

  List.filled_by(count + 1, part => {
    first = runs.get(runs.size * part / count) else return runs.size
    runs.partition_point(run => run.job < first.job)
  })
}

fn Findings.count_matches(self, runs: [Run]) -> Int {
  var count = 0, start = 0
  while start < runs.size {
    end = end_of_group(runs, start, run => run.job)
    count += min(@limit, runs[start..end].sum(run => Int(run.count)))
    start = end
  }

  count
}

fn Findings.write(self, runs: [Run], edit out: [Match]) {
  spec are_sound = @can_write(runs)

  claim if are_sound { @has_written(out, runs) }

  var grades = List<Grade>(), start = 0, at = 0
  while start < runs.size {
    invariant if are_sound {
      is_between_jobs(runs, start) and @has_written(out[..at], runs[..start])
    }

    end = end_of_group(runs, start, run => run.job)
    @gather(runs, start, end, edit grades)
    write_matches(runs[start].job, grades, edit out[at..at + grades.size])
    proof if are_sound {
      added = matches_of(runs[start].job, grades)
      writing_a_job(self, runs[start..end])
      writing_more(self, added, runs, start, end)
    }

    (start, at) = (end, at + grades.size)
  }

  if at != out.size { panic("the matches have been counted") }
}

fn Findings.best_of_each(self, runs: [Run]) -> Haul {
  spec is_ready = @can_thin(runs)

  claim if is_ready { @has_thinned([result], runs) }

  var haul = Haul(), grades = List<Grade>(), start = 0
  haul.grades.reserve_exact(@count_matches(runs))
  while start < runs.size {
    invariant if is_ready {
      is_between_jobs(runs, start) and @has_thinned([haul], runs[..start])
    }

    end = end_of_group(runs, start, run => run.job)
    @gather(runs, start, end, edit grades)
    proof if is_ready { thinning_a_job(self, runs, start, end) }
    haul.add_best(runs[start].job, grades, proof_only(@limit))
    start = end
  }

  haul
}

// Replaces `grades` with the best of one job's, whose runs are from `start` up to `end`.
inline fn Findings.gather(self, runs: [Run], start: Int, end: Int, edit grades: List<Grade>) {
  require 0 <= start < end <= runs.size

  claim if @can_write(runs) {
    grades == best_of(grades_of(@grades, runs[start..end]), @limit)
  }

  grades.clear()
  for at in start..end {
    invariant grades == grades_of(@grades, runs[start..at])

    if runs.get(at + lookahead) is some(soon) { @grades[soon.block()].prefetch(soon.start()) }
    run = runs[at]
    grades.extend(@grades[run.block()][run.start()..run.start() + run.count])
  }

  // One run by itself is in order already.
  if end - start > 1 {
    keep_best(edit grades, 0, @limit)
  } else {
    proof if @can_write(runs) { rising_is_in_order(grades) }
  }
}

inline fn write_matches(job: u32, grades: [Grade], edit out: [Match]) {
  require out.size == grades.size

  claim out == matches_of(job, grades)

  for n, grade in grades { out[n] = match_of(job, grade) }
}
