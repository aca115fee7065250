// Collects the grades of each job's best matches, from blocks of work that run in any order.
//
// Each block returns a *haul*, and its grades stay there until they're thinned or made into
// matches.

part proofs/findings

import parallel
import ./counting { flattened, is_chain, is_distinct }
import ./grade { Grade, match_of, unpacked }
import ./grouping { end_of_group, grouped, grouping_keeps, is_grouping_of, with_key }
import ./matches { Match }
import ./picks {
  Picks, best_of, count_up_to, is_rising, keep_best, rising_is_in_order, sorting_rises,
}

// The matches are written out in up to this many parts, if each has enough runs for a thread.
const most_parts = 64
const least_part_size = 1000

// How many runs ahead to load.
const lookahead = 8

// Some of a job's grades, best first, which are in their haul from `start` on.
type Run { job: u32, count: u32, start: Int }

// What one block of work has found.
internal type Haul { grades: List<Grade> = [], runs: List<Run> = [] }

// All the grades that it has for a job.
internal spec fn Haul.of(self, job: u32) -> [Int] {
  opaque
  with_key(@runs, job, run => run.job).flat_map(run => slice(@grades, run.start, run.count))
}

internal fn Haul.new() -> Haul {
  claim every job: u32 { result.of(job) == [] }
  claim every limit: Int { result.is_sound(limit) }

  Haul {}
}

internal fn Haul.add(edit self, job: u32, picks: Picks, limit: Int) {
  spec earlier = (old self).of(job)

  claim if (old self).is_sound(limit) and picks.is_sound(limit) {
    @is_sound(limit)
      and earlier.is_prefix_of(@of(job))
      and picks.is_written(@of(job)[earlier.size..], limit)
      and every other: u32 { other == job or @of(other) == (old self).of(other) }
  }

  start = @grades.size
  picks.write(edit @grades, limit)
  if @grades.size > start {
    @runs.push(Run { job, count: u32(@grades.size - start), start })
  }

  proof if (old self).is_sound(limit) and picks.is_sound(limit) {
    adding_a_run(self, old self, job, limit)
  }
}

fn Haul.add_best(edit self, job: u32, grades: [Grade], limit: ProofOnly<Int>) {
  spec is_ready = (old self).is_sound(limit) and is_run(grades, grades.size, limit)

  claim if is_ready {
    @is_sound(limit) and every other: u32 {
      @of(other) == (old self).of(other) + if other == job { grades } else { [] }
    }
  }

  @runs.push(Run { job, count: u32(grades.size), start: @grades.size })
  @grades.extend(grades)
  proof if is_ready { adding_a_run(self, old self, job, limit) }
}

internal fn Haul.size(self) -> Int { @grades.size }

// Lowers the cutoff of each job that has enough matches in one run.
internal fn lower_cutoffs(hauls: [Haul], limit: Int, edit cutoffs: [Grade]) {
  proved require every haul in hauls { haul.is_sound(limit) }
  claim have_lowered(hauls, limit, old cutoffs, cutoffs)

  for at, haul in hauls {
    for n, run in haul.runs {
      if run.count == limit {
        last = haul.grades[run.start + run.count - 1]
        proof a_full_run_is_enough(hauls, limit, at, n)
        cutoffs[run.job] = min(cutoffs[run.job], last)
      }
    }
  }
}

// Returns hauls that have one run for each job, with its best `limit` grades.
internal fn thinned(take hauls: List<Haul>, job_count: Size, limit: Int) -> List<Haul> {
  proved require every haul in hauls { haul.is_sound(limit) }
  proved require every job: u32 { is_distinct(hauled(hauls, job)) }

  claim every haul in result { haul.is_sound(limit) }
  claim every job: u32 {
    hauled(result, job) == best_of(hauled(old hauls, job), limit)
  }

  by_job = ByJob(hauls, job_count, limit)
  best = parallel.filled_by(by_job.part_count(), part => by_job.best_of_each(by_job.runs_in(part)))
  proof thinning_parts(by_job, best, best.size)
  best
}

// Returns each job's best `limit` matches, in order.
internal fn into_matches(take hauls: List<Haul>, job_count: Size, limit: Int) -> List<Match> {
  proved require every haul in hauls { haul.is_sound(limit) }

  claim is_chain(result, (a, b) => a.job <= b.job)
  claim every job: u32 {
    with_key(result, job, found => found.job)
      == matches_of(job, best_of(hauled(old hauls, job), limit))
  }

  by_job = ByJob(hauls, job_count, limit)
  counts =
    parallel.filled_by(by_job.part_count(), part => by_job.count_matches(by_job.runs_in(part)))

  var bounds: List<Int> = [0]
  for part, count in counts { bounds.push(bounds[part] + count) }

  var matches =
    List.filled(bounds[counts.size], Match { job: 0, profile: 0, shared: 0, combined: 0 })
  parallel.parts(edit matches, bounds, (part, edit out) => {
    invariant by_job.has_written(matches[..bounds[part]], by_job.runs[..by_job.bounds[part]])

    by_job.write(by_job.runs_in(part), edit out)
    proof writing_more(by_job, out, by_job.runs, by_job.bounds[part], by_job.bounds[part + 1])
  })

  matches
}

// A run that's been taken out of its haul. There's one or more for most jobs, so to keep it small,
// `address` packs the number of that haul and the run's start in it.
type LooseRun { job: u32, count: u32, address: Int }

const start_bits = 40

fn LooseRun.haul(self) -> Int { @address >> start_bits }
fn LooseRun.start(self) -> Int { @address & ((1 << start_bits) - 1) }

// Leaves the haul with just its grades, so that its runs aren't in memory twice.
fn Haul.take_runs(edit self, number: Size) -> List<LooseRun> {
  require @grades.size < 1 << start_bits

  claim @grades == old @grades and are_taken_from(result, old self, number)

  @runs.take().map(run => {
    LooseRun { job: run.job, count: run.count, address: (number << start_bits) + run.start }
  })
}

// Reads some hauls a job at a time. `runs` has all of theirs in order of job, and `bounds` cuts
// those into parts for the threads.
type ByJob { hauls: List<Haul>, runs: List<LooseRun>, bounds: List<Int>, limit: Int }

fn ByJob.new(take hauls: List<Haul>, job_count: Size, limit: Int) -> ByJob {
  proved require every haul in hauls { haul.is_sound(limit) }

  claim result.limit == limit and result.can_write(result.runs) and result.is_cut_between_jobs()
  claim every job: u32 {
    grades_of(result.hauls, of_job(result.runs, job)) == hauled(old hauls, job)
  }

  var lists = List<List<LooseRun>>()
  for number, edit haul in hauls { lists.push(haul.take_runs(number)) }

  runs = grouped(lists, job_count, run => run.job)
  proof taking_all_runs(lists, hauls, old hauls, limit, lists.size)
  proof grouping_keeps(runs, flattened(lists), run => run.job, (_, _) => true)
  bounds = cut_between_jobs(runs, (runs.size / least_part_size).clamp(1, most_parts))
  ByJob { hauls, runs, bounds, limit }
}

fn ByJob.part_count(self) -> Int { @bounds.size - 1 }
fn ByJob.runs_in(self, part: Int) -> [LooseRun] { @runs[@bounds[part]..@bounds[part + 1]] }

// Returns the bounds of `count` parts of about the same size, which each have whole jobs.
fn cut_between_jobs(runs: [LooseRun], count: Int) -> List<Int> {
  require count > 0
  proved require is_chain(runs, (a, b) => a.job <= b.job)

  claim result.size == count + 1 and result[0] == 0 and result[count] == runs.size
  claim every bound in result { is_between_jobs(runs, bound) }

  List.filled_by(count + 1, part => {
    first = runs.get(runs.size * part / count) else return runs.size
    runs.partition_point(run => run.job < first.job)
  })
}

fn ByJob.count_matches(self, runs: [LooseRun]) -> Int {
  var count = 0, start = 0
  while start < runs.size {
    end = end_of_group(runs, start, run => run.job)
    count += min(@limit, runs[start..end].sum(run => Int(run.count)))
    start = end
  }

  count
}

fn ByJob.write(self, runs: [LooseRun], edit out: [Match]) {
  spec are_sound = @can_write(runs)

  claim if are_sound { @has_written(out, runs) }

  var grades = List<Grade>(), start = 0, at = 0
  while start < runs.size {
    invariant if are_sound {
      is_between_jobs(runs, start) and @has_written(out[..at], runs[..start])
    }

    end = end_of_group(runs, start, run => run.job)
    @gather(runs, start, end, edit grades)
    write_matches(runs[start].job, grades, edit out[at..at + grades.size])
    proof if are_sound {
      added = matches_of(runs[start].job, grades)
      writing_a_job(self, runs[start..end])
      writing_more(self, added, runs, start, end)
    }

    (start, at) = (end, at + grades.size)
  }

  if at != out.size { panic("the matches have been counted") }
}

fn ByJob.best_of_each(self, runs: [LooseRun]) -> Haul {
  spec is_ready = @can_thin(runs)

  claim if is_ready { @has_thinned([result], runs) }

  var haul = Haul(), grades = List<Grade>(), start = 0
  haul.grades.reserve_exact(@count_matches(runs))
  while start < runs.size {
    invariant if is_ready {
      is_between_jobs(runs, start) and @has_thinned([haul], runs[..start])
    }

    end = end_of_group(runs, start, run => run.job)
    @gather(runs, start, end, edit grades)
    proof if is_ready { thinning_a_job(self, runs, start, end) }
    haul.add_best(runs[start].job, grades, proof_only(@limit))
    start = end
  }

  haul
}

// Replaces `grades` with the best of one job's, whose runs are from `start` up to `end`.
inline fn ByJob.gather(self, runs: [LooseRun], start: Int, end: Int, edit grades: List<Grade>) {
  require 0 <= start < end <= runs.size

  claim if @can_write(runs) {
    grades == best_of(grades_of(@hauls, runs[start..end]), @limit)
  }

  grades.clear()
  for at in start..end {
    invariant grades == grades_of(@hauls, runs[start..at])

    if runs.get(at + lookahead) is some(soon) { @hauls[soon.haul()].grades.prefetch(soon.start()) }
    run = runs[at]
    grades.extend(@hauls[run.haul()].grades[run.start()..run.start() + run.count])
  }

  // One run by itself is in order already.
  if end - start > 1 {
    keep_best(edit grades, 0, @limit)
  } else {
    proof if @can_write(runs) { rising_is_in_order(grades) }
  }
}

inline fn write_matches(job: u32, grades: [Grade], edit out: [Match]) {
  require out.size == grades.size

  claim out == matches_of(job, grades)

  for n, grade in grades { out[n] = match_of(job, grade) }
}
