// Collects the grades of each job's best matches, from blocks of work that run in any order.

import parallel
import ./grade { Grade, match_of }
import ./grouping { grouped }
import ./matches { Match }
import ./picks { Picks, keep_best }

// The matches are written out in up to this many parts, if each has enough runs for a thread.
const most_parts = 64
const least_part_size = 1000

// Some of a job's grades, best first. There's a run or more for most jobs, so `position` packs the
// number of their block and their start in its list.
type Run { job: u32, count: u32, position: Int }

const start_bits = 40

fn Run.block(self) -> Int { @position >> start_bits }
fn Run.start(self) -> Int { @position & ((1 << start_bits) - 1) }

// What one block of work has found.
internal type Haul { grades: List<Grade> = [], runs: List<Run> = [] }

internal fn Haul.new() -> Haul { Haul {} }

internal fn Haul.add(edit self, job: u32, picks: Picks, limit: Int) {
  position = @grades.size
  picks.write(edit @grades, limit)
  if @grades.size > position {
    @runs.push(Run { job, count: u32(@grades.size - position), position })
  }
}

// `grades` and `runs` each have a list for every block.
internal type Findings { limit: Int, grades: List<List<Grade>> = [], runs: List<List<Run>> = [] }

internal fn Findings.new(limit: Int) -> Findings { Findings { limit } }

internal fn Findings.add(edit self, take hauls: List<Haul>) {
  for edit haul in hauls {
    for edit run in haul.runs { run.position += @grades.size << start_bits }
    @grades.push(haul.grades.take())
    @runs.push(haul.runs.take())
  }
}

// Lowers the cutoff of each job that has enough matches in one run.
internal fn Findings.lower_cutoffs(self, edit cutoffs: [Grade]) {
  for block, runs in @runs {
    for run in runs {
      if run.count == @limit {
        cutoffs[run.job] = min(cutoffs[run.job], @grades[block][run.start() + run.count - 1])
      }
    }
  }
}

// Returns each job's best matches, in order.
internal fn Findings.into_matches(take self, job_count: Int) -> List<Match> {
  runs = grouped(@runs.take(), job_count, run => run.job)

  // Each part has whole jobs.
  part_count = (runs.size / least_part_size).clamp(1, most_parts)
  run_bounds = List.filled_by(part_count + 1, part => {
    first = runs.get(runs.size * part / part_count) else return runs.size
    runs.partition_point(run => run.job < first.job)
  })

  counts = parallel.filled_by(part_count, part => {
    var count = 0
    each_job(runs[run_bounds[part]..run_bounds[part + 1]], of_job => {
      count += min(@limit, of_job.sum(run => Int(run.count)))
    })

    count
  })

  var bounds: List<Int> = [0]
  for part, count in counts { bounds.push(bounds[part] + count) }

  var matches =
    List.filled(bounds[part_count], Match { job: 0, profile: 0, shared: 0, combined: 0 })
  parallel.parts(edit matches, bounds, (part, edit out) => {
    @write(runs[run_bounds[part]..run_bounds[part + 1]], edit out)
  })

  matches
}

fn Findings.write(self, runs: [Run], edit out: [Match]) {
  var grades = List<Grade>(), at = 0, ahead = 8
  each_job(runs, of_job => {
    grades.clear()
    for run in of_job {
      if runs.get(ahead) is some(later) { @grades[later.block()].prefetch(later.start()) }
      ahead += 1
      grades.extend(@grades[run.block()][run.start()..run.start() + run.count])
    }

    if of_job.size > 1 { keep_best(edit grades, 0, @limit) }
    for n, grade in grades { out[at + n] = match_of(of_job[0].job, grade) }
    at += grades.size
  })
}

inline fn each_job(runs: [Run], visit: fn([Run])) {
  var start = 0
  while start < runs.size {
    var end = start + 1
    while end < runs.size and runs[end].job == runs[start].job { end += 1 }
    visit(runs[start..end])
    start = end
  }
}
