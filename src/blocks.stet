// Cuts the jobs that are matched pairwise into blocks of similar cost, for threads to share.
//
// The jobs' costs are laid end to end, and that line is cut at even steps, wherever they fall. So a
// block may hold thousands of cheap jobs, or one stretch of a crowded job's candidates. The cuts
// depend only on the costs, and never on the number of threads.

import parallel

// Many more blocks than threads make up for costs that were misjudged.
const most_blocks = 4000

// Jobs in one group read much the same memory. They're put next to each other on the line, so that
// the later ones find it in the cache.
internal data Estimate { job: u32, cost: Int, group: Int }

// `jobs[n]` is from `job_starts[n]` up to `job_starts[n + 1]` on the line.
internal type Plan { jobs: List<u32>, job_starts: List<Int>, block_cost: Int where it > 0 }

// The part of a job that's in one block, measured from the job's start.
internal data Piece { job: u32, start: Int, end: Int }

// A job that costs nothing is in no block.
internal fn Plan.new(take estimates: List<Estimate>, least_block_cost: Int) -> Plan {
  require least_block_cost > 0

  parallel.sort_by_int(edit estimates, estimate => estimate.group)
  jobs = estimates.map(estimate => estimate.job)

  var job_starts: List<Int> = [0], total = 0
  job_starts.reserve(jobs.size)
  for estimate in estimates {
    total += estimate.cost
    job_starts.push(total)
  }

  Plan { jobs, job_starts, block_cost: max(least_block_cost, total.ceil_div(most_blocks)) }
}

fn Plan.total_cost(self) -> Int { @job_starts[@job_starts.size - 1] }

internal fn Plan.block_count(self) -> Int { @total_cost().ceil_div(@block_cost) }

// Returns a block's pieces, in their order on the line.
internal fn Plan.pieces(self, block: Int) -> List<Piece> {
  start = block * @block_cost
  end = min(start + @block_cost, @total_cost())

  var pieces = List<Piece>(), n = @job_starts.partition_point(at => at <= start) - 1
  while @job_starts[n] < end {
    (job_start, job_end) = (@job_starts[n], @job_starts[n + 1])
    if job_start < job_end {
      pieces.push(Piece {
        job: @jobs[n],
        start: max(start, job_start) - job_start,
        end: min(end, job_end) - job_start,
      })
    }

    n += 1
  }

  pieces
}
