// Cuts the work into blocks of similar cost, for threads to share.
//
// The jobs' costs are laid end to end, and that line is cut at even steps, wherever they fall. So a
// block may hold thousands of cheap jobs, or one stretch of a crowded job's candidates. The cuts
// depend only on the costs, and never on the number of threads.

// Many more blocks than threads make up for costs that were misjudged.
const most_blocks = 4000

// Job n is from `job_starts[n]` up to `job_starts[n + 1]` on the line.
internal type Plan { job_starts: List<Int>, block_cost: Int where it > 0 }

// The part of a job that's in one block, measured from the job's start.
internal data Piece { job: Int, start: Int, end: Int }

// A job that costs nothing is in no block.
internal fn Plan.new(job_costs: [Int], least_block_cost: Int) -> Plan {
  require least_block_cost > 0

  var job_starts: List<Int> = [0], total = 0
  job_starts.reserve(job_costs.size)
  for cost in job_costs {
    total += cost
    job_starts.push(total)
  }

  Plan { job_starts, block_cost: max(least_block_cost, total.ceil_div(most_blocks)) }
}

fn Plan.total_cost(self) -> Int { @job_starts[@job_starts.size - 1] }

internal fn Plan.block_count(self) -> Int { @total_cost().ceil_div(@block_cost) }

// Returns a block's pieces, in order of job.
internal fn Plan.pieces(self, block: Int) -> List<Piece> {
  start = block * @block_cost
  end = min(start + @block_cost, @total_cost())

  var pieces = List<Piece>(), job = @job_starts.partition_point(at => at <= start) - 1
  while @job_starts[job] < end {
    (job_start, job_end) = (@job_starts[job], @job_starts[job + 1])
    if job_start < job_end {
      pieces.push(Piece {
        job,
        start: max(start, job_start) - job_start,
        end: min(end, job_end) - job_start,
      })
    }

    job += 1
  }

  pieces
}
