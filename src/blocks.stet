// Cuts the jobs that are matched pairwise into blocks of similar cost, for threads to share.
//
// The jobs' costs are laid end to end, and that line is cut at even steps, wherever they fall. So a
// block may hold thousands of cheap jobs, or one stretch of a crowded job's candidates. The cuts
// depend only on the costs, and never on the number of threads. shares.stet says which profiles a
// piece of a job gets.

import parallel
import ./counting { is_chain, is_distinct }

// Many more blocks than threads make up for costs that were misjudged.
const most_blocks = 4000

// Jobs in one group read much the same memory. They're put next to each other on the line, so that
// the later ones find it in the cache.
internal data Estimate { job: u32, cost: Size, group: Int }

// `jobs[n]` is from `job_starts[n]` up to `job_starts[n + 1]` on the line.
internal type Plan {
  jobs: List<u32>,
  job_starts: List<Int>,
  internal readonly block_cost: Int where it > 0,
}
  claim is_distinct(@jobs) and @job_starts.size == @jobs.size + 1 and @job_starts[0] == 0
  claim is_chain(@job_starts, (a, b) => a <= b)

// How much of a job is in the blocks before this one.
internal spec fn Plan.done_before(self, block: Int, job: u32) -> Int {
  n = @jobs.find(job) else return 0
  (block * @block_cost).clamp(@job_starts[n], @job_starts[n + 1]) - @job_starts[n]
}

spec fn Plan.has_none_in(self, block: Int, job: u32) -> Bool {
  @done_before(block, job) == @done_before(block + 1, job)
}

internal spec fn Plan.is_piece(self, piece: Piece, block: Int) -> Bool {
  piece.start == @done_before(block, piece.job)
    and piece.end == @done_before(block + 1, piece.job)
    and 0 <= piece.start < piece.end
}

// The pieces are the parts of the jobs that are in the block, one for each.
internal spec fn Plan.is_block(self, pieces: [Piece], block: Int) -> Bool {
  opaque
  is_chain(pieces, (a, b) => a.job != b.job)
    and (every piece in pieces { @is_piece(piece, block) })
    and every job: u32 {
      @has_none_in(block, job) or any piece in pieces { piece.job == job }
    }
}

internal spec fn Plan.count_of_blocks(self) -> Int {
  (@job_starts[@jobs.size] + @block_cost - 1) / @block_cost
}

// The part of a job that's in one block, measured from the job's start.
internal data Piece { job: u32, start: Int, end: Int }

// A job that costs nothing is in no block.
internal fn Plan.new(take estimates: List<Estimate>, least_block_cost: Int) -> Plan {
  require least_block_cost > 0

  proved require is_chain(estimates, (a, b) => a.job != b.job)

  // All of each job is in some block.
  claim every estimate in old estimates {
    result.done_before(result.count_of_blocks(), estimate.job) == estimate.cost
  }

  parallel.sort_by_int(edit estimates, estimate => estimate.group)
  jobs = estimates.map(estimate => estimate.job)

  var job_starts: List<Int> = [0], total = 0
  job_starts.reserve(jobs.size)
  for at, estimate in estimates {
    invariant job_starts.size == at + 1 and job_starts[0] == 0 and job_starts[at] == total
    invariant every n in 0..at { job_starts[n + 1] == job_starts[n] + estimates[n].cost }

    total += estimate.cost
    job_starts.push(total)
  }

  plan = Plan { jobs, job_starts, block_cost: max(least_block_cost, total.ceil_div(most_blocks)) }
  prove every n, estimate in estimates { plan.jobs.find(estimate.job) == n }
  plan
}

fn Plan.total_cost(self) -> Int { @job_starts[@job_starts.size - 1] }

internal fn Plan.block_count(self) -> Int {
  claim result == @count_of_blocks()

  @total_cost().ceil_div(@block_cost)
}

// Returns a block's pieces, in their order on the line.
internal fn Plan.pieces(self, block: Size) -> List<Piece> {
  claim @is_block(result, block)

  start = block * @block_cost
  end = min(start + @block_cost, @total_cost())

  var pieces = List<Piece>(), n = @job_starts.partition_point(at => at <= start) - 1
  while @job_starts[n] < end {
    invariant 0 <= n <= @jobs.size
      and (n == @jobs.size or @job_starts[n + 1] > start)
      and is_chain(pieces, (a, b) => a.job != b.job)
    invariant every piece in pieces { @jobs[..n].has(piece.job) and @is_piece(piece, block) }
    invariant every job in @jobs[..n] {
      @has_none_in(block, job) or any piece in pieces { piece.job == job }
    }

    (job_start, job_end) = (@job_starts[n], @job_starts[n + 1])
    if job_start < job_end {
      pieces.push(Piece {
        job: @jobs[n],
        start: max(start, job_start) - job_start,
        end: min(end, job_end) - job_start,
      })
    }

    n += 1
  }

  pieces
}
