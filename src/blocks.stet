// Cuts the pairwise search's errands into blocks of similar cost, for threads to share.
//
// The errands' costs are laid end to end, and that line is cut at even steps, wherever they fall.
// So a block may hold thousands of cheap errands, or one stretch of a crowded errand's candidates.
// The cuts depend only on the costs, and never on the number of threads. shares.stet says which
// profiles a piece of an errand gets.
//
// An errand is known here by its position in the list of them, which isn't its job's number.

import parallel
import ./counting { is_chain, is_distinct }

// Many more blocks than threads make up for costs that were misjudged.
const most_blocks = 4000

// Errands in one group read much the same memory. They're put next to each other on the line, so
// that the later ones find it in the cache.
internal data Estimate { errand: u32, cost: Size, group: Int }

// `errands[n]` is from `errand_starts[n]` up to `errand_starts[n + 1]` on the line.
internal type Plan {
  errands: List<u32>,
  errand_starts: List<Int>,
  internal readonly block_cost: Int where it > 0,
}
  claim is_distinct(@errands)
    and @errand_starts.size == @errands.size + 1
    and @errand_starts[0] == 0
  claim is_chain(@errand_starts, (a, b) => a <= b)

// How much of an errand is in the blocks before this one.
internal spec fn Plan.done_before(self, block: Int, errand: u32) -> Int {
  n = @errands.find(errand) else return 0
  (block * @block_cost).clamp(@errand_starts[n], @errand_starts[n + 1]) - @errand_starts[n]
}

spec fn Plan.has_none_in(self, block: Int, errand: u32) -> Bool {
  @done_before(block, errand) == @done_before(block + 1, errand)
}

internal spec fn Plan.is_piece(self, piece: Piece, block: Int) -> Bool {
  piece.start == @done_before(block, piece.errand)
    and piece.end == @done_before(block + 1, piece.errand)
    and 0 <= piece.start < piece.end
}

// The pieces are the parts of the errands that are in the block, one for each.
internal spec fn Plan.is_block(self, pieces: [Piece], block: Int) -> Bool {
  opaque
  is_chain(pieces, (a, b) => a.errand != b.errand)
    and (every piece in pieces { @is_piece(piece, block) })
    and every errand: u32 {
      @has_none_in(block, errand) or any piece in pieces { piece.errand == errand }
    }
}

internal spec fn Plan.count_of_blocks(self) -> Int {
  (@errand_starts[@errands.size] + @block_cost - 1) / @block_cost
}

// The part of an errand that's in one block, measured from the errand's start.
internal data Piece { errand: u32, start: Int, end: Int }

// An errand that costs nothing is in no block.
internal fn Plan.new(take estimates: List<Estimate>, least_block_cost: Int) -> Plan {
  require least_block_cost > 0

  proved require is_chain(estimates, (a, b) => a.errand != b.errand)

  // All of each errand is in some block.
  claim every estimate in old estimates {
    result.done_before(result.count_of_blocks(), estimate.errand) == estimate.cost
  }

  parallel.sort_by_int(edit estimates, estimate => estimate.group)
  errands = estimates.map(estimate => estimate.errand)

  var errand_starts: List<Int> = [0], total = 0
  errand_starts.reserve(errands.size)
  for at, estimate in estimates {
    invariant errand_starts.size == at + 1 and errand_starts[0] == 0 and errand_starts[at] == total
    invariant every n in 0..at { errand_starts[n + 1] == errand_starts[n] + estimates[n].cost }

    total += estimate.cost
    errand_starts.push(total)
  }

  plan = Plan {
    errands,
    errand_starts,
    block_cost: max(least_block_cost, total.ceil_div(most_blocks)),
  }

  prove every n, estimate in estimates { plan.errands.find(estimate.errand) == n }
  plan
}

fn Plan.total_cost(self) -> Int { @errand_starts[@errand_starts.size - 1] }

internal fn Plan.block_count(self) -> Int {
  claim result == @count_of_blocks()

  @total_cost().ceil_div(@block_cost)
}

// Returns a block's pieces, in their order on the line.
internal fn Plan.pieces(self, block: Size) -> List<Piece> {
  claim @is_block(result, block)

  start = block * @block_cost
  end = min(start + @block_cost, @total_cost())

  var pieces = List<Piece>(), n = @errand_starts.partition_point(at => at <= start) - 1
  while @errand_starts[n] < end {
    invariant 0 <= n <= @errands.size
      and (n == @errands.size or @errand_starts[n + 1] > start)
      and is_chain(pieces, (a, b) => a.errand != b.errand)
    invariant every piece in pieces { @errands[..n].has(piece.errand) and @is_piece(piece, block) }
    invariant every errand in @errands[..n] {
      @has_none_in(block, errand) or any piece in pieces { piece.errand == errand }
    }

    (errand_start, errand_end) = (@errand_starts[n], @errand_starts[n + 1])
    if errand_start < errand_end {
      pieces.push(Piece {
        errand: @errands[n],
        start: max(start, errand_start) - errand_start,
        end: min(end, errand_end) - errand_start,
      })
    }

    n += 1
  }

  pieces
}
