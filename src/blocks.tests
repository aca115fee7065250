fn plan_for(costs: [Int], least_block_cost: Int) -> Plan {
  estimates =
    List.filled_by(costs.size, job => Estimate { job: u32(job), cost: costs[job], group: 0 })
  Plan(estimates, least_block_cost)
}

test "a crowded job is cut up, and cheap ones share a block" {
  plan = plan_for([2, 0, 3, 17, 1], 10)
  expect plan.block_count() == 3
  expect plan.pieces(0) == [
    Piece { job: 0, start: 0, end: 2 },
    Piece { job: 2, start: 0, end: 3 },
    Piece { job: 3, start: 0, end: 5 },
  ]

  expect plan.pieces(1) == [Piece { job: 3, start: 5, end: 15 }]
  expect plan.pieces(2)
    == [Piece { job: 3, start: 15, end: 17 }, Piece { job: 4, start: 0, end: 1 }]
}

expect plan_for([], 10).block_count() == 0
expect plan_for([0, 0], 10).block_count() == 0
expect plan_for([1 << 50], 10).block_count() == most_blocks

type BlockCost = Int where 1 <= it <= 300

test "each job is covered once and in order, by blocks of equal cost" (
  costs: List<u8>,
  least: BlockCost,
) {
  plan = plan_for(costs.map(cost => Int(cost)), least)
  var covered = List.filled(costs.size, 0), last_job: u32 = 0
  for block in 0..plan.block_count() {
    pieces = plan.pieces(block)
    for piece in pieces {
      expect piece.job >= last_job and covered[piece.job] == piece.start < piece.end
      covered[piece.job] = piece.end
      last_job = piece.job
    }

    cost = pieces.sum(piece => piece.end - piece.start)
    expect cost == plan.block_cost
      or (block == plan.block_count() - 1 and 0 < cost < plan.block_cost)
  }

  expect covered == costs.map(cost => Int(cost))
}

test "jobs of one group are next to each other" {
  estimates = List.filled_by(5, job => Estimate { job: u32(job), cost: 1, group: job % 2 })
  expect Plan(estimates, 10).pieces(0).map(piece => piece.job) == [0, 2, 4, 1, 3]
}
