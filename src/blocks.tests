fn plan_for(costs: [Int], least_block_cost: Int) -> Plan {
  estimates = List.filled_by(costs.size, errand => Estimate {
    errand: u32(errand),
    cost: costs[errand],
    group: 0,
  })

  Plan(estimates, least_block_cost)
}

test "a crowded errand is cut up, and cheap ones share a block" {
  plan = plan_for([2, 0, 3, 17, 1], 10)
  expect plan.block_count() == 3
  expect plan.pieces(0) == [
    Piece { errand: 0, start: 0, end: 2 },
    Piece { errand: 2, start: 0, end: 3 },
    Piece { errand: 3, start: 0, end: 5 },
  ]

  expect plan.pieces(1) == [Piece { errand: 3, start: 5, end: 15 }]
  expect plan.pieces(2)
    == [Piece { errand: 3, start: 15, end: 17 }, Piece { errand: 4, start: 0, end: 1 }]
}

expect plan_for([], 10).block_count() == 0
expect plan_for([0, 0], 10).block_count() == 0
expect plan_for([1 << 50], 10).block_count() == most_blocks

type BlockCost = Int where 1 <= it <= 300

test "each errand is covered once and in order, by blocks of equal cost" (
  costs: List<u8>,
  least: BlockCost,
) {
  plan = plan_for(costs.map(cost => Int(cost)), least)
  var covered = List.filled(costs.size, 0), last_errand: u32 = 0
  for block in 0..plan.block_count() {
    pieces = plan.pieces(block)
    for piece in pieces {
      expect piece.errand >= last_errand and covered[piece.errand] == piece.start < piece.end
      covered[piece.errand] = piece.end
      last_errand = piece.errand
    }

    cost = pieces.sum(piece => piece.end - piece.start)
    expect cost == plan.block_cost
      or (block == plan.block_count() - 1 and 0 < cost < plan.block_cost)
  }

  expect covered == costs.map(cost => Int(cost))
}

test "errands of one group are next to each other" {
  estimates =
    List.filled_by(5, errand => Estimate { errand: u32(errand), cost: 1, group: errand % 2 })
  expect Plan(estimates, 10).pieces(0).map(piece => piece.errand) == [0, 2, 4, 1, 3]
}
