fn visit_to(family: u32, candidate_count: u32) -> Visit {
  Visit {
    job: 0,
    place: 0,
    family,
    main_family: family,
    candidate_count,
    job_size: 8,
    most_shared: 8,
  }
}

expect cut_into_blocks([], 10).is_empty()

test "cheap lists share a block" {
  blocks = cut_into_blocks([visit_to(0, 1), visit_to(0, 2), visit_to(5, 1)], 1_000_000)
  expect blocks.map(block => block.tiles) == [
    [
      Tile { start: 0, end: 2, part: 0, part_count: 1 },
      Tile { start: 2, end: 3, part: 0, part_count: 1 },
    ],
  ]
}

test "a crowded list is cut into blocks of similar cost, whether it has one visit or many" {
  blocks = cut_into_blocks(List.filled(each(1, 100, 100_000), visit_to(0, 2_000_000)), 1000)
  expect largest_share / 2 <= blocks.size <= 2 * largest_share
  expect blocks[0].cost <= 2 * blocks[blocks.size - 1].cost
}

type BlockCost = Int where 1 <= it <= 100_000

test "each visit meets each profile in exactly one tile" (lists: List<List<u8>>, least: BlockCost) {
  var visits = List<Visit>()
  for family, counts in lists {
    for count in counts { visits.push(visit_to(u32(family), 1 + u32(count))) }
  }

  profiles = List.filled_by(7, profile => u32(profile))
  var met = List.filled(visits.size, List<u32>())
  for block in cut_into_blocks(visits, least) {
    for tile in block.tiles {
      for at in tile.start..tile.end {
        expect visits[at].family == visits[tile.start].family
        met[at].extend(tile.part_of(profiles))
      }
    }
  }

  for of_visit in met { expect of_visit.sorted() == profiles }
}

test "waves have similar costs, and enough blocks for the threads" {
  blocks = List.filled(8, Block { cost: 30 }) + List.filled(24, Block { cost: 5 })
  expect cut_into_waves(blocks, 1) == [32]
  expect cut_into_waves(blocks, 6) == [8, 20, 32]
}
