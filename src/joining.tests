type Shared = u32 where 1 <= it <= 4
type Limit = Int where 1 <= it <= 5
type BlockNumber = Int where 0 <= it < 3

test "joining blocks keeps each job's best, wherever they were found" (
  jobs: List<List<(Shared, BlockNumber)>>,
  limit: Limit,
) {
  var blocks = List.filled(3, List<Match>()), expected = List<Match>()
  for job, offers in jobs {
    matches = List.filled_by(offers.size, profile => {
      Match { job: u32(job), profile: u32(profile), shared: offers[profile].0, combined: 4 }
    })

    for found in matches { blocks[offers[found.profile].1].insert(0, found) }
    expected.extend(matches.sorted_by(found => 4 - found.shared).first_items(limit))
  }

  expect join_blocks(blocks, jobs.size, limit) == expected
}

test "merging two lists keeps each job's best of both" (
  jobs: List<List<(Shared, Bool)>>,
  limit: Limit,
) {
  var left = List<Match>(), right = List<Match>(), expected = List<Match>()
  for job, offers in jobs {
    matches = List
      .filled_by(offers.size, profile => {
        Match { job: u32(job), profile: u32(profile), shared: offers[profile].0, combined: 4 }
      })
      .sorted_by(found => 4 - found.shared)

    left.extend(matches.filter(found => offers[found.profile].1).first_items(limit))
    right.extend(matches.filter(found => not offers[found.profile].1).first_items(limit))
    expected.extend(matches.first_items(limit))
  }

  expect merge_matches(left, right, limit) == expected
}
