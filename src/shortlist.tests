type Shared = u32 where 1 <= it <= 4
type Limit = Int where 1 <= it <= 5

test "it keeps each job's best, with ties going to the earlier profile" (
  jobs: List<List<Shared>>,
  limit: Limit,
) {
  var shortlist = Shortlist(limit), expected = List<Match>()
  for job, overlaps in jobs {
    offers = List.filled_by(overlaps.size, profile => {
      Match { job: u32(job), profile: u32(profile), shared: overlaps[profile], combined: 4 }
    })

    for offer in reverse offers { shortlist.offer(offer) }
    shortlist.finish_job()
    expected.extend(offers.sorted_by(offer => 4 - offer.shared).first_items(limit))
  }

  expect shortlist.into_matches() == expected
}

test "equal fractions tie, however they're written" {
  var shortlist = Shortlist(1)
  shortlist.offer(Match { job: 0, profile: 5, shared: 1, combined: 2 })
  expect shortlist.has_room_for(Match { job: 0, profile: 4, shared: 2, combined: 4 })
  expect not shortlist.has_room_for(Match { job: 0, profile: 6, shared: 2, combined: 4 })
}
