import ./plain { first_of_each_job, plain_matches, related_sets }
import ./ranking { Ranking }
import ./tag_sets { TagSets }

fn prepare(jobs: [List<Int>], profiles: [List<Int>], percent: Int) -> (Catalog, RankedSets) {
  sets = TagSets<Int>.of(profiles)
  ranking = Ranking(sets)
  catalog = Catalog(ranking.apply(sets), ranking.rank_count(), Threshold.percent(percent))
  (catalog, ranking.apply(TagSets<Int>.of(jobs)))
}

fn check_cuts(jobs: [List<Int>], profiles: [List<Int>], percent: Int, block_cost: Int) {
  (catalog, ranked_jobs) = prepare(jobs, profiles, percent)
  all = plain_matches(jobs, profiles, percent, 100)
  for limit in [1, 3, profiles.size] {
    expect catalog.search_in_blocks(ranked_jobs, limit, block_cost) == first_of_each_job(all, limit)
  }
}

type Percent = Int where 1 <= it <= 100
type BlockCost = Int where 20 <= it <= 2000

test "the matches don't depend on where the blocks are cut" (
  seed: u32,
  percent: Percent,
  block_cost: BlockCost,
) {
  (jobs, profiles) = related_sets(seed, 6, 8, 12)
  check_cuts(jobs, profiles, percent, block_cost)
}

test "a cut may fall between any two candidates" {
  (jobs, profiles) = related_sets(each(1, 2, 3), 20, 5, 6)
  check_cuts(jobs[..3], profiles, each(20, 50), each(1, 2, 7))
}

test "one job's crowded list is shared among blocks" {
  (catalog, jobs) = prepare([[1]], List.filled(5000, [1]), 100)
  expect Plan([catalog.estimate(0, jobs.get(0))], 1000).block_count() == 6

  found = catalog.search_in_blocks(jobs, 5000, 1000)
  expect found.map(one => Int(one.profile)) == List.filled_by(5000, profile => profile)
}
