import ./markets { Market, Percent }
import ./plain { first_of_each_job, related_sets }
import ./threshold { Threshold, max_count }

fn errands_for(jobs: Jobs) -> List<Errand> {
  sizes = Sizes { smallest: 1, largest: max_count }
  jobs.sets.sizes().flat_map(job_size => {
    List.filled_by(jobs.sets.shelf(job_size).count(), place => Errand {
      job_size,
      place: u32(place),
      sizes,
    })
  })
}

fn check_pairwise(market: Market, family_count: Int, block_cost: Int) {
  market.check_prepared(family_count, seed: block_cost, (catalog, jobs, expected) => {
    for limit in [1, 3, catalog.profiles.count] {
      found = match_in_blocks(catalog, jobs, errands_for(jobs), limit, block_cost)
      expect found == first_of_each_job(expected, limit)
    }
  })
}

type FamilyCount = Int where 1 <= it <= 12
type BlockCost = Int where 5 <= it <= 500

test "the matches don't depend on the families, or on where the blocks are cut" (
  seed: u32,
  percent: Percent,
  families: FamilyCount,
  block_cost: BlockCost,
) {
  (jobs, profiles) = related_sets(seed, 6, 8, 12)
  market = Market { jobs, profiles, threshold: Threshold.percent(percent) }
  check_pairwise(market, families, block_cost)
}

test "a cut may fall between any two candidates" {
  (jobs, profiles) = related_sets(each(1, 2, 3), 20, 5, 6)
  market = Market { jobs: jobs[..3], profiles, threshold: Threshold.percent(each(20, 50)) }
  check_pairwise(market, family_count: 6, block_cost: each(1, 2, 7))
}

test "one job's crowded list is shared among blocks" {
  market = Market {
    jobs: [[1]],
    profiles: List.filled(5000, [1]),
    threshold: Threshold.percent(100),
  }

  (catalog, jobs) = market.prepare()
  expect Plan([estimate(catalog, jobs, errands_for(jobs), 0)], 1000).block_count() == 6

  found = match_in_blocks(catalog, jobs, errands_for(jobs), 5000, 1000)
  expect found.map(one => Int(one.profile)) == List.filled_by(5000, profile => profile)
}

// Returns how many matches each block finds.
fn matches_by_block(jobs: [List<Int>], profiles: [List<Int>], least_block_cost: Int) -> List<Int> {
  (catalog, prepared) = Market { jobs, profiles, threshold: Threshold.percent(1) }.prepare()
  errands = errands_for(prepared)
  estimates = List.filled_by(errands.size, n => estimate(catalog, prepared, errands, n))
  plan = Plan(estimates, least_block_cost)
  samples = samples_of(catalog, prepared, errands, estimates, plan)
  List.filled_by(plan.block_count(), block => {
    match_block(catalog, prepared, errands, estimates, samples, plan, block, profiles.size).size
  })
}

test "a crowd of profiles that each have a different size is shared among the blocks" {
  profiles = List.filled_by(100, size => List.filled_by(size + 1, tag => tag))
  found = matches_by_block([[0]], profiles, 26)
  expect found.size == 4 and found.sum() == 100
  for count in found { expect count <= 30 }
}

// Some profiles in a row, which each have one of the tags 0 to 3. Their sizes go up by `growth`.
data Stretch { tag: u8, count: u8, size: u8, growth: u8 }

type JobCount = Int where 1 <= it <= 3
type LargeBlockCost = Int where 20 <= it <= 200

test "no block verifies over twice its share, wherever the candidates are on the shelves" (
  stretches: List<Stretch>,
  job_count: JobCount,
  block_cost: LargeBlockCost,
) {
  var profiles = List<List<Int>>()
  for stretch in stretches.first_items(6) {
    for n in 0..stretch.count {
      size = 1 + (stretch.size + Int(n) * (stretch.growth % 3)) % 40
      profiles.push(List.filled_by(size, k => if k == 0 { stretch.tag % 4 } else { 10 + k }))
    }
  }

  // Each candidate is a match, and is in just one of a job's lists.
  jobs: List<List<Int>> = [[0, 1, 2], [1], [2, 0]]
  for count in matches_by_block(jobs[..job_count], profiles + [[3]], block_cost) {
    expect count <= 2 * block_cost
  }
}
