import random
import ./markets { Market, Percent, band_of }
import ./plain { first_of_each_job, related_sets }

fn check_search(market: Market, family_count: Int, block_cost: Int = least_block_cycles) {
  market.check_prepared(family_count, seed: block_cost, (catalog, jobs, expected) => {
    for limit in [1, 3, 33, catalog.profiles.count] {
      for (few, ratio) in [(0, head_ratio), (10, head_ratio), (0, 2)] {
        tuning = Tuning {
          least_block_cost: block_cost,
          few_candidates: few,
          head_ratio: ratio,
          headless_cost: 0,
          spare_grades: if ratio == head_ratio { 1 } else { spare_grades },
        }

        expect search_with(catalog, jobs, band_of(catalog), limit, tuning)
          == first_of_each_job(expected, limit)
      }
    }
  })
}

type FamilyCount = Int where 1 <= it <= 16
type BlockCost = Int where 20 <= it <= 20_000

test "the matches don't depend on the families, or on where the blocks are cut" (
  seed: u32,
  percent: Percent,
  families: FamilyCount,
  block_cost: BlockCost,
) {
  (jobs, profiles) = related_sets(seed, 30, 10, 16)
  market = Market { jobs: jobs[..6], profiles, threshold: Threshold.percent(percent) }
  check_search(market, families, block_cost)
}

test "pairs that share a rare keyword keep their true counts" (seed: u32, percent: Percent) {
  var rng = random.new(seed)
  sets = List<List<Int>>.filled_by(50, _ => {
    List.filled_by(1 + rng.below(5), _ => rng.below(4))
      + List.filled_by(rng.below(4), _ => 4 + rng.below(20))
  })

  market = Market { jobs: sets[..5], profiles: sets[3..], threshold: Threshold.percent(percent) }
  check_search(market, family_count: 8 + rng.below(20))
}

test "a cut may fall between any two candidates" {
  (jobs, profiles) = related_sets(each(1, 2, 3), 20, 5, 6)
  market = Market { jobs: jobs[..1], profiles, threshold: Threshold.percent(each(20, 50)) }
  check_search(market, family_count: each(2, 6), block_cost: 1)
}

test "every pair of sets of up to 6 tags belongs to one list, however they're put in families" {
  subsets = List.filled_by(64, bits => [0, 1, 2, 3, 4, 5].filter(tag => ((bits >> tag) & 1) == 1))
  market = Market {
    jobs: subsets,
    profiles: subsets,
    threshold: Threshold.percent(each(1, 34, 50, 75)),
  }

  check_search(market, family_count: each(1..=6))
}

test "sets on both sides of the longest that stripes take are matched with each other" {
  sets = [1, 15, 16, 17, 126, 127, 128, 129, 200].flat_map(size => {
    List<List<Int>>.filled_by(6, shift => List.filled_by(size, tag => tag + shift / 2))
  })

  market = Market { jobs: sets, profiles: sets, threshold: Threshold.percent(each(1, 60)) }
  check_search(market, family_count: each(3, 300))
}

test "lists of one size fill stripes of each height, and several in a row" {
  count = each(512, 513, 1025, 2049, 4200)
  profiles = List<List<Int>>.filled_by(count, n => [0, 1 + n % 5, 6 + n * n % 7, 13 + n / 1000])
  market = Market {
    jobs: [[0, 1, 6, 17], [0, 5, 13], [0]],
    profiles,
    threshold: Threshold.percent(25),
  }

  check_search(market, family_count: 1, block_cost: 1 << 30)
}

test "one job's crowded list is shared among blocks" {
  market = Market {
    jobs: [[1]],
    profiles: List.filled(5000, [1]),
    threshold: Threshold.percent(100),
  }

  (catalog, jobs) = market.prepare()
  visits = main_visits(catalog, jobs, batches_of(catalog, jobs, band_of(catalog), 0, head_ratio))
  expect cut_into_blocks(visits, 50_000).size == 6

  found = search_with(catalog, jobs, band_of(catalog), 5000, Tuning {
    least_block_cost: 50_000,
    few_candidates: 0,
  })

  expect found.map(one => Int(one.profile)) == List.filled_by(5000, profile => profile)
}
