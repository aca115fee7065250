import random
import ./catalog { band_of, prepare }
import ./plain {
  first_of_each_job, plain_matches, related_sets, some_conditions, some_pauses, some_thresholds,
  suitable,
}

// Checks the search with nobody ruled out, then with some conditions and pauses, and then with the
// jobs' own thresholds as well.
fn check_cuts(jobs: [List<Int>], profiles: [List<Int>], percent: Int, families: Int, cost: Int) {
  (catalog, prepared) = prepare(jobs, profiles, percent, families)
  all = plain_matches(jobs, profiles, percent, 100)
  check_limits(catalog, prepared, all, cost)

  var rng = random.new(all.size + families + cost)
  conditions = some_conditions(edit rng, jobs, profiles)
  paused = some_pauses(edit rng, profiles.size)
  (with_pauses, with_conditions) =
    prepare(jobs, profiles, percent, families, conditions, paused.keys())
  check_limits(with_pauses, with_conditions, suitable(all, profiles, conditions, paused), cost)

  thresholds = some_thresholds(edit rng, jobs.size)
  by_own = plain_matches(jobs, profiles, percent, 100, thresholds)
  (lowered, with_thresholds) =
    prepare(jobs, profiles, percent, families, conditions, paused.keys(), thresholds)
  check_limits(lowered, with_thresholds, suitable(by_own, profiles, conditions, paused), cost)
}

fn check_limits(catalog: Catalog, prepared: Jobs, all: [Match], cost: Int) {
  for limit in [1, 3, 33, catalog.profiles.count] {
    for (few, ratio) in [(0, head_ratio), (10, head_ratio), (0, 2)] {
      tuning = Tuning {
        least_block_cost: cost,
        few_candidates: few,
        head_ratio: ratio,
        headless_cost: 0,
        spare_grades: if ratio == head_ratio { 1 } else { spare_grades },
      }

      expect search_with(catalog, prepared, band_of(catalog), limit, tuning)
        == first_of_each_job(all, limit)
    }
  }
}

type Percent = Int where 1 <= it <= 100
type FamilyCount = Int where 1 <= it <= 16
type BlockCost = Int where 20 <= it <= 20_000

test "the matches don't depend on the families, or on where the blocks are cut" (
  seed: u32,
  percent: Percent,
  families: FamilyCount,
  block_cost: BlockCost,
) {
  (jobs, profiles) = related_sets(seed, 30, 10, 16)
  check_cuts(jobs[..6], profiles, percent, families, block_cost)
}

test "pairs that share a rare keyword keep their true counts" (seed: u32, percent: Percent) {
  var rng = random.new(seed)
  sets = List<List<Int>>.filled_by(50, _ => {
    List.filled_by(1 + rng.below(5), _ => rng.below(4))
      + List.filled_by(rng.below(4), _ => 4 + rng.below(20))
  })

  check_cuts(sets[..5], sets[3..], percent, 8 + rng.below(20), least_block_cycles)
}

test "a cut may fall between any two candidates" {
  (jobs, profiles) = related_sets(each(1, 2, 3), 20, 5, 6)
  check_cuts(jobs[..1], profiles, each(20, 50), each(2, 6), 1)
}

test "every pair of sets of up to 6 tags belongs to one list, however they're put in families" {
  subsets = List.filled_by(64, bits => [0, 1, 2, 3, 4, 5].filter(tag => ((bits >> tag) & 1) == 1))
  check_cuts(subsets, subsets, each(1, 34, 50, 75), each(1..=6), least_block_cycles)
}

test "sets on both sides of the longest that stripes take are matched with each other" {
  sets = [1, 15, 16, 17, 126, 127, 128, 129, 200].flat_map(size => {
    List<List<Int>>.filled_by(6, shift => List.filled_by(size, tag => tag + shift / 2))
  })

  check_cuts(sets, sets, each(1, 60), each(3, 300), least_block_cycles)
}

test "lists of one size fill stripes of each height, and several in a row" {
  count = each(512, 513, 1025, 2049, 4200)
  profiles = List<List<Int>>.filled_by(count, n => [0, 1 + n % 5, 6 + n * n % 7, 13 + n / 1000])
  check_cuts([[0, 1, 6, 17], [0, 5, 13], [0]], profiles, 25, 1, 1 << 30)
}

test "one job's crowded list is shared among blocks" {
  (catalog, jobs) = prepare([[1]], List.filled(5000, [1]), 100, 2)
  visits = main_visits(catalog, jobs, batches_of(catalog, jobs, band_of(catalog), 0, head_ratio))
  expect cut_into_blocks(visits, 50_000).size == 6

  found = search_with(catalog, jobs, band_of(catalog), 5000, Tuning {
    least_block_cost: 50_000,
    few_candidates: 0,
  })

  expect found.map(one => Int(one.profile)) == List.filled_by(5000, profile => profile)
}
