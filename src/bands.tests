import ./markets { Market, Percent }
import ./plain { first_of_each_job, related_sets }

type FamilyCount = Int where 1 <= it <= 40
type CostBits = Int where 8 <= it <= 14

test "the matches don't depend on where the bands end" (
  seed: u32,
  percent: Percent,
  families: FamilyCount,
  cost_bits: CostBits,
) {
  (jobs, profiles) = related_sets(seed, 10, 10, 40)
  market = Market { jobs, profiles, threshold: Threshold.percent(percent) }.with_drawn_rules(seed)
  (catalog, prepared) = market.prepare(families)
  all = market.expected()
  for limit in [2, profiles.size] {
    expect search_in_bands(catalog, prepared, limit, 1 << cost_bits)
      == first_of_each_job(all, limit)
  }
}

// Returns where each band starts, and whether it has lists of its own. Each profile has a rare tag
// and one of the jobs', which is only in its prefix at 50% or less.
fn bands_of(percent: Int, own_percents: [Int]) -> List<(Int, Bool)> {
  market = Market {
    jobs: List.filled(own_percents.size, [0, 1]),
    profiles: List<List<Int>>.filled_by(200, n => [n % 2, 2 + n]),
    threshold: Threshold.percent(percent),
    own_thresholds: own_percents.map(own => some(Threshold.percent(own))),
  }

  (catalog, jobs) = market.prepare()
  var bands = List<(Int, Bool)>(), next: Threshold? = jobs.lowest_threshold()
  while next is some(floor) {
    (band, relisted) = band_from(floor, catalog, jobs, 1000)
    bands.push((floor.numerator, relisted is not none))
    next = band.ceiling
  }

  bands
}

test "the other jobs keep the index's lists when one job needs longer ones" {
  expect bands_of(70, [40, 70, 90]) == [(40, true), (70, false)]
  expect bands_of(70, [40, 90]) == [(40, true), (70, false)]
}

test "jobs get shorter lists than the index's when that pays" {
  expect bands_of(40, [40, 70, 90]) == [(40, false), (70, true)]
}

test "thresholds that would get the same lists are one band" {
  expect bands_of(70, [60, 70, 80, 90]) == [(60, true)]
  expect bands_of(20, [20, 30, 50]) == [(20, false)]
}

test "paused profiles are left out of a call's lists if jobs would meet them pairwise" {
  (size, first_paused, is_relisted) = each((127, 1, false), (128, 0, false), (128, 1, true))
  profiles = List.filled(40, List.filled_by(size, tag => tag))
  paused = Set.of(List.filled_by(40, profile => profile)[first_paused..])
  market = Market { jobs: [[0, 1, 2]], profiles, threshold: Threshold.percent(1), paused }
  (catalog, jobs) = market.prepare()
  (band, relisted) = band_from(catalog.threshold, catalog, jobs, 1000)
  expect band.ceiling is none and (relisted is not none) == is_relisted
  expect (relisted else catalog).lists.size_of(0) == if is_relisted { 1 } else { 40 }
}
