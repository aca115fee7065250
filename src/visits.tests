import ./grade { first_cutoff, grade_of }
import ./markets { Market, band_of }
import ./threshold { Threshold }

// Tags 10, 20 and 30 are one family. Tags 1 and 3 are rarer, and each in another. A `stray` profile
// has one tag of the first family, which isn't in its prefix.
fn crowd(has_stray: Bool = true) -> (Catalog, Jobs) {
  all = List<List<Int>>.filled(20, [1, 3, 10, 20, 30])
  profiles = all + List<List<Int>>.filled(20, [10, 20, 30])
  market = Market {
    jobs: [[1, 3, 10, 20, 30], [], List.filled_by(128, tag => tag), [7]],
    profiles: profiles + [[7], if has_stray { [1, 3, 5, 30] } else { [] }],
    threshold: Threshold.percent(40),
  }

  market.prepare(family_count: 10)
}

test "a job is matched pairwise if it's long, or has few candidates" {
  (catalog, jobs) = crowd()
  batches = batches_of(catalog, jobs, band_of(catalog), 4, 100)
  expect batches.map(batch => Int(batch.span.size)) == [1, 5, 128]
  expect batches[0].routes == [:pairwise] and batches[2].routes == [:pairwise]
  expect batches[1].routes is [:in_stripes(Main { family: 0, .. })]
}

test "a job that's outside the band is marked as that, however long it is" {
  (catalog, jobs) = crowd()
  batches = batches_of(catalog, jobs, Band { floor: Threshold.percent(41) }, 4, 100)
  expect batches.flat_map(batch => batch.routes) == List.filled(3, Route.outside_band)
}

test "a job visits its main family first, and then the rest of its prefix" {
  (catalog, jobs) = crowd()
  batches = batches_of(catalog, jobs, band_of(catalog), 4, 100)
  first = main_visits(catalog, jobs, batches)
  expect first.map(visit => (visit.place, visit.family, visit.candidate_count)) == [(0, 0, 40)]

  others = other_visits(catalog, jobs, batches, List.filled(4, first_cutoff(catalog.threshold)))
  expect others.map(visit => (visit.place, visit.family, visit.most_shared)) == [(0, 1, 3)]
}

test "a high cutoff spares a job its other visits" {
  (catalog, jobs) = crowd()
  cutoffs = List.filled(4, grade_of(4, 5, 0))
  expect other_visits(catalog, jobs, batches_of(catalog, jobs, band_of(catalog), 4, 100), cutoffs)
    .is_empty()
}

test "a job is spared more if its main family's list has every profile with any of those tags" {
  (catalog, jobs) = crowd(has_stray: false)
  cutoffs = List.filled(4, first_cutoff(catalog.threshold))
  expect other_visits(catalog, jobs, batches_of(catalog, jobs, band_of(catalog), 4, 100), cutoffs)
    .is_empty()
}

test "a job's head is its rarest tags whose lists are far shorter than its main one" {
  profiles = List<List<Int>>.filled_by(40, n => [0, 10] + [1, 2, 3].filter(tag => n < 2 * tag))
  market = Market { jobs: [[0, 10, 1, 2, 3]], profiles, threshold: Threshold.percent(1) }
  (catalog, jobs) = market.prepare(family_count: 10)
  (ratio, head_size) = each((21, 0), (20, 1), (10, 2), (2, 3))
  expect batches_of(catalog, jobs, band_of(catalog), 0, ratio)[0].routes[0].main()?.head_size
    == u8(head_size)
}
