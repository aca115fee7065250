import ./catalog { band_of, prepare }
import ./grade { first_cutoff, grade_of }

// Tags 10, 20 and 30 are one family. Tags 1 and 3 are rarer, and each in another. A `stray` profile
// has one tag of the first family, which isn't in its prefix.
fn crowd(has_stray: Bool = true) -> (Catalog, Jobs) {
  all = List<List<Int>>.filled(20, [1, 3, 10, 20, 30])
  profiles = all + List<List<Int>>.filled(20, [10, 20, 30])
  prepare(
    [[1, 3, 10, 20, 30], [], List.filled_by(128, tag => tag), [7]],
    profiles + [[7], if has_stray { [1, 3, 5, 30] } else { [] }],
    40,
    10,
  )
}

test "a job is matched pairwise if it's long, or has few candidates" {
  (catalog, jobs) = crowd()
  mains = batches_of(catalog, jobs, band_of(catalog), 4, 100)
    .map(batch => (Int(batch.span.size), batch.mains.map(main => main?.family)))
  expect mains == [(1, [none]), (5, [0]), (128, [none])]
}

test "a job visits its main family first, and then the rest of its prefix" {
  (catalog, jobs) = crowd()
  batches = batches_of(catalog, jobs, band_of(catalog), 4, 100)
  first = main_visits(catalog, jobs, batches)
  expect first.map(visit => (visit.place, visit.family, visit.candidate_count)) == [(0, 0, 40)]

  others = other_visits(catalog, jobs, batches, List.filled(4, first_cutoff(catalog.threshold)))
  expect others.map(visit => (visit.place, visit.family, visit.most_shared)) == [(0, 1, 3)]
}

test "a high cutoff spares a job its other visits" {
  (catalog, jobs) = crowd()
  cutoffs = List.filled(4, grade_of(4, 5, 0))
  expect other_visits(catalog, jobs, batches_of(catalog, jobs, band_of(catalog), 4, 100), cutoffs)
    .is_empty()
}

test "a job is spared more if its main family's list has every profile with any of those tags" {
  (catalog, jobs) = crowd(has_stray: false)
  cutoffs = List.filled(4, first_cutoff(catalog.threshold))
  expect other_visits(catalog, jobs, batches_of(catalog, jobs, band_of(catalog), 4, 100), cutoffs)
    .is_empty()
}

test "a job's head is its rarest tags whose lists are far shorter than its main one" {
  profiles = List<List<Int>>.filled_by(40, n => [0, 10] + [1, 2, 3].filter(tag => n < 2 * tag))
  (catalog, jobs) = prepare([[0, 10, 1, 2, 3]], profiles, 1, 10)
  (ratio, head_size) = each((21, none), (20, some(1)), (10, some(2)), (2, some(3)))
  expect batches_of(catalog, jobs, band_of(catalog), 0, ratio)[0].mains[0]?.head_size
    == head_size.map(size => u8(size))
}
