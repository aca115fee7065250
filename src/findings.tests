import random
import ./grade { first_cutoff, grade_of }
import ./picks { Picks }
import ./threshold { Threshold }

// Each job is offered `offer_count` profiles, which are dealt out to three blocks.
fn check_best(seed: Int, job_count: Int, offer_count: Int, limit: Int) {
  cutoff = first_cutoff(Threshold(1, 2))
  var rng = random.new(seed), hauls = List.filled(3, Haul()), expected = List<Match>()
  for job in 0..job_count {
    offers = List.filled_by(offer_count, profile => {
      Match { job: u32(job), profile: u32(profile), shared: u32(1 + rng.below(4)), combined: 4 }
    })

    var picks = List.filled(3, Picks(cutoff))
    for offer in reverse offers {
      _ = picks[rng.below(3)].offer(grade_of(offer.shared, 4, offer.profile), limit)
    }

    for block in 0..3 { hauls[block].add(u32(job), picks[block], limit) }
    qualifying = offers.filter(offer => offer.shared >= 2)
    expected.extend(qualifying.sorted_by(offer => 4 - offer.shared).first_items(limit))
  }

  best = thinned(copy hauls, job_count, limit)
  expect best.sum(haul => haul.size()) == expected.size
  if each(false, true) { hauls = best }

  later = hauls.split_off(1)
  expect into_matches(later + hauls, job_count, limit) == expected
}

type Limit = Int where 1 <= it <= 40

test "it keeps each job's best, with ties going to the earlier profile" (
  seed: u32,
  offer_count: u8,
  limit: Limit,
) {
  check_best(seed, 3, 2 * Int(offer_count), limit)
}

test "jobs stay whole and in order when they're written out in parts" {
  check_best(1, 2 * least_part_size, 4, each(2, 100))
}

test "only a job with enough matches gets a lower cutoff" {
  cutoff = first_cutoff(Threshold(1, 4))
  var haul = Haul(), picks = Picks(cutoff)
  expect picks.offer(grade_of(1, 2, 5), 2)
  haul.add(0, picks, 2)
  expect picks.offer(grade_of(2, 3, 9), 2)
  haul.add(1, picks, 2)

  // Equal fractions tie, however they're written.
  expect not picks.offer(grade_of(2, 4, 6), 2)
  expect picks.offer(grade_of(2, 4, 4), 2)

  var cutoffs = [cutoff; 2]
  lower_cutoffs([haul], 2, edit cutoffs)
  expect cutoffs == [cutoff, grade_of(1, 2, 5)]
}
