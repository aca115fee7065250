// Offers a job the profiles in a stripe that share enough tags with it, from the best down.

part proofs/offers

import ./counting { is_ascending }
import ./filter { Filter }
import ./grade {
  grade_of, most_combined, packed, packing_keeps_order, profile_part, unpacked, unpacking,
}
import ./picks { Picks }
import ./stripe { Lanes, Tally, row_lanes }
import ./threshold { max_count }

// Offers each of the `belonging` lanes that has `least` tags or more, unless it's barred.
// `both_sizes` is the job's size and the profiles' added together.
internal inline fn offer_best<rows, digits>(
  edit picks: Picks,
  tally: Tally<rows, digits>,
  belonging: Lanes<rows>,
  least: Int,
  both_sizes: u8,
  profiles: [u32],
  filter: Filter,
  limit: Int,
) {
  spec offers = offers_in(tally, belonging, both_sizes, profiles, filter)
  spec is_ready = offers.suit(old picks, limit)

  require least > 0

  claim if is_ready { offers.were_made(picks, old picks, least, limit) }

  var shared = least, better = Lanes<rows>.all_if(false)
  while not tally.at_least(shared + 1).within(belonging).is_empty() { shared += 1 }
  while shared >= least {
    invariant every lane in 0..rows * row_lanes {
      better.has(lane) == (belonging.has(lane) and tally.count(lane) > shared)
    }

    invariant if is_ready { offers.were_made(picks, old picks, shared + 1, limit) }

    lanes = tally.at_least(shared).within(belonging)
    spec before = picks
    proof if is_ready { the_next_are_new(offers, picks, old picks, shared, limit) }
    is_all_taken = offer_all<rows>(
      edit picks,
      lanes.without(better),
      shared,
      profiles,
      filter,
      limit,
      both_sizes,
      proof_only(offers),
    )
    proof if is_ready {
      offering_more(offers, picks, before, old picks, shared, limit)
    }

    // The best are offered first, so once one is refused, the rest would be too.
    if not is_all_taken {
      proof if is_ready {
        the_rest_are_worse(offers, picks, old picks, shared, least, limit)
      }

      return
    }

    better = lanes
    shared -= 1
  }
}

// Offers some lanes that all have `shared` tags, until one is refused. Returns true if none was.
inline fn offer_all<rows>(
  edit picks: Picks,
  lanes: Lanes<rows>,
  shared: Int,
  profiles: [u32],
  filter: Filter,
  limit: Int,
  both_sizes: u8,
  offers: ProofOnly<Offers>,
) -> Bool {
  spec is_ready = offers.are_new(old picks, shared, limit)

  proved require offers.profiles == profiles and offers.both_sizes == both_sizes and shared > 0
  proved require every lane in 0..rows * row_lanes {
    is_on_offer(lanes, profiles, filter, lane) == (offers.count(lane) == shared)
  }

  proved require offers.counts.size == rows * row_lanes

  claim if is_ready {
    offers.were_made_at(picks, old picks, shared, rows * row_lanes, limit)
  }

  claim if is_ready and not result { offers.was_refused(picks, shared) }

  grade = grade_of(shared, both_sizes - shared, 0)
  var queue = lanes.queue()
  spec var next = 0
  while queue.pop() is some(lane) {
    invariant every other in 0..rows * row_lanes {
      queue.has(other) == (other >= next and lanes.has(other))
    }

    invariant if is_ready { offers.were_made_at(picks, old picks, shared, next, limit) }

    if filter.bars(profiles[lane]) {
      proof if is_ready {
        skipping_a_lane(offers, picks, old picks, shared, next, lane, limit)
      }

      spec next = lane + 1
      continue
    }

    spec before = picks
    is_taken = picks.offer(grade + profile_part(profiles[lane]), limit)
    proof if is_ready {
      offering_a_lane(offers, picks, before, old picks, next, lane, limit)
    }

    if not is_taken { return false }
    spec next = lane + 1
  }

  true
}
