// Why offering the best first, and stopping at a refusal, is as good as offering them all.

part of offers

// Each lane's number of shared tags, which is 0 if it's not on offer, and its profile.
internal spec data Offers { counts: List<Int>, both_sizes: u8, profiles: List<u32> }

internal spec fn is_on_offer<rows>(
  lanes: Lanes<rows>,
  profiles: [u32],
  filter: Filter,
  lane: Int,
) -> Bool {
  lanes.has(lane) and not filter.has_barred(profiles.get(lane) else 0)
}

internal spec fn offers_in<rows, digits>(
  tally: Tally<rows, digits>,
  belonging: Lanes<rows>,
  both_sizes: u8,
  profiles: [u32],
  filter: Filter,
) -> Offers {
  opaque

  claim result.both_sizes == both_sizes
    and result.profiles == profiles
    and result.counts.size == rows * row_lanes
  claim every lane in 0..rows * row_lanes {
    result.count(lane)
      == if is_on_offer(belonging, profiles, filter, lane) { tally.count(lane) } else { 0 }
  }

  counts = range_list(0, rows * row_lanes)
    .map(lane => if is_on_offer(belonging, profiles, filter, lane) { tally.count(lane) } else { 0 })
  Offers { counts, both_sizes, profiles }
}

internal spec fn Offers.count(self, lane: Int) -> Int { @counts.get(lane) else 0 }

internal spec fn Offers.grade(self, lane: Int) -> Int {
  opaque
  packed(@count(lane), @both_sizes - @count(lane), @profiles.get(lane) else 0)
}

internal spec fn Offers.are_sound(self) -> Bool {
  @both_sizes <= most_combined
    and is_ascending(@profiles)
    and (every profile in @profiles { profile <= max_count })
    and every lane, count in @counts {
      count <= 0 or (lane < @profiles.size and 2 * count <= @both_sizes)
    }
}

// The picks have none of these profiles yet.
internal spec fn Offers.suit(self, picks: Picks, limit: Int) -> Bool {
  @are_sound()
    and picks.is_sound(limit)
    and every grade in picks.grades { not @profiles.has(unpacked(grade).profile) }
}

// The picks have been offered just the lanes that have `least` tags or more.
internal spec fn Offers.were_made(
  self,
  picks: Picks,
  earlier: Picks,
  least: Int,
  limit: Int,
) -> Bool {
  opaque
  picks.is_sound(limit)
    and picks.follows(earlier)
    and (every lane, count in @counts { count < least or picks.accounts_for(@grade(lane)) })
    and every grade in picks.grades {
      earlier.grades.has(grade)
        or (grade < earlier.cutoff
          and any lane in 0..@counts.size { @count(lane) >= least and grade == @grade(lane) })
    }
}

// The same, of the lanes before `end` that have exactly `shared`.
spec fn Offers.were_made_at(
  self,
  picks: Picks,
  earlier: Picks,
  shared: Int,
  end: Int,
  limit: Int,
) -> Bool {
  opaque
  picks.is_sound(limit)
    and picks.follows(earlier)
    and (every lane in 0..end { @count(lane) != shared or picks.accounts_for(@grade(lane)) })
    and every grade in picks.grades {
      earlier.grades.has(grade)
        or (grade < earlier.cutoff
          and any lane in 0..end { @count(lane) == shared and grade == @grade(lane) })
    }
}

spec fn Offers.are_new(self, picks: Picks, shared: Int, limit: Int) -> Bool {
  opaque
  @are_sound()
    and picks.is_sound(limit)
    and every lane, count in @counts { count != shared or not picks.grades.has(@grade(lane)) }
}

spec fn Offers.was_refused(self, picks: Picks, shared: Int) -> Bool {
  any lane in 0..@counts.size { @count(lane) == shared and @grade(lane) >= picks.cutoff }
}

proof fn grades_of_lanes(offers: Offers, a: Int, b: Int) {
  spec (left, right) = (offers.count(a), offers.count(b))

  require offers.are_sound(), left > 0, right > 0

  claim unpacked(offers.grade(a)).profile == offers.profiles[a]
  claim if left > right or (left == right and a < b) { offers.grade(a) < offers.grade(b) }

  unpacking(right, offers.both_sizes - right, offers.profiles[b])
  packing_keeps_order(left, offers.both_sizes - left, offers.profiles[a], offers.grade(b))
}

proof fn lanes_are_in_order(offers: Offers) {
  require offers.are_sound()

  claim every a, left in offers.counts {
    every b, right in offers.counts {
      if right > 0 and (left > right or (left == right and a < b)) {
        offers.grade(a) < offers.grade(b)
      }
    }
  } by {
    grades_of_lanes(offers, a, b)
  }
}

proof fn the_next_are_new(offers: Offers, picks: Picks, first: Picks, shared: Int, limit: Int) {
  require offers.suit(first, limit), offers.were_made(picks, first, shared + 1, limit)

  claim shared <= 0 or offers.are_new(picks, shared, limit)

  unfold offers.were_made(picks, first, shared + 1, limit)
}

proof fn offering_a_lane(
  offers: Offers,
  picks: Picks,
  before: Picks,
  first: Picks,
  next: Int,
  lane: Int,
  limit: Int,
) {
  spec (shared, grade) = (offers.count(lane), offers.grade(lane))

  require 0 <= next <= lane, shared > 0, every other in next..lane { offers.count(other) != shared }
  require offers.are_new(first, shared, limit),
    offers.were_made_at(before, first, shared, next, limit)
  require if before.is_sound(limit) and not before.grades.has(grade) {
    picks.has_taken(before, grade, limit)
  }

  claim offers.were_made_at(picks, first, shared, lane + 1, limit)
  claim if grade >= before.cutoff {
    offers.were_made_at(picks, first, shared, offers.counts.size, limit)
      and offers.was_refused(picks, shared)
  }
}

proof fn skipping_a_lane(
  offers: Offers,
  picks: Picks,
  first: Picks,
  shared: Int,
  next: Int,
  lane: Int,
  limit: Int,
) {
  require offers.were_made_at(picks, first, shared, next, limit)
  require next <= lane, every other in next..=lane { offers.count(other) != shared }

  claim offers.were_made_at(picks, first, shared, lane + 1, limit)
}

proof fn offering_more(
  offers: Offers,
  picks: Picks,
  before: Picks,
  first: Picks,
  shared: Int,
  limit: Int,
) {
  require offers.were_made(before, first, shared + 1, limit)
  require offers.were_made_at(picks, before, shared, offers.counts.size, limit)

  claim offers.were_made(picks, first, shared, limit)
}

proof fn the_rest_are_worse(
  offers: Offers,
  picks: Picks,
  first: Picks,
  shared: Int,
  least: Int,
  limit: Int,
) {
  require offers.are_sound(), 0 < least <= shared
  require offers.were_made(picks, first, shared, limit), offers.was_refused(picks, shared)

  claim offers.were_made(picks, first, least, limit)

  lanes_are_in_order(offers)
}
