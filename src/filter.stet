// A job's conditions, in the form that the search uses.

part proofs/filter

import bitset { BitSet }
import sorted/numbers
import ./conditions { Conditions }
import ./counting { has_any }
import ./numbering { Usage, names_in, spells }
import ./stripe { Lanes, Stripe, row_lanes }

// The tags have the profiles' numbers for them. Those that no profile has are left out, so a need
// may be empty here, and then nobody meets it.
internal type Filter {
  internal readonly needs: List<List<u32>> = [],
  internal readonly unwanted: List<u32> = [],
  barred: List<u32> = [],
}
  claim @barred.is_sorted()

// A profile with these tags meets the needs, and has nothing that's unwanted.
internal spec fn Filter.passes(self, tags: [u32]) -> Bool {
  (every need in @needs { has_any(tags, need) }) and not has_any(tags, @unwanted)
}

internal spec fn Filter.has_barred(self, profile: u32) -> Bool {
  opaque
  @barred.has(profile)
}

// The same as `passes`, as a stripe sees it.
internal spec fn Filter.passes_lane<rows>(
  self,
  stripe: Stripe,
  column_of: [u32],
  lane: Int,
) -> Bool {
  opaque
  (every need in @needs { is_in_any<rows>(need, stripe, column_of, lane) })
    and not is_in_any<rows>(@unwanted, stripe, column_of, lane)
}

internal spec fn is_in_any<rows>(tags: [u32], stripe: Stripe, column_of: [u32], lane: Int) -> Bool {
  any tag in tags {
    column_of.get(tag) is some(column) and stripe.has<rows>(column, lane)
  }
}

internal const no_filter = Filter {}

internal fn Filter.of<Tag: Key + Copy>(
  conditions: Conditions<Tag>,
  of_profiles: Map<Tag, Usage>,
) -> Filter {
  claim result.stands_for(conditions, of_profiles)

  var barred = conditions.barred.filter_map(profile => u32.of(profile))
  numbers.sort_u32s(edit barred)
  Filter {
    needs: conditions.needs.map(need => known_numbers(need, of_profiles)),
    unwanted: known_numbers(conditions.unwanted, of_profiles),
    barred,
  }
}

fn known_numbers<Tag: Key + Copy>(tags: [Tag], of_profiles: Map<Tag, Usage>) -> List<u32> {
  claim are_numbers_of(result, tags, names_in(of_profiles))

  tags.filter_map(tag => of_profiles.position(tag).map(number => u32(number)))
}

internal inline fn Filter.bars(self, profile: u32) -> Bool {
  claim result == @has_barred(profile)

  if @barred.is_empty() { return false }
  @barred.get(@barred.partition_point(barred => barred < profile)) == profile
}

internal inline fn Filter.names_tags(self) -> Bool { @needs.size > 0 or @unwanted.size > 0 }

internal fn Filter.accepts(self, tags: BitSet) -> Bool {
  @needs.all(need => need.any(tag => tags.has(tag))) and not @unwanted.any(tag => tags.has(tag))
}

// The same, for all of a stripe's profiles at once. Each of the filter's tags has to have a column.
internal inline fn Filter.lanes_accepted<rows>(
  self,
  stripe: Stripe,
  column_of: [u32],
) -> Lanes<rows> {
  claim every lane in 0..rows * row_lanes {
    result.has(lane) == @passes_lane<rows>(stripe, column_of, lane)
  }

  var lanes = Lanes<rows>.all_if(true).without(lanes_with_any<rows>(@unwanted, stripe, column_of))
  for need in @needs {
    lanes = lanes.within(lanes_with_any<rows>(need, stripe, column_of))
  }

  lanes
}

inline fn lanes_with_any<rows>(tags: [u32], stripe: Stripe, column_of: [u32]) -> Lanes<rows> {
  claim every lane in 0..rows * row_lanes {
    result.has(lane) == is_in_any<rows>(tags, stripe, column_of, lane)
  }

  var lanes = Lanes<rows>.all_if(false)
  for tag in tags { lanes = lanes.union(stripe.lanes_in<rows>(column_of[tag])) }

  lanes
}
