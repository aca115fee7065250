// A job during a visit to a list, and how it takes its matches from a stripe.

part proofs/visitor

import ./catalog { Catalog, Job }
import ./columns { Columns, padded }
import ./counting { counting_in_step, has_any, is_ascending }
import ./filter { Filter, is_in_any }
import ./grade { Grade, beats, is_grade, largest_short_size, needed_to_beat, unpacked }
import ./offers { Offers, offer_best, offers_in }
import ./pairs { Pairs, being_below, grading, sharing_elsewhere }
import ./picks { Picks }
import ./screen { Hopeful, padding_adds_nothing }
import ./stripe { Lanes, Stripe, has_column, row_lanes }
import ./visits { Visit }

internal data Visitor {
  job: u32,
  filter: read Filter,
  picks: Picks,
  first_column: Int,
  main_family: u32,
  tag_count: u8,
  size: u8,
  most_shared: u8,
  // A pair with this many shared tags is sure to belong to this list.
  surely_belongs: u8,
  // Whether one shared tag of the main family makes a pair belong there, or it takes two.
  is_one_enough: Bool,
}

internal inline fn Visitor.new(
  visit: Visit,
  job: Job,
  filter: Filter,
  cutoff: Grade,
  first_column: Int,
  catalog: Catalog,
) -> Visitor {
  from filter

  claim result.is_new(visit, job.known, cutoff, catalog) and result.first_column == first_column
  claim identical(result.filter, filter)

  main_tags = catalog.families.count_of(job.known, visit.main_family)
  most_unlisted = catalog.lists.most_unlisted(visit.main_family)
  Visitor {
    job: visit.job,
    filter,
    picks: Picks(cutoff),
    first_column,
    main_family: visit.main_family,
    tag_count: u8(job.known.size),
    size: visit.job_size,
    most_shared: min(visit.most_shared, u8(job.known.size)),
    surely_belongs: if visit.family == visit.main_family {
      u8(job.known.size - main_tags + most_unlisted + 1)
    } else {
      u8.max_value()
    },
    is_one_enough: most_unlisted == 0,
  }
}

internal inline fn Visitor.hopeful(self, number: u32, needed: u8) -> Hopeful {
  Hopeful { first_column: @first_column, visitor: number, tag_count: @tag_count, needed }
}

// Returns how many tags a profile has to share to be taken, if it's at least this large and late.
internal inline fn Visitor.needed(self, size: u8, profile: u32) -> Int {
  claim @is_needed(result, size, profile)

  needed_to_beat(@picks.cutoff, @size + size, profile)
}

// Takes its matches among a stripe's `profiles`, which have `size` tags, and returns what it needs
// from later ones. That's 0 if it can't use any more profiles of this size.
internal inline fn Visitor.take_matches<rows, digits>(
  edit self,
  hopeful: Hopeful,
  stripe: Stripe,
  columns: Columns,
  family: u32,
  profiles: [u32],
  size: u8,
  limit: Int,
  stage: ProofOnly<Stage>,
) -> u8 {
  spec scan = Scan { pairs: stage.pairs, columns, family, limit }
  spec is_ready = scan.is_at(old self, stage, hopeful.needed)
    and scan.shows<rows>(stripe, profiles)
    and stage.is_of(size)
    and profiles.is_prefix_of(stage.ahead)
    and (old self).is_hoping_as(hopeful)
    and hopeful.tag_count < 1 << digits

  claim if is_ready {
    @is_like(old self) and scan.is_at(self, stage.after(profiles.size), result)
  }

  own = hopeful.columns_in(columns.of_jobs)
  tally = stripe.tally<rows, digits>(own)
  belonging = if hopeful.needed >= @surely_belongs {
    Lanes<rows>.all_if(true)
  } else {
    @lanes_belonging<rows>(stripe, own, columns.families, family)
  }

  on_offer = if @filter.names_tags() {
    belonging.within(@filter.lanes_accepted<rows>(stripe, columns.of_tag))
  } else {
    belonging
  }

  spec offers = offers_in(tally, on_offer, u8(min(@size + size, 255)), profiles, @filter)
  proof if is_ready {
    lanes_show_pairs<rows>(scan, self, stage, hopeful, stripe, profiles)
    prove every lane in 0..rows * row_lanes {
      tally.count(lane) == hopeful.count<rows>(stripe, columns.of_jobs, lane)
    }

    lanes_show_who_suits<rows>(scan, self, stage, hopeful.needed, stripe, profiles)
    prove scan.are_its_offers(self, offers, hopeful.needed, size)
  }

  offer_best<rows, digits>(
    edit @picks,
    tally,
    on_offer,
    hopeful.needed,
    @size + size,
    profiles,
    @filter,
    limit,
  )

  // Later stripes have later profiles, which lose ties.
  needed = @needed(size, profiles[profiles.size - 1])
  next = if needed <= min(@most_shared, size) { u8(needed) } else { 0 }
  proof if is_ready {
    taking_offers(scan, self, old self, stage, offers, hopeful.needed, size, needed, next)
  }

  next
}

// Returns the lanes whose pairs with the job belong to `family`'s list, by the rule in pairs.stet.
inline fn Visitor.lanes_belonging<rows>(
  self,
  stripe: Stripe,
  columns: [u32],
  families: [u32],
  family: u32,
) -> Lanes<rows> {
  claim every lane in 0..rows * row_lanes {
    result.has(lane) == @belongs<rows>(stripe, columns, families, family, lane)
  }

  no_lanes = Lanes<rows>.all_if(false)
  var any_tag = no_lanes, first_is_here = no_lanes, one_main = no_lanes, two_main = no_lanes
  for at, column in columns {
    invariant every lane in 0..rows * row_lanes {
      first = first_family<rows>(stripe, columns[..at], families, lane)
      mains = count_in<rows>(stripe, columns[..at], families, @main_family, lane)
      any_tag.has(lane) == (first is not none)
        and first_is_here.has(lane) == (first == family)
        and one_main.has(lane) == (mains >= 1)
        and two_main.has(lane) == (mains >= 2)
    }

    proof one_more_column<rows>(stripe, columns, at, families, @main_family)
    lanes = stripe.lanes_in<rows>(column)
    here = lanes.within(Lanes<rows>.all_if(families[column] == family))
    main = lanes.within(Lanes<rows>.all_if(families[column] == @main_family))
    first_is_here = first_is_here.union(here.without(any_tag))
    any_tag = any_tag.union(lanes)
    two_main = two_main.union(main.within(one_main))
    one_main = one_main.union(main)
  }

  in_main = if @is_one_enough { one_main } else { two_main }
  if family == @main_family { first_is_here.union(in_main) } else { first_is_here.without(in_main) }
}
