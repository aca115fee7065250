// What a visitor has to have found at each stage of a list, and why a stripe takes it to the next.

part of visitor

// What stays the same while a tile's visitors go through their list.
internal spec data Scan { pairs: Pairs, columns: Columns, family: u32, limit: Int }

// The tile's profiles that have been gone through, and those that are left in the current bucket.
// Any that are paused are in neither.
internal spec data Stage { pairs: Pairs, met: List<u32>, ahead: List<u32> }

internal spec fn Stage.first(pairs: Pairs) -> Stage { Stage { pairs, met: [], ahead: [] } }

internal spec fn Stage.after(self, count: Int) -> Stage {
  taken = count.clamp(0, @ahead.size)
  Stage { pairs: @pairs, met: @met + @ahead[..taken], ahead: @ahead[taken..] }
}

internal spec fn Stage.is_of(self, size: Int) -> Bool {
  0 < size <= largest_short_size and is_ascending(@ahead) and every profile in @ahead {
    @pairs.tags(profile).size == size
      and not @met.has(profile)
      and not @pairs.catalog.is_paused(profile)
  }
}

internal spec fn Visitor.is_hoping_as(self, hopeful: Hopeful) -> Bool {
  @first_column == hopeful.first_column and @tag_count == hopeful.tag_count
}

// Only its picks have changed, and its cutoff hasn't risen.
internal spec fn Visitor.is_like(self, earlier: Visitor) -> Bool {
  identical(self, Visitor { ..earlier, picks: @picks })
    and @picks.first == earlier.picks.first
    and @picks.cutoff <= earlier.picks.cutoff
}

internal spec fn Visitor.is_for(self, visit: Visit, cutoff: Int) -> Bool {
  @job == visit.job
    and @main_family == visit.main_family
    and @size == visit.job_size
    and @picks.first == cutoff
}

internal spec fn Visitor.is_new(
  self,
  visit: Visit,
  known: [u32],
  cutoff: Int,
  catalog: Catalog,
) -> Bool {
  most_unlisted = Int(not catalog.lists.is_complete(@main_family))
  @is_for(visit, cutoff)
    and @picks.cutoff == cutoff
    and @picks.grades == []
    and (every limit: Int { limit <= 0 or @picks.is_sound(limit) })
    and @tag_count == known.size
    and @most_shared == min(visit.most_shared, known.size)
    and @is_one_enough == (most_unlisted == 0)
    and @surely_belongs
      == if visit.family == @main_family {
        known.size - catalog.families.count_in(known, @main_family) + most_unlisted + 1
      } else {
        255
      }
}

internal spec fn Visitor.is_needed(self, needed: Int, size: Int, profile: u32) -> Bool {
  both_sizes = @size + size
  not is_grade(@picks.cutoff)
    or both_sizes <= 0
    or (needed > 0 and every shared in 0..=both_sizes {
      (shared >= needed) == beats(shared, both_sizes - shared, profile, @picks.cutoff)
    })
}

internal spec fn Scan.is_home(self, visitor: Visitor, profile: u32) -> Bool {
  @pairs.home(visitor.job, profile, visitor.main_family) == @family
}

// The pair is a short match, and belongs to this list.
internal spec fn Scan.wants(self, visitor: Visitor, profile: u32) -> Bool {
  @pairs.is_short_match(visitor.job, profile) and @is_home(visitor, profile)
}

// The visitor would take the profile, if it were offered now.
internal spec fn Scan.would_take(self, visitor: Visitor, profile: u32) -> Bool {
  @wants(visitor, profile) and @pairs.grade(visitor.job, profile) < visitor.picks.cutoff
}

// What the visitor says of its job is true.
spec fn Scan.describes(self, visitor: Visitor) -> Bool {
  (job, known) = (visitor.job, @pairs.known(visitor.job))
  visitor.size == @pairs.job_size(job)
    and visitor.size <= largest_short_size
    and visitor.tag_count == known.size
    and visitor.is_one_enough == @pairs.catalog.lists.is_complete(visitor.main_family)
    and @columns.spell(visitor.first_column, known)
    and @columns.are_of(@pairs.catalog.families)
    and identical(visitor.filter, @pairs.jobs.filter_of(job))
    and @columns.cover(visitor.filter)
    and every profile: u32 {
      shared = @pairs.shared(job, profile)
      if @is_home(visitor, profile) {
        shared <= visitor.most_shared
      } else {
        shared < visitor.surely_belongs
      }
    }
}

// The picks are the best of what it wants among the profiles that it has met.
internal spec fn Scan.has_met(self, visitor: Visitor, met: [u32]) -> Bool {
  (job, picks) = (visitor.job, visitor.picks)
  picks.is_sound(@limit)
    and @pairs.is_cutoff(job, picks.first)
    and (every grade in picks.grades {
      profile = unpacked(grade).profile
      met.has(profile) and @wants(visitor, profile) and grade == @pairs.grade(job, profile)
    })
    and every profile in met {
      not @wants(visitor, profile) or picks.accounts_for(@pairs.grade(job, profile))
    }
}

// And any profile ahead that it would take shares `needed` tags. If that's 0, there's none.
internal spec fn Scan.is_at(self, visitor: Visitor, stage: Stage, needed: Int) -> Bool {
  opaque

  claim if result {
    visitor.size == @pairs.job_size(visitor.job) and visitor.tag_count <= largest_short_size
  }

  @describes(visitor) and @has_met(visitor, stage.met) and every profile in stage.ahead {
    not @would_take(visitor, profile) or 0 < needed <= @pairs.shared(visitor.job, profile)
  }
}

internal proof fn starting_a_visit(scan: Scan, visitor: Visitor, visit: Visit, stage: Stage) {
  spec (pairs, job) = (scan.pairs, visit.job)

  require visit.is_right(pairs), visit.family == scan.family, 0 < scan.limit <= Int.max_value()
  require visitor.is_new(visit, pairs.known(job), visitor.picks.first, pairs.catalog)
  require pairs.is_cutoff(job, visitor.picks.first), stage.met == [], stage.ahead == []
  require scan.columns.spell(visitor.first_column, pairs.known(job)),
    scan.columns.are_of(pairs.catalog.families)
  require identical(visitor.filter, pairs.jobs.filter_of(job)), scan.columns.cover(visitor.filter)

  claim scan.is_at(visitor, stage, 0)

  prove every profile: u32 {
    if not scan.is_home(visitor, profile) { pairs.shared(job, profile) < visitor.surely_belongs }
  } by {
    if visit.family == visit.main_family {
      sharing_elsewhere(pairs, job, profile, visit.main_family, 0)
    }
  }
}

proof fn cutoff_is_sound(scan: Scan, visitor: Visitor, met: [u32]) {
  require scan.has_met(visitor, met)

  claim scan.pairs.is_cutoff(visitor.job, visitor.picks.cutoff)

  if visitor.picks.cutoff != visitor.picks.first {
    grading(scan.pairs, visitor.job, unpacked(visitor.picks.cutoff).profile)
  }
}

// A profile that shares fewer tags than are needed is no better than the cutoff.
internal proof fn needing(
  scan: Scan,
  visitor: Visitor,
  stage: Stage,
  was_needed: Int,
  needed: Int,
  size: Int,
  earliest: u32,
) {
  spec (pairs, job) = (scan.pairs, visitor.job)

  require scan.is_at(visitor, stage, was_needed),
    size > 0,
    visitor.is_needed(needed, size, earliest)

  claim needed > 0
  claim every profile: u32 {
    if profile >= earliest
        and pairs.tags(profile).size >= size
        and scan.would_take(visitor, profile) {
      needed <= pairs.shared(job, profile) <= visitor.most_shared
    }
  } by {
    being_below(pairs, job, profile, visitor.picks.cutoff)
    shared = pairs.shared(job, profile)
    prove beats(shared, visitor.size + size - shared, earliest, visitor.picks.cutoff)
  }

  cutoff_is_sound(scan, visitor, stage.met)
}

// The stripe has a lane for each of these profiles.
internal spec fn Scan.shows<rows>(self, stripe: Stripe, profiles: [u32]) -> Bool {
  opaque

  claim if result { profiles.size <= rows * row_lanes }

  profiles.size <= rows * row_lanes and every column: u32 {
    every lane in 0..rows * row_lanes {
      stripe.has<rows>(column, lane)
        == (lane < profiles.size
          and has_column(@pairs.tags(profiles[lane]), @columns.of_tag, column))
    }
  }
}

// The family of the first of the columns that a lane is in.
spec fn first_family<rows>(stripe: Stripe, columns: [u32], families: [u32], lane: Int) -> u32? {
  opaque
  at = try columns.find_where(column => stripe.has<rows>(column, lane))
  families.get(columns[at]) else 0
}

spec fn count_in<rows>(
  stripe: Stripe,
  columns: [u32],
  families: [u32],
  family: u32,
  lane: Int,
) -> Int {
  columns.count(column => stripe.has<rows>(column, lane) and families.get(column) == family)
}

proof fn one_more_column<rows>(
  stripe: Stripe,
  columns: [u32],
  at: Int,
  families: [u32],
  family: u32,
) {
  require 0 <= at < columns.size

  claim every lane in 0..rows * row_lanes {
    (earlier, is_in) = (
      first_family<rows>(stripe, columns[..at], families, lane),
      stripe.has<rows>(columns[at], lane),
    )
    first_family<rows>(stripe, columns[..at + 1], families, lane)
      == if earlier is none and is_in { some(families.get(columns[at]) else 0) } else { earlier }
  }

  claim every lane in 0..rows * row_lanes {
    count_in<rows>(stripe, columns[..at + 1], families, family, lane)
      == count_in<rows>(stripe, columns[..at], families, family, lane)
        + Int(stripe.has<rows>(columns[at], lane) and families.get(columns[at]) == family)
  }
}

// The rule for which list a pair belongs to, as a stripe sees it.
spec fn Visitor.belongs<rows>(
  self,
  stripe: Stripe,
  columns: [u32],
  families: [u32],
  family: u32,
  lane: Int,
) -> Bool {
  if count_in<rows>(stripe, columns, families, @main_family, lane) > Int(not @is_one_enough) {
    family == @main_family
  } else {
    first_family<rows>(stripe, columns, families, lane) == family
  }
}

spec fn Scan.columns_of(self, visitor: Visitor) -> [u32] {
  (start, end) = (visitor.first_column, visitor.first_column + padded(visitor.tag_count))
  if 0 <= start <= end <= @columns.of_jobs.size { @columns.of_jobs[start..end] } else { [] }
}

proof fn a_lane_shows_a_pair<rows>(
  scan: Scan,
  visitor: Visitor,
  stripe: Stripe,
  profiles: [u32],
  lane: Int,
) {
  spec (pairs, job, own) = (scan.pairs, visitor.job, scan.columns_of(visitor))
  spec (profile, families) = (profiles[lane], scan.columns.families)

  require scan.describes(visitor), scan.shows<rows>(stripe, profiles), 0 <= lane < profiles.size

  claim stripe.count<rows>(own, lane) == pairs.shared(job, profile)
  claim every at in visitor.tag_count..own.size { not stripe.has<rows>(own[at], lane) }
  claim pairs.shared(job, profile) == 0
    or visitor.belongs<rows>(stripe, own, families, scan.family, lane)
      == scan.is_home(visitor, profile)

  (known, tags, main) = (pairs.known(job), pairs.tags(profile), visitor.main_family)
  unfold scan.shows<rows>(stripe, profiles)

  prove every at, tag in known { families.get(own[at]) == pairs.family(tag) }
  counting_in_step(own, column => stripe.has<rows>(column, lane), known, tag => tags.has(tag))
  counting_in_step(
    own,
    column => stripe.has<rows>(column, lane) and families.get(column) == main,
    known,
    tag => tags.has(tag) and pairs.family(tag) == main,
  )

  if pairs.shared(job, profile) > 0 {
    prove first_family<rows>(stripe, own, families, lane) == pairs.first_family(job, profile)
  }
}

// Each lane's count is the number of tags that the job shares with its profile.
internal proof fn lanes_show_pairs<rows>(
  scan: Scan,
  visitor: Visitor,
  stage: Stage,
  hopeful: Hopeful,
  stripe: Stripe,
  profiles: [u32],
) {
  spec (pairs, own, all) = (scan.pairs, scan.columns_of(visitor), scan.columns.of_jobs)

  require scan.is_at(visitor, stage, hopeful.needed),
    visitor.is_hoping_as(hopeful),
    scan.shows<rows>(stripe, profiles)

  claim hopeful.is_padded<rows>(stripe, all)
  claim every lane in 0..rows * row_lanes {
    hopeful.count<rows>(stripe, all, lane) == stripe.count<rows>(own, lane)
      and stripe.count<rows>(own, lane)
        == if lane < profiles.size { pairs.shared(visitor.job, profiles[lane]) } else { 0 }
  }

  claim every lane, profile in profiles {
    pairs.shared(visitor.job, profile) == 0
      or visitor.belongs<rows>(stripe, own, scan.columns.families, scan.family, lane)
        == scan.is_home(visitor, profile)
  } by {
    a_lane_shows_a_pair<rows>(scan, visitor, stripe, profiles, lane)
  }

  prove every lane, profile in profiles {
    stripe.count<rows>(own, lane) == pairs.shared(visitor.job, profile)
      and every at in visitor.tag_count..own.size { not stripe.has<rows>(own[at], lane) }
  } by {
    a_lane_shows_a_pair<rows>(scan, visitor, stripe, profiles, lane)
  }

  padding_adds_nothing<rows>(hopeful, stripe, all)
}

proof fn a_lane_shows_some_tags<rows>(
  scan: Scan,
  stripe: Stripe,
  profiles: [u32],
  lane: Int,
  tags: [u32],
) {
  require scan.shows<rows>(stripe, profiles), 0 <= lane < profiles.size, scan.columns.have(tags)

  claim is_in_any<rows>(tags, stripe, scan.columns.of_tag, lane)
    == has_any(scan.pairs.tags(profiles[lane]), tags)
}

// A profile suits the job just when its lane passes the filter and it isn't barred.
proof fn lanes_show_who_suits<rows>(
  scan: Scan,
  visitor: Visitor,
  stage: Stage,
  needed: Int,
  stripe: Stripe,
  profiles: [u32],
) {
  spec (pairs, filter) = (scan.pairs, visitor.filter)

  require scan.is_at(visitor, stage, needed), scan.shows<rows>(stripe, profiles)
  require every profile in profiles { not pairs.catalog.is_paused(profile) }

  claim every lane, profile in profiles {
    pairs.suits(visitor.job, profile)
      == (not filter.has_barred(profile)
        and (not filter.names_tags()
          or filter.passes_lane<rows>(stripe, scan.columns.of_tag, lane)))
  } by {
    a_lane_shows_some_tags<rows>(scan, stripe, profiles, lane, filter.unwanted)

    // The same goes for each need.
    prove every need in filter.needs {
      is_in_any<rows>(need, stripe, scan.columns.of_tag, lane) == has_any(pairs.tags(profile), need)
    } by {
      a_lane_shows_some_tags<rows>(scan, stripe, profiles, lane, need)
    }
  }
}

// The lanes with `needed` tags on offer are those whose pairs share that many, belong here and
// suit.
spec fn Scan.are_its_offers(
  self,
  visitor: Visitor,
  offers: Offers,
  needed: Int,
  size: Int,
) -> Bool {
  offers.both_sizes == visitor.size + size
    and offers.profiles.size <= offers.counts.size
    and every lane in 0..offers.counts.size {
      count = offers.count(lane)
      if offers.profiles.get(lane) is some(profile) {
        shared = @pairs.shared(visitor.job, profile)
        (count == 0 or count == shared)
          and (needed <= 0
            or (count >= needed)
              == (shared >= needed
                and @is_home(visitor, profile)
                and @pairs.suits(visitor.job, profile)))
      } else {
        count == 0
      }
    }
}

proof fn taking_offers(
  scan: Scan,
  visitor: Visitor,
  earlier: Visitor,
  stage: Stage,
  offers: Offers,
  was_needed: Int,
  size: Int,
  needed: Int,
  next: Int,
) {
  spec (pairs, job, profiles) = (scan.pairs, visitor.job, offers.profiles)

  require scan.is_at(earlier, stage, was_needed), identical(stage.pairs, pairs), stage.is_of(size)
  require profiles.is_prefix_of(stage.ahead), scan.are_its_offers(earlier, offers, was_needed, size)
  require was_needed > 0, offers.were_made(visitor.picks, earlier.picks, was_needed, scan.limit)
  require identical(visitor, Visitor { ..earlier, picks: visitor.picks })
  require profiles.last() is some(last) and visitor.is_needed(needed, size, last)
  require next == if needed <= min(visitor.most_shared, size) { needed } else { 0 }

  claim visitor.is_like(earlier) and scan.is_at(visitor, stage.after(profiles.size), next)

  cutoff_is_sound(scan, earlier, stage.met)
  later = stage.after(profiles.size)
  prove later.met == stage.met + profiles
  prove every lane, profile in profiles {
    if offers.count(lane) >= was_needed {
      grade = pairs.grade(job, profile)
      offers.grade(lane) == grade
        and unpacked(grade).profile == profile
        and (grade >= earlier.picks.cutoff or scan.wants(visitor, profile))
    }
  } by {
    grading(pairs, job, profile)
    if pairs.grade(job, profile) < earlier.picks.cutoff {
      being_below(pairs, job, profile, earlier.picks.cutoff)
    }
  }

  prove every lane, profile in profiles {
    if scan.wants(visitor, profile) { visitor.picks.accounts_for(pairs.grade(job, profile)) }
  } by {
    prove stage.ahead[lane] == profile and offers.counts[lane] == offers.count(lane)
  }

  prove scan.describes(visitor) and scan.has_met(visitor, later.met)
  needing(scan, visitor, Stage { ..later, ahead: [] }, 0, needed, size, profiles[profiles.size - 1])
}

// A visitor needn't look at profiles that share too few tags with it.
internal proof fn passing(scan: Scan, visitor: Visitor, stage: Stage, needed: Int, count: Int) {
  require scan.is_at(visitor, stage, needed), 0 <= count <= stage.ahead.size
  require needed == 0
    or every profile in stage.ahead[..count] { scan.pairs.shared(visitor.job, profile) < needed }

  claim scan.is_at(visitor, stage.after(count), needed)
}

internal proof fn looking_ahead(
  scan: Scan,
  visitor: Visitor,
  stage: Stage,
  next: Stage,
  needed: Int,
) {
  require scan.is_at(visitor, stage, 0), next.met == stage.met
  require every profile in next.ahead {
    not scan.would_take(visitor, profile) or 0 < needed <= scan.pairs.shared(visitor.job, profile)
  }

  claim scan.is_at(visitor, next, needed)
}
