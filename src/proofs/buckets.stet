// Why all of a tile's visitors keep pace, though most of them skip most of its stripes.

part of sweep

spec fn Sweep.scan(self) -> Scan {
  Scan { pairs: @stage.pairs, columns: @columns, family: @family, limit: @limit }
}

spec fn are_like(visitors: [Visitor], earlier: [Visitor]) -> Bool {
  visitors.size == earlier.size and every n, visitor in visitors { visitor.is_like(earlier[n]) }
}

spec fn is_among(number: Int, hopefuls: [Hopeful]) -> Bool {
  any hopeful in hopefuls { hopeful.visitor == number }
}

// Each hopeful stands for a different visitor.
spec fn are_of(hopefuls: [Hopeful], visitors: [Visitor]) -> Bool {
  is_chain(hopefuls, (a, b) => a.visitor < b.visitor) and every hopeful in hopefuls {
    hopeful.visitor < visitors.size and visitors[hopeful.visitor].is_hoping_as(hopeful)
  }
}

spec fn are_hopeful(scan: Scan, visitors: [Visitor], hopefuls: [Hopeful], stage: Stage) -> Bool {
  are_of(hopefuls, visitors) and every hopeful in hopefuls {
    hopeful.needed > 0 and scan.is_at(visitors[hopeful.visitor], stage, hopeful.needed)
  }
}

// All the visitors are at this stage, and only the hopefuls would take anything that's ahead.
spec fn are_at(scan: Scan, visitors: [Visitor], hopefuls: [Hopeful], stage: Stage) -> Bool {
  are_hopeful(scan, visitors, hopefuls, stage)
    and every n, visitor in visitors { is_among(n, hopefuls) or scan.is_at(visitor, stage, 0) }
}

spec fn Sweep.is_in_bucket(self) -> Bool { are_at(@scan(), @visitors, @hopefuls, @stage) }

spec fn Sweep.is_between_buckets(self) -> Bool {
  every visitor in @visitors { @scan().is_at(visitor, @stage, 0) }
}

// The profiles at these places are the next ones ahead.
spec fn Sweep.can_search(self, shelf: Shelf, places: [u32]) -> Bool {
  @is_in_bucket()
    and @stage.is_of(shelf.size)
    and shelf.is_in(@stage.pairs.catalog.profiles)
    and (every place in places { place < shelf.numbers.size })
    and numbers_at(shelf.numbers, places).is_prefix_of(@stage.ahead)
}

spec fn Sweep.has_passed(self, earlier: Sweep, count: Int) -> Bool {
  identical(@stage, earlier.stage.after(count))
    and identical(@scan(), earlier.scan())
    and @is_in_bucket()
    and are_like(@visitors, earlier.visitors)
}

proof fn searching_on(
  sweep: Sweep,
  first: Sweep,
  shelf: Shelf,
  places: [u32],
  start: Int,
  count: Int,
) {
  require first.can_search(shelf, places),
    sweep.has_passed(first, start),
    0 <= start <= start + count <= places.size

  claim sweep.can_search(shelf, places[start..start + count])
}

proof fn skipping(scan: Scan, visitors: [Visitor], hopefuls: [Hopeful], stage: Stage, count: Int) {
  require are_at(scan, visitors, hopefuls, stage), 0 <= count <= stage.ahead.size
  require count == 0 or hopefuls.size == 0

  claim are_at(scan, visitors, hopefuls, stage.after(count))
}

// Only the hopefuls at the positions in `hits` have yet to go from one stage to the later one.
spec fn are_passing(
  scan: Scan,
  visitors: [Visitor],
  hopefuls: [Hopeful],
  stage: Stage,
  later: Stage,
  hits: [u32],
) -> Bool {
  opaque
  are_of(hopefuls, visitors)
    and is_ascending(hits)
    and (every hit in hits { hit < hopefuls.size })
    and (every at, hopeful in hopefuls {
      is_hit = any hit in hits { hit == at }
      scan.is_at(visitors[hopeful.visitor], if is_hit { stage } else { later }, hopeful.needed)
    })
    and every n, visitor in visitors { is_among(n, hopefuls) or scan.is_at(visitor, later, 0) }
}

spec fn Sweep.is_taking<rows>(self, hits: [u32], size: u8) -> Bool {
  @scan().shows<rows>(@stripe, @profiles)
    and @stage.is_of(size)
    and @profiles.is_prefix_of(@stage.ahead)
    and are_passing(@scan(), @visitors, @hopefuls, @stage, @stage.after(@profiles.size), hits)
}

proof fn missing<rows>(
  scan: Scan,
  visitors: [Visitor],
  hopefuls: [Hopeful],
  stage: Stage,
  stripe: Stripe,
  profiles: [u32],
  hits: [u32],
) {
  spec later = stage.after(profiles.size)

  require are_at(scan, visitors, hopefuls, stage),
    scan.shows<rows>(stripe, profiles),
    profiles.is_prefix_of(stage.ahead)
  require are_hits<rows>(hits, hopefuls, stripe, scan.columns.of_jobs)

  claim are_passing(scan, visitors, hopefuls, stage, later, hits)
  claim hits.size > 0 or are_at(scan, visitors, hopefuls, later)

  prove every hopeful in hopefuls {
    if hopeful.misses<rows>(stripe, scan.columns.of_jobs) {
      scan.is_at(visitors[hopeful.visitor], later, hopeful.needed)
    }
  } by {
    visitor = visitors[hopeful.visitor]
    lanes_show_pairs<rows>(scan, visitor, stage, hopeful, stripe, profiles)
    prove every lane, profile in profiles {
      hopeful.count<rows>(stripe, scan.columns.of_jobs, lane)
        == scan.pairs.shared(visitor.job, profile)
    }

    passing(scan, visitor, stage, hopeful.needed, profiles.size)
  }
}

proof fn the_next_hit_is_ready(
  scan: Scan,
  visitors: [Visitor],
  hopefuls: [Hopeful],
  stage: Stage,
  later: Stage,
  hits: [u32],
) {
  require hits.size > 0, are_passing(scan, visitors, hopefuls, stage, later, hits)

  claim hopefuls.get(hits[0]) is some(hopeful)
    and visitors.get(hopeful.visitor) is some(visitor)
    and visitor.is_hoping_as(hopeful)
    and scan.is_at(visitor, stage, hopeful.needed)
}

proof fn taking_a_hit(
  scan: Scan,
  visitors: [Visitor],
  earlier: [Visitor],
  hopefuls: [Hopeful],
  earlier_hopefuls: [Hopeful],
  stage: Stage,
  later: Stage,
  hits: [u32],
) {
  spec (at, hopeful) = (hits[0], hopefuls[hits[0]])
  spec visitor = visitors[hopeful.visitor]

  require hits.size > 0, are_passing(scan, earlier, earlier_hopefuls, stage, later, hits)
  require hopefuls.size == earlier_hopefuls.size, visitors.size == earlier.size
  require at < hopefuls.size, hopeful.visitor < visitors.size
  require hopefuls
    == earlier_hopefuls.with_item_at(at, Hopeful { ..earlier_hopefuls[at], needed: hopeful.needed })
  require identical(visitors, earlier.with_item_at(hopeful.visitor, visitor))
  require visitor.is_like(earlier[hopeful.visitor]), scan.is_at(visitor, later, hopeful.needed)

  claim are_passing(scan, visitors, hopefuls, stage, later, hits[1..])
}

proof fn dropping_losses(
  scan: Scan,
  visitors: [Visitor],
  hopefuls: [Hopeful],
  stage: Stage,
  later: Stage,
) {
  spec kept = hopefuls.filter(hopeful => hopeful.needed > 0)

  require are_passing(scan, visitors, hopefuls, stage, later, [])

  claim are_at(scan, visitors, kept, later)
  claim kept == hopefuls or any hopeful in hopefuls { hopeful.needed == 0 }
}

// It would take no profile that's this large or larger.
spec fn is_finished(scan: Scan, visitor: Visitor, size: Int) -> Bool {
  every profile: u32 {
    scan.pairs.tags(profile).size < size or not scan.would_take(visitor, profile)
  }
}

spec fn is_listed(number: Int, waiting: [u32]) -> Bool {
  any other in waiting { other == number }
}

spec fn only_waiting_could_take(
  scan: Scan,
  visitors: [Visitor],
  waiting: [u32],
  size: Int,
) -> Bool {
  is_ascending(waiting) and every n, visitor in visitors {
    is_listed(n, waiting) or every profile: u32 {
      scan.pairs.tags(profile).size != size or not scan.would_take(visitor, profile)
    }
  }
}

spec fn drops_the_finished(
  scan: Scan,
  visitors: [Visitor],
  earlier: [u32],
  waiting: [u32],
  size: Int,
) -> Bool {
  opaque
  is_ascending(waiting)
    and (every number in waiting { earlier.has(number) })
    and every number in earlier {
      number < visitors.size and (waiting.has(number) or is_finished(scan, visitors[number], size))
    }
}

// The same as `are_at`, for the visitors that are `done`.
spec fn are_gathered(
  scan: Scan,
  visitors: [Visitor],
  hopefuls: [Hopeful],
  stage: Stage,
  done: [u32],
) -> Bool {
  opaque
  are_hopeful(scan, visitors, hopefuls, stage)
    and (every hopeful in hopefuls { done.has(hopeful.visitor) })
    and every n in done {
      n < visitors.size and (is_among(n, hopefuls) or scan.is_at(visitors[n], stage, 0))
    }
}

proof fn gathering_one(
  scan: Scan,
  visitors: [Visitor],
  earlier: [Hopeful],
  hopefuls: [Hopeful],
  stage: Stage,
  done: [u32],
  number: u32,
) {
  require are_gathered(scan, visitors, earlier, stage, done),
    number < visitors.size,
    every n in done { n < number }
  require if hopefuls.get(earlier.size) is some(hopeful) {
    hopefuls == earlier + [hopeful]
      and hopeful.visitor == number
      and are_hopeful(scan, visitors, [hopeful], stage)
  } else {
    hopefuls == earlier and scan.is_at(visitors[number], stage, 0)
  }

  claim are_gathered(scan, visitors, hopefuls, stage, done + [number])
}

proof fn keeping_one(
  scan: Scan,
  visitors: [Visitor],
  done: [u32],
  earlier: [u32],
  waiting: [u32],
  number: u32,
  size: Int,
) {
  require drops_the_finished(scan, visitors, done, earlier, size),
    number < visitors.size,
    every n in done { n < number }
  require waiting == earlier + [number]
    or (waiting == earlier and is_finished(scan, visitors[number], size))

  claim drops_the_finished(scan, visitors, done + [number], waiting, size)
}

proof fn gathering_all(
  scan: Scan,
  visitors: [Visitor],
  hopefuls: [Hopeful],
  stage: Stage,
  next: Stage,
  waiting: [u32],
  size: Int,
) {
  require every visitor in visitors { scan.is_at(visitor, stage, 0) }
  require next.met == stage.met, next.is_of(size), identical(next.pairs, scan.pairs)
  require are_gathered(scan, visitors, hopefuls, next, waiting),
    only_waiting_could_take(scan, visitors, waiting, size)

  claim are_at(scan, visitors, hopefuls, next)
}
