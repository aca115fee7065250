// What a round's visits have to be, and why those that are planned lose no pair.

part of visits

internal spec fn Batch.job(self, jobs: Jobs, n: Int) -> u32 {
  jobs.sets.numbers(@span.size).get(@span.start + n) else 0
}

internal spec fn Batch.is_right(self, pairs: Pairs) -> Bool {
  @span.is_in(pairs.jobs.sets)
    and @routes.size == @span.end - @span.start
    and every n, route in @routes {
      if route is :in_stripes(Main { family, most_elsewhere, .. }) {
        @span.size <= largest_short_size
          and most_elsewhere >= pairs.most_elsewhere(@job(pairs.jobs, n), family, 0)
      }
    }
}

internal spec fn Batch.is_routed_for(self, band: Band, jobs: Jobs) -> Bool {
  every n, route in @routes {
    (route is not :outside_band) == band.has(jobs.threshold_of(@job(jobs, n)))
  }
}

internal proof fn only_the_band_has_mains(batches: [Batch], pairs: Pairs, band: Band) {
  spec jobs = pairs.jobs

  require are_batches(batches, pairs), every batch in batches { batch.is_routed_for(band, jobs) }

  claim every job: u32 {
    main_family_of(batches, jobs, job) is none or band.has(jobs.threshold_of(job))
  }
}

// Each job that isn't empty is in one batch.
internal spec fn are_batches(batches: [Batch], pairs: Pairs) -> Bool {
  spans = batches.map(batch => batch.span)
  (every batch in batches { batch.is_right(pairs) })
    and are_in_order(spans)
    and every size: Count { covers(spans, size, pairs.jobs.sets.numbers(size).size) }
}

internal spec fn main_family_of(batches: [Batch], jobs: Jobs, job: u32) -> u32? {
  opaque
  (size, place) = (jobs.sets.tags(job).size, jobs.sets.place_of(job))
  at = try batches.find_where(batch => batch.span.has(size, place))
  (try batches[at].routes.get(place - batches[at].span.start)).main()?.family
}

internal proof fn mains_are_in_their_batches(batches: [Batch], pairs: Pairs) {
  spec jobs = pairs.jobs

  require are_batches(batches, pairs)

  claim every batch in batches {
    every n, route in batch.routes {
      main_family_of(batches, jobs, batch.job(jobs, n)) == route.main()?.family
    }
  }

  claim every job: u32 {
    pairs.job_size(job) == 0 or any batch in batches {
      n = jobs.sets.place_of(job) - batch.span.start
      0 <= n < batch.routes.size and batch.job(jobs, n) == job
    }
  } by {
    prove covers(
      batches.map(batch => batch.span),
      pairs.job_size(job),
      jobs.sets.numbers(pairs.job_size(job)).size,
    )
  }
}

internal spec fn Visit.is_for(self, pairs: Pairs, profile: u32) -> Bool {
  pairs.home(@job, profile, @main_family) == @family
}

internal spec fn Visit.is_right(self, pairs: Pairs) -> Bool {
  opaque
  pairs.is_at(@job, @job_size, @place) and @job_size <= largest_short_size and every profile: u32 {
    not @is_for(pairs, profile) or pairs.shared(@job, profile) <= @most_shared
  }
}

// The visits to a list are in order of the job's size, and no job makes two.
internal spec fn may_precede(a: Visit, b: Visit) -> Bool {
  a.family != b.family or (a.job_size <= b.job_size and a.job != b.job)
}

internal spec data Round { pairs: Pairs, is_first: Bool, cutoffs: List<Grade> }

internal spec fn Round.first(pairs: Pairs) -> Round { Round { pairs, is_first: true, cutoffs: [] } }

internal spec fn Round.second(pairs: Pairs, cutoffs: [Grade]) -> Round {
  Round { pairs, is_first: false, cutoffs }
}

// The first round has to find the short matches that belong to a job's main family, and the second
// all its others that are below its cutoff.
internal spec fn Round.wants(self, job: u32, profile: u32, main: u32) -> Bool {
  @pairs.is_short_match(job, profile)
    and if @pairs.home(job, profile, main) == main {
      @is_first
    } else {
      not @is_first
        and @cutoffs.get(job) is some(cutoff)
        and is_grade(cutoff)
        and @pairs.grade(job, profile) < cutoff
    }
}

internal spec fn Round.allows(self, visits: [Visit]) -> Bool {
  is_chain(visits, (a, b) => may_precede(a, b)) and every visit in visits {
    visit.is_right(@pairs) and (visit.family == visit.main_family) == @is_first
  }
}

internal spec fn Round.has_enough(self, visits: [Visit], job: u32, main: u32) -> Bool {
  every profile: u32 {
    not @wants(job, profile, main) or any visit in visits {
      visit.job == job and visit.family == @pairs.home(job, profile, main)
    }
  }
}

// Each pair that the round wants has a visit to the list that it belongs to, and only one.
internal spec fn Round.is_planned(self, visits: [Visit], batches: [Batch]) -> Bool {
  opaque
  @allows(visits)
    and (every visit in visits {
      main_family_of(batches, @pairs.jobs, visit.job) == visit.main_family
    })
    and every job: u32 {
      if main_family_of(batches, @pairs.jobs, job) is some(main) { @has_enough(visits, job, main) }
    }
}

// The same, for the first `count` jobs of a batch.
spec fn Round.plans(self, visits: [Visit], batch: Batch, count: Int) -> Bool {
  opaque
  0 <= count <= batch.routes.size
    and @allows(visits)
    and (every visit in visits {
      n = visit.place - batch.span.start
      visit.job_size == batch.span.size
        and 0 <= n < count
        and visit.job == batch.job(@pairs.jobs, n)
        and batch.routes[n].main()?.family == visit.main_family
    })
    and every n in 0..count {
      if batch.routes[n] is :in_stripes(main) {
        @has_enough(visits, batch.job(@pairs.jobs, n), main.family)
      }
    }
}

// The same, for one job.
spec fn Round.plans_job(self, visits: [Visit], job: u32, main: u32) -> Bool {
  @allows(visits)
    and (every visit in visits { visit.job == job and visit.main_family == main })
    and @has_enough(visits, job, main)
}

// The job visits the family of each tag before `position` once, unless that's its main one.
spec fn Round.plans_up_to(self, visits: [Visit], job: u32, main: u32, position: Int) -> Bool {
  opaque
  done = @pairs.known(job)[..position.clamp(0, @pairs.known(job).size)]
  @allows(visits)
    and (every visit in visits {
      visit.job == job
        and visit.main_family == main
        and any tag in done { @pairs.family(tag) == visit.family }
    })
    and every tag in done {
      @pairs.family(tag) == main or any visit in visits { visit.family == @pairs.family(tag) }
    }
}

proof fn planning_a_tag(
  round: Round,
  before: [Visit],
  visits: [Visit],
  job: u32,
  main: u32,
  position: Int,
) {
  spec (pairs, known) = (round.pairs, round.pairs.known(job))
  spec family = pairs.family(known[position])

  require 0 <= position < known.size,
    not round.is_first,
    round.plans_up_to(before, job, main, position)
  require if family == main or known[..position].any(earlier => pairs.family(earlier) == family) {
    visits == before
  } else {
    visits.last() is some(visit)
      and visits == before + [visit]
      and (visit.job, visit.family, visit.main_family) == (job, family, main)
      and pairs.is_at(job, visit.job_size, visit.place)
      and visit.job_size <= largest_short_size
      and visit.most_shared == pairs.most_elsewhere(job, main, position)
  }

  claim round.plans_up_to(visits, job, main, position + 1)

  if visits.size > before.size {
    visit = visits[before.size]
    prove every profile: u32 {
      if visit.is_for(pairs, profile) { pairs.shared(job, profile) <= visit.most_shared }
    } by {
      sharing_elsewhere(pairs, job, profile, main, position)
    }
  }
}

// Whether a pair that shares this many tags could be as similar as the job's cutoff.
spec fn Round.is_in_reach(self, job: u32, shared: Int) -> Bool {
  @cutoffs.get(job) is some(cutoff) and is_as_similar(shared, @pairs.job_size(job), cutoff)
}

// A visit that's skipped could have held nothing that's below the cutoff.
proof fn nothing_is_wanted_from(round: Round, job: u32, main: u32, position: Int) {
  spec pairs = round.pairs

  require position >= 0, not round.is_first
  require not round.is_in_reach(job, pairs.most_elsewhere(job, main, position))

  claim every profile: u32 {
    if round.wants(job, profile, main) { pairs.first_shared(job, profile) < position }
  } by {
    if pairs.first_shared(job, profile) >= position {
      sharing_elsewhere(pairs, job, profile, main, position)
      (shared, combined) = (pairs.shared(job, profile), pairs.combined(job, profile))
      packing_keeps_order(shared, combined, profile, round.cutoffs[job])
    }
  }
}

proof fn stopping_loses_nothing(round: Round, visits: [Visit], job: u32, main: u32, position: Int) {
  spec (pairs, known) = (round.pairs, round.pairs.known(job))

  require 0 <= position <= known.size,
    not round.is_first,
    round.plans_up_to(visits, job, main, position)
  require position == known.size
    or not round.is_in_reach(job, pairs.most_elsewhere(job, main, position))

  claim round.plans_job(visits, job, main)

  unfold round.plans_up_to(visits, job, main, position)
  if position < known.size { nothing_is_wanted_from(round, job, main, position) }
  prove every profile: u32 {
    if round.wants(job, profile, main) {
      any visit in visits {
        visit.job == job and visit.family == pairs.home(job, profile, main)
      }
    }
  } by {
    sharing_elsewhere(pairs, job, profile, main, 0)
  }
}

proof fn planning_one_more(round: Round, before: [Visit], visits: [Visit], batch: Batch, n: Int) {
  spec (job, added) = (batch.job(round.pairs.jobs, n), visits[before.size..])

  require batch.is_right(round.pairs), 0 <= n < batch.routes.size
  require round.plans(before, batch, n), before.is_prefix_of(visits)
  require if batch.routes[n] is :in_stripes(main) {
    round.plans_job(added, job, main.family)
  } else {
    added == []
  }

  claim round.plans(visits, batch, n + 1)

  prove every visit in added {
    visit.job_size == batch.span.size and visit.place == batch.span.start + n
  }

  prove every visit in before { visit.job != job }
}

proof fn chaining_plans(round: Round, lists: [List<Visit>], batches: [Batch], count: Int) {
  spec (all, pairs) = (flattened(lists[..count]), round.pairs)

  require are_batches(batches, pairs), 0 <= count <= lists.size == batches.size
  require every at, batch in batches { round.plans(lists[at], batch, batch.routes.size) }

  claim round.allows(all)
  claim every visit in all {
    any at in 0..count { lists[at].has(visit) }
  }

  claim every at in 0..count {
    every visit in lists[at] { all.has(visit) }
  }

  decreases count

  if count > 0 {
    last = count - 1
    chaining_plans(round, lists, batches, last)
    unfold round.plans(lists[last], batches[last], batches[last].routes.size)
    prove every at in 0..last {
      every a in lists[at] {
        every b in lists[last] { may_precede(a, b) }
      }
    }
  }
}

proof fn joining_plans(round: Round, lists: [List<Visit>], batches: [Batch]) {
  spec (all, jobs) = (flattened(lists), round.pairs.jobs)

  require are_batches(batches, round.pairs), lists.size == batches.size
  require every at, batch in batches { round.plans(lists[at], batch, batch.routes.size) }

  claim round.is_planned(all, batches)

  chaining_plans(round, lists, batches, lists.size)
  mains_are_in_their_batches(batches, round.pairs)

  prove every at, batch in batches {
    every n, route in batch.routes {
      if route is :in_stripes(Main { family, .. }) {
        round.has_enough(all, batch.job(jobs, n), family)
      }
    }
  } by {
    unfold round.plans(lists[at], batch, batch.routes.size)
  }
}

spec fn has_candidates(catalog: Catalog, family: u32, job_size: Int, most_shared: Int) -> Bool {
  any bucket in catalog.lists.buckets_of(family) {
    short_sizes.has(bucket.set_size)
      and could_qualify(catalog.threshold, job_size, bucket.set_size, most_shared)
  }
}

spec fn Visit.is_like(self, other: Visit) -> Bool {
  self == Visit { ..other, candidate_count: @candidate_count }
}

spec fn Visit.is_counted(self, catalog: Catalog) -> Bool {
  @candidate_count > 0 or not has_candidates(catalog, @family, @job_size, @most_shared)
}

// The visits are among the planned ones, and only those with no candidates are left out.
spec fn is_ordering_of(visits: [Visit], planned: [Visit], catalog: Catalog) -> Bool {
  opaque
  (every visit in visits {
    any other in planned { visit.is_like(other) }
  })
    and (is_chain(visits, (a, b) => may_precede(a, b))
      or not is_chain(planned, (a, b) => may_precede(a, b)))
    and every other in planned {
      not has_candidates(catalog, other.family, other.job_size, other.most_shared)
        or any visit in visits { visit.is_like(other) }
    }
}

proof fn ordering_keeps_the_plan(
  round: Round,
  planned: [Visit],
  visits: [Visit],
  batches: [Batch],
) {
  spec pairs = round.pairs

  require round.is_planned(planned, batches), is_ordering_of(visits, planned, pairs.catalog)

  claim round.is_planned(visits, batches)

  unfold round.is_planned(planned, batches)
  prove every other in planned {
    every visit in visits {
      if visit.is_like(other) { visit.is_right(pairs) }
    }
  }

  prove every visit in planned {
    every profile: u32 {
      if pairs.is_short_match(visit.job, profile) and visit.is_for(pairs, profile) {
        has_candidates(pairs.catalog, visit.family, visit.job_size, visit.most_shared)
      }
    }
  } by {
    qualifying_pairs_are_at_home(pairs, visit.job, profile, visit.main_family)
  }
}

internal proof fn only_short_jobs_have_mains(batches: [Batch], pairs: Pairs, job: u32) {
  require are_batches(batches, pairs)

  claim main_family_of(batches, pairs.jobs, job) is none
    or pairs.job_size(job) <= largest_short_size
}
