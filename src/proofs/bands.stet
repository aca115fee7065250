// Why the bands' answers make up the whole one, whichever lists each of them used.

part of bands

proof fn relisting_keeps_an_answer(matches: [Match], a: Pairs, b: Pairs, job: u32, limit: Int) {
  require a.catalog.has_the_profiles_of(b.catalog), identical(a.jobs, b.jobs)
  require Question.whole(a, job, limit).is_settled_by(matches)

  claim Question.whole(b, job, limit).is_settled_by(matches)

  prove every profile: u32 {
    a.match_of(job, profile) == b.match_of(job, profile)
      and a.is_match(job, profile) == b.is_match(job, profile)
  }
}

proof fn relisting_keeps_answers(
  matches: [Match],
  relisted: Catalog,
  pairs: Pairs,
  band: Band,
  limit: Int,
) {
  spec searched = Pairs { catalog: relisted, jobs: pairs.jobs }

  require relisted.has_the_profiles_of(pairs.catalog), answers_band(matches, searched, band, limit)

  claim answers_band(matches, pairs, band, limit)

  prove every job: u32 {
    if band.has(pairs.jobs.threshold_of(job)) {
      Question.whole(pairs, job, limit).is_settled_by(of_job(matches, job))
    }
  } by {
    relisting_keeps_an_answer(of_job(matches, job), searched, pairs, job, limit)
  }
}

// `earlier` answers the jobs from `lowest` up to the band, and `found` those in it.
spec fn are_neighbors(
  earlier: [Match],
  found: [Match],
  pairs: Pairs,
  lowest: Threshold,
  band: Band,
  limit: Int,
) -> Bool {
  answers_band(earlier, pairs, Band { floor: lowest, ceiling: band.floor }, limit)
    and answers_band(found, pairs, band, limit)
}

proof fn bands_can_merge(
  earlier: [Match],
  found: [Match],
  pairs: Pairs,
  lowest: Threshold,
  band: Band,
  limit: Int,
) {
  require are_neighbors(earlier, found, pairs, lowest, band, limit), limit > 0

  claim can_merge(earlier, found, limit)

  prove every job: u32 { are_rivals(of_job(earlier, job) + of_job(found, job)) } by {
    both = of_job(earlier, job) + of_job(found, job)
    if both.size > 0 {
      settling_takes_rivals(Question.whole(pairs, job, limit), both)
    }
  }
}

proof fn joining_bands(
  merged: [Match],
  earlier: [Match],
  found: [Match],
  pairs: Pairs,
  lowest: Threshold,
  band: Band,
  limit: Int,
) {
  spec joined = Band { ..band, floor: lowest }

  require are_neighbors(earlier, found, pairs, lowest, band, limit)
  require has_the_top(merged, earlier + found, limit)
  require not band.floor.is_below(lowest), band.is_in_order()

  claim answers_band(merged, pairs, joined, limit)

  prove every job: u32 {
    if joined.has(pairs.jobs.threshold_of(job)) {
      Question.whole(pairs, job, limit).is_answered_by(of_job(merged, job))
    } else {
      of_job(merged, job) == []
    }
  } by {
    (question, both) = (Question.whole(pairs, job, limit), of_job(earlier + found, job))
    own = pairs.jobs.threshold_of(job)
    prove joined.has(own) == (band.has(own) or Band { floor: lowest, ceiling: band.floor }.has(own))
    if joined.has(own) {
      settling_takes_rivals(question, both)
      the_top_answer(question, of_job(merged, job), both)
    } else {
      prove both == []
    }
  }
}
