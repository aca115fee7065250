// Why the errands are just what the rounds leave, so that the two together answer every job.

part of search

spec fn has_only_short_profiles(catalog: Catalog) -> Bool {
  every profile: u32 {
    catalog.is_paused(profile) or catalog.profiles.tags(profile).size <= largest_short_size
  }
}

// No profile that's too long for the stripes could match a job of this size.
spec fn has_only_short_partners(catalog: Catalog, job_size: Count) -> Bool {
  has_only_short_profiles(catalog) or every size in largest_short_size + 1..=catalog.largest_size {
    every shared in 0..=job_size { not qualifies(catalog.threshold, shared, job_size, size) }
  }
}

// The errands are for the first `count` jobs of a batch.
spec fn are_left_of(errands: [Errand], catalog: Catalog, batch: Batch, count: Int) -> Bool {
  count <= batch.routes.size
    and is_chain(errands, (a, b) => a.place < b.place)
    and (every errand in errands {
      n = errand.place - batch.span.start
      errand.job_size == batch.span.size
        and 0 <= n < count
        and batch.routes[n] is not :outside_band
        and errand.sizes.smallest
          == (if batch.routes[n] is :pairwise { 1 } else { largest_short_size + 1 })
        and errand.sizes.largest == catalog.largest_size
        and errand.head_size == no_head
    })
    and every n in 0..count {
      (any errand in errands { errand.place == batch.span.start + n })
        or (batch.routes[n] is :in_stripes(_) and has_only_short_partners(catalog, batch.span.size))
        or batch.routes[n] is :outside_band
    }
}

// The job has an errand, unless it's outside the band, or the rounds find all that it has.
spec fn is_seen_to(
  errands: [Errand],
  pairs: Pairs,
  band: Band,
  batches: [Batch],
  job: u32,
) -> Bool {
  (any errand in errands { errand.job(pairs.jobs) == job })
    or not band.has(pairs.jobs.threshold_of(job))
    or every profile: u32 {
      not pairs.is_indexed_match(job, profile)
        or pairs.tags(profile).size <= largest_in_stripes(batches, pairs.jobs, job)
    }
}

// The errands are for the jobs of the first `count` batches.
spec fn are_left(
  errands: [Errand],
  pairs: Pairs,
  band: Band,
  batches: [Batch],
  count: Int,
) -> Bool {
  opaque

  claim if result {
    are_errands(errands, pairs.jobs)
      and every errand in errands { band.has(pairs.jobs.threshold_of(errand.job(pairs.jobs))) }
  }

  0 <= count <= batches.size
    and are_errands(errands, pairs.jobs)
    and (every errand in errands {
      errand.sizes.smallest == largest_in_stripes(batches, pairs.jobs, errand.job(pairs.jobs)) + 1
        and errand.sizes.largest == pairs.catalog.largest_size
        and errand.head_size == no_head
        and band.has(pairs.jobs.threshold_of(errand.job(pairs.jobs)))
        and any at in 0..count { batches[at].span.has(errand.job_size, errand.place) }
    })
    and every at in 0..count {
      every n in 0..batches[at].routes.size {
        is_seen_to(errands, pairs, band, batches, batches[at].job(pairs.jobs, n))
      }
    }
}

proof fn leaving_more(
  errands: [Errand],
  added: [Errand],
  pairs: Pairs,
  band: Band,
  batches: [Batch],
  at: Int,
) {
  spec (batch, jobs) = (batches[at], pairs.jobs)

  require are_batches(batches, pairs),
    0 <= at < batches.size,
    are_left(errands, pairs, band, batches, at)
  require batch.is_routed_for(band, jobs),
    are_left_of(added, pairs.catalog, batch, batch.routes.size)

  claim are_left(errands + added, pairs, band, batches, at + 1)

  unfold are_left(errands, pairs, band, batches, at)
  mains_are_in_their_batches(batches, pairs)
  prove every errand in added {
    errand.is_of(jobs) and errand.job(jobs) == batch.job(jobs, errand.place - batch.span.start)
  }

  prove are_errands(errands + added, jobs)
  prove every n in 0..batch.routes.size {
    is_seen_to(added, pairs, band, batches, batch.job(jobs, n))
  } by {
    job = batch.job(jobs, n)
    prove every profile: u32 {
      if pairs.is_indexed_match(job, profile) {
        qualifies(
          pairs.catalog.threshold,
          pairs.shared(job, profile),
          batch.span.size,
          pairs.tags(profile).size,
        )
      }
    }
  }
}

proof fn both_ways_settle_all(
  pairs: Pairs,
  band: Band,
  batches: [Batch],
  errands: [Errand],
  in_stripes: [Match],
  pairwise: [Match],
  limit: Int,
) {
  require are_batches(batches, pairs),
    are_left(errands, pairs, band, batches, batches.size),
    limit > 0
  require pairs.catalog.serves(band.floor), has_mains_within(batches, pairs.jobs, band)
  require are_run(errands, pairwise, pairs, limit), are_by_job(in_stripes)
  require every job: u32 {
    short_question(pairs, batches, job, limit).is_answered_by(of_job(in_stripes, job))
  }

  claim every job: u32 {
    both = of_job(in_stripes + pairwise, job)
    if band.has(pairs.jobs.threshold_of(job)) {
      Question.whole(pairs, job, limit).is_settled_by(both)
    } else {
      both == []
    }
  }

  claim can_merge(in_stripes, pairwise, limit)

  mains_are_in_their_batches(batches, pairs)
  prove every job: u32 {
    if not band.has(pairs.jobs.threshold_of(job)) {
      of_job(in_stripes, job) == [] and of_job(pairwise, job) == []
    }
  } by {
    wanting_nothing(short_question(pairs, batches, job, limit), of_job(in_stripes, job))
    wanting_nothing(question_of(errands, pairs, job, limit), of_job(pairwise, job))
  }

  prove every job: u32 {
    if band.has(pairs.jobs.threshold_of(job)) {
      both = of_job(in_stripes, job) + of_job(pairwise, job)
      Question.whole(pairs, job, limit).is_settled_by(both) and are_rivals(both)
    }
  } by {
    being_served(pairs, job)
    (whole, cut) = (Question.whole(pairs, job, limit), largest_in_stripes(batches, pairs.jobs, job))
    prove is_seen_to(errands, pairs, band, batches, job)
    wanting_the_same(
      question_of(errands, pairs, job, limit),
      Question { ..whole, smallest: cut + 1 },
      of_job(pairwise, job),
    )
    joining_sizes(whole, cut, of_job(in_stripes, job), of_job(pairwise, job))
    settling_takes_rivals(whole, of_job(in_stripes, job) + of_job(pairwise, job))
  }
}
