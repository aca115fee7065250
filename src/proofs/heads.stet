// Why a job's best are among its best without its head, and its best that share a tag of the head.
//
// Leaving out the head only makes a pair look worse, and only if it shares one of those tags. Then
// it's either found again with its true count, or enough better ones are.

part of heads

spec fn is_head(errand: Errand, jobs: Jobs, band: Band) -> Bool {
  errand.sizes == all_sizes
    and errand.head_size != no_head
    and band.has(jobs.threshold_of(errand.job(jobs)))
}

internal spec fn are_heads(errands: [Errand], jobs: Jobs, band: Band) -> Bool {
  are_errands(errands, jobs) and every errand in errands { is_head(errand, jobs, band) }
}

// The errands are for some of the first `count` jobs of a batch.
spec fn are_heads_of(errands: [Errand], batch: Batch, count: Int) -> Bool {
  count <= batch.routes.size
    and is_chain(errands, (a, b) => a.place < b.place)
    and every errand in errands {
      n = errand.place - batch.span.start
      errand.job_size == batch.span.size
        and errand.sizes == all_sizes
        and errand.head_size != no_head
        and 0 <= n < count
        and batch.routes[n] is :in_stripes(_)
    }
}

spec fn are_from(errands: [Errand], batches: [Batch], jobs: Jobs, band: Band) -> Bool {
  are_heads(errands, jobs, band) and every errand in errands {
    any batch in batches { batch.span.has(errand.job_size, errand.place) }
  }
}

proof fn one_more_batch(
  errands: [Errand],
  added: [Errand],
  batches: [Batch],
  at: Int,
  pairs: Pairs,
  band: Band,
) {
  spec (batch, jobs) = (batches[at], pairs.jobs)

  require are_batches(batches, pairs), 0 <= at < batches.size, batch.is_routed_for(band, jobs)
  require are_from(errands, batches[..at], jobs, band),
    are_heads_of(added, batch, batch.routes.size)

  claim are_from(errands + added, batches[..at + 1], jobs, band)
}

spec fn head_size_of(errands: [Errand], jobs: Jobs, job: u32) -> HeadSize {
  errands.first_where(errand => errand.job(jobs) == job)?.head_size else no_head
}

internal spec fn lack_their_heads(headless: Jobs, jobs: Jobs, errands: [Errand]) -> Bool {
  headless.is_otherwise_like(jobs) and every job: u32 {
    headless.head_size_of(job) == head_size_of(errands, jobs, job)
  }
}

// One job, with its head and without it.
spec data Split { pairs: Pairs, headless: Jobs, job: u32, limit: Int }

spec fn Split.is_sound(self) -> Bool {
  @headless.is_otherwise_like(@pairs.jobs) and not @pairs.jobs.are_headless() and @limit > 0
}

spec fn Split.head_size(self) -> HeadSize { @headless.head_size_of(@job) }
spec fn Split.whole(self) -> Question { Question.whole(@pairs, @job, @limit) }

spec fn Split.shares_head(self, profile: u32) -> Bool {
  @head_size() != no_head and @pairs.shares_head(@job, profile, @head_size())
}

// This asks for nothing if the job has no head.
spec fn Split.by_head(self) -> Question {
  if @head_size() == no_head { return Question { ..@whole(), largest: 0 } }
  Question { ..@whole(), head_size: @head_size() }
}

spec fn Split.by_rest(self) -> Question {
  Question.whole(Pairs { ..@pairs, jobs: @headless }, @job, @limit)
}

// What leaving out the head does to each pair.
spec fn Split.understates(self, profile: u32) -> Bool {
  (pair, seen) = (@pairs.match_of(@job, profile), @by_rest().pairs.match_of(@job, profile))
  if @shares_head(profile) {
    (seen == pair or is_ahead(pair, seen))
      and (@whole().wants(profile) or not @by_rest().wants(profile))
  } else {
    seen == pair and @whole().wants(profile) == @by_rest().wants(profile)
  }
}

proof fn sharing_fewer(whole: Pairs, fewer: Pairs, job: u32, profile: u32) {
  spec threshold = whole.jobs.threshold_of(job)

  require fewer.shared(job, profile) <= whole.shared(job, profile)
  require fewer.job_size(job) == whole.job_size(job), fewer.tags(profile) == whole.tags(profile)

  claim whole.reaches(job, profile, threshold) or not fewer.reaches(job, profile, threshold)
  claim fewer.shared(job, profile) == whole.shared(job, profile)
    or is_ahead(whole.match_of(job, profile), fewer.match_of(job, profile))
}

proof fn the_rest_understates(split: Split, profile: u32) {
  require split.is_sound()

  claim split.understates(profile)

  (pairs, fewer, job) = (split.pairs, split.by_rest().pairs, split.job)
  cut = min(Int(split.head_size()), pairs.known(job).size)
  prove fewer.known(job) == pairs.known(job)[cut..]
  tags = pairs.tags(profile)
  count_within(fewer.known(job), tag => tags.has(tag), pairs.known(job), tag => tags.has(tag))
  sharing_fewer(pairs, fewer, job, profile)
  prove pairs.suits(job, profile) == fewer.suits(job, profile)
  if not split.shares_head(profile) {
    none_are_shared_earlier(pairs, job, profile, cut)
    sharing_fewer(fewer, pairs, job, profile)
  }
}

spec fn Split.has_parts(self, by_rest: [Match], by_head: [Match]) -> Bool {
  @limit > 0
    and @by_rest().is_settled_by(by_rest)
    and @by_head().is_settled_by(by_head)
    and every profile: u32 { @understates(profile) }
}

spec fn Split.is_exact(self, found: Match) -> Bool { not @shares_head(found.profile) }

spec fn Split.exact(self, by_rest: [Match], by_head: [Match]) -> [Match] {
  by_rest.filter(found => @is_exact(found)) + by_head
}

spec fn is_known(found: Match, known: [Match]) -> Bool {
  any pair in known { pair.job == found.job and pair.profile == found.profile }
}

spec fn unknown_pairs(matches: [Match], known: [Match]) -> [Match] {
  matches.filter(found => not is_known(found, known))
}

// The set has the job's profiles among the first `count` pairs, none of which is of a later job.
spec fn has_read(profiles: Set<u32>, known: [Match], count: Int, job: u32) -> Bool {
  0 <= count <= known.size
    and (every pair in known[..count] { pair.job <= job })
    and every profile: u32 {
      profiles.has(profile)
        == any pair in known[..count] { pair.job == job and pair.profile == profile }
    }
}

proof fn falling_behind(matches: [Match], a: Match, b: Match) {
  require are_rivals(matches), a.combined > 0, b.combined > 0, a == b or is_ahead(a, b)

  claim count_ahead(matches, a) <= count_ahead(matches, b)
}

// A match that's understated has been found again, or else enough are ahead of it.
proof fn being_understated(split: Split, by_rest: [Match], by_head: [Match], found: Match) {
  spec pair = split.pairs.match_of(split.job, found.profile)

  require split.has_parts(by_rest, by_head), by_rest.has(found)

  claim found.combined > 0 and pair.combined > 0 and (pair == found or is_ahead(pair, found))
  claim if split.is_exact(found) {
    pair == found and split.whole().wants(found.profile) and not is_known(found, by_head)
  } else {
    by_head.has(pair) or count_ahead(by_head, found) >= split.limit
  }

  unfold split.by_head().is_settled_by(by_head)
  prove split.understates(found.profile)
  falling_behind(by_head, pair, found)
}

proof fn staying_behind(split: Split, by_rest: [Match], by_head: [Match], other: Match) {
  spec (pairs, job, exact) = (split.pairs, split.job, split.exact(by_rest, by_head))

  require split.has_parts(by_rest, by_head), other.combined > 0
  require count_ahead(by_rest, other) >= split.limit

  claim count_ahead(exact, other) >= split.limit

  settling_takes_rivals(split.by_rest(), by_rest)
  ahead = by_rest.filter(found => is_ahead(found, other))
  if ahead.first_where(found => count_ahead(by_head, found) >= split.limit) is some(beaten) {
    falling_behind(by_head, beaten, other)
  } else {
    prove every found in ahead {
      pair = pairs.match_of(job, found.profile)
      exact.has(pair) and is_ahead(pair, other)
    } by {
      being_understated(split, by_rest, by_head, found)
    }

    pigeonhole(
      ahead,
      found => pairs.match_of(job, found.profile),
      exact.filter(found => is_ahead(found, other)),
    )
  }
}

proof fn the_exact_settle(split: Split, by_rest: [Match], by_head: [Match]) {
  spec (pairs, job, exact) = (split.pairs, split.job, split.exact(by_rest, by_head))

  require split.has_parts(by_rest, by_head)

  claim split.whole().is_settled_by(exact)

  unfold split.by_rest().is_settled_by(by_rest)
  unfold split.by_head().is_settled_by(by_head)
  prove every profile: u32 {
    pair = pairs.match_of(job, profile)
    not split.whole().wants(profile) or exact.has(pair) or count_ahead(exact, pair) >= split.limit
  } by {
    pair = pairs.match_of(job, profile)
    prove split.understates(profile)
    if split.whole().wants(profile) and count_ahead(by_rest, pair) >= split.limit {
      staying_behind(split, by_rest, by_head, pair)
    }
  }
}

// Fewer than `limit` are ahead of any of the top.
proof fn few_beat_the_top(best: [Match], all: [Match], limit: Int, kept: Match) {
  require is_top_of(best, all, limit), are_rivals(all), best.has(kept)

  claim count_ahead(all, kept) < limit

  count_within(all, found => is_ahead(found, kept), best, found => is_ahead(found, kept))
}

proof fn parts_are_rivals(split: Split, by_rest: [Match], by_head: [Match]) {
  require split.has_parts(by_rest, by_head)

  claim are_rivals(unknown_pairs(by_rest, by_head) + by_head)

  settling_takes_rivals(split.by_rest(), by_rest)
}

proof fn the_top_is_exact(split: Split, by_rest: [Match], by_head: [Match], best: [Match]) {
  spec (all, exact) = (unknown_pairs(by_rest, by_head) + by_head, split.exact(by_rest, by_head))

  require split.has_parts(by_rest, by_head), is_top_of(best, all, split.limit)

  claim split.whole().is_answered_by(best)

  parts_are_rivals(split, by_rest, by_head)
  prove every found in by_rest {
    if split.is_exact(found) {
      not is_known(found, by_head)
    } else {
      is_known(found, by_head) or not best.has(found)
    }
  } by {
    being_understated(split, by_rest, by_head, found)
    if best.has(found) { few_beat_the_top(best, all, split.limit, found) }
  }

  unfold is_top_of(best, all, split.limit)
  prove is_top_of(best, exact, split.limit)
  the_exact_settle(split, by_rest, by_head)
  the_top_answer(split.whole(), best, exact)
}

// The two searches' answers, for all the jobs of a band.
spec data Parts {
  pairs: Pairs,
  headless: Jobs,
  band: Band,
  errands: List<Errand>,
  by_rest: List<Match>,
  by_head: List<Match>,
  limit: Int,
}

spec fn Parts.are_sound(self) -> Bool {
  @limit > 0
    and not @pairs.jobs.are_headless()
    and are_heads(@errands, @pairs.jobs, @band)
    and lack_their_heads(@headless, @pairs.jobs, @errands)
    and answers_band(@by_rest, Pairs { ..@pairs, jobs: @headless }, @band, @limit)
    and are_run(@errands, @by_head, @pairs, @limit)
}

spec fn Parts.split(self, job: u32) -> Split {
  Split { pairs: @pairs, headless: @headless, job, limit: @limit }
}

proof fn parts_of_a_job(parts: Parts, job: u32) {
  spec (by_rest, by_head) = (of_job(parts.by_rest, job), of_job(parts.by_head, job))

  require parts.are_sound()

  claim if parts.band.has(parts.pairs.jobs.threshold_of(job)) {
    parts.split(job).has_parts(by_rest, by_head)
  } else {
    by_rest == [] and by_head == []
  }

  (split, asked) = (parts.split(job), question_of(parts.errands, parts.pairs, job, parts.limit))
  if parts.band.has(parts.pairs.jobs.threshold_of(job)) {
    wanting_the_same(asked, split.by_head(), by_head)
    prove every profile: u32 { split.understates(profile) } by {
      the_rest_understates(split, profile)
    }
  } else {
    wanting_nothing(asked, by_head)
  }
}

proof fn unknown_pairs_of_a_job(matches: [Match], known: [Match], job: u32) {
  claim of_job(unknown_pairs(matches, known), job)
    == unknown_pairs(of_job(matches, job), of_job(known, job))
  decreases matches.size

  if matches.last() is some(last) {
    unknown_pairs_of_a_job(matches[..matches.size - 1], known, job)
    prove last.job != job or is_known(last, known) == is_known(last, of_job(known, job))
  }
}

proof fn parts_can_merge(parts: Parts, others: [Match]) {
  require parts.are_sound(), others == unknown_pairs(parts.by_rest, parts.by_head)

  claim can_merge(others, parts.by_head, parts.limit)

  prove every job: u32 {
    own = of_job(others, job)
    own.size <= parts.limit
      and is_chain(own, (a, b) => is_ahead(a, b))
      and are_rivals(own + of_job(parts.by_head, job))
  } by {
    parts_of_a_job(parts, job)
    unknown_pairs_of_a_job(parts.by_rest, parts.by_head, job)
    if parts.band.has(parts.pairs.jobs.threshold_of(job)) {
      parts_are_rivals(parts.split(job), of_job(parts.by_rest, job), of_job(parts.by_head, job))
    }
  }
}

proof fn parts_answer(parts: Parts, all: [Match], best: [Match]) {
  require parts.are_sound(), all == unknown_pairs(parts.by_rest, parts.by_head) + parts.by_head
  require has_the_top(best, all, parts.limit)

  claim answers_band(best, parts.pairs, parts.band, parts.limit)

  prove every job: u32 {
    if parts.band.has(parts.pairs.jobs.threshold_of(job)) {
      parts.split(job).whole().is_answered_by(of_job(best, job))
    } else {
      of_job(best, job) == []
    }
  } by {
    (by_rest, by_head) = (of_job(parts.by_rest, job), of_job(parts.by_head, job))
    parts_of_a_job(parts, job)
    unknown_pairs_of_a_job(parts.by_rest, parts.by_head, job)
    prove of_job(all, job) == unknown_pairs(by_rest, by_head) + by_head
    if parts.band.has(parts.pairs.jobs.threshold_of(job)) {
      parts_are_rivals(parts.split(job), by_rest, by_head)
      the_top_is_exact(parts.split(job), by_rest, by_head, of_job(best, job))
    } else {
      prove of_job(all, job) == []
    }
  }
}
