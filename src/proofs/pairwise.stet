// Why the blocks between them find each errand's best matches, once each.

part of pairwise

internal spec fn are_errands(errands: [Errand], jobs: Jobs) -> Bool {
  is_chain(errands, (a, b) => a.job(jobs) != b.job(jobs))
    and every errand in errands { errand.is_of(jobs) }
}

// What a job's errand asks for, which is nothing if it has none.
internal spec fn question_of(errands: [Errand], pairs: Pairs, job: u32, limit: Int) -> Question {
  errand = errands.first_where(errand => errand.job(pairs.jobs) == job)
    else return Question { pairs, job, limit, smallest: 1, largest: 0 }
  Errand { sizes, head_size, .. } = errand
  Question { pairs, job, limit, smallest: sizes.smallest, largest: sizes.largest, head_size }
}

internal spec fn are_run(errands: [Errand], matches: [Match], pairs: Pairs, limit: Int) -> Bool {
  limit <= 0
    or (are_by_job(matches) and every job: u32 {
      question_of(errands, pairs, job, limit).is_answered_by(of_job(matches, job))
    })
}

spec fn is_wanted(errand: Errand, pairs: Pairs, profile: u32) -> Bool {
  pairs.is_indexed_match(errand.job(pairs.jobs), profile)
    and errand.sizes.has(pairs.tags(profile).size)
    and pairs.shares_head(errand.job(pairs.jobs), profile, errand.head_size)
}

// An errand only costs nothing if it has nothing to find.
spec fn is_right_for(estimate: Estimate, errand: Errand, pairs: Pairs) -> Bool {
  opaque
  estimate.cost > 0
    or not errand.is_of(pairs.jobs)
    or every profile: u32 { not is_wanted(errand, pairs, profile) }
}

spec fn starts_later(errand: Errand, pairs: Pairs, position: Int) -> Bool {
  every profile: u32 {
    if is_wanted(errand, pairs, profile) {
      pairs.first_shared(errand.job(pairs.jobs), profile) >= position
    }
  }
}

proof fn none_start_here(errand: Errand, pairs: Pairs, position: Int) {
  spec job = errand.job(pairs.jobs)
  spec threshold = pairs.jobs.threshold_of(job)
  spec known = pairs.known(job)

  require 0 <= position < known.size
  require every bucket in pairs.catalog.lists.buckets_of(pairs.family(known[position])) {
    not errand.sizes.has(bucket.set_size)
      or not could_qualify(threshold, pairs.job_size(job), bucket.set_size, known.size - position)
  }

  claim every profile: u32 {
    if is_wanted(errand, pairs, profile) { pairs.first_shared(job, profile) != position }
  } by {
    if pairs.first_shared(job, profile) == position {
      being_a_candidate(pairs, job, profile, threshold, position)
    }
  }
}

proof fn none_start_after_the_prefix(errand: Errand, pairs: Pairs) {
  spec job = errand.job(pairs.jobs)
  spec threshold = pairs.jobs.threshold_of(job)

  claim every profile: u32 {
    if is_wanted(errand, pairs, profile) {
      left = pairs.known(job).size - pairs.first_shared(job, profile)
      left > 0 and reaches(threshold, left, pairs.job_size(job))
    }
  } by {
    qualifying_pairs_collide(pairs, job, profile, threshold)
  }
}

// The errands, and how they're cut into blocks. The plan knows each by its position.
spec data Errands {
  pairs: Pairs,
  errands: List<Errand>,
  estimates: List<Estimate>,
  samples: List<Sample>,
  plan: Plan,
  limit: Int,
}

spec fn Errands.is_sound(self) -> Bool {
  are_errands(@errands, @pairs.jobs)
    and (every errand in @errands { @pairs.is_served(errand.job(@pairs.jobs)) })
    and @estimates.size == @errands.size
    and @samples.size == @errands.size
    and every n, estimate in @estimates {
      estimate.errand == n
        and is_right_for(estimate, @errands[n], @pairs)
        and @plan.done_before(@plan.count_of_blocks(), estimate.errand) == estimate.cost
    }
}

spec fn Errands.job(self, n: u32) -> u32 {
  @errands.get(n).map(errand => errand.job(@pairs.jobs)) else 0
}

// The part of an errand from `start` up to `end` of its cost.
spec fn Errands.task(self, n: u32, start: Int, end: Int) -> Task {
  sizes = @errands.get(n)?.sizes else Sizes { smallest: 1, largest: 0 }
  head_size = @errands.get(n)?.head_size else no_head
  whole = @estimates.get(n)?.cost else 0
  share = share_between(@samples.get(n)?.addresses else [], start, end, whole)
  Task { pairs: @pairs, job: @job(n), sizes, head_size, share }
}

// The matches are what the blocks from `first` up to `end` have for each errand, and no others.
spec fn Errands.has_found(self, matches: [Match], first: Int, end: Int) -> Bool {
  opaque
  (every found in matches {
    any errand in @errands { errand.job(@pairs.jobs) == found.job }
  })
    and every n: u32 {
      if n < @errands.size {
        @task(n, @plan.done_before(first, n), @plan.done_before(end, n))
          .is_settled_by(of_job(matches, @job(n)), @limit)
      }
    }
}

spec fn Errands.has_searched(self, matches: [Match], pieces: [Piece]) -> Bool {
  opaque
  (every found in matches {
    any piece in pieces { @job(piece.errand) == found.job }
  })
    and every piece in pieces {
      piece.errand < @errands.size
        and @task(piece.errand, piece.start, piece.end)
          .is_settled_by(of_job(matches, @job(piece.errand)), @limit)
    }
}

proof fn a_piece_is_a_share(work: Errands, pieces: [Piece], block: Int, at: Int) {
  spec piece = pieces[at]
  spec share = work.task(piece.errand, piece.start, piece.end).share

  require work.is_sound(),
    work.plan.is_block(pieces, block),
    0 <= block < work.plan.count_of_blocks()
  require 0 <= at < pieces.size, piece.errand < work.errands.size

  claim 0 <= piece.start < piece.end <= work.estimates[piece.errand].cost
  claim every earlier in pieces[..at] { earlier.errand != piece.errand }
  claim are_in_order(share.start, share.end)

  // The sample is in order, so a later cost gives a later address.
  shares_run_forward(
    work.samples[piece.errand],
    piece.start,
    piece.end,
    work.estimates[piece.errand].cost,
  )
}

proof fn searching_a_piece(
  work: Errands,
  earlier: [Match],
  matches: [Match],
  pieces: [Piece],
  at: Int,
) {
  spec (piece, added) = (pieces[at], matches[earlier.size..])
  spec (task, job) = (work.task(piece.errand, piece.start, piece.end), work.job(piece.errand))

  require work.is_sound(),
    0 <= at < pieces.size,
    piece.errand < work.errands.size,
    earlier.is_prefix_of(matches)
  require work.has_searched(earlier, pieces[..at]),
    every other in pieces[..at] { other.errand != piece.errand }
  require task.is_settled_by(added, work.limit)

  claim work.has_searched(matches, pieces[..at + 1])

  prove every found in added { found.job == job }

  prove every other in pieces[..at] { work.job(other.errand) != job }
  prove of_job(earlier, job) == [] and of_job(added, job) == added
  prove every other: u32 { other == job or of_job(added, other) == [] }
}

proof fn an_empty_share_has_nothing(task: Task, limit: Int) {
  require task.share.start == task.share.end

  claim task.is_settled_by([], limit)
}

proof fn searching_a_block(work: Errands, matches: [Match], pieces: [Piece], block: Int) {
  require work.is_sound(), work.plan.is_block(pieces, block), work.has_searched(matches, pieces)

  claim work.has_found(matches, block, block + 1)

  prove every n: u32 {
    if n < work.errands.size {
      task = work.task(n, work.plan.done_before(block, n), work.plan.done_before(block + 1, n))
      task.is_settled_by(of_job(matches, work.job(n)), work.limit)
    }
  } by {
    if not pieces.any(piece => piece.errand == n) {
      prove every piece in pieces { work.job(piece.errand) != work.job(n) }
      an_empty_share_has_nothing(
        work.task(n, work.plan.done_before(block, n), work.plan.done_before(block + 1, n)),
        work.limit,
      )
    }
  }
}

proof fn joining_shares(
  work: Errands,
  n: u32,
  middle: Int,
  end: Int,
  first: [Match],
  second: [Match],
) {
  spec (left, right, both) =
    (work.task(n, 0, middle), work.task(n, middle, end), work.task(n, 0, end))

  require 0 <= middle <= end,
    left.is_settled_by(first, work.limit),
    right.is_settled_by(second, work.limit)

  claim both.is_settled_by(first + second, work.limit)

  prove every profile: u32 {
    both.has(profile) == (left.has(profile) or right.has(profile))
      and not (left.has(profile) and right.has(profile))
  } by {
    unfold left.has(profile)
    unfold both.has(profile)
    if work.samples.get(n) is some(sample) {
      shares_run_forward(sample, middle, end, work.estimates.get(n)?.cost else 0)
    }
  }

  unfold left.is_settled_by(first, work.limit)
}

proof fn joining_blocks(work: Errands, blocks: [List<Match>], count: Int) {
  spec (all, plan) = (flattened(blocks[..count]), work.plan)

  require 0 <= count <= blocks.size,
    every block, found in blocks { work.has_found(found, block, block + 1) }

  claim work.has_found(all, 0, count)

  decreases count

  if count > 0 {
    last = count - 1
    earlier = flattened(blocks[..last])
    joining_blocks(work, blocks, last)
    prove every n: u32 {
      if n < work.errands.size {
        work.task(n, plan.done_before(0, n), plan.done_before(count, n))
          .is_settled_by(of_job(all, work.job(n)), work.limit)
      }
    } by {
      joining_shares(
        work,
        n,
        plan.done_before(last, n),
        plan.done_before(count, n),
        of_job(earlier, work.job(n)),
        of_job(blocks[last], work.job(n)),
      )
    }
  }
}

proof fn running_an_errand(work: Errands, n: u32, matches: [Match], question: Question) {
  spec (pairs, errand, cost) = (work.pairs, work.errands[n], work.estimates[n].cost)
  spec task = work.task(n, 0, cost)

  require work.is_sound(), n < work.errands.size, task.is_settled_by(matches, work.limit)
  require identical(question, Question {
    pairs,
    job: work.job(n),
    limit: work.limit,
    smallest: errand.sizes.smallest,
    largest: errand.sizes.largest,
    head_size: errand.head_size,
  })

  claim question.is_settled_by(matches)

  being_served(pairs, work.job(n))
  prove every profile: u32 { task.wants(profile) == question.wants(profile) } by {
    unfold task.has(profile)
    prove cost > 0 or not is_wanted(errand, pairs, profile)
  }
}

proof fn running_errands(work: Errands, all: [Match], best: [Match]) {
  spec (pairs, limit) = (work.pairs, work.limit)

  require work.is_sound(),
    work.has_found(all, 0, work.plan.count_of_blocks()),
    has_the_top(best, all, limit)

  claim are_run(work.errands, best, pairs, limit)

  unfold work.has_found(all, 0, work.plan.count_of_blocks())
  prove every job: u32 {
    question_of(work.errands, pairs, job, limit).is_answered_by(of_job(best, job))
  } by {
    question = question_of(work.errands, pairs, job, limit)
    if work.errands.find_where(errand => errand.job(pairs.jobs) == job) is some(at) {
      n = work.estimates[at].errand
      running_an_errand(work, n, of_job(all, job), question)
    }

    settling_takes_rivals(question, of_job(all, job))
    the_top_answer(question, of_job(best, job), of_job(all, job))
  }
}
