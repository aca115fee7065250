// Why the two rounds between them find each job's best short matches, once each.

part of search

// The largest profiles that the rounds match a job with.
spec fn largest_in_stripes(batches: [Batch], jobs: Jobs, job: u32) -> Int {
  if main_family_of(batches, jobs, job) is none { 0 } else { largest_short_size }
}

spec fn has_mains_within(batches: [Batch], jobs: Jobs, band: Band) -> Bool {
  every job: u32 {
    main_family_of(batches, jobs, job) is none or band.has(jobs.threshold_of(job))
  }
}

spec fn short_question(pairs: Pairs, batches: [Batch], job: u32, limit: Int) -> Question {
  Question { pairs, job, limit, smallest: 1, largest: largest_in_stripes(batches, pairs.jobs, job) }
}

spec fn are_cutoffs(pairs: Pairs, cutoffs: [Int]) -> Bool {
  cutoffs.size == pairs.jobs.sets.count
    and every job: u32 { job >= cutoffs.size or pairs.is_cutoff(job, cutoffs[job]) }
}

spec fn let_in_all(pairs: Pairs, cutoffs: [Int], job: u32) -> Bool {
  every profile: u32 {
    if pairs.is_short_match(job, profile) { pairs.grade(job, profile) < (cutoffs.get(job) else 0) }
  }
}

spec fn is_first_cutoff(cutoff: Int, threshold: Threshold) -> Bool {
  is_grade(cutoff)
    and unpacked(cutoff).profile == max_count
    and every combined in 1..=most_combined {
      every shared in 1..=combined {
        reaches(threshold, shared, combined) == is_as_similar(shared, combined, cutoff)
      }
    }
}

spec fn are_first_cutoffs(cutoffs: [Int], jobs: Jobs, band: Band) -> Bool {
  cutoffs.size == jobs.sets.count and every job, cutoff in cutoffs {
    own = jobs.threshold_of(u32(job))
    is_first_cutoff(cutoff, if band.has(own) { own } else { highest_threshold })
  }
}

proof fn first_cutoffs_let_in_all(pairs: Pairs, band: Band, cutoffs: [Int]) {
  spec jobs = pairs.jobs

  require pairs.catalog.serves(band.floor), are_first_cutoffs(cutoffs, jobs, band)

  claim are_cutoffs(pairs, cutoffs)
  claim every job: u32 {
    if band.has(jobs.threshold_of(job)) { let_in_all(pairs, cutoffs, job) }
  }

  prove every job: u32, profile: u32 {
    if band.has(jobs.threshold_of(job)) and pairs.is_short_match(job, profile) {
      pairs.grade(job, profile) < (cutoffs.get(job) else 0)
    }
  } by {
    packing_keeps_order(
      pairs.shared(job, profile),
      pairs.combined(job, profile),
      profile,
      cutoffs[job],
    )
  }
}

// The pair belongs to a list that the job would visit in this round.
spec fn is_in_round(round: Round, batches: [Batch], job: u32, profile: u32) -> Bool {
  main_family_of(batches, round.pairs.jobs, job) is some(main)
    and (round.pairs.home(job, profile, main) == main) == round.is_first
}

// These are true grades of the round's pairs, once each, and settle all that are below the cutoff.
spec fn has_found_all(
  round: Round,
  batches: [Batch],
  grades: [Int],
  job: u32,
  cutoffs: [Int],
  limit: Int,
) -> Bool {
  opaque
  pairs = round.pairs
  (every grade in grades { pairs.is_grade_of(job, grade) }) and every profile: u32 {
    (grade, is_in) = (pairs.grade(job, profile), is_in_round(round, batches, job, profile))
    if pairs.is_short_match(job, profile) {
      grades.count_of(grade) <= Int(is_in)
        and (not is_in or grade >= (cutoffs.get(job) else 0) or settles(grades, grade, limit))
    }
  }
}

proof fn planned_work_is_sound(round: Round, batches: [Batch], work: Work) {
  require identical(work.pairs, round.pairs), round.is_planned(work.visits, batches)
  require are_cutoffs(work.pairs, work.cutoffs), 0 < work.limit <= Int.max_value()

  claim work.is_sound()
}

// A tile has a profile of its list just when it has its spot.
proof fn spotting(pairs: Pairs, tile: Tile, family: u32, bucket: Bucket, index: Size) {
  spec (lists, profiles) = (pairs.catalog.lists, profiles_in(pairs, bucket))

  require lists.is_list(lists.buckets_of(family)), lists.buckets_of(family).has(bucket)
  require index < profiles.size, 0 <= tile.part < tile.part_count

  claim is_in_tile(pairs, tile, family, profiles[index])
    == tile.has_spot(Spot { index, size: bucket.count })

  buckets_have_profiles(pairs, bucket)
  prove every other in lists.buckets_of(family) {
    if other != bucket { not part_of(pairs, tile, other).has(profiles[index]) }
  } by {
    buckets_share_none(pairs, bucket, other)
  }
}

proof fn counting_tiles(blocks: [Block], cell: Cell) {
  claim tiles_of(blocks).count(tile => tile.has(cell))
    == blocks.sum(block => block.times_covered(cell))
}

// A pair is met once if its job visits the list that it belongs to, and otherwise never.
proof fn meeting_once(
  round: Round,
  batches: [Batch],
  work: Work,
  blocks: [Block],
  job: u32,
  profile: u32,
) {
  spec (pairs, visits, tiles) = (work.pairs, work.visits, tiles_of(blocks))

  require identical(pairs, round.pairs),
    round.is_planned(visits, batches),
    cover(blocks, visits, visits.size)
  require pairs.is_indexed_match(job, profile), visits.size <= Size.max_items()

  claim work.times_met(tiles, job, profile)
    == Int(any visit in visits { visit.job == job and visit.is_for(pairs, profile) })

  if visits.find_where(visit => visit.job == job and visit.is_for(pairs, profile)) is some(at) {
    family = visits[at].family
    prove every other, visit in visits {
      other == at or visit.job != job or not visit.is_for(pairs, profile)
    }

    qualifying_pairs_are_at_home(pairs, job, profile, visits[at].main_family)
    listed_profiles_are_in_buckets(pairs, profile, family)
    if pairs.catalog.lists.buckets_of(family)
          .first_where(bucket => profiles_in(pairs, bucket).has(profile))
        is some(bucket) {
      index = profiles_in(pairs, bucket).find(profile) else 0
      cell = Cell { visit: at, spot: Spot { index, size: bucket.count } }
      prove every tile in tiles { work.has_pair(tile, job, profile) == tile.has(cell) } by {
        spotting(pairs, tile, family, bucket, index)
      }

      counting_tiles(blocks, cell)
    }
  }
}

proof fn a_round_finds_all(
  round: Round,
  batches: [Batch],
  work: Work,
  blocks: [Block],
  grades: [Int],
  job: u32,
) {
  spec (pairs, visits) = (work.pairs, work.visits)

  require identical(pairs, round.pairs),
    round.is_planned(visits, batches),
    cover(blocks, visits, visits.size)
  require work.has_found(grades, tiles_of(blocks), job), visits.size <= Size.max_items()
  require are_cutoffs(pairs, work.cutoffs), round.is_first or round.cutoffs == work.cutoffs

  claim has_found_all(round, batches, grades, job, work.cutoffs, work.limit)

  unfold round.is_planned(visits, batches)
  prove every profile: u32 {
    if pairs.is_short_match(job, profile) {
      (times, is_in) =
        (work.times_met(tiles_of(blocks), job, profile), is_in_round(round, batches, job, profile))
      times <= Int(is_in)
        and (times == 1 or not is_in or pairs.grade(job, profile) >= work.cutoff(job))
    }
  } by {
    meeting_once(round, batches, work, blocks, job, profile)
  }
}

proof fn lowering_leaves_cutoffs(
  pairs: Pairs,
  batches: [Batch],
  hauls: [Haul],
  limit: Int,
  first: [Int],
  cutoffs: [Int],
) {
  require are_cutoffs(pairs, first), have_lowered(hauls, limit, first, cutoffs)
  require every job: u32 {
    has_found_all(Round.first(pairs), batches, hauled(hauls, job), job, first, limit)
  }

  claim are_cutoffs(pairs, cutoffs)

  prove every job: u32 {
    if job < cutoffs.size and cutoffs[job] != first[job] { pairs.is_cutoff(job, cutoffs[job]) }
  } by {
    unfold has_found_all(Round.first(pairs), batches, hauled(hauls, job), job, first, limit)
    grading(pairs, job, unpacked(cutoffs[job]).profile)
  }
}

// Grades that are true, different and settle every short match give the best of those, in order.
proof fn grades_answer(question: Question, grades: [Int]) {
  spec (pairs, job, best) = (question.pairs, question.job, best_of(grades, question.limit))
  spec matches = matches_of(job, best)

  require question.limit > 0, question.largest <= largest_short_size, is_distinct(grades)
  require every grade in grades {
    pairs.is_grade_of(job, grade) and question.wants(unpacked(grade).profile)
  }

  require every profile: u32 {
    if question.wants(profile) {
      pairs.is_short_match(job, profile)
        and settles(grades, pairs.grade(job, profile), question.limit)
    }
  }

  claim question.is_answered_by(matches)

  prove is_rising(best) and every grade in best { grades.has(grade) }
  prove every at, grade in best { matches[at] == pairs.match_of(job, unpacked(grade).profile) } by {
    grading(pairs, job, unpacked(grade).profile)
  }

  prove every at, grade in best {
    every profile: u32 {
      if question.wants(profile) and grade < pairs.grade(job, profile) {
        is_ahead(matches[at], pairs.match_of(job, profile))
      }
    }
  } by {
    grading(pairs, job, profile)
    being_below(pairs, job, unpacked(grade).profile, pairs.grade(job, profile))
  }

  prove is_chain(matches, (a, b) => is_ahead(a, b)) and is_distinct(matches)
  prove every profile: u32 {
    if question.wants(profile) {
      pair = pairs.match_of(job, profile)
      matches.has(pair) or count_ahead(matches, pair) >= question.limit
    }
  } by {
    grading(pairs, job, profile)
    best_settle(in_order(grades), grades, question.limit, pairs.grade(job, profile))
  }
}

proof fn two_rounds_answer(
  pairs: Pairs,
  batches: [Batch],
  first_hauls: [Haul],
  second_hauls: [Haul],
  limit: Int,
  first_cutoffs: [Int],
  cutoffs: [Int],
  job: u32,
) {
  spec (first, second) = (hauled(first_hauls, job), hauled(second_hauls, job))
  spec all = hauled(first_hauls + second_hauls, job)
  spec question = short_question(pairs, batches, job, limit)

  require limit > 0, are_batches(batches, pairs)
  require main_family_of(batches, pairs.jobs, job) is none
    or (pairs.is_served(job) and let_in_all(pairs, first_cutoffs, job))
  require have_lowered(first_hauls, limit, first_cutoffs, cutoffs)
  require has_found_all(Round.first(pairs), batches, first, job, first_cutoffs, limit)
  require has_found_all(Round.second(pairs, cutoffs), batches, second, job, cutoffs, limit)

  claim question.is_answered_by(matches_of(job, best_of(all, limit)))

  prove all == first + second
  prove every grade in all {
    all.count_of(grade) == 1
      and pairs.is_grade_of(job, grade)
      and question.wants(unpacked(grade).profile)
  }

  prove every j in 0..all.size {
    every i in 0..j { all[i] != all[j] }
  }

  only_short_jobs_have_mains(batches, pairs, job)
  if pairs.is_served(job) { being_served(pairs, job) }
  prove every profile: u32 {
    if question.wants(profile) {
      pairs.is_short_match(job, profile) and settles(all, pairs.grade(job, profile), limit)
    }
  } by {
    grade = pairs.grade(job, profile)
    prove grade < cutoffs[job] or count_up_to(first, grade) >= count_up_to(first, cutoffs[job])
  }

  grades_answer(question, all)
}
