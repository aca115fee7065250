// What it means for some matches to be a job's best. None of this runs.

import ./catalog { HeadSize, no_head }
import ./counting { count_within, is_chain, is_distinct }
import ./grouping { with_key }
import ./matches { Match, is_ahead, order_holds }
import ./pairs { Pairs }
import ./threshold { Band, max_count }

// One job's best `limit`, among the profiles whose size is from `smallest` to `largest`, and that
// share its head.
internal spec data Question {
  pairs: Pairs,
  job: u32,
  limit: Int,
  smallest: Int,
  largest: Int,
  head_size: HeadSize = no_head,
}

internal spec fn Question.whole(pairs: Pairs, job: u32, limit: Int) -> Question {
  Question { pairs, job, limit, smallest: 1, largest: max_count }
}

internal spec fn Question.wants(self, profile: u32) -> Bool {
  @pairs.is_match(@job, profile)
    and @smallest <= @pairs.tags(profile).size <= @largest
    and @pairs.shares_head(@job, profile, @head_size)
}

internal spec fn count_ahead(matches: [Match], other: Match) -> Int {
  matches.count(found => is_ahead(found, other))
}

// The matches are true and different, and any that's wanted is only left out for enough better
// ones.
internal spec fn Question.is_settled_by(self, matches: [Match]) -> Bool {
  opaque
  is_distinct(matches)
    and (every found in matches {
      found == @pairs.match_of(@job, found.profile) and @wants(found.profile)
    })
    and every profile: u32 {
      pair = @pairs.match_of(@job, profile)
      not @wants(profile) or matches.has(pair) or count_ahead(matches, pair) >= @limit
    }
}

// And there are no more than that takes, in order.
internal spec fn Question.is_answered_by(self, matches: [Match]) -> Bool {
  @is_settled_by(matches) and matches.size <= @limit and is_chain(matches, (a, b) => is_ahead(a, b))
}

internal spec fn of_job(matches: [Match], job: u32) -> [Match] {
  with_key(matches, job, found => found.job)
}

internal spec fn are_by_job(matches: [Match]) -> Bool {
  is_chain(matches, (a, b) => a.job <= b.job)
}

internal spec fn is_the_answer(matches: [Match], pairs: Pairs, limit: Int) -> Bool {
  are_by_job(matches) and every job: u32 {
    Question.whole(pairs, job, limit).is_answered_by(of_job(matches, job))
  }
}

// The same for the jobs whose thresholds are in a band, with nothing for the others.
internal spec fn answers_band(matches: [Match], pairs: Pairs, band: Band, limit: Int) -> Bool {
  are_by_job(matches) and every job: u32 {
    if band.has(pairs.jobs.threshold_of(job)) {
      Question.whole(pairs, job, limit).is_answered_by(of_job(matches, job))
    } else {
      of_job(matches, job) == []
    }
  }
}

// The order can compare any two of these.
internal spec fn are_rivals(matches: [Match]) -> Bool {
  is_chain(matches, (a, b) => a.profile != b.profile)
    and every found in matches { found.combined > 0 }
}

// `best` is the first `limit` of `all`, in order.
internal spec fn is_top_of(best: [Match], all: [Match], limit: Int) -> Bool {
  opaque
  is_chain(best, (a, b) => is_ahead(a, b))
    and best.size <= limit
    and (every found in best { all.has(found) })
    and every other in all {
      best.has(other) or (best.size == limit and every found in best { is_ahead(found, other) })
    }
}

internal proof fn settling_takes_rivals(question: Question, matches: [Match]) {
  require question.is_settled_by(matches)

  claim are_rivals(matches) and every found in matches { found.job == question.job }
}

// Whatever `limit` matches are ahead of, the top `limit` are too.
internal proof fn the_top_stay_ahead(best: [Match], all: [Match], limit: Int, other: Match) {
  require is_top_of(best, all, limit), are_rivals(all), other.combined > 0
  require all.has(other) or count_ahead(all, other) >= limit

  claim best.has(other) or count_ahead(best, other) >= limit

  order_holds()
  if all.first_where(found => is_ahead(found, other) and not best.has(found)) is some(left_out) {
    // All of the best are ahead of one that was left out, and so of `other`.
    prove best.size == limit
      and every found in best { is_ahead(found, left_out) and is_ahead(found, other) }
  } else {
    count_within(all, found => is_ahead(found, other), best, found => is_ahead(found, other))
  }
}

internal proof fn the_top_answer(question: Question, best: [Match], all: [Match]) {
  require question.is_settled_by(all), is_top_of(best, all, question.limit)

  claim question.is_answered_by(best)

  unfold is_top_of(best, all, question.limit)
  prove every profile: u32 {
    if question.wants(profile) {
      pair = question.pairs.match_of(question.job, profile)
      best.has(pair) or count_ahead(best, pair) >= question.limit
    }
  } by {
    the_top_stay_ahead(best, all, question.limit, question.pairs.match_of(question.job, profile))
  }
}

// The answers for the smaller profiles and for the larger ones have the answer for them all.
internal proof fn joining_sizes(question: Question, cut: Int, small: [Match], large: [Match]) {
  require question.smallest - 1 <= cut <= question.largest
  require Question { ..question, largest: cut }.is_settled_by(small)
  require Question { ..question, smallest: cut + 1 }.is_settled_by(large)

  claim question.is_settled_by(small + large)
}

// Two questions that want the same profiles have the same answers.
internal proof fn wanting_the_same(a: Question, b: Question, matches: [Match]) {
  require identical(b, Question {
    ..a,
    smallest: b.smallest,
    largest: b.largest,
    head_size: b.head_size,
  })

  require every profile: u32 { a.wants(profile) == b.wants(profile) }
  require a.is_settled_by(matches)

  claim b.is_settled_by(matches)
}

internal proof fn wanting_nothing(question: Question, matches: [Match]) {
  require question.is_settled_by(matches), question.largest < question.smallest

  claim matches == []
}
