// Finds the jobs' matches. Pairs of short sets are verified in stripes, and the rest one at a time.

part proofs/rounds, proofs/search

import parallel
import ./answers {
  Question, answers_band, are_by_job, are_rivals, count_ahead, joining_sizes, of_job,
  settling_takes_rivals, the_top_answer, wanting_nothing, wanting_the_same,
}
import ./catalog { Catalog, Jobs, Sizes, no_head }
import ./counting { is_chain, is_distinct }
import ./entries {
  buckets_have_profiles, buckets_share_none, listed_profiles_are_in_buckets, profiles_in,
}
import ./findings { Haul, hauled, have_lowered, into_matches, lower_cutoffs, matches_of }
import ./grade {
  Grade, first_cutoff, is_as_similar, is_grade, largest_short_size, most_combined,
  packing_keeps_order, unpacked,
}
import ./heads { head_errands, headless_jobs, restore_heads }
import ./joining { can_merge, merge_matches }
import ./lists { Bucket }
import ./matches { Match, is_ahead }
import ./pairs { Pairs, being_below, being_served, grading, qualifying_pairs_are_at_home }
import ./pairwise { are_errands, are_run, match_pairwise, question_of }
import ./picks { best_of, best_settle, count_up_to, in_order, is_rising, settles, sorting_rises }
import ./sweep { Work, is_in_tile, part_of }
import ./threshold { Band, Count, Threshold, highest_threshold, max_count, qualifies, reaches }
import ./tiles { Block, Cell, Spot, Tile, cover, cut_into_blocks }
import ./verifier { Errand }
import ./visits {
  Batch, Round, Visit, are_batches, batches_of, main_family_of, main_visits,
  mains_are_in_their_batches, only_short_jobs_have_mains, only_the_band_has_mains, other_visits,
}
import ./waves { Waves, tiles_of }

// A smaller block wouldn't be worth giving to another thread.
const least_block_cycles = 1 << 18

// A list with this many candidates is quicker to verify pairwise.
const few_candidates = 4

// Stripes need tables of all the tags. Setting up this many takes as long as verifying one more
// candidate in each of a job's lists.
const tags_per_candidate = 128

// A job's main list is at least this many times as long as any in its head.
const head_ratio = 8192

// Making a batch headless costs about this much for each of its jobs, as tiles count it.
const headless_cost = 1000

// This many grades take too little memory to be worth thinning.
const spare_grades = 1 << 21

// These decide how the work is done, and never what it finds.
data Tuning {
  least_block_cost: Int,
  few_candidates: Int,
  head_ratio: Int = head_ratio,
  headless_cost: Int = headless_cost,
  spare_grades: Int = spare_grades,
}

// Returns the best `limit` matches of each job whose threshold is in the band, in order.
internal fn search(catalog: Catalog, jobs: Jobs, band: Band, limit: Size) -> List<Match> {
  require jobs.sets.count > 0
  proved require catalog.serves(band.floor) and not jobs.are_headless()

  claim answers_band(result, Pairs { catalog, jobs }, band, limit)

  // A block has to cost more than its tables do, and so does a small batch of jobs.
  tuning = Tuning {
    least_block_cost: max(least_block_cycles, 4 * catalog.tag_count()),
    few_candidates: few_candidates + catalog.tag_count() / tags_per_candidate / jobs.sets.count,
  }

  search_with(catalog, jobs, band, limit, tuning)
}

fn search_with(
  catalog: Catalog,
  jobs: Jobs,
  band: Band,
  limit: Int,
  tuning: Tuning,
) -> List<Match> {
  spec pairs = Pairs { catalog, jobs }

  proved require catalog.serves(band.floor) and not jobs.are_headless()
  claim answers_band(result, pairs, band, limit)

  batches = batches_of(catalog, jobs, band, tuning.few_candidates, tuning.head_ratio)
  heads = head_errands(catalog, jobs, batches, tuning.headless_cost, proof_only(band))
  if heads.is_empty() {
    return match_batches(catalog, jobs, band, batches, limit, tuning)
  }

  headless = headless_jobs(jobs, heads)
  headless_batches = batches_of(catalog, headless, band, tuning.few_candidates, tuning.head_ratio)
  by_rest = match_batches(catalog, headless, band, headless_batches, limit, tuning)
  restore_heads(catalog, jobs, heads, by_rest, limit, proof_only(band), proof_only(headless))
}

fn match_batches(
  catalog: Catalog,
  jobs: Jobs,
  band: Band,
  batches: [Batch],
  limit: Int,
  tuning: Tuning,
) -> List<Match> {
  spec pairs = Pairs { catalog, jobs }

  proved require catalog.serves(band.floor) and are_batches(batches, pairs)
  proved require every batch in batches { batch.is_routed_for(band, jobs) }

  claim answers_band(result, pairs, band, limit)

  proof only_the_band_has_mains(batches, pairs, band)
  in_stripes = match_in_stripes(catalog, jobs, band, batches, limit, tuning)
  left = errands(catalog, batches, proof_only(jobs), proof_only(band))
  pairwise = match_pairwise(catalog, jobs, left, limit)
  spec both = in_stripes + pairwise
  proof both_ways_settle_all(pairs, band, batches, left, in_stripes, pairwise, limit)
  matches = merge_matches(in_stripes, pairwise, limit)
  prove every job: u32 {
    if band.has(jobs.threshold_of(job)) {
      Question.whole(pairs, job, limit).is_answered_by(of_job(matches, job))
    }
  } by {
    the_top_answer(Question.whole(pairs, job, limit), of_job(matches, job), of_job(both, job))
  }

  matches
}

// Returns the best short profiles for each job whose route is in stripes.
fn match_in_stripes(
  catalog: Catalog,
  jobs: Jobs,
  band: Band,
  batches: [Batch],
  limit: Int,
  tuning: Tuning,
) -> List<Match> {
  spec pairs = Pairs { catalog, jobs }

  require limit > 0
  proved require catalog.serves(band.floor) and are_batches(batches, pairs)
  proved require has_mains_within(batches, jobs, band)

  claim are_by_job(result)
  claim every job: u32 {
    short_question(pairs, batches, job, limit).is_answered_by(of_job(result, job))
  }

  var cutoffs = first_cutoffs_of(jobs, band)
  proof first_cutoffs_let_in_all(pairs, band, cutoffs)

  first_round = main_visits(catalog, jobs, batches)
  spec first_cutoffs = cutoffs
  var hauls = run_round(
    catalog,
    jobs,
    first_round,
    cutoffs,
    limit,
    tuning,
    proof_only(Round.first(pairs)),
    batches,
  )
  spec first = hauls
  lower_cutoffs(hauls, limit, edit cutoffs)
  proof lowering_leaves_cutoffs(pairs, batches, first, limit, first_cutoffs, cutoffs)

  second_round = other_visits(catalog, jobs, batches, cutoffs)
  more = run_round(
    catalog,
    jobs,
    second_round,
    cutoffs,
    limit,
    tuning,
    proof_only(Round.second(pairs, cutoffs)),
    batches,
  )
  spec second = more
  hauls.append(more)
  prove every job: u32 {
    short_question(pairs, batches, job, limit)
      .is_answered_by(matches_of(job, best_of(hauled(hauls, job), limit)))
  } by {
    two_rounds_answer(pairs, batches, first, second, limit, first_cutoffs, cutoffs, job)
  }

  into_matches(hauls, jobs.sets.count, limit)
}

// A job that's outside the band makes no visits, so it's spared the work, and gets the strictest.
fn first_cutoffs_of(jobs: Jobs, band: Band) -> List<Grade> {
  claim are_first_cutoffs(result, jobs, band)

  strictest = first_cutoff(highest_threshold)
  var cutoffs =
    parallel.map(jobs.thresholds, own => if band.has(own) { first_cutoff(own) } else { strictest })
  usual = jobs.usual_threshold
  cutoffs.grow_to(jobs.sets.count, if band.has(usual) { first_cutoff(usual) } else { strictest })
  cutoffs
}

fn run_round(
  catalog: Catalog,
  jobs: Jobs,
  visits: [Visit],
  cutoffs: [Grade],
  limit: Int,
  tuning: Tuning,
  round: ProofOnly<Round>,
  batches: [Batch],
) -> List<Haul> {
  spec work = Work { pairs: round.pairs, visits, cutoffs, limit }

  proved require identical(round.pairs, Pairs { catalog, jobs })
    and round.is_planned(visits, batches)
  proved require limit > 0 and are_cutoffs(round.pairs, cutoffs)
  proved require round.is_first or round.cutoffs == cutoffs

  claim every haul in result { haul.is_sound(limit) }
  claim every job: u32 {
    has_found_all(round, batches, hauled(result, job), job, cutoffs, limit)
  }

  proof planned_work_is_sound(round, batches, work)

  // With no real limit, every grade is wanted.
  waves = if limit < catalog.profiles.count {
    Waves(visits, jobs.sets.count, limit, tuning.spare_grades)
  } else {
    Waves {}
  }

  blocks = cut_into_blocks(visits, tuning.least_block_cost, waves.count)
  prove every job: u32, profile: u32 {
    if work.pairs.is_indexed_match(job, profile) {
      work.times_met(tiles_of(blocks), job, profile) <= 1
    }
  } by {
    meeting_once(round, batches, work, blocks, job, profile)
  }

  hauls = waves.sweep(catalog, jobs, visits, blocks, cutoffs, limit)
  prove every job: u32 {
    has_found_all(round, batches, hauled(hauls, job), job, cutoffs, limit)
  } by {
    a_round_finds_all(round, batches, work, blocks, hauled(hauls, job), job)
  }

  hauls
}

// Returns what the rounds leave: all of a pairwise job, and the long profiles of one in stripes.
fn errands(
  catalog: Catalog,
  batches: [Batch],
  jobs: ProofOnly<Jobs>,
  band: ProofOnly<Band>,
) -> List<Errand> {
  spec pairs = Pairs { catalog, jobs }

  proved require are_batches(batches, pairs)
  proved require every batch in batches { batch.is_routed_for(band, jobs) }

  claim are_left(result, pairs, band, batches, batches.size)

  has_long = catalog.has_long_profiles()
  var left = List<Errand>()
  for at, batch in batches {
    spec before = left
    add_errands(catalog, batch, has_long, edit left)
    proof leaving_more(before, left[before.size..], pairs, band, batches, at)
  }

  left
}

fn add_errands(
  catalog: Catalog,
  batch: Batch,
  has_long_profiles: Bool,
  edit errands: List<Errand>,
) {
  spec start = old errands.size

  proved require has_long_profiles or has_only_short_profiles(catalog)
  claim (old errands).is_prefix_of(errands)
    and are_left_of(errands[start..], catalog, batch, batch.routes.size)

  job_size = batch.span.size
  all_sizes = Sizes { smallest: 1, largest: catalog.largest_size }
  long_sizes = Sizes { ..all_sizes, smallest: largest_short_size + 1 }
  largest = min(catalog.largest_size, catalog.threshold.largest_partner(job_size, job_size))
  has_long_partners = has_long_profiles and largest > largest_short_size
  for n, route in batch.routes {
    place = u32(batch.span.start + n)
    match route {
      :pairwise => errands.push(Errand { job_size, place, sizes: all_sizes })
      :in_stripes(_) if has_long_partners =>
        errands.push(Errand { job_size, place, sizes: long_sizes })
      :in_stripes(_) | :outside_band => {}
    }
  }
}
