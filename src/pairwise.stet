// Verifies a job's candidates one at a time. That works for sets of any size, and is used where
// stripes can't be, or where a job has too few candidates to fill one.

part proofs/pairwise

import parallel
import random
import ./answers { Question, are_by_job, of_job, settling_takes_rivals, the_top_answer }
import ./blocks { Estimate, Piece, Plan }
import ./catalog { Catalog, Job, Jobs, Sizes, could_qualify, no_head }
import ./counting { flattened, is_chain }
import ./joining { has_the_top, join_blocks }
import ./matches { Match }
import ./pairs { Pairs, being_served, qualifying_pairs_collide }
import ./shares { Address, Sample, are_in_order, share_between, shares_run_forward }
import ./threshold { reaches }
import ./verifier { Errand, Task, Verifier, being_a_candidate }

// Costs are counted in candidates. Sorting one of a job's tags and finding its list takes about as
// long as verifying this many.
const lookup_cost = 2

// A smaller block wouldn't be worth giving to another thread.
const least_block_candidates = 1 << 12

// A block sets up a bit for each tag and profile, and this many take as long as a candidate.
const bits_per_cost = 1 << 10

// A job that's cut up has about this many candidates in its sample for each block.
const samples_per_block = 32

// Cutting jobs up may add this many matches that won't be kept, or more if it would otherwise leave
// too few blocks for the threads.
const spare_matches = 1 << 20
const least_blocks = 32

// Returns up to `limit` matches for each errand, in order of job. No job has two errands.
internal fn match_pairwise(
  catalog: Catalog,
  jobs: Jobs,
  errands: [Errand],
  limit: Int,
) -> List<Match> {
  proved require every errand in errands { catalog.serves(jobs.threshold_of(errand.job(jobs))) }
  claim if are_errands(errands, jobs) { are_run(errands, result, Pairs { catalog, jobs }, limit) }

  if errands.is_empty() { return [] }

  // Each piece of a job looks up all of its tags again, so a block has to cost more than that does.
  largest_job = errands.map(errand => errand.job_size).max() else 0
  setup_cost = (catalog.tag_count() + catalog.profiles.count) / bits_per_cost
  least_block_cost = max(least_block_candidates, 2 * (lookup_cost * largest_job + setup_cost))
  match_in_blocks(catalog, jobs, errands, limit, least_block_cost)
}

fn match_in_blocks(
  catalog: Catalog,
  jobs: Jobs,
  errands: [Errand],
  limit: Int,
  least_block_cost: Int,
) -> List<Match> {
  spec pairs = Pairs { catalog, jobs }

  proved require every errand in errands { catalog.serves(jobs.threshold_of(errand.job(jobs))) }
  claim if are_errands(errands, jobs) { are_run(errands, result, pairs, limit) }

  estimates = parallel.filled_by(errands.size, n => estimate(catalog, jobs, errands, n))
  total_cost = estimates.sum(one => Int(one.cost))
  plan =
    Plan(estimates, max(least_block_cost, total_cost / most_cuts(catalog, errands.size, limit)))
  samples = samples_of(catalog, jobs, errands, estimates, plan)
  blocks = parallel.filled_by(plan.block_count(), block => {
    match_block(catalog, jobs, errands, estimates, samples, plan, block, limit)
  })

  spec (work, all) = (Errands { pairs, errands, estimates, samples, plan, limit }, blocks)
  matches = join_blocks(blocks, jobs.sets.count, limit)
  proof if are_errands(errands, jobs) {
    joining_blocks(work, all, all.size)
    running_errands(work, flattened(all), matches)
  }

  matches
}

// Each cut through a job may find another `limit` matches, which are only wanted if there's no real
// limit.
fn most_cuts(catalog: Catalog, errand_count: Int, limit: Int) -> Int {
  if limit >= catalog.profiles.count { return Int.max_value() }
  max(least_blocks, max(errand_count / 4, spare_matches / limit))
}

fn match_block(
  catalog: Catalog,
  jobs: Jobs,
  errands: [Errand],
  estimates: [Estimate],
  samples: [Sample],
  plan: Plan,
  block: Size,
  limit: Int,
) -> List<Match> {
  spec work = Errands { pairs: Pairs { catalog, jobs }, errands, estimates, samples, plan, limit }
  spec is_ready = work.is_sound() and block < plan.count_of_blocks()

  claim if is_ready { work.has_found(result, block, block + 1) }

  var verifier = Verifier(limit)
  pieces = plan.pieces(block)
  for at, piece in pieces {
    share = samples[piece.errand].share(piece.start, piece.end, estimates[piece.errand].cost)
    spec before = verifier.shortlist.finished()
    proof if is_ready { a_piece_is_a_share(work, pieces, block, at) }
    verifier.search(catalog, jobs, errands[piece.errand], share)
    proof if is_ready {
      searching_a_piece(work, before, verifier.shortlist.finished(), pieces, at)
    }
  }

  proof if is_ready {
    searching_a_block(work, verifier.shortlist.finished(), pieces, block)
  }

  verifier.into_matches()
}

// Jobs that have the same longest list go through the same candidates there, so they're a group.
fn estimate(catalog: Catalog, jobs: Jobs, errands: [Errand], number: Int) -> Estimate {
  spec pairs = Pairs { catalog, jobs }
  spec errand = errands[number]

  claim result.errand == number and is_right_for(result, errand, pairs)

  var job = Job(), total = 0, longest = 0, group = 0
  errands[number].load(catalog, jobs, edit job)
  threshold = errands[number].threshold(jobs)
  for position in 0..errands[number].prefix_size(job, threshold) {
    invariant total >= 0
      and if errand.is_of(jobs) and total == 0 { starts_later(errand, pairs, position) }

    candidates = catalog.candidates_at(job, position, threshold, errands[number].sizes)
    count = candidates.count()
    proof if errand.is_of(jobs) and count == 0 { none_start_here(errand, pairs, position) }
    total += count
    if count > longest { (longest, group) = (count, job.known[position]) }
  }

  proof if errand.is_of(jobs) { none_start_after_the_prefix(errand, pairs) }
  cost = if total == 0 { 0 } else { lookup_cost * job.size + total }
  Estimate { errand: u32(number), cost, group }
}

// A job that costs no more than half a block isn't worth a sample, and is verified in one piece.
fn samples_of(
  catalog: Catalog,
  jobs: Jobs,
  errands: [Errand],
  estimates: [Estimate],
  plan: Plan,
) -> List<Sample> {
  claim result.size == errands.size

  step = plan.block_cost.ceil_div(samples_per_block)
  parallel.filled_by(errands.size, n => {
    if estimates[n].cost <= plan.block_cost / 2 { return Sample([]) }
    sample_of(catalog, jobs, errands[n], step)
  })
}

// Takes one of each `step` candidates. Which one varies, or lists that are alike could all give the
// same profile. The seed is fixed, so the shares are the same on every run.
fn sample_of(catalog: Catalog, jobs: Jobs, errand: Errand, step: Int) -> Sample {
  var job = Job(), rng = random.new(0), addresses = List<Address>()
  errand.load(catalog, jobs, edit job)
  threshold = errand.threshold(jobs)

  var next = rng.below(step), passed = 0
  for position in 0..errand.prefix_size(job, threshold) {
    candidates = catalog.candidates_at(job, position, threshold, errand.sizes)
    while next < passed + candidates.count() {
      (size, place) = candidates.nth(next - passed)
      addresses.push(Address { size, place })
      next = addresses.size * step + rng.below(step)
    }

    passed += candidates.count()
  }

  Sample(addresses)
}
