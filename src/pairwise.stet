// Verifies a job's candidates one at a time. That works for sets of any size, and is used where
// stripes can't be, or where a job has too few candidates to fill one.

import parallel
import ./blocks { Estimate, Plan }
import ./catalog { Catalog, Job, Jobs }
import ./joining { join_blocks }
import ./matches { Match }
import ./verifier { Errand, Share, Verifier }

// Costs are counted in candidates. Sorting one of a job's tags and finding its list takes about as
// long as verifying this many.
const lookup_cost = 2

// A smaller block wouldn't be worth giving to another thread.
const smallest_block = 1 << 12

// A block sets up a bit for each tag and profile, and this many take as long as a candidate.
const bits_per_cost = 1 << 10

// Returns up to `limit` matches for each errand, in order of job. No job has two errands.
internal fn match_pairwise(
  catalog: Catalog,
  jobs: Jobs,
  errands: [Errand],
  limit: Int,
) -> List<Match> {
  // Each piece of a job looks up all of its tags again, so a block has to cost more than that does.
  largest_job = errands.map(errand => errand.job_size).max() else return []
  setup_cost = (catalog.tag_count() + catalog.profiles.count) / bits_per_cost
  least_block_cost = max(smallest_block, 2 * (lookup_cost * largest_job + setup_cost))
  match_in_blocks(catalog, jobs, errands, limit, least_block_cost)
}

fn match_in_blocks(
  catalog: Catalog,
  jobs: Jobs,
  errands: [Errand],
  limit: Int,
  least_block_cost: Int,
) -> List<Match> {
  estimates = parallel.filled_by(errands.size, n => estimate(catalog, jobs, errands, n))
  plan = Plan(estimates, least_block_cost)
  blocks = parallel.filled_by(plan.block_count(), block => {
    var verifier = Verifier(limit)
    for piece in plan.pieces(block) {
      share = Share { start: piece.start, end: piece.end, whole: estimates[piece.job].cost }
      verifier.search(catalog, jobs, errands[piece.job], share)
    }

    verifier.shortlist.into_matches()
  })

  join_blocks(blocks, jobs.sets.count, limit)
}

// Jobs that have the same longest list go through the same candidates there, so they're a group.
fn estimate(catalog: Catalog, jobs: Jobs, errands: [Errand], number: Int) -> Estimate {
  var job = Job(), total = 0, longest = 0, group = 0
  errands[number].load(catalog, jobs, edit job)
  for position in 0..job.prefix_size(catalog.threshold) {
    count = catalog.candidates_at(job, position, catalog.threshold, errands[number].sizes).count()
    total += count
    if count > longest { (longest, group) = (count, job.known[position]) }
  }

  cost = if total == 0 { 0 } else { lookup_cost * job.size + total }
  Estimate { job: u32(number), cost, group }
}
