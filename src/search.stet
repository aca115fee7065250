// Finds the jobs' matches. Pairs of short sets are verified in stripes, and the rest one at a time.

import parallel
import ./catalog { Catalog, Jobs, Sizes }
import ./findings { Findings, Haul }
import ./grade { Grade, first_cutoff, largest_short_size }
import ./matches { Match }
import ./pairwise { Errand, match_pairwise }
import ./shortlist { merge_matches }
import ./sweep { sweep_block }
import ./tiles { cut_into_blocks }
import ./visits { Batch, Visit, batches_of, main_visits, other_visits }

// A smaller block wouldn't be worth giving to another thread.
const smallest_block = 1 << 18

// A list with this many candidates is quicker to verify pairwise.
const few_candidates = 4

// Stripes need tables of all the tags. Setting up this many takes as long as verifying one more
// candidate in each of a job's lists.
const tags_per_candidate = 128

// These decide how the work is done, and never what it finds.
data Tuning { least_block_cost: Int, few_candidates: Int }

// Returns up to `limit` matches for each job.
internal fn search(catalog: Catalog, jobs: Jobs, limit: Int) -> List<Match> {
  if jobs.sets.count == 0 { return [] }

  // A block has to cost more than its tables do, and so does a small batch of jobs.
  tuning = Tuning {
    least_block_cost: max(smallest_block, 4 * catalog.tag_count()),
    few_candidates: few_candidates + catalog.tag_count() / tags_per_candidate / jobs.sets.count,
  }

  search_with(catalog, jobs, limit, tuning)
}

fn search_with(catalog: Catalog, jobs: Jobs, limit: Int, tuning: Tuning) -> List<Match> {
  batches = batches_of(catalog, jobs, tuning.few_candidates)
  var findings = Findings(limit)
  var cutoffs = List.filled(jobs.sets.count, first_cutoff(catalog.threshold))

  first_round = main_visits(catalog, jobs, batches)
  findings.add(run_round(catalog, jobs, first_round, cutoffs, limit, tuning.least_block_cost))
  findings.lower_cutoffs(edit cutoffs)

  second_round = other_visits(catalog, jobs, batches, cutoffs)
  findings.add(run_round(catalog, jobs, second_round, cutoffs, limit, tuning.least_block_cost))

  pairwise = match_pairwise(catalog, jobs, errands(catalog, batches), limit)
  merge_matches(findings.into_matches(jobs.sets.count), pairwise, limit)
}

fn run_round(
  catalog: Catalog,
  jobs: Jobs,
  visits: [Visit],
  cutoffs: [Grade],
  limit: Int,
  least_block_cost: Int,
) -> List<Haul> {
  blocks = cut_into_blocks(visits, least_block_cost)
  parallel.map(blocks, block => sweep_block(catalog, jobs, visits, block.tiles, cutoffs, limit))
}

// Returns what the rounds leave: all of a job that has no main family, and the others' long
// profiles.
fn errands(catalog: Catalog, batches: [Batch]) -> List<Errand> {
  all_sizes = Sizes { smallest: 1, largest: catalog.largest_size }
  long_sizes = Sizes { ..all_sizes, smallest: largest_short_size + 1 }

  var left = List<Errand>()
  for batch in batches {
    job_size = batch.span.size
    largest = min(catalog.largest_size, catalog.threshold.largest_partner(job_size, job_size))
    for n, main in batch.mains {
      place = u32(batch.span.start + n)
      if main is none {
        left.push(Errand { job_size, place, sizes: all_sizes })
      } else if largest > largest_short_size {
        left.push(Errand { job_size, place, sizes: long_sizes })
      }
    }
  }

  left
}
