// Finds the jobs' matches. Pairs of short sets are verified in stripes, and the rest one at a time.

import parallel
import ./catalog { Catalog, Jobs, Sizes }
import ./findings { Findings, Haul }
import ./grade { Grade, first_cutoff, largest_short_size }
import ./matches { Match }
import ./pairwise { Errand, match_pairwise }
import ./shortlist { merge_matches }
import ./sweep { sweep_block }
import ./tiles { cut_into_blocks }
import ./visits { Visit, main_families, main_visits, other_visits }

// A smaller block wouldn't be worth giving to another thread.
const smallest_block = 1 << 18

// Returns up to `limit` matches for each job.
internal fn search(catalog: Catalog, jobs: Jobs, limit: Int) -> List<Match> {
  // Each block sets up a table of all the tags, so it has to cost more than that does.
  search_in_blocks(catalog, jobs, limit, max(smallest_block, 4 * catalog.tag_count()))
}

fn search_in_blocks(
  catalog: Catalog,
  jobs: Jobs,
  limit: Int,
  least_block_cost: Int,
) -> List<Match> {
  mains = main_families(catalog, jobs)
  var findings = Findings(limit), cutoffs = List.filled(mains.size, first_cutoff(catalog.threshold))

  first_round = main_visits(catalog, jobs, mains)
  findings.add(run_round(catalog, jobs, first_round, cutoffs, limit, least_block_cost))
  findings.lower_cutoffs(edit cutoffs)

  second_round = other_visits(catalog, jobs, mains, cutoffs)
  findings.add(run_round(catalog, jobs, second_round, cutoffs, limit, least_block_cost))

  pairwise = match_pairwise(catalog, jobs, errands(catalog, jobs, mains), limit)
  merge_matches(findings.into_matches(), pairwise, limit)
}

fn run_round(
  catalog: Catalog,
  jobs: Jobs,
  visits: [Visit],
  cutoffs: [Grade],
  limit: Int,
  least_block_cost: Int,
) -> List<Haul> {
  blocks = cut_into_blocks(visits, least_block_cost)
  parallel.map(blocks, block => sweep_block(catalog, jobs, visits, block.tiles, cutoffs, limit))
}

// Returns what the rounds leave: all of a job that has no main family, and the others' long
// profiles.
fn errands(catalog: Catalog, jobs: Jobs, mains: [u32?]) -> List<Errand> {
  all_sizes = Sizes { smallest: 1, largest: catalog.largest_size }
  long_sizes = Sizes { ..all_sizes, smallest: largest_short_size + 1 }

  var left = List<Errand>()
  for job, main in mains {
    if main is none {
      left.push(Errand { job: u32(job), sizes: all_sizes })
    } else if catalog.largest_size > largest_short_size {
      size = jobs.sets.size_of(job)
      if catalog.threshold.largest_partner(size, size) > largest_short_size {
        left.push(Errand { job: u32(job), sizes: long_sizes })
      }
    }
  }

  left
}
