// Takes the rarest tags out of the jobs that visit crowded lists, and follows those by themselves.
//
// A job's *head* is those of its rarest tags whose lists are tiny beside its main family's, such as
// free keywords beside categories. In the main list they'd each need a column that's nearly always
// empty, and would keep the job hoping until the last profile. So the search goes on
// with *headless* jobs, which are matched by the rest of their tags, and the few profiles that have
// a tag of the head are verified pairwise.

part proofs/heads

import ./answers {
  Question, answers_band, are_by_job, are_rivals, count_ahead, is_top_of, of_job,
  settling_takes_rivals, the_top_answer, wanting_nothing, wanting_the_same,
}
import ./catalog { Catalog, HeadSize, Jobs, Sizes, known_tags, no_head }
import ./counting { count_within, is_chain }
import ./joining { can_merge, has_the_top, merge_matches }
import ./matches { Match, is_ahead, order_holds }
import ./pairs { Pairs, none_are_shared_earlier }
import ./pairwise { are_errands, are_run, match_pairwise, question_of }
import ./threshold { Band, max_count }
import ./tiles { visit_cost }
import ./verifier { Errand }
import ./visits { Batch, Main, are_batches }

const all_sizes = Sizes { smallest: 1, largest: max_count }

// Returns an errand for each job that has a head, unless their main visits cost too little to pay
// for taking those out, at `cost_per_job` for the whole batch.
internal fn head_errands(
  catalog: Catalog,
  jobs: Jobs,
  batches: [Batch],
  cost_per_job: Int,
  band: ProofOnly<Band>,
) -> List<Errand> {
  proved require are_batches(batches, Pairs { catalog, jobs })
  proved require every batch in batches { batch.is_routed_for(band, jobs) }

  claim are_heads(result, jobs, band)

  var errands = List<Errand>(), main_cost = 0
  for at, batch in batches {
    spec before = errands
    main_cost += add_heads(catalog, batch, edit errands)
    proof one_more_batch(before, errands[before.size..], batches, at, Pairs { catalog, jobs }, band)
  }

  if main_cost >= cost_per_job * jobs.sets.count { errands } else { [] }
}

// Returns what those jobs' main visits cost.
fn add_heads(catalog: Catalog, batch: Batch, edit errands: List<Errand>) -> Int {
  spec start = old errands.size

  claim (old errands).is_prefix_of(errands)
    and are_heads_of(errands[start..], batch, batch.routes.size)

  var cost = 0
  for n, route in batch.routes {
    invariant (old errands).is_prefix_of(errands) and are_heads_of(errands[start..], batch, n)

    if route is :in_stripes(Main { family, head_size, .. }) and head_size != no_head {
      place = u32(batch.span.start + n)
      errands.push(Errand { job_size: batch.span.size, place, sizes: all_sizes, head_size })
      cost += visit_cost(batch.span.size, catalog.lists.size_of(family))
    }
  }

  cost
}

internal fn headless_jobs(jobs: Jobs, errands: [Errand]) -> Jobs {
  proved require are_errands(errands, jobs)
  claim lack_their_heads(result, jobs, errands)

  var head_sizes = List.filled(jobs.sets.count, no_head)
  for errand in errands { head_sizes[errand.job_number(jobs)] = errand.head_size }

  jobs.headless(head_sizes)
}

// Returns the jobs' best matches, given those of the headless jobs.
internal fn restore_heads(
  catalog: Catalog,
  jobs: Jobs,
  errands: [Errand],
  take by_rest: List<Match>,
  limit: Int,
  band: ProofOnly<Band>,
  headless: ProofOnly<Jobs>,
) -> List<Match> {
  spec pairs = Pairs { catalog, jobs }

  require limit > 0
  proved require catalog.serves(band.floor) and are_heads(errands, jobs, band)
  proved require not jobs.are_headless() and lack_their_heads(headless, jobs, errands)
  proved require answers_band(by_rest, Pairs { catalog, jobs: headless }, band, limit)

  claim answers_band(result, pairs, band, limit)

  by_head = match_pairwise(catalog, jobs, errands, limit)
  others = without_pairs(by_rest, by_head)
  spec parts = Parts { pairs, headless, band, errands, by_rest: old by_rest, by_head, limit }
  proof parts_can_merge(parts, others)
  spec both = others + by_head
  matches = merge_matches(others, by_head, limit)
  proof parts_answer(parts, both, matches)
  matches
}

// Leaves out the pairs that are in `known` too. Both lists are in order of job.
fn without_pairs(take matches: List<Match>, known: [Match]) -> List<Match> {
  spec all = old matches

  proved require are_by_job(matches) and are_by_job(known)
  claim result == unknown_pairs(all, known)

  // `profiles` has those that are known for the job of the last match.
  var profiles = Set<u32>(), next = 0, kept = 0, job: u32 = 0
  for at in 0..matches.size {
    invariant matches.size == all.size and 0 <= kept <= at and matches[at..] == all[at..]
    invariant matches[..kept] == unknown_pairs(all[..at], known)
    invariant has_read(profiles, known, next, job) and every later in all[at..] { later.job >= job }

    found = matches[at]
    if found.job != job { profiles.clear() }
    job = found.job
    while known.get(next) is some(pair) and pair.job <= job {
      invariant has_read(profiles, known, next, job)

      if pair.job == job { profiles.add(pair.profile) }
      next += 1
    }

    if not profiles.has(found.profile) {
      matches[kept] = found
      kept += 1
    }
  }

  matches.truncate(kept)
  matches
}
