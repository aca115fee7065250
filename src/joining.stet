// Puts matches that were found in several places together, and keeps each job's best.

part proofs/joining

import ./answers { are_by_job, are_rivals, is_top_of, of_job }
import ./counting { flattened, is_chain }
import ./grouping { chaining_groups, end_of_group, grouped }
import ./matches { Match, comes_before, is_ahead, is_better, order_holds, precedes }
import ./shortlist { sorting_gives_the_top }

// The jobs are in order, and each has the best of its matches in `all`.
internal spec fn has_the_top(best: [Match], all: [Match], limit: Int) -> Bool {
  are_by_job(best) and every job: u32 {
    if are_rivals(of_job(all, job)) { is_top_of(of_job(best, job), of_job(all, job), limit) }
  }
}

// Joins the blocks' matches. A job that was cut up has some in each of several blocks.
internal fn join_blocks(
  take blocks: List<List<Match>>,
  job_count: Size,
  limit: Int,
) -> List<Match> {
  require limit > 0

  claim has_the_top(result, flattened(old blocks), limit)

  var matches = grouped(blocks, job_count, found => found.job)
  spec all = matches
  var kept = 0, start = 0
  while start < matches.size {
    invariant 0 <= kept <= start <= matches.size and matches[start..] == all[start..]

    // The front has the best of each job that's been passed.
    invariant has_joined(matches[..kept], all, start, limit)

    end = end_of_group(matches, start, found => found.job)
    spec before = matches[..kept]
    count = move_best(edit matches[kept..end], start - kept, limit)
    proof joining_a_job(before, matches[kept..kept + count], all, start, end, limit)
    prove matches[..kept + count] == before + matches[kept..kept + count]
    (kept, start) = (kept + count, end)
  }

  matches.truncate(kept)
  proof unfold has_joined(matches, all, all.size, limit)
  matches
}

// Moves the best of the matches from `start` on to the front, in order, and returns their number.
fn move_best(edit matches: [Match], start: Int, limit: Int) -> Int {
  require 0 <= start <= matches.size, limit > 0

  spec all = (old matches)[start..]

  claim 0 <= result <= all.size and every found in matches[..result] { all.has(found) }
  claim if are_rivals(all) { is_top_of(matches[..result], all, limit) }

  matches[start..].sort_with(is_better)
  spec sorted = matches[start..]
  proof if are_rivals(all) { sorting_gives_the_top(sorted, all, limit) }
  count = min(limit, matches.size - start)
  for n in 0..count { matches[n] = matches[start + n] }

  count
}

// Merges two lists of different matches that are each in order, and keeps each job's best `limit`.
internal fn merge_matches(take a: List<Match>, take b: List<Match>, limit: Int) -> List<Match> {
  spec is_ready = can_merge(old a, old b, limit)

  claim if is_ready { has_the_top(result, old a + old b, limit) }

  proof if is_ready { merging_starts(a, b, limit) }
  if b.is_empty() { return a }
  if a.is_empty() { return b }

  var merged = List<Match>(), i = 0, j = 0
  merged.reserve_exact(a.size + b.size)
  while i < a.size or j < b.size {
    // Each match so far was kept, or its job had `limit` better ones.
    invariant 0 <= i <= a.size
      and 0 <= j <= b.size
      and if is_ready { has_merged(merged, a, b, i, j, limit) }

    is_from_a = j == b.size or (i < a.size and comes_before(a[i], b[j]))
    next = if is_from_a { a[i] } else { b[j] }
    proof if is_ready { merging_one(merged, a, b, i, j, limit, is_from_a) }
    if is_from_a { i += 1 } else { j += 1 }
    if merged.size < limit or merged[merged.size - limit].job != next.job { merged.push(next) }
  }

  proof if is_ready { merging_ends(merged, a, b, limit) }
  merged
}
