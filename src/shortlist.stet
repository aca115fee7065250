// Collects matches a job at a time, and keeps the best few of each job's.

import ./matches { Match, comes_before, is_better }

internal type Shortlist {
  limit: Int where it > 0,
  // The finished jobs' matches, and from `job_start` on, the current job's in no set order.
  matches: List<Match> = [],
  job_start: Int = 0,
  // The last of the current job's best `limit`, when they were last sorted.
  internal readonly cutoff: Match? = none,
}

internal fn Shortlist.new(limit: Int) -> Shortlist {
  require limit > 0

  Shortlist { limit }
}

// Returns false if the current job has enough matches that are better than this one.
internal fn Shortlist.has_room_for(self, candidate: Match) -> Bool {
  cutoff = @cutoff else return true
  is_better(candidate, cutoff)
}

internal fn Shortlist.offer(edit self, candidate: Match) {
  if not @has_room_for(candidate) { return }
  @matches.push(candidate)

  // The first cutoff is set as soon as it can be. Later ones wait for as many matches again, so
  // that each sort is paid for.
  surplus = @matches.size - @job_start - @limit
  if surplus >= (if @cutoff is none { 0 } else { @limit }) {
    @keep_best()
    @cutoff = @matches.last()
  }
}

// Puts the current job's matches in order, and starts on the next job.
internal fn Shortlist.finish_job(edit self) {
  @keep_best()
  @job_start = @matches.size
  @cutoff = none
}

internal fn Shortlist.into_matches(take self) -> List<Match> {
  @finish_job()
  @matches
}

// Joins the blocks' finished shortlists, and puts the jobs back in order. A job that was cut up has
// some matches in each of several neighboring blocks, and only those are sorted again.
internal fn join_blocks(take blocks: List<List<Match>>, limit: Int) -> List<Match> {
  var joined = Shortlist(limit)
  joined.matches.reserve(blocks.sum(block => block.size))
  for block in take blocks { joined.add_block(block) }
  in_order_of_job(joined.into_matches())
}

// Merges two lists of different matches that are each in order, and keeps each job's best `limit`.
internal fn merge_matches(take a: List<Match>, take b: List<Match>, limit: Int) -> List<Match> {
  if b.is_empty() { return a }
  if a.is_empty() { return b }

  var merged = List<Match>(), i = 0, j = 0
  merged.reserve_exact(a.size + b.size)
  while i < a.size or j < b.size {
    is_from_a = j == b.size or (i < a.size and comes_before(a[i], b[j]))
    next = if is_from_a { a[i] } else { b[j] }
    if is_from_a { i += 1 } else { j += 1 }
    if merged.size < limit or merged[merged.size - limit].job != next.job { merged.push(next) }
  }

  merged
}

// Each job's matches have to be together.
fn in_order_of_job(matches: [Match]) -> List<Match> {
  var jobs = matches.chunks_by(found => found.job), sorted = List<Match>()
  jobs.sort_by_int(of_job => of_job[0].job)
  sorted.reserve(matches.size)
  for of_job in jobs { sorted.extend(of_job) }
  sorted
}

// The block's last job becomes the current one, since the next block may have more for it.
fn Shortlist.add_block(edit self, block: [Match]) {
  current_job = @matches.last()?.job
  continued = block.partition_point(found => found.job == current_job)
  @matches.extend(block[..continued])
  if continued == block.size { return }

  @finish_job()
  later = block[continued..]
  last_job = later[later.size - 1].job
  @job_start = @matches.size + later.partition_point(found => found.job != last_job)
  @matches.extend(later)
}

fn Shortlist.keep_best(edit self) {
  @matches[@job_start..].sort_with(is_better)
  @matches.truncate(@job_start + min(@limit, @matches.size - @job_start))
}
