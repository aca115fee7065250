// Collects matches a job at a time, and keeps the best few of each job's.

part proofs/shortlist

import ./answers { are_rivals, count_ahead, is_top_of, the_top_stay_ahead }
import ./matches { Match, is_ahead, is_better, order_holds }

internal type Shortlist {
  internal readonly limit: Int where it > 0,
  // The finished jobs' matches, and from `job_start` on, the current job's in no set order.
  matches: List<Match> = [],
  job_start: Int = 0,
  // The last of the current job's best `limit`, when they were last sorted.
  internal readonly cutoff: Match? = none,
}
  claim 0 <= @job_start <= @matches.size

internal spec fn Shortlist.finished(self) -> [Match] { @matches[..@job_start] }
internal spec fn Shortlist.current(self) -> [Match] { @matches[@job_start..] }
internal spec fn Shortlist.is_between_jobs(self) -> Bool { @current() == [] and @cutoff is none }

// The current job has the match, or enough better ones.
internal spec fn Shortlist.accounts_for(self, pair: Match) -> Bool {
  @current().has(pair) or count_ahead(@current(), pair) >= @limit
}

// The cutoff is one of the current job's matches, and is only ahead of those that are no use.
internal spec fn Shortlist.is_sound(self) -> Bool {
  are_rivals(@current())
    and if @cutoff is some(cutoff) {
      @current().has(cutoff) and every pair: Match {
        if pair.combined > 0 and is_ahead(cutoff, pair) { count_ahead(@current(), pair) >= @limit }
      }
    }
}

// The current job has lost nothing since.
internal spec fn Shortlist.follows(self, earlier: Shortlist) -> Bool {
  @limit == earlier.limit and @finished() == earlier.finished() and every pair: Match {
    if pair.combined > 0 and earlier.accounts_for(pair) { @accounts_for(pair) }
  }
}

internal fn Shortlist.new(limit: Int) -> Shortlist {
  require limit > 0

  claim result.limit == limit and result.finished() == [] and result.is_between_jobs()

  Shortlist { limit }
}

// Returns false if the current job has enough matches that are better than this one.
internal fn Shortlist.has_room_for(self, candidate: Match) -> Bool {
  cutoff = @cutoff else return true
  is_better(candidate, cutoff)
}

internal fn Shortlist.offer(edit self, candidate: Match) {
  spec is_new = (old self).is_sound() and are_rivals((old self).current() + [candidate])

  claim if is_new {
    @is_sound() and @follows(old self) and @accounts_for(candidate)
  }

  claim if is_new {
    every found in @current() { found == candidate or (old self).current().has(found) }
  }

  if not @has_room_for(candidate) { return }
  @matches.push(candidate)
  prove @current() == (old self).current() + [candidate]

  // The first cutoff is set as soon as it can be. Later ones wait for as many matches again, so
  // that each sort is paid for.
  surplus = @matches.size - @job_start - @limit
  if surplus >= (if @cutoff is none { 0 } else { @limit }) {
    spec before = self
    @keep_best()
    @cutoff = @matches.last()
    proof if is_new { setting_a_cutoff(self, before) }
  }
}

// Puts the current job's best in order, and starts on the next job.
internal fn Shortlist.finish_job(edit self) {
  spec earlier = (old self).finished()

  claim @limit == old @limit and @is_between_jobs() and earlier.is_prefix_of(@finished())
  claim if are_rivals((old self).current()) {
    is_top_of(@finished()[earlier.size..], (old self).current(), @limit)
  }

  @keep_best()
  @job_start = @matches.size
  @cutoff = none
}

internal fn Shortlist.into_matches(take self) -> List<Match> {
  claim if (old self).is_between_jobs() { result == (old self).finished() }

  @finish_job()
  @matches
}

fn Shortlist.keep_best(edit self) {
  claim @limit == old @limit and @finished() == (old self).finished()
  claim @current().size == min(@limit, (old self).current().size)
  claim if are_rivals((old self).current()) { is_top_of(@current(), (old self).current(), @limit) }

  @matches[@job_start..].sort_with(is_better)
  proof if are_rivals((old self).current()) {
    sorting_gives_the_top(@matches[@job_start..], (old self).current(), @limit)
  }

  @matches.truncate(@job_start + min(@limit, @matches.size - @job_start))
}
