// Finds a job's matches, by looking up each tag of its prefix.
//
// A qualifying pair collides under the first tag that it shares, and often under later ones too. It
// only counts under the first. So no pair is found twice, nothing has to remember the pairs that it
// has seen, and the filters may assume that none of the earlier tags are shared.

import parallel
import ./blocks { Estimate, Piece, Plan }
import ./matches { Match }
import ./postings { Bucket, Candidates, Postings, Shard }
import ./ranking { RankedSets }
import ./shortlist { Shortlist, join_blocks }
import ./sketch { Filter, Sketch, position_of, sketch_prefix }
import ./threshold { Threshold }

// Costs are counted in candidates. Finding a tag's list takes about as long as sifting this many.
const lookup_cost = 256

// A smaller block wouldn't be worth giving to another thread.
const smallest_block = 1 << 16

// Candidates are verified about this many at a time. More would be slow to raise a job's cutoff.
const batch_size = 32

// The profiles, ready to be searched.
internal type Catalog {
  internal readonly threshold: Threshold,
  profiles: RankedSets,
  postings: Postings,
}

// A job, as it looks up the tag at `position`.
type Probe { job: u32, tags: [u32], position: Int, sketch: Sketch }

internal fn Catalog.new(
  take profiles: RankedSets,
  rank_count: Int,
  threshold: Threshold,
) -> Catalog {
  postings = Postings(profiles, rank_count, threshold)
  Catalog { threshold, profiles, postings }
}

// Returns the profiles that could qualify with a job, if the first tag that they share is the one
// at `position`.
fn Catalog.candidates(self, job: [u32], position: Int) -> Candidates {
  smallest = @threshold.smallest_partner(job.size)
  largest = @threshold.largest_partner(job.size, job.size - position)
  @postings.candidates(job[position], smallest, largest)
}

// Returns up to `limit` matches for each job.
internal fn Catalog.search(self, jobs: RankedSets, limit: Int) -> List<Match> {
  // Each piece of a job looks up all of its tags again, so a block has to cost more than that does.
  most_lookups = @threshold.prefix_size(jobs.largest_size())
  @search_in_blocks(jobs, limit, max(smallest_block, 2 * lookup_cost * most_lookups))
}

fn Catalog.search_in_blocks(
  self,
  jobs: RankedSets,
  limit: Int,
  least_block_cost: Int,
) -> List<Match> {
  estimates = parallel.filled_by(jobs.count(), job => @estimate(u32(job), jobs.get(job)))
  plan = Plan(estimates, least_block_cost)
  blocks = parallel.filled_by(plan.block_count(), block => {
    @search_block(jobs, plan.pieces(block), limit)
  })

  join_blocks(blocks, limit)
}

// A job costs `lookup_cost` for each tag of its prefix, followed by 1 for each of that tag's
// candidates. `search_block` has to count in the same way, to find a piece's candidates.
fn Catalog.estimate(self, job: u32, tags: [u32]) -> Estimate {
  var cost = 0, longest = 0, busiest_tag: u32 = 0
  for position in 0..@threshold.prefix_size(tags.size) {
    count = @candidates(tags, position).count()
    cost += lookup_cost + count
    if count > longest { (longest, busiest_tag) = (count, tags[position]) }
  }

  // Jobs of one size that have the same longest list go through the same candidates there.
  Estimate { job, cost, group: (Int(busiest_tag) << 31) | tags.size }
}

fn Catalog.search_block(self, jobs: RankedSets, pieces: [Piece], limit: Int) -> List<Match> {
  var shortlist = Shortlist(limit), sketches = List<Sketch>(), survivors = List<Int>()
  for piece in pieces {
    tags = jobs.get(piece.job)
    sketch_prefix(tags, @threshold.prefix_size(tags.size), edit sketches)

    var cost = 0
    for position, sketch in sketches {
      probe = Probe { job: piece.job, tags, position, sketch }
      candidates = @candidates(tags, position)
      cost += lookup_cost
      for bucket in candidates.buckets { candidates.shard.sketches.prefetch(bucket.start) }
      offset = candidates.start() - cost
      for bucket in candidates.buckets {
        part = bucket.within(piece.start + offset, piece.end + offset) else continue
        @search_bucket(probe, candidates.shard, part, edit survivors, edit shortlist)
      }

      @verify_batch(probe, candidates.shard, edit survivors, edit shortlist)
      cost += candidates.count()
    }

    shortlist.finish_job()
  }

  shortlist.into_matches()
}

fn Catalog.search_bucket(
  self,
  probe: Probe,
  shard: Shard,
  bucket: Bucket,
  edit survivors: List<Int>,
  edit shortlist: Shortlist,
) {
  var at = bucket.start
  while at < bucket.end() {
    var needed = @threshold_now(shortlist).least_shared(probe.tags.size, bucket.set_size)
    var end = bucket.end()
    if needed > min(probe.tags.size - probe.position, bucket.set_size) { return }

    // If this profile would tie with the cutoff and lose, then so would the rest of its run. They
    // need one more shared tag, which spares a job from going through a crowd of equal profiles.
    if shortlist.cutoff is not none {
      if position_of(shard.sketches[at]) > bucket.set_size - needed { return }
      if not shortlist.has_room_for(probe.match_with(shard.profiles[at], bucket.set_size, needed)) {
        needed += 1
        end = shard.end_of_run(at, end)
      }
    }

    filter = Filter {
      sketch: probe.sketch,
      job_spare: probe.tags.size - needed,
      profile_spare: bucket.set_size - needed,
    }

    at = filter.sift(shard.sketches[..end], at, batch_size, edit survivors)
    if survivors.size >= batch_size { @verify_batch(probe, shard, edit survivors, edit shortlist) }
  }
}

// Each candidate takes three reads from far apart in memory: its number, where its tags are, and
// the tags. Doing each for the whole batch at once lets those reads overlap.
fn Catalog.verify_batch(
  self,
  probe: Probe,
  shard: Shard,
  edit survivors: List<Int>,
  edit shortlist: Shortlist,
) {
  for at in survivors { @profiles.prefetch_start(shard.profiles[at]) }
  for at in survivors { @profiles.prefetch_tags(shard.profiles[at]) }
  for at in survivors {
    profile = shard.profiles[at]
    tags = @profiles.get(profile)
    needed = @threshold_now(shortlist).least_shared(probe.tags.size, tags.size)
    shared = verify(probe.tags, probe.position, tags, needed) else continue
    shortlist.offer(probe.match_with(profile, tags.size, shared))
  }

  survivors.clear()
}

// Once a job has enough matches, the last of them sets a higher threshold for the rest.
fn Catalog.threshold_now(self, shortlist: Shortlist) -> Threshold {
  cutoff = shortlist.cutoff else return @threshold
  Threshold(cutoff.shared, cutoff.combined) catch _ { panic("a match shares some of its tags") }
}

fn Probe.match_with(self, profile: u32, profile_size: Int, shared: Int) -> Match {
  combined = @tags.size + profile_size - shared
  Match { job: @job, profile, shared: u32(shared), combined: u32(combined) }
}

// Returns how many tags two ranked sets share, if that's at least `needed` and the first of them is
// `job[position]`, which the profile has to have.
fn verify(job: [u32], position: Int, profile: [u32], needed: Int) -> Int? {
  var i = position, j = profile.partition_point(rank => rank < job[position])
  if share_any(job[..i], profile[..j]) { return none }

  // The merge stops once either set has too few tags left.
  var shared = 0
  while i < job.size and j < profile.size {
    if shared + min(job.size - i, profile.size - j) < needed { return none }
    (mine, theirs) = (job[i], profile[j])
    shared += Int(mine == theirs)
    i += Int(mine <= theirs)
    j += Int(theirs <= mine)
  }

  if shared >= needed { shared } else { none }
}

// This starts from the end, so it only goes back as far as the pair's previous collision. From the
// front, two huge sets would go over the same tags again for each one that they share.
fn share_any(a: [u32], b: [u32]) -> Bool {
  var i = a.size, j = b.size
  while i > 0 and j > 0 {
    (mine, theirs) = (a[i - 1], b[j - 1])
    if mine == theirs { return true }
    i -= Int(mine > theirs)
    j -= Int(theirs > mine)
  }

  false
}
