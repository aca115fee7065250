// Verifies a job's candidates one at a time. That works for sets of any size, and is used where
// stripes can't be, or where a job has too few candidates to fill one.

import bitset { BitSet }
import parallel
import ./blocks { Estimate, Plan }
import ./catalog { Catalog, Job, Jobs, Sizes }
import ./matches { Match }
import ./shortlist { Shortlist, join_blocks }
import ./threshold { Threshold }

// Costs are counted in candidates. Sorting one of a job's tags and finding its list takes about as
// long as verifying this many.
const lookup_cost = 2

// A smaller block wouldn't be worth giving to another thread.
const smallest_block = 1 << 12

// A block sets up a bit for each tag and profile, and this many take as long as a candidate.
const bits_per_cost = 1 << 10

// How many candidates ahead to load.
const lookahead = 8

// A job, and the sizes of the profiles to match it with here.
internal data Errand { job: u32, sizes: Sizes }

// Returns up to `limit` matches for each errand, in order of job. No job has two errands.
internal fn match_pairwise(
  catalog: Catalog,
  jobs: Jobs,
  errands: [Errand],
  limit: Int,
) -> List<Match> {
  // Each piece of a job looks up all of its tags again, so a block has to cost more than that does.
  largest_job = errands.map(errand => jobs.sets.size_of(errand.job)).max() else return []
  setup_cost = (catalog.tag_count() + catalog.profiles.count()) / bits_per_cost
  least_block_cost = max(smallest_block, 2 * (lookup_cost * largest_job + setup_cost))
  match_in_blocks(catalog, jobs, errands, limit, least_block_cost)
}

fn match_in_blocks(
  catalog: Catalog,
  jobs: Jobs,
  errands: [Errand],
  limit: Int,
  least_block_cost: Int,
) -> List<Match> {
  estimates = parallel.filled_by(errands.size, n => estimate(catalog, jobs, errands, n))
  plan = Plan(estimates, least_block_cost)
  blocks = parallel.filled_by(plan.block_count(), block => {
    var verifier = Verifier { shortlist: Shortlist(limit) }
    for piece in plan.pieces(block) {
      // A piece has the same part of the profiles' numbers as it has of its job's cost.
      (count, cost) = (i128(catalog.profiles.count()), estimates[piece.job].cost)
      (first, end) = (Int(count * piece.start / cost), Int(count * piece.end / cost))
      verifier.search(catalog, jobs, errands[piece.job], first, end)
    }

    verifier.shortlist.into_matches()
  })

  join_blocks(blocks, limit)
}

// Jobs that have the same longest list go through the same candidates there, so they're a group.
fn estimate(catalog: Catalog, jobs: Jobs, errands: [Errand], number: Int) -> Estimate {
  var job = Job(), total = 0, longest = 0, group = 0
  job.load(jobs, errands[number].job, catalog)
  for position in 0..job.prefix_size(catalog.threshold) {
    count = catalog.candidates_at(job, position, catalog.threshold, errands[number].sizes).count()
    total += count
    if count > longest { (longest, group) = (count, job.known[position]) }
  }

  cost = if total == 0 { 0 } else { lookup_cost * job.size + total }
  Estimate { job: u32(number), cost, group }
}

// Its sets are left empty after each job.
type Verifier {
  shortlist: Shortlist,
  job: Job = Job(),
  job_tags: BitSet = BitSet(),
  searched_families: BitSet = BitSet(),
  // The profiles that the job has collided with so far, as a set and in order.
  is_met: BitSet = BitSet(),
  met: List<u32> = [],
}

// Finds a job's matches among the profiles whose numbers are from `first` up to `end`.
fn Verifier.search(edit self, catalog: Catalog, jobs: Jobs, errand: Errand, first: Int, end: Int) {
  @job.load(jobs, errand.job, catalog)
  for tag in @job.known { @job_tags.add(tag) }

  // The prefix gets shorter as the threshold rises.
  var position = 0
  while position < @job.prefix_size(@threshold_now(catalog)) {
    if @searched_families.add(catalog.families.of_tag[@job.known[position]]) {
      already_met = @met.size
      candidates = catalog.candidates_at(@job, position, @threshold_now(catalog), errand.sizes)
      for bucket in candidates.buckets {
        profiles = candidates.profiles_in(bucket)
        start = if first == 0 { 0 } else { profiles.partition_point(profile => profile < first) }
        for profile in profiles[start..] {
          if profile >= end { break }
          if @is_met.add(profile) { @met.push(profile) }
        }
      }

      @verify_from(already_met, catalog, errand.job)
    }

    position += 1
  }

  @shortlist.finish_job()
  for tag in @job.known { @job_tags.remove(tag) }
  for tag in @job.known[..position] { @searched_families.remove(catalog.families.of_tag[tag]) }
  for profile in @met { @is_met.remove(profile) }
  @met.clear()
}

// Offers the shortlist each qualifying profile in `met`, from `start` on.
fn Verifier.verify_from(edit self, start: Int, catalog: Catalog, job: u32) {
  profiles = catalog.profiles.value
  for profile in @met[start..].first_items(2 * lookahead) { profiles.prefetch_start(profile) }
  for profile in @met[start..].first_items(lookahead) { profiles.prefetch_tags(profile) }
  for at in start..@met.size {
    if @met.get(at + 2 * lookahead) is some(later) { profiles.prefetch_start(later) }
    if @met.get(at + lookahead) is some(soon) { profiles.prefetch_tags(soon) }

    (profile, size) = (@met[at], profiles.size_of(@met[at]))
    needed = @threshold_now(catalog).least_shared(@job.size, size)
    shared = profiles.count_if_at_least(profile, needed, tag => @job_tags.has(tag)) else continue
    combined = @job.size + size - shared
    @shortlist.offer(Match { job, profile, shared: u32(shared), combined: u32(combined) })
  }
}

// Once a job has enough matches, the last of them sets a higher threshold for the rest.
fn Verifier.threshold_now(self, catalog: Catalog) -> Threshold {
  cutoff = @shortlist.cutoff else return catalog.threshold
  Threshold(cutoff.shared, cutoff.combined) catch _ { panic("a match shares some of its tags") }
}
