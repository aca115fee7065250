// Verifies a job's candidates one at a time. That works for sets of any size, and is used where
// stripes can't be, or where a job has too few candidates to fill one.

import bitset { BitSet }
import parallel
import ./blocks { Estimate, Plan }
import ./catalog { Catalog, Job, Jobs, Sizes }
import ./joining { join_blocks }
import ./matches { Match }
import ./sets { Shelf }
import ./shortlist { Shortlist }
import ./threshold { Count, Threshold }

// Costs are counted in candidates. Sorting one of a job's tags and finding its list takes about as
// long as verifying this many.
const lookup_cost = 2

// A smaller block wouldn't be worth giving to another thread.
const smallest_block = 1 << 12

// A block sets up a bit for each tag and profile, and this many take as long as a candidate.
const bits_per_cost = 1 << 10

// How many candidates ahead to load.
const lookahead = 8

// A job, by its size and its place on that shelf, and the sizes of the profiles to match it with.
internal data Errand { job_size: Count, place: u32, sizes: Sizes }

fn Errand.load(self, catalog: Catalog, jobs: Jobs, edit job: Job) {
  job.load(jobs, jobs.sets.shelf(@job_size), @place, catalog)
}

// Returns up to `limit` matches for each errand, in order of job. No job has two errands.
internal fn match_pairwise(
  catalog: Catalog,
  jobs: Jobs,
  errands: [Errand],
  limit: Int,
) -> List<Match> {
  // Each piece of a job looks up all of its tags again, so a block has to cost more than that does.
  largest_job = errands.map(errand => errand.job_size).max() else return []
  setup_cost = (catalog.tag_count() + catalog.profiles.count) / bits_per_cost
  least_block_cost = max(smallest_block, 2 * (lookup_cost * largest_job + setup_cost))
  match_in_blocks(catalog, jobs, errands, limit, least_block_cost)
}

fn match_in_blocks(
  catalog: Catalog,
  jobs: Jobs,
  errands: [Errand],
  limit: Int,
  least_block_cost: Int,
) -> List<Match> {
  estimates = parallel.filled_by(errands.size, n => estimate(catalog, jobs, errands, n))
  plan = Plan(estimates, least_block_cost)
  blocks = parallel.filled_by(plan.block_count(), block => {
    var verifier = Verifier { shortlist: Shortlist(limit) }
    for piece in plan.pieces(block) {
      share = Share { start: piece.start, end: piece.end, whole: estimates[piece.job].cost }
      verifier.search(catalog, jobs, errands[piece.job], share)
    }

    verifier.shortlist.into_matches()
  })

  join_blocks(blocks, jobs.sets.count, limit)
}

// Jobs that have the same longest list go through the same candidates there, so they're a group.
fn estimate(catalog: Catalog, jobs: Jobs, errands: [Errand], number: Int) -> Estimate {
  var job = Job(), total = 0, longest = 0, group = 0
  errands[number].load(catalog, jobs, edit job)
  for position in 0..job.prefix_size(catalog.threshold) {
    count = catalog.candidates_at(job, position, catalog.threshold, errands[number].sizes).count()
    total += count
    if count > longest { (longest, group) = (count, job.known[position]) }
  }

  cost = if total == 0 { 0 } else { lookup_cost * job.size + total }
  Estimate { job: u32(number), cost, group }
}

// A piece of a job has the same share of each shelf as it has of the job's cost.
data Share { start: Int, end: Int, whole: Int }

// Returns the places that are in this share of a shelf.
fn Share.of(self, shelf: Shelf, places: [u32]) -> [u32] {
  if @end - @start == @whole { return places }
  (first, end) = (i128(shelf.count()) * @start / @whole, i128(shelf.count()) * @end / @whole)
  places[
    places.partition_point(place => place < first)..places.partition_point(place => place < end)
  ]
}

// A profile that a job has collided with.
type Met { shelf: read Shelf, place: u32 }

// Its sets are left empty after each job.
type Verifier {
  shortlist: Shortlist,
  job: Job = Job(),
  job_tags: BitSet = BitSet(),
  searched_families: BitSet = BitSet(),
  // The profiles that the job has collided with so far, by their order on the shelves, as a set and
  // as a list.
  is_met: BitSet = BitSet(),
  all_met: List<u32> = [],
}

fn Verifier.search(edit self, catalog: Catalog, jobs: Jobs, errand: Errand, share: Share) {
  errand.load(catalog, jobs, edit @job)
  number = jobs.sets.shelf(errand.job_size).numbers[errand.place]
  for tag in @job.known { @job_tags.add(tag) }

  // The prefix gets shorter as the threshold rises.
  var position = 0, met = List<Met>()
  while position < @job.prefix_size(@threshold_now(catalog)) {
    if @searched_families.add(catalog.families.of_tag[@job.known[position]]) {
      candidates = catalog.candidates_at(@job, position, @threshold_now(catalog), errand.sizes)
      for bucket in candidates.buckets {
        shelf = catalog.profiles.shelf(bucket.set_size)
        shelf_start = catalog.lists.shelf_start(bucket)
        for place in share.of(shelf, candidates.places_in(bucket)) {
          if @is_met.add(shelf_start + place) {
            @all_met.push(u32(shelf_start + place))
            met.push(Met { shelf, place })
          }
        }
      }

      @verify(number, met, catalog)
      met.clear()
    }

    position += 1
  }

  @shortlist.finish_job()
  for tag in @job.known { @job_tags.remove(tag) }
  for tag in @job.known[..position] { @searched_families.remove(catalog.families.of_tag[tag]) }
  for profile in @all_met { @is_met.remove(profile) }
  @all_met.clear()
}

// Offers the shortlist each of these profiles that qualifies.
fn Verifier.verify(edit self, job: u32, met: [Met], catalog: Catalog) {
  for first in met.first_items(lookahead) { first.shelf.prefetch(first.place) }
  for at, next in met {
    if met.get(at + lookahead) is some(soon) { soon.shelf.prefetch(soon.place) }

    needed = @threshold_now(catalog).least_shared(@job.size, next.shelf.size)
    shared =
      next.shelf.count_if_at_least(next.place, needed, tag => @job_tags.has(tag)) else continue
    @shortlist.offer(Match {
      job,
      profile: next.shelf.numbers[next.place],
      shared: u32(shared),
      combined: u32(@job.size + next.shelf.size - shared),
    })
  }
}

// Once a job has enough matches, the last of them sets a higher threshold for the rest.
fn Verifier.threshold_now(self, catalog: Catalog) -> Threshold {
  cutoff = @shortlist.cutoff else return catalog.threshold
  Threshold(cutoff.shared, cutoff.combined) catch _ { panic("a match shares some of its tags") }
}
