// Carries out the visits of one block. It takes a list's profiles a stripe at a time, and has every
// visiting job go through each stripe while that's in the cache.

import ./catalog { Catalog, Job, Jobs }
import ./columns { Columns }
import ./findings { Haul }
import ./grade { Grade }
import ./pairs { Pairs }
import ./screen { Hopeful, screen }
import ./sets { Shelf }
import ./stripe { Stripe, row_lanes }
import ./tiles { Tile }
import ./visitor { Stage, Visitor }
import ./visits { Visit, short_sizes }

const most_rows = 4

// How many jobs ahead to load.
const lookahead = 8

type Sweep {
  limit: Int,
  family: u32 = 0,
  columns: Columns,
  visitors: List<Visitor> = [],
  // The visitors that could find a match among profiles of the current size, or a larger one.
  waiting: List<u32> = [],
  hopefuls: List<Hopeful> = [],
  stripe: Stripe = Stripe(),
  // The hopefuls that have enough tags in some lane of the current stripe.
  hits: List<u32> = [],
  // The number of the profile in each lane.
  profiles: List<u32> = [],
  stage: ProofOnly<Stage>,
}

internal fn sweep_block(
  catalog: Catalog,
  jobs: Jobs,
  visits: [Visit],
  tiles: [Tile],
  cutoffs: [Grade],
  limit: Int,
) -> Haul {
  var sweep = Sweep {
    limit,
    columns: Columns(catalog.tag_count()),
    stage: proof_only(Stage { pairs: Pairs { catalog, jobs }, met: [], ahead: [] }),
  }

  var haul = Haul(), job = Job()
  for tile in tiles {
    of_tile = visits[tile.start..tile.end]
    sweep.start_tile(of_tile[0].family)
    for of_size in of_tile.chunks_by(visit => visit.job_size) {
      shelf = jobs.sets.shelf(of_size[0].job_size)
      for at, visit in of_size {
        if of_size.get(at + lookahead) is some(soon) {
          shelf.prefetch(soon.place)
          cutoffs.prefetch(soon.job)
        }

        job.load(jobs, shelf, visit.place, catalog)
        sweep.admit(visit, job, cutoffs[visit.job], catalog)
      }
    }

    sweep.search_list(catalog, tile, of_tile)
    for visitor in sweep.visitors { haul.add(visitor.job, visitor.picks, limit) }
  }

  haul
}

fn Sweep.start_tile(edit self, family: u32) {
  @family = family
  @columns.clear()
  @visitors.clear()
}

fn Sweep.admit(edit self, visit: Visit, job: Job, cutoff: Grade, catalog: Catalog) {
  first_column = @columns.add(job.known, catalog.families)
  @visitors.push(Visitor(visit, job, cutoff, first_column, catalog))
}

// The visits are in order of the job's size, so each starts to wait no later than the next.
fn Sweep.search_list(edit self, catalog: Catalog, tile: Tile, visits: [Visit]) {
  smallest = catalog.threshold.smallest_partner(visits[0].job_size)
  candidates = catalog.lists.candidates(@family, smallest, short_sizes.largest)

  var next = 0
  @waiting.clear()
  for n, bucket in candidates.buckets {
    if candidates.buckets.get(n + 2) is some(soon) { candidates.places_in(soon).prefetch(0) }
    size = u8(bucket.set_size)
    largest_job = catalog.threshold.largest_partner(size, size)
    while next < visits.size and visits[next].job_size <= largest_job {
      @waiting.push(u32(next))
      next += 1
    }

    if @waiting.is_empty() and next == visits.size { return }
    @gather_hopefuls(size)
    if not @hopefuls.is_empty() {
      @search_bucket(catalog.profiles.shelf(size), tile.part_of(candidates.places_in(bucket)))
    }
  }
}

fn Sweep.gather_hopefuls(edit self, profile_size: u8) {
  @hopefuls.grow_to(@waiting.size, Hopeful { first_column: 0, visitor: 0, tag_count: 0, needed: 0 })
  var hopeful_count = 0, waiting_count = 0
  for at in 0..@waiting.size {
    number = @waiting[at]
    visitor = @visitors[number]
    needed = visitor.needed(profile_size, 0)
    @hopefuls[hopeful_count] = visitor.hopeful(number, u8(needed))

    // Larger profiles only need more tags.
    @waiting[waiting_count] = number
    waiting_count += Int(needed <= visitor.most_shared)
    hopeful_count += Int(needed <= min(visitor.most_shared, profile_size))
  }

  @hopefuls.truncate(hopeful_count)
  @waiting.truncate(waiting_count)
}

fn Sweep.search_bucket(edit self, shelf: Shelf, places: [u32]) {
  for in_stripe in places.chunks(most_rows * row_lanes) {
    if @hopefuls.is_empty() { return }
    match in_stripe.size.ceil_div(row_lanes) {
      1 => @search_stripe<1>(shelf, in_stripe)
      2 => @search_stripe<2>(shelf, in_stripe)
      else => @search_stripe<most_rows>(shelf, in_stripe)
    }
  }
}

simd fn Sweep.search_stripe<rows>(edit self, shelf: Shelf, places: [u32]) {
  @stripe.fill<rows>(shelf, places, @columns.of_tag, @columns.families.size)
  @hits.grow_to(@hopefuls.size, 0)
  hit_count = screen<rows>(@stripe, @columns.of_jobs, @hopefuls, edit @hits)
  if hit_count == 0 { return }

  @profiles.clear()
  for place in places { @profiles.push(shelf.numbers[place]) }

  var has_losses = false
  for n in 0..hit_count {
    if n + 4 < hit_count { @visitors.prefetch(@hopefuls[@hits[n + 4]].visitor) }
    if n + 2 < hit_count { @visitors[@hopefuls[@hits[n + 2]].visitor].picks.prefetch() }
    at = @hits[n]
    if @hopefuls[at].tag_count < 16 {
      @take_matches<rows, 4>(at, u8(shelf.size))
    } else {
      @take_matches<rows, 7>(at, u8(shelf.size))
    }

    has_losses |= @hopefuls[at].needed == 0
  }

  if has_losses { @hopefuls.retain(hopeful => hopeful.needed > 0) }
}

inline fn Sweep.take_matches<rows, digits>(edit self, at: u32, size: u8) {
  edit hopeful = @hopefuls[at]
  hopeful.needed = @visitors[hopeful.visitor].take_matches<rows, digits>(
    hopeful, @stripe, @columns, @family, @profiles, size, @limit, @stage,
  )
}
