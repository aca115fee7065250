// Carries out the visits of one block. It takes a list's profiles a stripe at a time, and has every
// visiting job go through each stripe while that's in the cache.

import ./catalog { Catalog, Job, Jobs }
import ./columns { Columns }
import ./findings { Haul }
import ./grade { Grade, needed_to_beat }
import ./offers { offer_best }
import ./picks { Picks }
import ./screen { Hopeful, screen }
import ./sets { Shelf }
import ./stripe { Lanes, Stripe, row_lanes }
import ./tiles { Tile }
import ./visits { Visit, short_sizes }

const most_rows = 4

// How many jobs ahead to load.
const lookahead = 8

// A job during a visit. Its tags' columns are in `Sweep.columns`, from rarest to commonest.
type Visitor {
  job: u32,
  picks: Picks,
  first_column: Int,
  main_family: u32,
  tag_count: u8,
  size: u8,
  most_shared: u8,
  // A pair with this many shared tags is sure to belong to this list.
  surely_belongs: u8,
  // Whether one shared tag of the main family makes a pair belong there, or it takes two.
  is_one_enough: Bool,
}

type Sweep {
  limit: Int,
  family: u32 = 0,
  columns: Columns,
  visitors: List<Visitor> = [],
  // The visitors that could find a match among profiles of the current size, or a larger one.
  waiting: List<u32> = [],
  hopefuls: List<Hopeful> = [],
  stripe: Stripe = Stripe(),
  // The hopefuls that have enough tags in some lane of the current stripe.
  hits: List<u32> = [],
  // The number of the profile in each lane.
  profiles: List<u32> = [],
}

internal fn sweep_block(
  catalog: Catalog,
  jobs: Jobs,
  visits: [Visit],
  tiles: [Tile],
  cutoffs: [Grade],
  limit: Int,
) -> Haul {
  var sweep = Sweep { limit, columns: Columns(catalog.tag_count()) }
  var haul = Haul(), job = Job()
  for tile in tiles {
    of_tile = visits[tile.start..tile.end]
    sweep.start_tile(of_tile[0].family)
    for of_size in of_tile.chunks_by(visit => visit.job_size) {
      shelf = jobs.sets.shelf(of_size[0].job_size)
      for at, visit in of_size {
        if of_size.get(at + lookahead) is some(soon) {
          shelf.prefetch(soon.place)
          cutoffs.prefetch(soon.job)
        }

        job.load(jobs, shelf, visit.place, catalog)
        sweep.admit(visit, job, cutoffs[visit.job], catalog)
      }
    }

    sweep.search_list(catalog, tile, of_tile)
    for visitor in sweep.visitors { haul.add(visitor.job, visitor.picks, limit) }
  }

  haul
}

fn Sweep.start_tile(edit self, family: u32) {
  @family = family
  @columns.clear()
  @visitors.clear()
}

fn Sweep.admit(edit self, visit: Visit, job: Job, cutoff: Grade, catalog: Catalog) {
  first_column = @columns.add(job.known, catalog.families)
  main_tags = catalog.families.count_of(job.known, visit.main_family)
  most_unlisted = catalog.lists.most_unlisted(visit.main_family)
  is_main = visit.family == visit.main_family
  @visitors.push(Visitor {
    job: visit.job,
    picks: Picks(cutoff),
    first_column,
    main_family: visit.main_family,
    tag_count: u8(job.known.size),
    size: visit.job_size,
    most_shared: min(visit.most_shared, u8(job.known.size)),
    surely_belongs: if is_main {
      u8(job.known.size - main_tags + most_unlisted + 1)
    } else {
      u8.max_value()
    },
    is_one_enough: most_unlisted == 0,
  })
}

// The visits are in order of the job's size, so each starts to wait no later than the next.
fn Sweep.search_list(edit self, catalog: Catalog, tile: Tile, visits: [Visit]) {
  smallest = catalog.threshold.smallest_partner(visits[0].job_size)
  candidates = catalog.lists.candidates(@family, smallest, short_sizes.largest)

  var next = 0
  @waiting.clear()
  for n, bucket in candidates.buckets {
    if candidates.buckets.get(n + 2) is some(soon) { candidates.places_in(soon).prefetch(0) }
    size = u8(bucket.set_size)
    largest_job = catalog.threshold.largest_partner(size, size)
    while next < visits.size and visits[next].job_size <= largest_job {
      @waiting.push(u32(next))
      next += 1
    }

    if @waiting.is_empty() and next == visits.size { return }
    @gather_hopefuls(size)
    if not @hopefuls.is_empty() {
      @search_bucket(catalog.profiles.shelf(size), tile.part_of(candidates.places_in(bucket)))
    }
  }
}

fn Sweep.gather_hopefuls(edit self, profile_size: u8) {
  @hopefuls.grow_to(@waiting.size, Hopeful { first_column: 0, visitor: 0, tag_count: 0, needed: 0 })
  var hopeful_count = 0, waiting_count = 0
  for at in 0..@waiting.size {
    number = @waiting[at]
    visitor = @visitors[number]
    needed = needed_to_beat(visitor.picks.cutoff, visitor.size + profile_size, 0)
    @hopefuls[hopeful_count] = Hopeful {
      first_column: visitor.first_column,
      visitor: number,
      tag_count: visitor.tag_count,
      needed: u8(needed),
    }

    // Larger profiles only need more tags.
    @waiting[waiting_count] = number
    waiting_count += Int(needed <= visitor.most_shared)
    hopeful_count += Int(needed <= min(visitor.most_shared, profile_size))
  }

  @hopefuls.truncate(hopeful_count)
  @waiting.truncate(waiting_count)
}

fn Sweep.search_bucket(edit self, shelf: Shelf, places: [u32]) {
  for in_stripe in places.chunks(most_rows * row_lanes) {
    if @hopefuls.is_empty() { return }
    match in_stripe.size.ceil_div(row_lanes) {
      1 => @search_stripe<1>(shelf, in_stripe)
      2 => @search_stripe<2>(shelf, in_stripe)
      else => @search_stripe<most_rows>(shelf, in_stripe)
    }
  }
}

simd fn Sweep.search_stripe<rows>(edit self, shelf: Shelf, places: [u32]) {
  @stripe.fill<rows>(shelf, places, @columns.of_tag, @columns.families.size)
  @hits.grow_to(@hopefuls.size, 0)
  hit_count = screen<rows>(@stripe, @columns.of_jobs, @hopefuls, edit @hits)
  if hit_count == 0 { return }

  @profiles.clear()
  for place in places { @profiles.push(shelf.numbers[place]) }

  var has_losses = false
  for n in 0..hit_count {
    if n + 4 < hit_count { @visitors.prefetch(@hopefuls[@hits[n + 4]].visitor) }
    if n + 2 < hit_count { @visitors[@hopefuls[@hits[n + 2]].visitor].picks.prefetch() }
    at = @hits[n]
    if @hopefuls[at].tag_count < 16 {
      @take_matches<rows, 4>(at, u8(shelf.size))
    } else {
      @take_matches<rows, 7>(at, u8(shelf.size))
    }

    has_losses |= @hopefuls[at].needed == 0
  }

  if has_losses { @hopefuls.retain(hopeful => hopeful.needed > 0) }
}

// Offers a hopeful its matches in the stripe, and works out what it needs from later ones. That's 0
// if it can't use any more profiles of this size.
inline fn Sweep.take_matches<rows, digits>(edit self, at: u32, size: u8) {
  edit hopeful = @hopefuls[at]
  edit visitor = @visitors[hopeful.visitor]
  columns = hopeful.columns_in(@columns.of_jobs)
  tally = @stripe.tally<rows, digits>(columns)
  belonging = if hopeful.needed >= visitor.surely_belongs {
    Lanes<rows>.all_if(true)
  } else {
    lanes_belonging<rows>(@stripe, columns, @columns.families, @family, visitor)
  }

  offer_best<rows, digits>(
    edit visitor.picks,
    tally,
    belonging,
    hopeful.needed,
    visitor.size + size,
    @profiles,
    @limit,
  )

  // Later stripes have later profiles, which lose ties.
  last_profile = @profiles[@profiles.size - 1]
  needed = needed_to_beat(visitor.picks.cutoff, visitor.size + size, last_profile)
  hopeful.needed = if needed <= min(visitor.most_shared, size) { u8(needed) } else { 0 }
}

// Returns the lanes whose pairs with a job belong to `family`'s list, by the rule in visits.stet.
inline fn lanes_belonging<rows>(
  stripe: Stripe,
  columns: [u32],
  family_in_column: [u32],
  family: u32,
  visitor: Visitor,
) -> Lanes<rows> {
  no_lanes = Lanes<rows>.all_if(false)
  var any_tag = no_lanes, first_is_here = no_lanes, one_main = no_lanes, two_main = no_lanes
  for column in columns {
    lanes = stripe.lanes_in<rows>(column)
    here = lanes.within(Lanes<rows>.all_if(family_in_column[column] == family))
    main = lanes.within(Lanes<rows>.all_if(family_in_column[column] == visitor.main_family))
    first_is_here = first_is_here.union(here.without(any_tag))
    any_tag = any_tag.union(lanes)
    two_main = two_main.union(main.within(one_main))
    one_main = one_main.union(main)
  }

  in_main = if visitor.is_one_enough { one_main } else { two_main }
  if family == visitor.main_family {
    first_is_here.union(in_main)
  } else {
    first_is_here.without(in_main)
  }
}
