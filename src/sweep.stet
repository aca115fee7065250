// Carries out the visits of one block. It takes a list's profiles a stripe at a time, and has every
// visiting job go through each stripe while that's in the cache.

import ./catalog { Catalog, Job, Jobs }
import ./findings { Haul, Picks }
import ./grade { Grade, grade_of, needed_to_beat, profile_part }
import ./sets { Shelf }
import ./stripe { Lanes, Stripe, Tally, columns_per_step, empty_column, row_lanes, unused_column }
import ./tiles { Tile }
import ./visits { Visit, short_sizes }

const most_rows = 4

// How many jobs ahead to load.
const lookahead = 8

// A job during a visit. Its tags' columns are in `Sweep.columns`, from rarest to commonest.
type Visitor {
  job: u32,
  picks: Picks,
  first_column: Int,
  main_family: u32,
  column_count: u8,
  size: u8,
  most_shared: u8,
  // A pair with this many shared tags is sure to belong to this list.
  surely_belongs: u8,
}

// Only the tags that a tile's jobs have get columns of their own.
type Sweep {
  limit: Int,
  family: u32 = 0,
  column_of: List<u32>,
  tag_in_column: List<u32> = [],
  family_in_column: List<u32> = [],
  columns: List<u32> = [],
  visitors: List<Visitor> = [],
  // The visitors that could still find a match among profiles of the current size.
  hopeful: List<u32> = [],
  stripe: Stripe = Stripe(),
}

internal fn sweep_block(
  catalog: Catalog,
  jobs: Jobs,
  visits: [Visit],
  tiles: [Tile],
  cutoffs: [Grade],
  limit: Int,
) -> Haul {
  var sweep = Sweep { limit, column_of: List.filled(catalog.tag_count(), unused_column) }
  var haul = Haul(), job = Job()
  for tile in tiles {
    of_tile = visits[tile.start..tile.end]
    sweep.start_tile(of_tile[0].family)
    for of_size in of_tile.chunks_by(visit => visit.job_size) {
      shelf = jobs.sets.shelf(of_size[0].job_size)
      for at, visit in of_size {
        if of_size.get(at + lookahead) is some(soon) {
          shelf.prefetch(soon.place)
          cutoffs.prefetch(shelf.numbers[soon.place])
        }

        job.load(jobs, shelf, visit.place, catalog)
        sweep.admit(visit, job, cutoffs[job.number], catalog.families.of_tag)
      }
    }

    sweep.search_list(catalog, tile, of_tile)
    for edit visitor in sweep.visitors { haul.add(visitor.job, edit visitor.picks, limit) }
  }

  haul
}

fn Sweep.start_tile(edit self, family: u32) {
  for tag in @tag_in_column { @column_of[tag] = unused_column }
  @family = family
  @tag_in_column.clear()
  @family_in_column.clear()
  @family_in_column.grow_to(empty_column + 1, family)
  @columns.clear()
  @visitors.clear()
}

fn Sweep.admit(edit self, visit: Visit, job: Job, cutoff: Grade, family_of: [u32]) {
  first_column = @columns.size
  var main_tags = 0
  for tag in job.known {
    if @column_of[tag] == unused_column {
      @column_of[tag] = u32(@family_in_column.size)
      @tag_in_column.push(tag)
      @family_in_column.push(family_of[tag])
    }

    @columns.push(@column_of[tag])
    main_tags += Int(family_of[tag] == visit.main_family)
  }

  @columns.grow_to(@columns.size.round_up(columns_per_step), empty_column)
  is_main = visit.family == visit.main_family
  @visitors.push(Visitor {
    job: job.number,
    picks: Picks(cutoff),
    first_column,
    main_family: visit.main_family,
    column_count: u8(@columns.size - first_column),
    size: visit.job_size,
    most_shared: min(visit.most_shared, u8(job.known.size)),
    surely_belongs: if is_main { u8(job.known.size - main_tags + 2) } else { u8.max_value() },
  })
}

// Returns how many tags a profile of this size, with this number or a later one, has to share. It's
// more than `most` if the job can't use any of them.
inline fn Visitor.needed(self, profile_size: u8, profile: u32) -> Int {
  needed_to_beat(@picks.cutoff, @size + profile_size, profile)
}

inline fn Visitor.most(self, profile_size: u8) -> Int { min(@most_shared, profile_size) }

fn Sweep.search_list(edit self, catalog: Catalog, tile: Tile, visits: [Visit]) {
  smallest = catalog.threshold.smallest_partner(visits[0].job_size)
  candidates = catalog.lists.candidates(@family, smallest, short_sizes.largest)
  for bucket in candidates.buckets {
    var places = tile.part_of(candidates.places_in(bucket))
    if places.is_empty() { continue }

    shelf = catalog.profiles.shelf(bucket.set_size)
    @gather_hopeful(u8(shelf.size), 0)
    while not places.is_empty() and not @hopeful.is_empty() {
      in_stripe = places.first_items(most_rows * row_lanes)
      match in_stripe.size.ceil_div(row_lanes) {
        1 => @search_stripe<1>(shelf, in_stripe)
        2 => @search_stripe<2>(shelf, in_stripe)
        else => @search_stripe<most_rows>(shelf, in_stripe)
      }

      places = places[in_stripe.size..]
    }
  }
}

fn Sweep.gather_hopeful(edit self, size: u8, first_profile: u32) {
  @hopeful.grow_to(@visitors.size, 0)
  var count = 0
  for number, visitor in @visitors {
    @hopeful[count] = u32(number)
    count += Int(visitor.needed(size, first_profile) <= visitor.most(size))
  }

  @hopeful.truncate(count)
}

simd fn Sweep.search_stripe<rows>(edit self, shelf: Shelf, places: [u32]) {
  @stripe.fill<rows>(shelf, places, @column_of, @family_in_column.size)
  profiles = places.map(place => shelf.numbers[place])
  size = u8(shelf.size)

  var still_hopeful = 0
  for at in 0..@hopeful.size {
    number = @hopeful[at]
    needed = @visitors[number].needed(size, profiles[0])
    if needed > @visitors[number].most(size) { continue }

    @hopeful[still_hopeful] = number
    still_hopeful += 1
    if min(@visitors[number].size, size) < 16 {
      @visit_stripe<rows, 4>(number, profiles, size, needed)
    } else {
      @visit_stripe<rows, 7>(number, profiles, size, needed)
    }
  }

  @hopeful.truncate(still_hopeful)
}

inline fn Sweep.visit_stripe<rows, digits>(
  edit self,
  number: u32,
  profiles: [u32],
  size: u8,
  needed: Int,
) {
  edit visitor = @visitors[number]
  columns = @columns[visitor.first_column..visitor.first_column + visitor.column_count]
  tally = @stripe.tally<rows, digits>(columns)
  if tally.at_least(needed).is_empty() { return }

  belonging = if needed >= visitor.surely_belongs {
    Lanes<rows>.all_if(true)
  } else {
    lanes_belonging<rows>(@stripe, columns, @family_in_column, @family, visitor.main_family)
  }

  // The best are offered first, so once one is refused, the rest would be too.
  var shared = needed
  while not tally.at_least(shared + 1).within(belonging).is_empty() { shared += 1 }
  while shared >= needed {
    grade = grade_of(shared, Int(visitor.size) + size - shared, 0)
    lanes = tally.at_least(shared).without(tally.at_least(shared + 1)).within(belonging)
    if not lanes.all(lane => visitor.picks.offer(grade + profile_part(profiles[lane]), @limit)) {
      return
    }

    shared -= 1
  }
}

// Returns the lanes whose pairs with a job belong to `family`'s list, by the rule in visits.stet.
inline fn lanes_belonging<rows>(
  stripe: Stripe,
  columns: [u32],
  family_in_column: [u32],
  family: u32,
  main_family: u32,
) -> Lanes<rows> {
  no_lanes = Lanes<rows>.all_if(false)
  var any_tag = no_lanes, first_is_here = no_lanes, one_main = no_lanes, two_main = no_lanes
  for column in columns {
    lanes = stripe.lanes_in<rows>(column)
    here = lanes.within(Lanes<rows>.all_if(family_in_column[column] == family))
    main = lanes.within(Lanes<rows>.all_if(family_in_column[column] == main_family))
    first_is_here = first_is_here.union(here.without(any_tag))
    any_tag = any_tag.union(lanes)
    two_main = two_main.union(main.within(one_main))
    one_main = one_main.union(main)
  }

  if family == main_family {
    first_is_here.union(two_main)
  } else {
    first_is_here.without(two_main)
  }
}
