// Carries out the visits of one block. It takes a list's profiles a stripe at a time, and has every
// visiting job go through each stripe while that's in the cache.

part proofs/buckets, proofs/sweep, proofs/work

import ./catalog { Catalog, Job, Jobs }
import ./columns { Columns }
import ./counting { is_ascending, is_chain }
import ./entries { buckets_have_profiles, buckets_share_none, numbers_at, profiles_in }
import ./findings { Haul }
import ./grade { Grade, largest_short_size, unpacked }
import ./lists { Bucket }
import ./pairs { Pairs, grading }
import ./picks { settles }
import ./screen { Hopeful, are_hits, screen }
import ./sets { Shelf }
import ./stripe { Stripe, row_lanes }
import ./threshold { qualifies, reaches }
import ./tiles { Tile, is_to_one_list, part_start }
import ./visitor {
  Scan, Stage, Visitor, lanes_show_pairs, looking_ahead, needing, passing, starting_a_visit,
}
import ./visits { Visit, may_precede, short_sizes }

const most_rows = 4

// How many jobs ahead to load.
const lookahead = 8

type Sweep {
  limit: Int,
  family: u32 = 0,
  columns: Columns,
  visitors: List<Visitor> = [],
  // The visitors that could find a match among profiles of the current size, or a larger one.
  waiting: List<u32> = [],
  hopefuls: List<Hopeful> = [],
  stripe: Stripe = Stripe(),
  // The hopefuls that have enough tags in some lane of the current stripe.
  hits: List<u32> = [],
  // The number of the profile in each lane.
  profiles: List<u32> = [],
  // How far the visitors have got.
  stage: ProofOnly<Stage>,
}

internal fn sweep_block(
  catalog: Catalog,
  jobs: Jobs,
  visits: [Visit],
  tiles: [Tile],
  cutoffs: [Grade],
  limit: Int,
) -> Haul {
  spec pairs = Pairs { catalog, jobs }
  spec work = Work { pairs, visits, cutoffs, limit }
  spec is_ready = work.is_sound() and every tile in tiles { tile.is_of(visits) }

  claim if is_ready { work.has_hauled(result, tiles) }

  var sweep = Sweep {
    limit,
    columns: Columns(catalog.tag_count()),
    stage: proof_only(Stage.first(pairs)),
  }

  var haul = Haul(), job = Job()
  for at, tile in tiles {
    invariant sweep.limit == limit and if is_ready { work.has_hauled(haul, tiles[..at]) }

    of_tile = visits[tile.start..tile.end]
    proof if is_ready { a_tile_is_sound(work, tile) }
    sweep.start_tile(catalog, jobs, of_tile, cutoffs, edit job)
    sweep.search_list(catalog, tile, of_tile)
    spec before = haul
    add_picks(edit haul, sweep.visitors, limit)
    proof if is_ready {
      hauling_a_tile(work, sweep.scan(), sweep.visitors, haul, before, tiles[..at], tile)
      prove tiles[..at + 1] == tiles[..at] + [tile]
    }
  }

  haul
}

// Replaces the visitors with those of some visits to one list.
fn Sweep.start_tile(
  edit self,
  catalog: Catalog,
  jobs: Jobs,
  visits: [Visit],
  cutoffs: [Grade],
  edit job: Job,
) {
  from jobs

  spec pairs = Pairs { catalog, jobs }
  spec work = Work { pairs, visits, cutoffs, limit: old @limit }
  spec is_ready = work.is_sound() and is_to_one_list(visits, 0, visits.size)

  claim @family == visits[0].family and identical(@stage, Stage.first(pairs))
  claim if is_ready {
    @can_start(visits) and work.has_admitted(@visitors, visits.size)
  }

  @family = visits[0].family
  @stage = proof_only(Stage.first(pairs))
  @columns.clear()
  @visitors.clear()

  var shelf = jobs.sets.shelf(visits[0].job_size)
  for at, visit in visits {
    invariant shelf.is_in(jobs.sets) and @columns.are_of(catalog.families)
    invariant if is_ready { work.are_new(@visitors, @columns, at) }

    if visit.job_size != shelf.size { shelf = jobs.sets.shelf(visit.job_size) }
    if visits.get(at + lookahead) is some(soon) and soon.job_size == visit.job_size {
      shelf.prefetch(soon.place)
      cutoffs.prefetch(soon.job)
    }

    spec (visitors, columns) = (@visitors, @columns)
    proof if is_ready { unfold visit.is_right(pairs) }
    job.load(jobs, shelf, visit.place, catalog)
    filter = jobs.filter_of(visit.job)
    if filter.names_tags() { @columns.add_filter(filter, catalog.families) }
    first_column = @columns.add(job.known, catalog.families)
    @visitors.push(Visitor(visit, job, filter, cutoffs[visit.job], first_column, catalog))
    proof if is_ready {
      admitting_one(work, visitors, columns, @visitors[at], @columns)
    }
  }

  proof if is_ready { admitting_all(work, @scan(), @visitors) }
}

fn add_picks(edit haul: Haul, visitors: [Visitor], limit: Int) {
  spec is_ready = (old haul).is_sound(limit)
    and is_chain(visitors, (a, b) => a.job != b.job)
    and every visitor in visitors { visitor.picks.is_sound(limit) }

  claim if is_ready { has_added(haul, old haul, visitors, limit) }

  for at, visitor in visitors {
    invariant if is_ready { has_added(haul, old haul, visitors[..at], limit) }

    haul.add(visitor.job, visitor.picks, limit)
  }
}

// The visits are in order of the job's size, so each starts to wait no later than the next.
fn Sweep.search_list(edit self, catalog: Catalog, tile: Tile, visits: [Visit]) {
  spec scan = (old self).scan()
  spec is_ready = (old self).can_start(visits)
    and identical(scan.pairs.catalog, catalog)
    and 0 <= tile.part < tile.part_count

  claim if is_ready {
    identical(@scan(), scan)
      and are_like(@visitors, old @visitors)
      and every visitor in @visitors { is_done(scan, visitor, tile) }
  }

  smallest = catalog.threshold.smallest_partner(visits[0].job_size)
  candidates = catalog.lists.candidates(@family, smallest, short_sizes.largest)
  proof if is_ready {
    other_sizes_are_no_use(scan, @visitors, @stage, visits[0].job_size, smallest)
  }

  // The visitors before `next` have started to wait.
  var next = 0, n = 0
  spec var last_size = 0
  @waiting.clear()
  while n < candidates.buckets.size and (next < visits.size or not @waiting.is_empty()) {
    invariant 0 <= n <= candidates.buckets.size and 0 <= next <= visits.size
    invariant if is_ready {
      identical(@scan(), scan)
        and are_like(@visitors, old @visitors)
        and @is_between_buckets()
        and @stage.met == met_in(scan.pairs, tile, candidates.buckets[..n])
        and are_waiting(scan, @visitors, @waiting, next, last_size)
        and every later in candidates.buckets[n..] { later.set_size >= last_size }
    }

    if candidates.buckets.get(n + 2) is some(soon) { candidates.places_in(soon).prefetch(0) }
    bucket = candidates.buckets[n]
    size = u8(bucket.set_size)
    spec (waiting, started) = (@waiting, next)
    next = start_waiting(edit @waiting, visits, next, catalog.threshold.largest_partner(size, size))

    shelf = catalog.profiles.shelf(size)
    places = tile.part_of(candidates.places_in(bucket))
    spec (ahead, visitors, all_waiting) =
      (unpaused(catalog, part_of(scan.pairs, tile, bucket)), @visitors, @waiting)
    proof if is_ready {
      the_next_bucket_is_new(scan.pairs, tile, candidates.buckets, n)
      prove part_of(scan.pairs, tile, bucket) == numbers_at(shelf.numbers, places)
      waiting_more(scan, @visitors, @stage, waiting, started, last_size, @waiting, next, size)
    }

    @gather_hopefuls(size, proof_only(ahead))
    @search_unpaused(catalog, shelf, places)
    proof if is_ready {
      leaving_a_bucket(scan, @visitors, @hopefuls, @stage)
      waiting_on(scan, @visitors, visitors, all_waiting, @waiting, next, size)
    }

    spec last_size = size
    n += 1
  }

  prove if is_ready {
    every visitor in @visitors { is_done(scan, visitor, tile) }
  } by {
    finishing(
      scan, @visitors, @stage, tile, candidates.buckets, n, smallest, @waiting, next, last_size,
    )
  }
}

// Adds the visits from `first` on whose jobs are small enough, and returns where they end.
inline fn start_waiting(
  edit waiting: List<u32>,
  visits: [Visit],
  first: Int,
  largest_job: Int,
) -> Int {
  require 0 <= first <= visits.size

  claim first <= result <= visits.size
    and (result == visits.size or visits[result].job_size > largest_job)
  claim has_more(waiting, old waiting, first, result)

  var next = first
  while next < visits.size and visits[next].job_size <= largest_job {
    waiting.push(u32(next))
    next += 1
  }

  next
}

// Finds the waiting visitors that could use profiles of this size, which are the ones `ahead`.
fn Sweep.gather_hopefuls(edit self, profile_size: u8, ahead: ProofOnly<List<u32>>) {
  spec scan = (old self).scan()
  spec next = Stage { ..old @stage, ahead }
  spec is_ready = (old self).is_between_buckets()
    and next.is_of(profile_size)
    and only_waiting_could_take(scan, old @visitors, old @waiting, profile_size)

  claim identical(@stage, next)
  claim if is_ready {
    @is_in_bucket() and drops_the_finished(scan, @visitors, old @waiting, @waiting, profile_size)
  }

  @hopefuls.grow_to(@waiting.size, Hopeful { first_column: 0, visitor: 0, tag_count: 0, needed: 0 })
  var hopeful_count = 0, waiting_count = 0
  for at in 0..@waiting.size {
    invariant 0 <= hopeful_count <= at
      and 0 <= waiting_count <= at
      and @waiting[at..] == (old @waiting)[at..]
    invariant if is_ready {
      are_gathered(scan, @visitors, @hopefuls[..hopeful_count], next, (old @waiting)[..at])
        and drops_the_finished(
          scan,
          @visitors,
          (old @waiting)[..at],
          @waiting[..waiting_count],
          profile_size,
        )
    }

    number = @waiting[at]
    visitor = @visitors[number]
    needed = visitor.needed(profile_size, 0)
    spec (hopefuls, waiting) = (@hopefuls[..hopeful_count], @waiting[..waiting_count])
    @hopefuls[hopeful_count] = visitor.hopeful(number, u8(needed))

    // Larger profiles only need more tags.
    @waiting[waiting_count] = number
    waiting_count += Int(needed <= visitor.most_shared)
    hopeful_count += Int(needed <= min(visitor.most_shared, profile_size))
    proof if is_ready {
      needing(scan, visitor, old @stage, 0, needed, profile_size, 0)
      looking_ahead(
        scan,
        visitor,
        old @stage,
        next,
        if hopeful_count > hopefuls.size { needed } else { 0 },
      )
      gathering_one(
        scan,
        @visitors,
        hopefuls,
        @hopefuls[..hopeful_count],
        next,
        (old @waiting)[..at],
        number,
      )
      keeping_one(
        scan,
        @visitors,
        (old @waiting)[..at],
        waiting,
        @waiting[..waiting_count],
        number,
        profile_size,
      )
    }
  }

  @hopefuls.truncate(hopeful_count)
  @waiting.truncate(waiting_count)
  proof if is_ready {
    gathering_all(scan, @visitors, @hopefuls, @stage, next, old @waiting, profile_size)
  }

  @stage = proof_only(next)
}

// Paused profiles never get into a stripe, so they cost the visitors nothing.
fn Sweep.search_unpaused(edit self, catalog: Catalog, shelf: Shelf, places: [u32]) {
  spec is_ready = (old self).is_in_bucket()
    and (old @stage).is_of(shelf.size)
    and shelf.is_in((old @stage).pairs.catalog.profiles)
    and (every place in places { place < shelf.numbers.size })
    and (old @stage).ahead == unpaused(catalog, numbers_at(shelf.numbers, places))

  claim if is_ready { @has_passed(old self, (old @stage).ahead.size) }

  if catalog.has_pauses() {
    @search_bucket(shelf, unpaused_places(catalog, shelf, places))
  } else {
    @search_bucket(shelf, places)
  }
}

fn unpaused_places(catalog: Catalog, shelf: Shelf, places: [u32]) -> List<u32> {
  claim every place in result { place < shelf.numbers.size }
  claim numbers_at(shelf.numbers, result) == unpaused(catalog, numbers_at(shelf.numbers, places))

  places.filter(place => not catalog.is_paused(shelf.numbers[place]))
}

// Takes the hopefuls through the profiles at some places, a stripe at a time.
fn Sweep.search_bucket(edit self, shelf: Shelf, places: [u32]) {
  spec is_ready = (old self).can_search(shelf, places) and places.size == (old @stage).ahead.size

  claim if is_ready { @has_passed(old self, places.size) }

  var start = 0
  while start < places.size and not @hopefuls.is_empty() {
    // Every visitor has taken what it should from the profiles before `start`, hopeful or not.
    invariant 0 <= start <= places.size and if is_ready { @has_passed(old self, start) }

    in_stripe = places[start..].first_items(most_rows * row_lanes)
    proof if is_ready {
      searching_on(self, old self, shelf, places, start, in_stripe.size)
    }

    match in_stripe.size.ceil_div(row_lanes) {
      1 => @search_stripe<1>(shelf, in_stripe)
      2 => @search_stripe<2>(shelf, in_stripe)
      else => @search_stripe<most_rows>(shelf, in_stripe)
    }

    start += in_stripe.size
  }

  spec before = self
  @stage = proof_only(@stage.after(places.size - start))
  proof if is_ready {
    skipping(before.scan(), @visitors, @hopefuls, before.stage, places.size - start)
  }
}

simd fn Sweep.search_stripe<rows>(edit self, shelf: Shelf, places: [u32]) {
  spec is_ready = (old self).can_search(shelf, places)

  claim if is_ready { @has_passed(old self, places.size) }

  @stripe.fill<rows>(shelf, places, @columns.of_tag, @columns.families.size)
  @hits.grow_to(@hopefuls.size, 0)
  hit_count = screen<rows>(@stripe, @columns.of_jobs, @hopefuls, edit @hits)
  spec profiles = numbers_at(shelf.numbers, places)
  proof if is_ready {
    missing<rows>(@scan(), @visitors, @hopefuls, @stage, @stripe, profiles, @hits[..hit_count])
  }

  if hit_count > 0 {
    @profiles.clear()
    for at, place in places {
      invariant @profiles == profiles[..at]

      @profiles.push(shelf.numbers[place])
    }

    @take_hits<rows>(hit_count, u8(shelf.size))
  }

  @stage = proof_only(@stage.after(places.size))
}

inline fn Sweep.take_hits<rows>(edit self, hit_count: Int, size: u8) {
  require 0 <= hit_count <= @hits.size

  spec scan = (old self).scan()
  spec later = (old @stage).after(old @profiles.size)
  spec is_ready = (old self).is_taking<rows>((old @hits)[..hit_count], size)
    and every hopeful in old @hopefuls { hopeful.needed > 0 }

  claim if is_ready {
    are_at(scan, @visitors, @hopefuls, later) and are_like(@visitors, old @visitors)
  }

  var has_losses = false
  for n in 0..hit_count {
    invariant if is_ready {
      @is_taking<rows>(@hits[n..hit_count], size)
        and are_like(@visitors, old @visitors)
        and (has_losses or every hopeful in @hopefuls { hopeful.needed > 0 })
    }

    if n + 4 < hit_count { @visitors.prefetch(@hopefuls[@hits[n + 4]].visitor) }
    if n + 2 < hit_count { @visitors[@hopefuls[@hits[n + 2]].visitor].picks.prefetch() }
    at = @hits[n]
    spec (visitors, hopefuls) = (@visitors, @hopefuls)
    proof if is_ready {
      the_next_hit_is_ready(scan, visitors, hopefuls, @stage, later, @hits[n..hit_count])
    }

    edit hopeful = @hopefuls[at]
    edit visitor = @visitors[hopeful.visitor]
    hopeful.needed = if hopeful.tag_count < 16 {
      visitor.take_matches<rows, 4>(
        hopeful, @stripe, @columns, @family, @profiles, size, @limit, @stage,
      )
    } else {
      visitor.take_matches<rows, 7>(
        hopeful, @stripe, @columns, @family, @profiles, size, @limit, @stage,
      )
    }

    has_losses |= hopeful.needed == 0
    proof if is_ready {
      taking_a_hit(
        scan,
        @visitors,
        visitors,
        @hopefuls,
        hopefuls,
        @stage,
        later,
        @hits[n..hit_count],
      )
    }
  }

  proof if is_ready { dropping_losses(scan, @visitors, @hopefuls, @stage, later) }
  if has_losses { @hopefuls.retain(hopeful => hopeful.needed > 0) }
}
