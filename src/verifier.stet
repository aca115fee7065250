// Goes through one job's candidates, and verifies them a pair at a time.

part proofs/verifier

import bitset { BitSet }
import ./answers { are_rivals, count_ahead, is_top_of, the_top_stay_ahead }
import ./catalog { Catalog, HeadSize, Job, Jobs, Sizes, could_qualify, no_head }
import ./counting { count_within, has_any, is_ascending, is_distinct }
import ./entries { buckets_have_profiles, profiles_in }
import ./families { Families }
import ./filter { Filter }
import ./lists { Bucket, Candidates }
import ./matches { Match }
import ./pairs { Pairs, qualifying_pairs_collide }
import ./sets { Shelf }
import ./shares { Share, are_in_order }
import ./shortlist { Shortlist }
import ./threshold { Count, Threshold, qualifies, reaches, reaching_a_lower }

// How many candidates ahead to load.
const lookahead = 8

// A job, by its size and its place on that shelf, and the sizes of the profiles to match it with.
// If the errand is for a head, they also have to have one of its tags.
internal data Errand { job_size: Count, place: u32, sizes: Sizes, head_size: HeadSize = no_head }

internal spec fn Errand.job(self, jobs: Jobs) -> u32 {
  jobs.sets.numbers(@job_size).get(@place) else 0
}

internal spec fn Errand.is_of(self, jobs: Jobs) -> Bool {
  @place < jobs.sets.numbers(@job_size).size
}

internal fn Errand.job_number(self, jobs: Jobs) -> u32 {
  claim if @is_of(jobs) { result == @job(jobs) }

  jobs.sets.shelf(@job_size).numbers[@place]
}

internal fn Errand.threshold(self, jobs: Jobs) -> Threshold {
  claim if @is_of(jobs) { result == jobs.threshold_of(@job(jobs)) }

  jobs.threshold_of(@job_number(jobs))
}

internal fn Errand.load(self, catalog: Catalog, jobs: Jobs, edit job: Job) {
  claim if @is_of(jobs) { is_loaded(job, Pairs { catalog, jobs }, @job(jobs)) }

  job.load(jobs, jobs.sets.shelf(@job_size), @place, catalog)
}

// Returns how many of the job's tags have lists to go through.
internal fn Errand.prefix_size(self, job: Job, threshold: Threshold) -> Int {
  size = job.prefix_size(threshold)
  if @head_size == no_head { size } else { min(size, Int(@head_size)) }
}

// A profile that a job has collided with.
type Met { shelf: read Shelf, place: u32 }

inline fn Met.number(self) -> u32 { @shelf.numbers[@place] }

// The profiles that a job has collided with so far, by their order on the shelves, as a set and as
// a list.
type Collisions { is_met: BitSet = BitSet(), all: List<u32> = [] }
  claim every number: Int {
    @is_met.has(number) == any own in @all { own == number }
  }

inline fn Collisions.add(edit self, number: Size) -> Bool {
  claim result == not (old self).is_met.has(number)
  claim every other: Int {
    @is_met.has(other) == (other == number or (old self).is_met.has(other))
  }

  if not @is_met.add(number) { return false }
  @all.push(u32(number))
  true
}

fn Collisions.clear(edit self) {
  claim is_clear(@is_met)

  for number in @all { @is_met.remove(number) }

  @all.clear()
}

// Room to look up a profile's tags in. It's left empty after each.
type ProfileTags { list: List<u32> = [], set: BitSet = BitSet() }
  claim is_clear(@set)

fn ProfileTags.pass(edit self, filter: Filter, profile: Met) -> Bool {
  claim result == filter.passes(profile.shelf.tags_at(profile.place))

  profile.shelf.copy_tags(profile.place, edit @list)
  add_all(edit @set, @list)
  is_accepted = filter.accepts(@set)
  remove_all(edit @set, @list)
  is_accepted
}

// All that an errand asks of a profile. `tags` has the job's known tags as a set.
type Query {
  number: u32,
  job: read Job,
  tags: read BitSet,
  threshold: Threshold,
  filter: read Filter,
  head_size: HeadSize,
}

// Its sets are left empty after each job.
internal type Verifier {
  internal readonly shortlist: Shortlist,
  job: Job = Job(),
  job_tags: BitSet = BitSet(),
  profile_tags: ProfileTags = ProfileTags {},
  searched_families: BitSet = BitSet(),
  collisions: Collisions = Collisions {},
}

internal fn Verifier.new(limit: Int) -> Verifier {
  require limit > 0

  claim result.is_between_jobs()
    and result.shortlist.limit == limit
    and result.shortlist.finished() == []

  Verifier { shortlist: Shortlist(limit) }
}

internal fn Verifier.into_matches(take self) -> List<Match> {
  claim if (old self).is_between_jobs() { result == (old self).shortlist.finished() }

  @shortlist.into_matches()
}

// Adds the job's best matches in its share of the profiles to the shortlist.
internal fn Verifier.search(edit self, catalog: Catalog, jobs: Jobs, errand: Errand, share: Share) {
  spec task = Task {
    pairs: Pairs { catalog, jobs },
    job: errand.job(jobs),
    sizes: errand.sizes,
    head_size: errand.head_size,
    share,
  }

  spec earlier = (old self).shortlist.finished()
  spec is_ready = (old self).is_between_jobs()
    and task.pairs.is_served(task.job)
    and errand.is_of(jobs)
    and are_in_order(share.start, share.end)

  claim if is_ready {
    @is_between_jobs()
      and @shortlist.limit == (old self).shortlist.limit
      and earlier.is_prefix_of(@shortlist.finished())
      and task.is_settled_by(@shortlist.finished()[earlier.size..], @shortlist.limit)
  }

  errand.load(catalog, jobs, edit @job)
  add_all(edit @job_tags, @job.known)
  number = errand.job_number(jobs)
  query = Query {
    number,
    job: @job,
    tags: @job_tags,
    threshold: jobs.threshold_of(number),
    filter: jobs.filter_of(number),
    head_size: errand.head_size,
  }

  sizes = share.sizes_among(errand.sizes)

  // The prefix gets shorter as the threshold rises.
  var position = 0, met = List<Met>()
  spec var seen = List<u32>()
  while position < errand.prefix_size(@job, threshold_now(@shortlist, query.threshold)) {
    invariant if is_ready {
      0 <= position <= @job.known.size
        and @shortlist.follows((old self).shortlist)
        and task.has_verified(@shortlist, seen)
        and task.has_marked(@collisions.is_met, seen)
        and task.has_searched(@searched_families, @shortlist, position)
    }

    spec (searched, before) = (@searched_families, @shortlist)
    if @searched_families.add(catalog.families.of_tag[@job.known[position]]) {
      threshold = threshold_now(@shortlist, query.threshold)
      candidates = catalog.candidates_at(@job, position, threshold, sizes)
      proof if is_ready { lower_pairs_are_no_use(task, @shortlist, seen, threshold) }
      met.clear()
      gather(
        candidates,
        share,
        catalog,
        edit @collisions,
        edit met,
        proof_only(task),
        proof_only(seen),
      )
      verify(
        query,
        met,
        catalog,
        edit @profile_tags,
        edit @shortlist,
        proof_only(task),
        proof_only(seen),
      )
      spec seen = seen + profiles_of(met)
      proof if is_ready {
        searching_a_list(task, before, @shortlist, seen, position, threshold, candidates.buckets)
      }
    }

    proof if is_ready {
      searching_on(task, searched, before, @searched_families, @shortlist, position)
    }

    position += 1
  }

  spec all = @shortlist
  proof if is_ready {
    the_prefix_is_enough(
      task,
      @searched_families,
      all,
      seen,
      position,
      threshold_now(all, query.threshold),
    )
  }

  @shortlist.finish_job()
  proof if is_ready {
    finishing(task, all, seen, @shortlist.finished()[earlier.size..])
  }

  remove_all(edit @job_tags, @job.known)
  remove_families(edit @searched_families, @job.known[..position], catalog.families)
  @collisions.clear()
}

inline fn add_all(edit set: BitSet, tags: [u32]) {
  claim has_just(set, tags) or not is_clear(old set)

  for tag in tags { set.add(tag) }
}

inline fn remove_all(edit set: BitSet, tags: [u32]) {
  claim is_clear(set) or not has_just(old set, tags)

  for at, tag in tags {
    invariant every number: Int {
      not set.has(number) or ((old set).has(number) and every done in tags[..at] { done != number })
    }

    set.remove(tag)
  }
}

inline fn remove_families(edit set: BitSet, tags: [u32], families: Families) {
  spec all = tags.map(tag => families.family(tag))

  claim is_clear(set) or not has_just(old set, all)

  for at, tag in tags {
    invariant every number: Int {
      not set.has(number) or ((old set).has(number) and every done in all[..at] { done != number })
    }

    set.remove(families.of_tag[tag])
  }
}

// Adds the candidates that are in the share, unless they've been met already.
inline fn gather(
  candidates: Candidates,
  share: Share,
  catalog: Catalog,
  edit collisions: Collisions,
  edit met: List<Met>,
  task: ProofOnly<Task>,
  seen: ProofOnly<List<u32>>,
) {
  from catalog

  spec is_ready = task.can_gather(candidates, catalog, share)
    and task.has_marked((old collisions).is_met, seen)
    and (old met).size == 0

  claim if is_ready {
    task.has_gathered(collisions.is_met, seen, met)
      and task.has_all_of(candidates.buckets, seen + profiles_of(met))
  }

  for at, bucket in candidates.buckets {
    invariant if is_ready {
      task.has_gathered(collisions.is_met, seen, met)
        and task.has_all_of(candidates.buckets[..at], seen + profiles_of(met))
    }

    shelf = catalog.profiles.shelf(bucket.set_size)
    shelf_start = catalog.lists.shelf_start(bucket)
    proof if is_ready { buckets_have_profiles(task.pairs, bucket) }
    places = share.of(bucket.set_size, candidates.places_in(bucket))
    spec earlier = seen + profiles_of(met)
    for n, place in places {
      invariant if is_ready {
        task.has_gathered(collisions.is_met, seen, met)
          and earlier.is_prefix_of(seen + profiles_of(met))
          and every done in places[..n] {
            (seen + profiles_of(met)).has(shelf.numbers.get(done) else 0)
          }
      }

      spec (marks, before) = (collisions.is_met, met)
      if collisions.add(shelf_start + place) { met.push(Met { shelf, place }) }
      proof if is_ready {
        meeting(task, marks, collisions.is_met, seen, before, met, bucket, Met { shelf, place })
      }
    }

    proof if is_ready {
      meeting_a_bucket(task, candidates.buckets, at, places, earlier, seen + profiles_of(met))
    }
  }
}

// Offers the shortlist each of these profiles that qualifies and suits the job.
fn verify(
  query: Query,
  met: [Met],
  catalog: Catalog,
  edit profile_tags: ProfileTags,
  edit shortlist: Shortlist,
  task: ProofOnly<Task>,
  seen: ProofOnly<List<u32>>,
) {
  spec is_ready = task.is_asked_by(query, catalog)
    and task.are_new(seen, met)
    and task.has_verified(old shortlist, seen)

  claim if is_ready {
    shortlist.follows(old shortlist) and task.has_verified(shortlist, seen + profiles_of(met))
  }

  for first in met.first_items(lookahead) { first.shelf.prefetch(first.place) }
  for at, next in met {
    invariant if is_ready {
      shortlist.follows(old shortlist)
        and task.has_verified(shortlist, seen + profiles_of(met[..at]))
    }

    if met.get(at + lookahead) is some(soon) { soon.shelf.prefetch(soon.place) }

    threshold = threshold_now(shortlist, query.threshold)
    spec (before, done) = (shortlist, seen + profiles_of(met[..at]))
    proof if is_ready { the_next_is_new(task, seen, met, at) }
    if query.match_with(next, threshold, catalog, edit profile_tags, task) is some(found) {
      shortlist.offer(found)
    }

    proof if is_ready {
      verifying(task, before, shortlist, done, next.profile(), threshold)
    }
  }
}

// Returns the job's match with a profile, or none if that's ruled out or doesn't reach `threshold`.
// The order of these tests only affects the time.
inline fn Query.match_with(
  self,
  met: Met,
  threshold: Threshold,
  catalog: Catalog,
  edit profile_tags: ProfileTags,
  task: ProofOnly<Task>,
) -> Match? {
  spec is_ready = task.is_asked_by(self, catalog) and met.is_in(catalog)

  claim if is_ready {
    (result is not none) == task.accepts(met.profile(), threshold)
      and if result is some(found) { found == task.match_of(met.profile()) }
  }

  // This is first so that a long profile that's paused is never counted. Its number isn't likely to
  // be in the cache, so that's only read if there are pauses.
  if catalog.has_pauses() and catalog.is_paused(met.number()) { return none }

  // The count stops early and rules out most candidates, so few get to the tests after it.
  proof if is_ready { counting_the_shared(task, @tags, met) }
  needed = threshold.least_shared(@job.size, met.shelf.size)
  shared = try met.shelf.count_if_at_least(met.place, needed, tag => @tags.has(tag))

  // Barring needs only the number, while the other conditions need a copy of the tags.
  profile = met.number()
  if @filter.bars(profile) { return none }
  if @filter.names_tags() and not profile_tags.pass(@filter, met) { return none }

  // This is last since it seldom fails, as the profile came from the list for a tag of the head.
  if not @shares_head(met) { return none }

  combined = @job.size + met.shelf.size - shared
  Match { job: @number, profile, shared: u32(shared), combined: u32(combined) }
}

fn Query.shares_head(self, met: Met) -> Bool {
  claim result
    == if @head_size != no_head {
      has_any(met.shelf.tags_at(met.place), @job.known[..@head_size])
    }

  if @head_size == no_head { return true }

  head = @job.known[..@head_size]
  met.shelf.count_if_at_least(met.place, 1, tag => head.has(tag)) is not none
}

// Once a job has enough matches, the last of them sets a higher threshold for the rest.
fn threshold_now(shortlist: Shortlist, job_threshold: Threshold) -> Threshold {
  claim is_threshold_of(result, shortlist, job_threshold)

  cutoff = shortlist.cutoff else return job_threshold
  Threshold(cutoff.shared, cutoff.combined) catch _ { panic("a match shares some of its tags") }
}
