// The profiles, ready to be searched, and the jobs in their terms.

import bitset { BitSet }
import ./counting { is_distinct }
import ./families { Families }
import ./filter { Filter, no_filter }
import ./grade { largest_short_size }
import ./kinship { Kinship }
import ./lists { Candidates, Lists }
import ./rarity { Rarity, positions_in_order }
import ./scheme { Scheme }
import ./sets { Sets, Shelf }
import ./threshold { Count, Threshold, max_count, qualifies, reaches }

internal type Catalog {
  // The lists are only sure to have the pairs that reach this.
  internal readonly threshold: Threshold,
  internal readonly profiles: Frozen<Sets>,
  internal readonly largest_size: Count,
  internal readonly rarity: Rarity,
  internal readonly kinship: Kinship,
  internal readonly families: Frozen<Families>,
  internal readonly lists: Lists,
  // The paused profiles stay in an index's own lists. Until there's been one, the search needn't
  // look for any.
  paused: BitSet? = none,
}
  claim @lists.is_index_of(@profiles, @scheme()) and @lists.is_sound()
  claim every tags in @profiles.lists { tags.size <= @largest_size }
  claim @families.divide(@kinship.families)
  claim every profile: Int { @is_paused(profile) or not @lists.left_out.has(profile) }

internal spec fn Catalog.scheme(self) -> Scheme {
  Scheme { rarity: @rarity, families: @families, threshold: @threshold }
}

// `profile_counts` says how many profiles have each tag.
internal fn Catalog.new(
  take profiles: Frozen<Sets>,
  profile_counts: [u32],
  take all_families: Families,
  threshold: Threshold,
) -> Catalog {
  claim result.profiles.lists == (old profiles).lists and result.threshold == threshold
  claim not result.has_pauses() and result.lists.leave_out_nobody()
  claim result.kinship.families.of_tag == (old all_families).of_tag

  rarity = Rarity(profile_counts)
  kinship = Kinship(profiles, rarity, all_families)
  families = kinship.families_at(threshold)
  lists = Lists(profiles, rarity, families, threshold, BitSet())
  largest_size = profiles.sizes().last() else 0
  prove every number, tags in profiles.lists {
    tags.size == 0 or profiles.place_of(number) < profiles.numbers(tags.size).size
  }

  Catalog { threshold, largest_size, profiles, rarity, kinship, families, lists }
}

// The threshold isn't too low for the lists.
internal spec fn Catalog.serves(self, threshold: Threshold) -> Bool {
  not threshold.is_below(@threshold)
}

internal spec fn Catalog.has_the_profiles_of(self, other: Catalog) -> Bool {
  @profiles.lists == other.profiles.lists
    and identical(@rarity, other.rarity)
    and every profile: Int { @is_paused(profile) == other.is_paused(profile) }
}

// Lists the profiles that aren't paused again, for any threshold.
internal fn Catalog.relisted(self, threshold: Threshold) -> Catalog {
  claim result.threshold == threshold and result.has_the_profiles_of(self)

  families = @kinship.families_at(threshold)

  // `..self` would copy the old lists too.
  Catalog {
    threshold,
    profiles: @profiles,
    largest_size: @largest_size,
    rarity: @rarity,
    kinship: @kinship,
    families,
    lists: Lists(@profiles, @rarity, families, threshold, @paused else BitSet()),
    paused: @paused,
  }
}

internal fn Catalog.tag_count(self) -> Int { @families.of_tag.size }

internal fn Catalog.has_pauses(self) -> Bool { @paused is not none }

internal inline fn Catalog.is_paused(self, profile: Int) -> Bool {
  @paused is some(paused) and paused.has(profile)
}

// Returns false if every profile that's too long for the stripes is paused.
internal fn Catalog.has_long_profiles(self) -> Bool {
  claim result or every profile: u32 {
    @is_paused(profile) or @profiles.tags(profile).size <= largest_short_size
  }

  @profiles.sizes().any(size => {
    size > largest_short_size
      and @profiles.shelf(size).numbers.any(profile => not @is_paused(profile))
  })
}

internal fn Catalog.set_paused(edit self, profile: Count, is_paused: Bool) {
  proved require @lists.leave_out_nobody()
  claim identical(self, Catalog { ..old self, paused: @paused })
  claim every other: Int {
    @is_paused(other) == if other == profile { is_paused } else { (old self).is_paused(other) }
  }

  var paused = @paused.take() else BitSet()
  if is_paused { paused.add(profile) } else { paused.remove(profile) }
  @paused = paused
}

// Returns the profiles in a family's list that could reach `threshold` with a job, if they share at
// most `most_shared` tags and have a size within `sizes`.
internal fn Catalog.candidates(
  self,
  family: u32,
  threshold: Threshold,
  job_size: Count,
  most_shared: Count,
  sizes: Sizes,
) -> Candidates {
  claim result.is_from(@lists) and @lists.is_list(result.buckets)
  claim every bucket in result.buckets {
    sizes.has(bucket.set_size) and @lists.buckets_of(family).has(bucket)
  }

  claim every bucket in @lists.buckets_of(family) {
    result.buckets.has(bucket)
      or not sizes.has(bucket.set_size)
      or not could_qualify(threshold, job_size, bucket.set_size, most_shared)
  }

  smallest = max(sizes.smallest, threshold.smallest_partner(job_size))
  largest = min(sizes.largest, threshold.largest_partner(job_size, most_shared))
  @lists.candidates(family, smallest, max(0, largest))
}

// Sets of these sizes qualify with some number of shared tags up to `most_shared`.
internal spec fn could_qualify(threshold: Threshold, a: Int, b: Int, most_shared: Int) -> Bool {
  b <= max_count
    and any shared in 0..=min(most_shared, min(a, b)) { qualifies(threshold, shared, a, b) }
}

// Returns the profiles that could reach `threshold` with a job, if the first tag that they share is
// the known one at `position`.
internal inline fn Catalog.candidates_at(
  self,
  job: Job,
  position: Int,
  threshold: Threshold,
  sizes: Sizes,
) -> Candidates {
  family = @families.of_tag[job.known[position]]
  @candidates(family, threshold, job.size, job.known.size - position, sizes)
}

// A range of sizes, with both ends included.
internal data Sizes { smallest: Count, largest: Count }

internal spec fn Sizes.has(self, size: Int) -> Bool { @smallest <= size <= @largest }

// Stands for a tag that no profile has. Those are the rarest of all, and are never shared.
internal const unknown_tag: u32 = u32.max_value()

// How many tags are in a job's head. It isn't optional, since that would take more memory for every
// job.
internal type HeadSize = u8

internal const no_head: HeadSize = 0

// Jobs number their tags by themselves, and `translation` has the profiles' number for each.
internal type Jobs {
  internal readonly sets: Frozen<Sets>,
  internal readonly translation: List<u32>,
  // By the jobs' numbers. Any jobs after the last of these have no conditions.
  internal readonly filters: List<Filter>,
  // Also by their numbers. Any jobs after the last of these have the usual one.
  internal readonly thresholds: List<Threshold>,
  internal readonly usual_threshold: Threshold,
  // This is empty unless the jobs are *headless*. Then it has the size of each one's head, whose
  // tags are treated as if no profile had them. heads.stet says why.
  internal readonly head_sizes: List<HeadSize> = [],
}
  claim keeps_tags_apart(@translation) and @thresholds.size <= @sets.count

internal spec fn keeps_tags_apart(translation: [u32]) -> Bool {
  every b in 0..translation.size {
    every a in 0..b {
      translation[a] != translation[b] or translation[a] == unknown_tag
    }
  }
}

internal fn Jobs.new(
  take sets: Frozen<Sets>,
  take translation: List<u32>,
  take filters: List<Filter>,
  take thresholds: List<Threshold>,
  usual_threshold: Threshold,
) -> Jobs {
  proved require keeps_tags_apart(translation) and thresholds.size <= sets.count
  claim result.sets.lists == (old sets).lists and result.translation == old translation
  claim identical(result.filters, old filters) and not result.are_headless()
  claim result.thresholds == old thresholds and result.usual_threshold == usual_threshold

  Jobs { sets, translation, filters, thresholds, usual_threshold }
}

internal spec fn Jobs.is_otherwise_like(self, other: Jobs) -> Bool {
  identical(self, Jobs { ..other, head_sizes: @head_sizes })
}

internal fn Jobs.headless(self, take head_sizes: List<HeadSize>) -> Jobs {
  claim result.head_sizes == old head_sizes and result.is_otherwise_like(self)

  Jobs { ..self, head_sizes }
}

internal inline fn Jobs.are_headless(self) -> Bool { not @head_sizes.is_empty() }

internal spec fn Jobs.head_size_of(self, job: Int) -> HeadSize { @head_sizes.get(job) else no_head }

internal inline fn Jobs.filter_of(self, job: u32) -> read Filter {
  @filters.get(job) else no_filter
}

internal inline fn Jobs.threshold_of(self, job: u32) -> Threshold {
  @thresholds.get(job) else @usual_threshold
}

internal fn Jobs.lowest_threshold(self) -> Threshold {
  claim every job: u32 { not @threshold_of(job).is_below(result) }

  var lowest = @usual_threshold
  for threshold in @thresholds {
    invariant not @usual_threshold.is_below(lowest)

    if threshold.is_below(lowest) { lowest = threshold }
  }

  lowest
}

// The profiles' numbers for those of some tags that they have.
internal spec fn Jobs.translated(self, tags: [u32]) -> [u32] {
  claim result.size <= tags.size
  claim if is_distinct(tags) { is_distinct(result) }

  tags.map(tag => @translation.get(tag) else unknown_tag).filter(tag => tag != unknown_tag)
}

// What `Job.known` is for the job that has this number.
internal spec fn known_tags(catalog: Catalog, jobs: Jobs, job: Int) -> [u32] {
  opaque

  claim catalog.rarity.is_in_order(result) and is_distinct(result)
  claim result.size <= jobs.sets.tags(job).size by {
    positions_in_order(catalog.rarity, jobs.translated(jobs.sets.tags(job)))
  }

  all = catalog.rarity.in_order(jobs.translated(jobs.sets.tags(job)))
  all[min(Int(jobs.head_size_of(job)), all.size)..]
}

// One job. `known` has the tags that it's matched by, from rarest to commonest: those that some
// profile has, less its head if the jobs are headless. `size` counts all of its tags.
internal type Job { internal readonly size: Count = 0, internal readonly known: List<u32> = [] }

internal fn Job.new() -> Job { Job {} }

// Replaces this job with the one at a place on one of the jobs' shelves.
internal fn Job.load(edit self, jobs: Jobs, shelf: Shelf, place: u32, catalog: Catalog) {
  claim @size == shelf.size
  claim if shelf.is_in(jobs.sets) and shelf.numbers.get(place) is some(number) {
    @known == known_tags(catalog, jobs, number)
  }

  @size = shelf.size
  @known.clear()
  shelf.each_tag(place, (at, tag) => {
    invariant @known == jobs.translated(shelf.tags_at(place)[..at])

    if jobs.translation[tag] != unknown_tag { @known.push(jobs.translation[tag]) }
  })

  catalog.rarity.sort(edit @known)
  if jobs.are_headless() {
    @known.remove_range(0, jobs.head_sizes[shelf.numbers[place]])
  }
}

// Returns how many of the known tags are in the job's prefix, which starts with the unknown ones.
internal fn Job.prefix_size(self, threshold: Threshold) -> Int {
  claim if @known.size <= @size {
    0 <= result <= @known.size and every position in 0..@known.size {
      (position < result) == reaches(threshold, @known.size - position, @size)
    }
  }

  max(0, threshold.prefix_size(@size) - (@size - @known.size))
}
