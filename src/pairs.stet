// What's true of a job and a profile, and why a pair that qualifies can be found in the index. None
// of this runs: it's what the search is proved against.

import ./catalog { Catalog, HeadSize, Jobs, known_tags, no_head }
import ./counting { count_within }
import ./grade {
  beats, is_grade, largest_short_size, packed, packing_keeps_order, unpacked, unpacking,
}
import ./matches { Match }
import ./threshold { Threshold, max_count, reaches }

// Jobs and profiles go by their numbers here.
internal spec data Pairs { catalog: Catalog, jobs: Jobs }

internal spec fn Pairs.job_size(self, job: u32) -> Int { @jobs.sets.tags(job).size }
internal spec fn Pairs.known(self, job: u32) -> [u32] { known_tags(@catalog, @jobs, job) }
internal spec fn Pairs.tags(self, profile: u32) -> [u32] { @catalog.profiles.tags(profile) }
internal spec fn Pairs.family(self, tag: u32) -> u32 { @catalog.families.family(tag) }

// The job is at a place on the shelf for a size.
internal spec fn Pairs.is_at(self, job: u32, size: Int, place: Int) -> Bool {
  @jobs.sets.numbers(size).get(place) == job
}

internal spec fn Pairs.shared(self, job: u32, profile: u32) -> Int {
  opaque

  claim 0 <= result <= @known(job).size
  claim result <= @tags(profile).size by {
    count_within(@known(job), tag => @tags(profile).has(tag), @tags(profile), _ => true)
  }

  @known(job).count(tag => @tags(profile).has(tag))
}

internal spec fn Pairs.combined(self, job: u32, profile: u32) -> Int {
  @job_size(job) + @tags(profile).size - @shared(job, profile)
}

internal spec fn Pairs.match_of(self, job: u32, profile: u32) -> Match {
  opaque

  claim result.job == job and result.profile == profile
  claim result.shared == @shared(job, profile) and result.combined == @combined(job, profile)

  Match { job, profile, shared: u32(@shared(job, profile)), combined: u32(@combined(job, profile)) }
}

internal spec fn Pairs.reaches(self, job: u32, profile: u32, threshold: Threshold) -> Bool {
  opaque

  claim if result {
    @shared(job, profile) > 0 and job < max_count and profile < max_count
  }

  reaches(threshold, @shared(job, profile), @combined(job, profile))
}

internal spec fn Pairs.suits(self, job: u32, profile: u32) -> Bool {
  opaque

  claim if result { not @catalog.is_paused(profile) }

  filter = @jobs.filter_of(job)
  not @catalog.is_paused(profile)
    and not filter.has_barred(profile)
    and filter.passes(@tags(profile))
}

// The pair qualifies, and the profile suits the job.
internal spec fn Pairs.is_match(self, job: u32, profile: u32) -> Bool {
  @reaches(job, profile, @jobs.threshold_of(job)) and @suits(job, profile)
}

// A match that also reaches the catalog's threshold, so that the lists are sure to have it. That's
// every match, as long as the catalog `serves` the job's threshold.
internal spec fn Pairs.is_indexed_match(self, job: u32, profile: u32) -> Bool {
  @is_match(job, profile) and @reaches(job, profile, @catalog.threshold)
}

internal spec fn Pairs.is_served(self, job: u32) -> Bool {
  @catalog.serves(@jobs.threshold_of(job))
}

internal proof fn being_served(pairs: Pairs, job: u32) {
  require pairs.is_served(job)

  claim every profile: u32 {
    pairs.is_indexed_match(job, profile) == pairs.is_match(job, profile)
  }
}

// The pair is an indexed match, and both of its sets are short.
internal spec fn Pairs.is_short_match(self, job: u32, profile: u32) -> Bool {
  @is_indexed_match(job, profile)
    and @job_size(job) <= largest_short_size
    and @tags(profile).size <= largest_short_size
}

internal spec fn Pairs.grade(self, job: u32, profile: u32) -> Int {
  opaque
  packed(@shared(job, profile), @combined(job, profile), profile)
}

// Whether a family's list has the profile.
internal spec fn Pairs.is_in_list(self, profile: u32, family: u32) -> Bool {
  @catalog.lists.has(family, @tags(profile).size, @catalog.profiles.place_of(profile))
}

internal spec fn Pairs.is_left_out(self, profile: u32) -> Bool {
  claim if result { @catalog.is_paused(profile) }

  @catalog.lists.left_out.has(profile)
}

// Where the rarest tag that they share is among the job's known ones.
internal spec fn Pairs.first_shared(self, job: u32, profile: u32) -> Int {
  opaque

  claim 0 <= result <= @known(job).size
  claim every tag in @known(job)[..result] { not @tags(profile).has(tag) }
  claim result == @known(job).size or @tags(profile).has(@known(job)[result])

  @known(job).find_where(tag => @tags(profile).has(tag)) else @known(job).size
}

// They share one of the job's first `head_size` known tags, if it has a head.
internal spec fn Pairs.shares_head(self, job: u32, profile: u32, head_size: HeadSize) -> Bool {
  head_size == no_head or @first_shared(job, profile) < head_size
}

internal spec fn Pairs.first_family(self, job: u32, profile: u32) -> u32 {
  @family(@known(job).get(@first_shared(job, profile)) else 0)
}

// Prefix filtering. The first tag that a qualifying pair shares is in the job's prefix, and the
// profile is in the list of that tag's family, unless a call has left it out for being paused. An
// index's own lists leave out nobody. The same goes for any higher threshold.
pub proof fn qualifying_pairs_collide(pairs: Pairs, job: u32, profile: u32, threshold: Threshold) {
  spec from_first = pairs.known(job).size - pairs.first_shared(job, profile)

  require pairs.reaches(job, profile, pairs.catalog.threshold),
    pairs.reaches(job, profile, threshold)

  claim pairs.shared(job, profile) <= from_first
    and reaches(threshold, from_first, pairs.job_size(job))
  claim pairs.is_in_list(profile, pairs.first_family(job, profile)) or pairs.is_left_out(profile)

  (known, tags, catalog) = (pairs.known(job), pairs.tags(profile), pairs.catalog)
  none_are_shared_earlier(pairs, job, profile, pairs.first_shared(job, profile))
  first = known[pairs.first_shared(job, profile)]
  count_within(
    known,
    tag => tags.has(tag),
    tags,
    tag => catalog.rarity.rank(tag) >= catalog.rarity.rank(first),
  )
  prove pairs.shared(job, profile) <= tags.size - catalog.rarity.position(tags, first)
  prove reaches(catalog.threshold, pairs.shared(job, profile), pairs.combined(job, profile))

  // If it came after the profile's prefix, the tags from there on would be too few.
  prove catalog.scheme().is_in_prefix(tags, first)
  prove catalog.scheme().is_listed(tags, pairs.family(first))
  unfold catalog.lists.is_index_of(catalog.profiles, catalog.scheme())
}

internal proof fn none_are_shared_earlier(pairs: Pairs, job: u32, profile: u32, position: Int) {
  spec (known, tags) = (pairs.known(job), pairs.tags(profile))

  require 0 <= position <= pairs.first_shared(job, profile)

  claim pairs.shared(job, profile) == known[position..].count(tag => tags.has(tag))
}

// How many of the tags that they share are in a family.
internal spec fn Pairs.shared_in(self, job: u32, profile: u32, family: u32) -> Int {
  @known(job).count(tag => @tags(profile).has(tag) and @family(tag) == family)
}

internal spec fn Pairs.most_unlisted(self, family: u32) -> Int {
  Int(not @catalog.lists.is_complete(family))
}

// The one list that a pair *belongs* to, given the job's main family. That's the main family's if
// they share more of its tags than an unlisted profile can have, and otherwise their first tag's.
internal spec fn Pairs.home(self, job: u32, profile: u32, main: u32) -> u32 {
  opaque
  if @shared_in(job, profile, main) > @most_unlisted(main) {
    main
  } else {
    @first_family(job, profile)
  }
}

// A qualifying pair is in the list that it belongs to, whichever family is the main one.
pub proof fn qualifying_pairs_are_at_home(pairs: Pairs, job: u32, profile: u32, main: u32) {
  require pairs.reaches(job, profile, pairs.catalog.threshold)

  claim pairs.is_in_list(profile, pairs.home(job, profile, main)) or pairs.is_left_out(profile)

  (known, tags, catalog) = (pairs.known(job), pairs.tags(profile), pairs.catalog)
  qualifying_pairs_collide(pairs, job, profile, catalog.threshold)
  count_within(
    known,
    tag => tags.has(tag) and pairs.family(tag) == main,
    tags,
    tag => pairs.family(tag) == main,
  )
  if pairs.shared_in(job, profile, main) > pairs.most_unlisted(main) {
    prove any tag in tags { pairs.family(tag) == main }
    prove catalog.scheme().is_listed(tags, main) or catalog.lists.is_complete(main)
  }
}

// The most that a pair can share if it doesn't belong to the main family's list, and shares none
// of the job's tags before `position`.
internal spec fn Pairs.most_elsewhere(self, job: u32, main: u32, position: Int) -> Int {
  left = @known(job)[position.clamp(0, @known(job).size)..]
  left.size - max(0, @catalog.families.count_in(left, main) - @most_unlisted(main))
}

internal proof fn sharing_elsewhere(
  pairs: Pairs,
  job: u32,
  profile: u32,
  main: u32,
  position: Int,
) {
  require 0 <= position <= pairs.first_shared(job, profile), pairs.home(job, profile, main) != main

  claim pairs.home(job, profile, main) == pairs.first_family(job, profile)
  claim pairs.shared(job, profile) <= pairs.most_elsewhere(job, main, position)

  (known, tags) = (pairs.known(job), pairs.tags(profile))
  unfold pairs.home(job, profile, main)
  none_are_shared_earlier(pairs, job, profile, position)
  left = known[position..]
  both = left.count(tag => tags.has(tag) and pairs.family(tag) == main)
  prove left.count(tag => tags.has(tag)) + pairs.catalog.families.count_in(left, main)
    <= left.size + both
}

// The number is the grade of one of the job's short matches.
internal spec fn Pairs.is_grade_of(self, job: u32, grade: Int) -> Bool {
  @is_short_match(job, unpacked(grade).profile) and grade == @grade(job, unpacked(grade).profile)
}

// A job's cutoff reaches both thresholds, and is either one of its grades or no profile's.
internal spec fn Pairs.is_cutoff(self, job: u32, cutoff: Int) -> Bool {
  opaque

  claim if result { is_grade(cutoff) }

  Match { profile, shared, combined, .. } = unpacked(cutoff)
  is_grade(cutoff)
    and reaches(@jobs.threshold_of(job), shared, combined)
    and reaches(@catalog.threshold, shared, combined)
    and (profile == max_count or cutoff == @grade(job, profile))
}

internal proof fn grading(pairs: Pairs, job: u32, profile: u32) {
  spec grade = pairs.grade(job, profile)

  require pairs.shared(job, profile) > 0
  require pairs.job_size(job) <= largest_short_size, pairs.tags(profile).size <= largest_short_size

  claim is_grade(grade) and 0 < grade <= Int.max_value() and profile < max_count
  claim unpacked(grade).shared == pairs.shared(job, profile)
  claim unpacked(grade).combined == pairs.combined(job, profile)
    and unpacked(grade).profile == profile
  claim if pairs.is_indexed_match(job, profile) {
    pairs.is_cutoff(job, grade) and pairs.is_grade_of(job, grade)
  }

  unpacking(pairs.shared(job, profile), pairs.combined(job, profile), profile)
}

// A short pair whose grade is below a cutoff qualifies, and is the better match.
internal proof fn being_below(pairs: Pairs, job: u32, profile: u32, cutoff: Int) {
  spec (shared, combined) = (pairs.shared(job, profile), pairs.combined(job, profile))

  require shared > 0,
    pairs.job_size(job) <= largest_short_size,
    pairs.tags(profile).size <= largest_short_size
  require pairs.is_cutoff(job, cutoff), pairs.grade(job, profile) < cutoff

  claim pairs.reaches(job, profile, pairs.jobs.threshold_of(job))
  claim pairs.reaches(job, profile, pairs.catalog.threshold)
    and beats(shared, combined, profile, cutoff)

  grading(pairs, job, profile)
  packing_keeps_order(shared, combined, profile, cutoff)
}
