// Why going through a job's prefix finds its best matches, though the threshold rises on the way.

part of verifier

internal spec fn is_loaded(job: Job, pairs: Pairs, number: u32) -> Bool {
  job.size == pairs.job_size(number) and job.known == pairs.known(number)
}

spec fn is_marked(set: BitSet, number: Int) -> Bool {
  0 <= number <= Int.max_value() and set.has(number)
}

spec fn is_clear(set: BitSet) -> Bool {
  every number: Int { not set.has(number) }
}

spec fn has_just(set: BitSet, numbers: [u32]) -> Bool {
  every number: Int {
    set.has(number) == any own in numbers { own == number }
  }
}

internal spec fn Verifier.is_between_jobs(self) -> Bool {
  @shortlist.is_between_jobs()
    and is_clear(@job_tags)
    and is_clear(@searched_families)
    and is_clear(@collisions.is_met)
}

spec fn Met.profile(self) -> u32 { @shelf.numbers.get(@place) else 0 }

spec fn Met.is_in(self, catalog: Catalog) -> Bool {
  @shelf.is_in(catalog.profiles) and @place < @shelf.numbers.size
}

spec fn profiles_of(met: [Met]) -> [u32] { met.map(one => one.profile()) }

spec fn is_threshold_of(threshold: Threshold, shortlist: Shortlist, of_job: Threshold) -> Bool {
  if shortlist.cutoff is some(cutoff) {
    threshold.numerator == cutoff.shared and threshold.denominator == cutoff.combined
  } else {
    threshold == of_job
  }
}

// One job, and the profiles to match it with.
internal spec data Task { pairs: Pairs, job: u32, sizes: Sizes, head_size: HeadSize, share: Share }

spec fn Task.threshold(self) -> Threshold { @pairs.jobs.threshold_of(@job) }

internal spec fn Task.has(self, profile: u32) -> Bool {
  opaque
  (size, profiles) = (@pairs.tags(profile).size, @pairs.catalog.profiles)
  @sizes.has(size) and @share.has(size, profiles.place_of(profile))
}

internal spec fn Task.wants(self, profile: u32) -> Bool {
  @has(profile)
    and @pairs.is_indexed_match(@job, profile)
    and @pairs.shares_head(@job, profile, @head_size)
}

internal spec fn Task.match_of(self, profile: u32) -> Match { @pairs.match_of(@job, profile) }

spec fn Task.is_asked_by(self, query: Query, catalog: Catalog) -> Bool {
  identical(@pairs.catalog, catalog)
    and (query.number, query.head_size) == (@job, @head_size)
    and is_loaded(query.job, @pairs, @job)
    and query.threshold == @threshold()
    and identical(query.filter, @pairs.jobs.filter_of(@job))
    and has_just(query.tags, @pairs.known(@job))
}

// The pair is worth offering to a shortlist that has this threshold.
spec fn Task.accepts(self, profile: u32, threshold: Threshold) -> Bool {
  pair = @match_of(profile)
  reaches(threshold, pair.shared, pair.combined)
    and @pairs.suits(@job, profile)
    and @pairs.shares_head(@job, profile, @head_size)
}

// The matches are true and different, and any that's wanted is only left out for enough better
// ones.
internal spec fn Task.is_settled_by(self, matches: [Match], limit: Int) -> Bool {
  opaque
  is_distinct(matches)
    and (every found in matches { found == @match_of(found.profile) and @wants(found.profile) })
    and every profile: u32 {
      not @wants(profile)
        or matches.has(@match_of(profile))
        or count_ahead(matches, @match_of(profile)) >= limit
    }
}

// The shortlist has the best of the profiles that have been seen.
spec fn Task.has_verified(self, shortlist: Shortlist, seen: [u32]) -> Bool {
  opaque
  shortlist.is_sound()
    and @pairs.is_served(@job)
    and (every found in shortlist.current() {
      found == @match_of(found.profile) and @wants(found.profile) and seen.has(found.profile)
    })
    and every profile in seen {
      not @wants(profile) or shortlist.accounts_for(@match_of(profile))
    }
}

// An entry of any list is marked just when its profile has been seen.
spec fn Task.has_marked(self, marks: BitSet, seen: [u32]) -> Bool {
  opaque
  lists = @pairs.catalog.lists
  every bucket: Bucket {
    if lists.is_bucket(bucket) {
      every at, place in lists.places(bucket) {
        is_marked(marks, lists.first_number(bucket) + place)
          == seen.has(profiles_in(@pairs, bucket)[at])
      }
    }
  }
}

spec fn Task.are_new(self, seen: [u32], met: [Met]) -> Bool {
  is_distinct(profiles_of(met)) and every one in met {
    one.is_in(@pairs.catalog) and @has(one.profile()) and not seen.has(one.profile())
  }
}

spec fn Task.has_gathered(self, marks: BitSet, seen: [u32], met: [Met]) -> Bool {
  @are_new(seen, met) and @has_marked(marks, seen + profiles_of(met))
}

// A piece is only given buckets that its share reaches. Otherwise every piece of a job would go
// through all of them.
spec fn Task.can_gather(self, candidates: Candidates, catalog: Catalog, share: Share) -> Bool {
  identical(@pairs.catalog, catalog)
    and share == @share
    and are_in_order(share.start, share.end)
    and candidates.is_from(catalog.lists)
    and every bucket in candidates.buckets {
      catalog.lists.is_bucket(bucket)
        and @sizes.has(bucket.set_size)
        and share.reaches(bucket.set_size)
    }
}

spec fn Task.has_all_of(self, buckets: [Bucket], seen: [u32]) -> Bool {
  opaque
  every bucket in buckets {
    every profile in profiles_in(@pairs, bucket) { seen.has(profile) or not @has(profile) }
  }
}

proof fn meeting(
  task: Task,
  marks: BitSet,
  now: BitSet,
  seen: [u32],
  earlier: [Met],
  met: [Met],
  bucket: Bucket,
  next: Met,
) {
  spec (pairs, catalog) = (task.pairs, task.pairs.catalog)
  spec (number, all) =
    (catalog.lists.first_number(bucket) + next.place, seen + profiles_of(earlier))

  require task.has_gathered(marks, seen, earlier),
    catalog.lists.is_bucket(bucket),
    task.sizes.has(bucket.set_size)
  require next.shelf.is_in(catalog.profiles), next.shelf.size == bucket.set_size
  require catalog.lists.places(bucket).has(next.place), task.share.has(bucket.set_size, next.place)
  require 0 <= number <= Int.max_value(),
    every other: Int { now.has(other) == (other == number or marks.has(other)) }
  require identical(met, if marks.has(number) { earlier } else { earlier + [next] })

  claim task.has_gathered(now, seen, met)
  claim all.is_prefix_of(seen + profiles_of(met)) and (seen + profiles_of(met)).has(next.profile())

  buckets_have_profiles(pairs, bucket)
  at = catalog.lists.places(bucket).find(next.place) else 0
  prove profiles_in(pairs, bucket)[at] == next.profile()
    and marks.has(number) == all.has(next.profile())
  prove task.has(next.profile())
  prove seen + profiles_of(met) == if marks.has(number) { all } else { all + [next.profile()] }

  prove task.has_marked(now, seen + profiles_of(met))
}

proof fn meeting_a_bucket(
  task: Task,
  buckets: [Bucket],
  at: Int,
  places: [u32],
  earlier: [u32],
  seen: [u32],
) {
  spec (bucket, catalog) = (buckets[at], task.pairs.catalog)
  spec numbers = catalog.profiles.numbers(bucket.set_size)

  require 0 <= at < buckets.size, catalog.lists.is_bucket(bucket)
  require task.has_all_of(buckets[..at], earlier), earlier.is_prefix_of(seen)
  require every place in catalog.lists.places(bucket) {
    places.has(place) or not task.share.has(bucket.set_size, place)
  }

  require every place in places { seen.has(numbers.get(place) else 0) }

  claim task.has_all_of(buckets[..at + 1], seen)
}

proof fn the_next_is_new(task: Task, seen: [u32], met: [Met], at: Int) {
  spec (profile, done) = (met[at].profile(), seen + profiles_of(met[..at]))

  require 0 <= at < met.size, task.are_new(seen, met)

  claim met[at].is_in(task.pairs.catalog) and task.has(profile) and not done.has(profile)
  claim seen + profiles_of(met[..at + 1]) == done + [profile]
}

proof fn counting_the_shared(task: Task, job_tags: BitSet, met: Met) {
  spec (pairs, profile) = (task.pairs, met.profile())

  require met.is_in(pairs.catalog), has_just(job_tags, pairs.known(task.job))

  claim met.shelf.tags_at(met.place).count(tag => job_tags.has(tag))
    == pairs.shared(task.job, profile)
  claim met.shelf.size == pairs.tags(profile).size

  (known, tags) = (pairs.known(task.job), pairs.tags(profile))
  count_within(known, tag => tags.has(tag), tags, tag => job_tags.has(tag))
  count_within(tags, tag => job_tags.has(tag), known, tag => tags.has(tag))
}

// A pair that reaches the higher threshold qualifies, and one that doesn't is no use.
proof fn raising_the_threshold(
  task: Task,
  shortlist: Shortlist,
  seen: [u32],
  threshold: Threshold,
  profile: u32,
) {
  spec (pairs, job, pair) = (task.pairs, task.job, task.match_of(profile))

  require task.has_verified(shortlist, seen),
    is_threshold_of(threshold, shortlist, task.threshold())

  claim if pairs.reaches(job, profile, threshold) {
    pairs.reaches(job, profile, task.threshold())
      and pairs.reaches(job, profile, pairs.catalog.threshold)
  } else {
    shortlist.accounts_for(pair) or not pairs.is_indexed_match(job, profile)
  }

  reaching_a_lower(task.threshold(), pairs.catalog.threshold, pair.shared, pair.combined)
  if shortlist.cutoff is some(cutoff) {
    prove cutoff == task.match_of(cutoff.profile) and pairs.is_indexed_match(job, cutoff.profile)
  }
}

proof fn verifying(
  task: Task,
  earlier: Shortlist,
  shortlist: Shortlist,
  seen: [u32],
  profile: u32,
  threshold: Threshold,
) {
  spec pair = task.match_of(profile)

  require task.has_verified(earlier, seen), is_threshold_of(threshold, earlier, task.threshold())
  require task.has(profile), not seen.has(profile)
  require if not task.accepts(profile, threshold) {
    identical(shortlist, earlier)
  } else if earlier.is_sound() and are_rivals(earlier.current() + [pair]) {
    shortlist.is_sound()
      and shortlist.follows(earlier)
      and shortlist.accounts_for(pair)
      and every found in shortlist.current() { found == pair or earlier.current().has(found) }
  }

  claim shortlist.follows(earlier) and task.has_verified(shortlist, seen + [profile])

  raising_the_threshold(task, earlier, seen, threshold, profile)
}

// The families of the tags before `position` have been searched, for every pair that starts there.
spec fn Task.has_searched(self, families: BitSet, shortlist: Shortlist, position: Int) -> Bool {
  opaque
  known = @pairs.known(@job)
  0 <= position <= known.size
    and has_just(families, known[..position].map(tag => @pairs.family(tag)))
    and every profile: u32 {
      if @wants(profile) and families.has(@pairs.first_family(@job, profile)) {
        shortlist.accounts_for(@match_of(profile))
      }
    }
}

// Any pair whose first shared tag is in this family, and isn't before `position`, is accounted for.
spec fn Task.has_searched_at(self, shortlist: Shortlist, position: Int) -> Bool {
  opaque
  family = @pairs.family(@pairs.known(@job).get(position) else 0)
  every profile: u32 {
    if @wants(profile)
        and @pairs.first_family(@job, profile) == family
        and @pairs.first_shared(@job, profile) >= position {
      shortlist.accounts_for(@match_of(profile))
    }
  }
}

// A pair that reaches the threshold is among the candidates for its first shared tag's family.
internal proof fn being_a_candidate(
  pairs: Pairs,
  job: u32,
  profile: u32,
  threshold: Threshold,
  position: Int,
) {
  spec most_shared = pairs.known(job).size - position

  require pairs.reaches(job, profile, pairs.catalog.threshold),
    pairs.reaches(job, profile, threshold),
    position <= pairs.first_shared(job, profile)
  require not pairs.is_left_out(profile)

  claim could_qualify(threshold, pairs.job_size(job), pairs.tags(profile).size, most_shared)
  claim any bucket in pairs.catalog.lists.buckets_of(pairs.first_family(job, profile)) {
    bucket.set_size == pairs.tags(profile).size and profiles_in(pairs, bucket).has(profile)
  }

  qualifying_pairs_collide(pairs, job, profile, threshold)
}

proof fn searching_a_list(
  task: Task,
  earlier: Shortlist,
  shortlist: Shortlist,
  seen: [u32],
  position: Int,
  threshold: Threshold,
  buckets: [Bucket],
) {
  spec (pairs, job, known) = (task.pairs, task.job, task.pairs.known(task.job))

  require 0 <= position < known.size,
    is_threshold_of(threshold, earlier, task.threshold()),
    shortlist.follows(earlier)
  require task.has_verified(shortlist, seen), task.has_all_of(buckets, seen)
  require every profile: u32 {
    if pairs.is_indexed_match(job, profile) and not pairs.reaches(job, profile, threshold) {
      earlier.accounts_for(task.match_of(profile))
    }
  }

  require every bucket in pairs.catalog.lists.buckets_of(pairs.family(known[position])) {
    buckets.has(bucket)
      or not task.sizes.has(bucket.set_size)
      or not task.share.reaches(bucket.set_size)
      or not could_qualify(threshold, pairs.job_size(job), bucket.set_size, known.size - position)
  }

  claim task.has_searched_at(shortlist, position)

  prove every profile: u32 {
    if task.wants(profile)
        and pairs.first_family(job, profile) == pairs.family(known[position])
        and pairs.first_shared(job, profile) >= position {
      shortlist.accounts_for(task.match_of(profile))
    }
  } by {
    if pairs.reaches(job, profile, threshold) {
      being_a_candidate(pairs, job, profile, threshold, position)
      prove seen.has(profile)
    }
  }
}

proof fn lower_pairs_are_no_use(
  task: Task,
  shortlist: Shortlist,
  seen: [u32],
  threshold: Threshold,
) {
  spec (pairs, job) = (task.pairs, task.job)

  require task.has_verified(shortlist, seen),
    is_threshold_of(threshold, shortlist, task.threshold())

  claim every profile: u32 {
    if pairs.is_indexed_match(job, profile) and not pairs.reaches(job, profile, threshold) {
      shortlist.accounts_for(task.match_of(profile))
    }
  }
}

proof fn searching_on(
  task: Task,
  searched: BitSet,
  earlier: Shortlist,
  families: BitSet,
  shortlist: Shortlist,
  position: Int,
) {
  spec (pairs, known) = (task.pairs, task.pairs.known(task.job))
  spec family = pairs.family(known[position])

  require 0 <= position < known.size,
    task.has_searched(searched, earlier, position),
    shortlist.follows(earlier)
  require every other: Int {
    families.has(other) == (other == family or searched.has(other))
  }

  require searched.has(family) or task.has_searched_at(shortlist, position)

  claim task.has_searched(families, shortlist, position + 1)
}

proof fn the_prefix_is_enough(
  task: Task,
  families: BitSet,
  shortlist: Shortlist,
  seen: [u32],
  position: Int,
  threshold: Threshold,
) {
  spec (pairs, job, known) = (task.pairs, task.job, task.pairs.known(task.job))

  require task.has_searched(families, shortlist, position), task.has_verified(shortlist, seen)
  require is_threshold_of(threshold, shortlist, task.threshold())
  require (task.head_size != no_head and position >= task.head_size)
    or every at in max(position, 0)..known.size {
      not reaches(threshold, known.size - at, pairs.job_size(job))
    }

  claim are_rivals(shortlist.current())
  claim every profile: u32 {
    if task.wants(profile) { shortlist.accounts_for(task.match_of(profile)) }
  } by {
    if pairs.reaches(job, profile, threshold) {
      qualifying_pairs_collide(pairs, job, profile, threshold)
    }
  }
}

proof fn finishing(task: Task, shortlist: Shortlist, seen: [u32], best: [Match]) {
  spec (all, limit) = (shortlist.current(), shortlist.limit)

  require task.has_verified(shortlist, seen), is_top_of(best, all, limit)
  require every profile: u32 {
    if task.wants(profile) { shortlist.accounts_for(task.match_of(profile)) }
  }

  claim task.is_settled_by(best, limit)

  prove every profile: u32 {
    if task.wants(profile) {
      best.has(task.match_of(profile)) or count_ahead(best, task.match_of(profile)) >= limit
    }
  } by {
    the_top_stay_ahead(best, all, limit, task.match_of(profile))
  }
}
