// Why an answer about numbered tags is an answer about the tags that the caller gave.

part of index

// Each of the jobs' tags has the profiles' number for it, if they have it.
spec fn translates<Tag: Exact>(translation: [u32], job_names: [Tag], profile_names: [Tag]) -> Bool {
  translation.size == job_names.size
    and is_distinct(job_names)
    and is_distinct(profile_names)
    and profile_names.size <= unknown_tag
    and every own, number in translation {
      if number == unknown_tag {
        not profile_names.has(job_names[own])
      } else {
        profile_names.get(number) == job_names[own]
      }
    }
}

// The search's counts are those of the sets as they were given.
spec fn stands_for<Tag: Exact>(pairs: Pairs, jobs: [List<Tag>], profiles: [List<Tag>]) -> Bool {
  opaque
  jobs.size == pairs.jobs.sets.count
    and profiles.size == pairs.catalog.profiles.count
    and every job: u32, profile: u32 {
      if jobs.get(job) is some(a) and profiles.get(profile) is some(b) {
        pairs.shared(job, profile) == shared_tags(a, b)
          and pairs.combined(job, profile) == combined_tags(a, b)
      }
    }
}

proof fn combining<Tag: Exact>(a: [Tag], b: [Tag]) {
  claim combined_tags(a, b) == different(a).size + different(b).size - shared_tags(a, b)

  all = different(a + b)
  prove every tag in all { a.has(tag) or b.has(tag) }
  count_within(all, tag => a.has(tag), different(a), _ => true)
  count_within(different(a), _ => true, all, tag => a.has(tag))
  count_within(all, tag => b.has(tag), different(b), _ => true)
  count_within(different(b), _ => true, all, tag => b.has(tag))
  count_within(all, tag => a.has(tag) and b.has(tag), different(a), tag => b.has(tag))
  count_within(different(a), tag => b.has(tag), all, tag => a.has(tag) and b.has(tag))
  prove all.count(tag => a.has(tag)) + all.count(tag => b.has(tag))
    == all.size + all.count(tag => a.has(tag) and b.has(tag))
}

// A set's numbers and its different tags correspond one to one.
proof fn spelling_keeps_counts<Tag: Exact>(
  numbers: [u32],
  names: [Tag],
  tags: [Tag],
  others: [Tag],
) {
  require spells(numbers, names, tags), is_distinct(numbers), is_distinct(names)

  claim numbers.size == different(tags).size
  claim shared_tags(tags, others)
    == numbers.count(number => names.get(number) is some(tag) and others.has(tag))

  named = numbers.map(number => names[number])
  count_within(named, _ => true, different(tags), _ => true)
  count_within(different(tags), _ => true, named, _ => true)
  count_within(named, tag => others.has(tag), different(tags), tag => others.has(tag))
  count_within(different(tags), tag => others.has(tag), named, tag => others.has(tag))
}

proof fn one_pair_stands_for_tags<Tag: Exact>(
  pairs: Pairs,
  job: u32,
  profile: u32,
  job_names: [Tag],
  a: [Tag],
  profile_names: [Tag],
  b: [Tag],
) {
  spec (own, tags, translation) =
    (pairs.jobs.sets.tags(job), pairs.tags(profile), pairs.jobs.translation)

  require translates(translation, job_names, profile_names), not pairs.jobs.are_headless()
  require spells(own, job_names, a), spells(tags, profile_names, b)

  claim pairs.shared(job, profile) == shared_tags(a, b)
    and pairs.combined(job, profile) == combined_tags(a, b)

  spelling_keeps_counts(own, job_names, a, b)
  spelling_keeps_counts(tags, profile_names, b, a)
  combining(a, b)
  (known, translated) = (pairs.known(job), pairs.jobs.translated(own))
  same_items_count_alike(known, translated, tag => tags.has(tag))
  numbers = own.map(tag => translation.get(tag) else unknown_tag)
  prove not tags.has(unknown_tag)
  counting_in_step(
    numbers,
    tag => tags.has(tag),
    own,
    number => job_names.get(number) is some(tag) and b.has(tag),
  )
}

proof fn numbers_stand_for_tags<Tag: Exact>(
  pairs: Pairs,
  job_names: [Tag],
  jobs: [List<Tag>],
  profile_names: [Tag],
  profiles: [List<Tag>],
) {
  require translates(pairs.jobs.translation, job_names, profile_names),
    not pairs.jobs.are_headless()
  require spells_all(pairs.jobs.sets.lists, job_names, jobs),
    spells_all(pairs.catalog.profiles.lists, profile_names, profiles)

  claim stands_for(pairs, jobs, profiles)

  prove every job: u32, profile: u32 {
    if job < jobs.size and profile < profiles.size {
      pairs.shared(job, profile) == shared_tags(jobs[job], profiles[profile])
        and pairs.combined(job, profile) == combined_tags(jobs[job], profiles[profile])
    }
  } by {
    one_pair_stands_for_tags(
      pairs,
      job,
      profile,
      job_names,
      jobs[job],
      profile_names,
      profiles[profile],
    )
  }
}

proof fn one_filter_stands_for_conditions<Tag: Key + Copy>(
  pairs: Pairs,
  index: Index<Tag>,
  jobs: TagSets<Tag>,
  job: u32,
  profile: u32,
) {
  spec (filter, conditions) = (pairs.jobs.filter_of(job), jobs.conditions_of(job))

  require pairs.catalog.has_the_profiles_of(index.catalog), profile < index.profiles.size
  require filter.stands_for(conditions, index.usage)

  claim pairs.suits(job, profile) == index.suits(profile, jobs, job)

  (names, numbers, tags) = (names_in(index.usage), pairs.tags(profile), index.profiles[profile])
  naming_the_same(names, numbers, tags, filter.unwanted, conditions.unwanted)

  // The same goes for each need.
  prove every n, need in filter.needs {
    has_any(numbers, need) == has_any(tags, conditions.needs[n])
  } by {
    naming_the_same(names, numbers, tags, need, conditions.needs[n])
  }
}

proof fn filters_stand_for_conditions<Tag: Key + Copy>(
  pairs: Pairs,
  index: Index<Tag>,
  jobs: TagSets<Tag>,
) {
  require pairs.catalog.has_the_profiles_of(index.catalog),
    pairs.jobs.filters.size == jobs.conditions.size
  require every job, filter in pairs.jobs.filters {
    filter.stands_for(jobs.conditions[job], index.usage)
  }

  claim every job: u32, profile: u32 {
    profile >= index.profiles.size or pairs.suits(job, profile) == index.suits(profile, jobs, job)
  } by {
    if profile < index.profiles.size {
      one_filter_stands_for_conditions(pairs, index, jobs, job, profile)
    }
  }
}

proof fn the_answer_is_true<Tag: Exact>(
  matches: [Match],
  pairs: Pairs,
  limit: Int,
  jobs: [List<Tag>],
  profiles: [List<Tag>],
) {
  require is_the_answer(matches, pairs, limit), stands_for(pairs, jobs, profiles)

  claim every found in matches {
    is_true(found, jobs, profiles, pairs.jobs.threshold_of(found.job))
  } by {
    prove of_job(matches, found.job).has(found)
    unfold pairs.reaches(found.job, found.profile, pairs.jobs.threshold_of(found.job))
  }

  claim every found in matches { pairs.suits(found.job, found.profile) } by {
    // Each match is in its job's answer, which has only what its question wants.
    prove of_job(matches, found.job).has(found)
    prove Question.whole(pairs, found.job, limit).wants(found.profile)
  }
}

proof fn the_answer_is_in_order(matches: [Match], pairs: Pairs, limit: Int) {
  require is_the_answer(matches, pairs, limit)

  claim are_in_order(matches) and has_no_pair_twice(matches)

  chaining_groups(matches, found => found.job, (a, b) => a.profile != b.profile)
  chaining_groups(matches, found => found.job, (a, b) => is_ahead(a, b))
}

proof fn leaving_out(matches: [Match], pairs: Pairs, limit: Int, job: u32, profile: u32) {
  spec (kept, pair) = (of_job(matches, job), pairs.match_of(job, profile))

  require is_the_answer(matches, pairs, limit),
    pairs.is_match(job, profile),
    not has_pair(matches, job, profile)

  claim kept.size == limit
    and every found in kept { not outranks(pair.shared, pair.combined, profile, found) }

  unfold Question.whole(pairs, job, limit).is_settled_by(kept)
  prove count_ahead(kept, pair) == kept.size
}

proof fn the_answer_is_complete<Tag: Exact>(
  matches: [Match],
  pairs: Pairs,
  limit: Int,
  jobs: [List<Tag>],
  profiles: [List<Tag>],
) {
  require is_the_answer(matches, pairs, limit), stands_for(pairs, jobs, profiles)

  claim every job in 0..jobs.size { matches_of(matches, job).size <= limit }

  claim every job, a in jobs {
    every profile, b in profiles {
      (shared, combined, kept) = (shared_tags(a, b), combined_tags(a, b), matches_of(matches, job))
      if reaches(pairs.jobs.threshold_of(u32(job)), shared, combined)
          and pairs.suits(u32(job), u32(profile))
          and not has_pair(matches, job, profile) {
        kept.size == limit
          and every found in kept { not outranks(shared, combined, profile, found) }
      }
    }
  } by {
    if pairs.is_match(u32(job), u32(profile)) and not has_pair(matches, job, profile) {
      leaving_out(matches, pairs, limit, u32(job), u32(profile))
    }
  }
}

// A job that has as many matches as there can be profiles has every one of them.
proof fn no_job_fills_up(matches: [Match], profile_count: Int) {
  require has_no_pair_twice(matches), 0 <= profile_count <= max_count
  require every found in matches { found.profile < profile_count }

  claim every job: Int {
    if matches_of(matches, job).size == max_count {
      every profile in 0..profile_count { has_pair(matches, job, profile) }
    }
  } by {
    kept = matches_of(matches, job)
    pigeonhole_in_range(kept, found => found.profile, 0, profile_count)
  }
}
