// Ties the steps together: rank the tags, index the profiles' prefixes, and search for the jobs.
//
// The claims here are the package's rules. They're about the lists of tags that the caller gave,
// and use only the words at the end of this file, `reaches`, `outranks` and `has_any`.

part proofs/index

import parallel
import ./answers { Question, count_ahead, is_the_answer, of_job }
import ./bands { search_in_bands }
import ./catalog { Catalog, Jobs, unknown_tag }
import ./counting {
  count_within, counting_in_step, has_any, has_same_items, is_distinct, same_items_count_alike,
}
import ./families { Families }
import ./filter { Filter, naming_the_same }
import ./grouping { chaining_groups }
import ./matches { Match, is_ahead, outranks }
import ./numbering { Usage, names_in, spells }
import ./pairs { Pairs }
import ./tag_sets { TagSets, spells_all }
import ./threshold { Count, Threshold, max_count, reaches }
import ./waste { band_cost_of }

// Profiles that are ready to be matched with any number of jobs. Its threshold is for the jobs that
// have none of their own. Later changes to the profiles don't reach it.
pub type Index<Tag: Key + Copy> {
  // A tag's number is its position in this map, as it is in the profiles'.
  usage: Map<Tag, Usage>,
  catalog: Catalog,
  // The profiles as they were given.
  profiles: ProofOnly<List<List<Tag>>>,
}
  claim spells_all(@catalog.profiles.lists, names_in(@usage), @profiles)
  claim @catalog.lists.leave_out_nobody()

pub data NoSuchProfile { profile: Int }

NoSuchProfile is Shown {
  fn text(self) -> Text { "the index has no profile with the number {@profile}" }
}

pub fn Index.new(profiles: TagSets<Tag>, threshold: Threshold) -> Index<Tag> {
  claim result.profiles == profiles.given and result.catalog.threshold == threshold
  claim every profile: Int { not result.catalog.is_paused(profile) }

  profile_counts = profiles.numbering.usage.map((_, usage) => usage.sets)
  families = Families.of(profiles.sets, profile_counts)
  Index {
    usage: profiles.numbering.usage,
    catalog: Catalog(profiles.sets, profile_counts, families, threshold),
    profiles: profiles.given,
  }
}

// Keeps a profile from matching any job, until it's resumed. It keeps its number.
pub fn Index.pause(edit self, profile: Int) fails NoSuchProfile {
  claim succeeds == (0 <= profile < old @profiles.size)
  claim if succeeds {
    @catalog.is_paused(profile) and @is_otherwise_like(old self, profile)
  } else {
    identical(self, old self)
  }

  @catalog.set_paused(@checked(profile), true)
}

// Lets a profile match jobs again, however many times it was paused.
pub fn Index.resume(edit self, profile: Int) fails NoSuchProfile {
  claim succeeds == (0 <= profile < old @profiles.size)
  claim if succeeds {
    not @catalog.is_paused(profile) and @is_otherwise_like(old self, profile)
  } else {
    identical(self, old self)
  }

  @catalog.set_paused(@checked(profile), false)
}

pub fn Index.is_paused(self, profile: Int) -> Bool fails NoSuchProfile {
  claim succeeds == (0 <= profile < @profiles.size)
  claim if succeeds { result == @catalog.is_paused(profile) }

  @catalog.is_paused(@checked(profile))
}

fn Index.checked(self, profile: Int) -> Count fails NoSuchProfile {
  if not (0 <= profile < @catalog.profiles.count) { fail NoSuchProfile { profile } }
  profile
}

// Returns every qualifying pair whose profile suits the job. They're in order of job, then from
// most to least similar, and then in order of profile.
//
// If a job's own threshold is below the index's, the profiles are indexed again for this call.
// They may be for higher ones too, or to leave out paused profiles, where that saves time.
pub fn Index.all_matches(self, jobs: TagSets<Tag>) -> List<Match> {
  claim every found in result {
    is_true(found, jobs.given, @profiles, @threshold_for(jobs, found.job))
  }

  claim every found in result { @suits(found.profile, jobs, found.job) }
  claim are_in_order(result) and has_no_pair_twice(result)

  // No suitable pair that qualifies is missed.
  claim every job, a in jobs.given {
    threshold = @threshold_for(jobs, job)
    every profile, b in @profiles {
      if reaches(threshold, shared_tags(a, b), combined_tags(a, b)) and @suits(profile, jobs, job) {
        has_pair(result, job, profile)
      }
    }
  }

  matches = @best_matches(jobs, max_count)
  proof no_job_fills_up(matches, @profiles.size)
  matches
}

// Returns the first `limit` of each job's matches, in the same order as `all_matches`. That's
// usually faster, since a job that has enough matches only looks for better ones.
pub fn Index.best_matches(self, jobs: TagSets<Tag>, limit: Size) -> List<Match> {
  claim every found in result {
    is_true(found, jobs.given, @profiles, @threshold_for(jobs, found.job))
  }

  claim every found in result { @suits(found.profile, jobs, found.job) }
  claim are_in_order(result) and has_no_pair_twice(result)
  claim every job in 0..jobs.given.size { matches_of(result, job).size <= limit }

  // A suitable pair that qualifies is only left out if its job has all that it may, and they're all
  // better.
  claim every job, a in jobs.given {
    threshold = @threshold_for(jobs, job)
    every profile, b in @profiles {
      (shared, combined, kept) = (shared_tags(a, b), combined_tags(a, b), matches_of(result, job))
      if reaches(threshold, shared, combined)
          and @suits(profile, jobs, job)
          and not has_pair(result, job, profile) {
        kept.size == limit
          and every found in kept { not outranks(shared, combined, profile, found) }
      }
    }
  }

  filters = parallel.map(jobs.conditions, conditions => Filter.of(conditions, @usage))
  thresholds = jobs.thresholds.map(own => own else @catalog.threshold)
  numbers = translation(jobs.numbering.usage, @usage)
  translated = Jobs(jobs.sets, numbers, filters, thresholds, @catalog.threshold)
  matches = search_in_bands(@catalog, translated, limit, band_cost_of(@catalog, translated))
  proof {
    pairs = Pairs { catalog: @catalog, jobs: translated }
    numbers_stand_for_tags(pairs, jobs.numbering.names(), jobs.given, names_in(@usage), @profiles)
    filters_stand_for_conditions(pairs, self, jobs)
    the_answer_is_true(matches, pairs, limit, jobs.given, @profiles)
    the_answer_is_in_order(matches, pairs, limit)
    the_answer_is_complete(matches, pairs, limit, jobs.given, @profiles)
  }

  matches
}

// Returns the profiles' number for each of the jobs' tags.
fn translation<Tag: Key + Copy>(
  of_jobs: Map<Tag, Usage>,
  of_profiles: Map<Tag, Usage>,
) -> List<u32> {
  claim translates(result, names_in(of_jobs), names_in(of_profiles))

  parallel.filled_by(of_jobs.size, number => {
    of_profiles.position(of_jobs.key_at(number)).map(known => u32(known)) else unknown_tag
  })
}

// Nothing has changed since, except perhaps whether this profile is paused.
spec fn Index.is_otherwise_like(self, earlier: Index<Tag>, profile: Int) -> Bool {
  @profiles == earlier.profiles
    and @catalog.threshold == earlier.catalog.threshold
    and every other: Int {
      other == profile or @catalog.is_paused(other) == earlier.catalog.is_paused(other)
    }
}

spec fn Index.threshold_for(self, jobs: TagSets<Tag>, job: Int) -> Threshold {
  jobs.own_threshold(job) else @catalog.threshold
}

// The profile isn't paused, and passes all of the job's conditions.
spec fn Index.suits(self, profile: Int, jobs: TagSets<Tag>, job: Int) -> Bool {
  conditions = jobs.conditions_of(job)
  @profiles.get(profile) is some(tags)
    and not @catalog.is_paused(profile)
    and (every need in conditions.needs { has_any(tags, need) })
    and not has_any(tags, conditions.unwanted)
    and every barred in conditions.barred { barred != profile }
}

// Some tags, without their repeats.
spec fn different<Tag: Exact>(tags: [Tag]) -> [Tag] {
  opaque

  claim is_distinct(result) and has_same_items(result, tags)

  last = tags.last() else return []
  earlier = different(tags[..tags.size - 1])
  if earlier.has(last) { earlier } else { earlier + [last] }
}

// How many tags both sets have, and how many either has.
spec fn shared_tags<Tag: Exact>(a: [Tag], b: [Tag]) -> Int { different(a).count(tag => b.has(tag)) }
spec fn combined_tags<Tag: Exact>(a: [Tag], b: [Tag]) -> Int { different(a + b).size }

// The match has the true counts of a real job and profile, and they reach the threshold.
spec fn is_true<Tag: Exact>(
  found: Match,
  jobs: [List<Tag>],
  profiles: [List<Tag>],
  threshold: Threshold,
) -> Bool {
  jobs.get(found.job) is some(a)
    and profiles.get(found.profile) is some(b)
    and found.shared == shared_tags(a, b)
    and found.combined == combined_tags(a, b)
    and reaches(threshold, found.shared, found.combined)
}

spec fn are_in_order(matches: [Match]) -> Bool {
  every j in 0..matches.size {
    every i in 0..j {
      (a, b) = (matches[i], matches[j])
      a.job < b.job or (a.job == b.job and outranks(a.shared, a.combined, a.profile, b))
    }
  }
}

spec fn has_no_pair_twice(matches: [Match]) -> Bool {
  every j in 0..matches.size {
    every i in 0..j {
      matches[i].job != matches[j].job or matches[i].profile != matches[j].profile
    }
  }
}

spec fn has_pair(matches: [Match], job: Int, profile: Int) -> Bool {
  any found in matches { found.job == job and found.profile == profile }
}

spec fn matches_of(matches: [Match], job: Int) -> [Match] {
  matches.filter(found => found.job == job)
}
