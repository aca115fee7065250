// Ties the steps together: rank the tags, index the profiles' prefixes, and search for the jobs.

import parallel
import ./catalog { Catalog, Jobs, unknown_tag }
import ./families { Families }
import ./matches { Match, comes_before, is_better }
import ./numbering { Usage }
import ./search { search }
import ./tag_sets { TagSets, named }
import ./threshold { Threshold, max_count, reaches }

// Profiles that are ready to be matched with any number of jobs, at one threshold. Later changes to
// the profiles don't reach it.
pub type Index<Tag: Key + Copy> {
  // A tag's number is its position in this map, as it is in the profiles'.
  usage: Map<Tag, Usage>,
  catalog: Catalog,
}

pub fn Index.new(profiles: TagSets<Tag>, threshold: Threshold) -> Index<Tag> {
  profile_counts = profiles.numbering.usage.map((_, usage) => usage.sets)
  families = Families.of(profiles.sets, profile_counts.size)
  Index {
    usage: profiles.numbering.usage,
    catalog: Catalog(profiles.sets, profile_counts, families, threshold),
  }
}

// Returns every qualifying pair. They're in order of job, then from most to least similar, and then
// in order of profile.
pub fn Index.all_matches(self, jobs: TagSets<Tag>) -> List<Match> { @best_matches(jobs, max_count) }

// Returns the first `limit` of each job's matches, in the same order as `all_matches`. That's
// usually faster, since a job that has enough matches only looks for better ones.
pub fn Index.best_matches(self, jobs: TagSets<Tag>, limit: Size) -> List<Match> {
  spec pairs = @every_pair(jobs)
  spec threshold = @catalog.threshold

  // Each match has its two sets' true counts, and they reach the threshold.
  tested claim every found in result { pairs[found.job][found.profile] == found }
  tested claim every found in result { reaches(threshold, found.shared, found.combined) }

  // Each comes strictly after the one before it, so none is there twice.
  tested claim every at in 1..result.size { comes_before(result[at - 1], result[at]) }

  // A job gets at most `limit`, and a pair that qualifies is only left out for as many better ones.
  tested claim every job, of_job in pairs {
    kept = result.filter(found => found.job == job)
    kept.size <= limit and every pair in of_job {
      if reaches(threshold, pair.shared, pair.combined) and not kept.has(pair) {
        kept.size == limit and kept.all(found => is_better(found, pair))
      }
    }
  }

  translation = parallel.filled_by(jobs.numbering.usage.size, number => {
    @usage.position(jobs.numbering.usage.key_at(number)).map(known => u32(known)) else unknown_tag
  })

  search(@catalog, Jobs(jobs.sets, translation), limit)
}

// Each job's counts with each profile, whether or not they qualify.
spec fn Index.every_pair(self, jobs: TagSets<Tag>) -> [List<Match>] {
  profiles = named(@catalog.profiles, @usage)
  job_tags = named(jobs.sets, jobs.numbering.usage)
  range_list(0, job_tags.size).map(job => {
    range_list(0, profiles.size).map(profile => {
      shared = job_tags[job].count(tag => profiles[profile].has(tag))
      combined = job_tags[job].size + profiles[profile].size - shared
      Match { job: u32(job), profile: u32(profile), shared: u32(shared), combined: u32(combined) }
    })
  })
}
