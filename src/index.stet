// Ties the steps together: rank the tags, index the profiles' prefixes, and search for the jobs.

import parallel
import ./catalog { Catalog, Jobs, unknown_tag }
import ./families { Families }
import ./matches { Match, is_better }
import ./numbering { Usage }
import ./search { search }
import ./tag_sets { TagSets }
import ./threshold { Threshold, max_count }

// Profiles that are ready to be matched with any number of jobs, at one threshold. Later changes to
// the profiles don't reach it.
pub type Index<Tag: Key + Copy> {
  // A tag's number is its position in this map, as it is in the profiles'.
  usage: Map<Tag, Usage>,
  catalog: Catalog,
}

pub fn Index.new(profiles: TagSets<Tag>, threshold: Threshold) -> Index<Tag> {
  profile_counts = profiles.numbering.usage.map((_, usage) => usage.sets)
  families = Families.of(profiles.sets, profile_counts.size)
  Index {
    usage: profiles.numbering.usage,
    catalog: Catalog(profiles.sets, profile_counts, families, threshold),
  }
}

// Returns every qualifying pair. They're in order of job, then from most to least similar, and then
// in order of profile.
pub fn Index.all_matches(self, jobs: TagSets<Tag>) -> List<Match> { @best_matches(jobs, max_count) }

// Returns the first `limit` of each job's matches, in the same order as `all_matches`. That's
// usually faster, since a job that has enough matches only looks for better ones.
pub fn Index.best_matches(self, jobs: TagSets<Tag>, limit: Size) -> List<Match> {
  // Each pair comes strictly after the one before it, and none falls short of the threshold.
  tested claim every at in 1..result.size {
    result[at - 1].job < result[at].job
      or (result[at - 1].job == result[at].job and is_better(result[at - 1], result[at]))
  }

  tested claim every found in result {
    Int(found.shared) * @catalog.threshold.denominator
      >= Int(found.combined) * @catalog.threshold.numerator
  }

  if limit == 0 { return [] }

  translation = parallel.filled_by(jobs.numbering.usage.size, number => {
    @usage.position(jobs.numbering.usage.key_at(number)).map(known => u32(known)) else unknown_tag
  })

  search(@catalog, Jobs { sets: jobs.sets, translation }, limit)
}
