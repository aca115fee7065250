// Ties the steps together: rank the tags, index the profiles' prefixes, and search for the jobs.

import ./matches { Match, is_better }
import ./ranking { Ranking }
import ./search { Catalog }
import ./tag_sets { TagSets }
import ./threshold { Threshold, max_count }

// Profiles that are ready to be matched with any number of jobs, at one threshold. It has its own
// copy of what it needs, so later changes to the profiles don't reach it.
pub type Index<Tag: Key + Copy> { ranking: Ranking<Tag>, catalog: Catalog }

pub fn Index.new(profiles: TagSets<Tag>, threshold: Threshold) -> Index<Tag> {
  ranking = Ranking(profiles)
  catalog = Catalog(ranking.apply(profiles), ranking.rank_count(), threshold)
  Index { ranking, catalog }
}

// Returns every qualifying pair. They're in order of job, then from most to least similar, and then
// in order of profile.
pub fn Index.all_matches(self, jobs: TagSets<Tag>) -> List<Match> { @best_matches(jobs, max_count) }

// Returns the first `limit` of each job's matches, in the same order as `all_matches`. That's
// usually faster, since a job that has enough matches only looks for better ones.
pub fn Index.best_matches(self, jobs: TagSets<Tag>, limit: Size) -> List<Match> {
  // Each pair comes strictly after the one before it, and none falls short of the threshold.
  tested claim every at in 1..result.size {
    result[at - 1].job < result[at].job
      or (result[at - 1].job == result[at].job and is_better(result[at - 1], result[at]))
  }

  tested claim every found in result {
    Int(found.shared) * @catalog.threshold.denominator
      >= Int(found.combined) * @catalog.threshold.numerator
  }

  if limit == 0 { return [] }
  @catalog.search(@ranking.apply(jobs), limit)
}
