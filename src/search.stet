// Finds a job's matches, by looking up each tag of its prefix.
//
// A qualifying pair collides under the first tag that it shares, and often under later ones too. It
// only counts under the first. So no pair is found twice, nothing has to remember the pairs that it
// has seen, and the filters may assume that none of the earlier tags are shared.

import ./matches { Match, is_better }
import ./postings { Bucket, Candidates, Postings, Shard }
import ./ranking { RankedSets }
import ./sketch { Sketch, least_missing, position_of, sketch_prefix }
import ./threshold { Threshold }

// The profiles, ready to be searched.
internal type Catalog { threshold: Threshold, profiles: RankedSets, postings: Postings }

internal fn Catalog.new(
  take profiles: RankedSets,
  rank_count: Int,
  threshold: Threshold,
) -> Catalog {
  postings = Postings(profiles, rank_count, threshold)
  Catalog { threshold, profiles, postings }
}

// Returns the profiles that could qualify with a job, if the first tag that they share is the one
// at `position`.
fn Catalog.candidates(self, job: [u32], position: Int) -> Candidates {
  smallest = @threshold.smallest_partner(job.size)
  largest = @threshold.largest_partner(job.size, job.size - position)
  @postings.candidates(job[position], smallest, largest)
}

internal fn Catalog.search(self, jobs: RankedSets) -> List<Match> {
  var found = List<Match>(), sketches = List<Sketch>()
  for number in 0..jobs.count() {
    job = jobs.get(number)
    first_match = found.size
    sketch_prefix(job, @threshold.prefix_size(job.size), edit sketches)
    for position, sketch in sketches {
      candidates = @candidates(job, position)
      for bucket in candidates.buckets {
        needed = @threshold.least_shared(job.size, bucket.set_size)
        for at in bucket.start..bucket.end() {
          other = candidates.shard.sketches[at]
          if position_of(other) > bucket.set_size - needed { break }
          if least_missing(sketch, other) > job.size - needed { continue }
          if least_missing(other, sketch) > bucket.set_size - needed { continue }

          profile = candidates.shard.profiles[at]
          shared = verify(job, position, @profiles.get(profile), needed) else continue
          combined = u32(job.size + bucket.set_size - shared)
          found.push(Match { job: u32(number), profile, shared: u32(shared), combined })
        }
      }
    }

    found[first_match..].sort_with(is_better)
  }

  found
}

// Returns how many tags two ranked sets share, if that's at least `needed` and the first of them is
// `job[position]`, which the profile has to have.
fn verify(job: [u32], position: Int, profile: [u32], needed: Int) -> Int? {
  var i = 0, j = 0
  while job[i] != profile[j] {
    if job[i] < profile[j] { i += 1 } else { j += 1 }
  }

  if i != position { return none }

  // The merge stops once either set has too few tags left.
  var shared = 0
  while i < job.size and j < profile.size {
    if shared + min(job.size - i, profile.size - j) < needed { return none }
    (mine, theirs) = (job[i], profile[j])
    shared += Int(mine == theirs)
    i += Int(mine <= theirs)
    j += Int(theirs <= mine)
  }

  if shared >= needed { shared } else { none }
}
