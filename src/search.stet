// Finds a job's matches, by looking up each tag of its prefix.
//
// A qualifying pair collides under the first tag that it shares, and often under later ones too. It
// only counts under the first. So no pair is found twice, nothing has to remember the pairs that it
// has seen, and the filters may assume that none of the earlier tags are shared.

import ./matches { Match }
import ./postings { Bucket, Candidates, Postings, Shard }
import ./ranking { RankedSets }
import ./shortlist { Shortlist }
import ./sketch { Sketch, least_missing, position_of, sketch_prefix }
import ./threshold { Threshold }

// The profiles, ready to be searched.
internal type Catalog { threshold: Threshold, profiles: RankedSets, postings: Postings }

// A job, as it looks up the tag at `position`.
type Probe { job: u32, tags: [u32], position: Int, sketch: Sketch }

internal fn Catalog.new(
  take profiles: RankedSets,
  rank_count: Int,
  threshold: Threshold,
) -> Catalog {
  postings = Postings(profiles, rank_count, threshold)
  Catalog { threshold, profiles, postings }
}

// Returns the profiles that could qualify with a job, if the first tag that they share is the one
// at `position`.
fn Catalog.candidates(self, job: [u32], position: Int) -> Candidates {
  smallest = @threshold.smallest_partner(job.size)
  largest = @threshold.largest_partner(job.size, job.size - position)
  @postings.candidates(job[position], smallest, largest)
}

// Returns up to `limit` matches for each job.
internal fn Catalog.search(self, jobs: RankedSets, limit: Int) -> List<Match> {
  var shortlist = Shortlist(limit), sketches = List<Sketch>()
  for number in 0..jobs.count() {
    tags = jobs.get(number)
    sketch_prefix(tags, @threshold.prefix_size(tags.size), edit sketches)
    for position, sketch in sketches {
      probe = Probe { job: u32(number), tags, position, sketch }
      candidates = @candidates(tags, position)
      for bucket in candidates.buckets {
        @search_bucket(probe, candidates.shard, bucket, edit shortlist)
      }
    }

    shortlist.finish_job()
  }

  shortlist.into_matches()
}

fn Catalog.search_bucket(
  self,
  probe: Probe,
  shard: Shard,
  bucket: Bucket,
  edit shortlist: Shortlist,
) {
  needed = @threshold_now(shortlist).least_shared(probe.tags.size, bucket.set_size)
  for at in bucket.start..bucket.end() {
    other = shard.sketches[at]
    if position_of(other) > bucket.set_size - needed { break }
    if least_missing(probe.sketch, other) > probe.tags.size - needed { continue }
    if least_missing(other, probe.sketch) > bucket.set_size - needed { continue }

    profile = shard.profiles[at]
    shared = verify(probe.tags, probe.position, @profiles.get(profile), needed) else continue
    shortlist.offer(probe.match_with(profile, bucket.set_size, shared))
  }
}

// Once a job has enough matches, the last of them sets a higher threshold for the rest.
fn Catalog.threshold_now(self, shortlist: Shortlist) -> Threshold {
  cutoff = shortlist.cutoff else return @threshold
  Threshold(cutoff.shared, cutoff.combined) catch _ { panic("a match shares some of its tags") }
}

fn Probe.match_with(self, profile: u32, profile_size: Int, shared: Int) -> Match {
  combined = @tags.size + profile_size - shared
  Match { job: @job, profile, shared: u32(shared), combined: u32(combined) }
}

// Returns how many tags two ranked sets share, if that's at least `needed` and the first of them is
// `job[position]`, which the profile has to have.
fn verify(job: [u32], position: Int, profile: [u32], needed: Int) -> Int? {
  var i = 0, j = 0
  while job[i] != profile[j] {
    if job[i] < profile[j] { i += 1 } else { j += 1 }
  }

  if i != position { return none }

  // The merge stops once either set has too few tags left.
  var shared = 0
  while i < job.size and j < profile.size {
    if shared + min(job.size - i, profile.size - j) < needed { return none }
    (mine, theirs) = (job[i], profile[j])
    shared += Int(mine == theirs)
    i += Int(mine <= theirs)
    j += Int(theirs <= mine)
  }

  if shared >= needed { shared } else { none }
}
