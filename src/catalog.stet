// The profiles, ready to be searched, and the jobs in their terms.

import ./families { Families }
import ./lists { Candidates, Lists }
import ./rarity { Rarity }
import ./sets { Sets, Shelf }
import ./threshold { Count, Threshold }

internal data Catalog {
  threshold: Threshold,
  profiles: Frozen<Sets>,
  largest_size: Count,
  rarity: Rarity,
  families: Families,
  lists: Lists,
}

// `profile_counts` says how many profiles have each tag.
internal fn Catalog.new(
  take profiles: Frozen<Sets>,
  profile_counts: [u32],
  take families: Families,
  threshold: Threshold,
) -> Catalog {
  rarity = Rarity(profile_counts)
  lists = Lists(profiles, rarity, families, threshold)
  largest_size = profiles.sizes().last() else 0
  Catalog { threshold, largest_size, profiles, rarity, families, lists }
}

internal fn Catalog.tag_count(self) -> Int { @families.of_tag.size }

// Returns the profiles in a family's list that could reach `threshold` with a job, if they share at
// most `most_shared` tags and have a size within `sizes`.
internal fn Catalog.candidates(
  self,
  family: u32,
  threshold: Threshold,
  job_size: Count,
  most_shared: Count,
  sizes: Sizes,
) -> Candidates {
  smallest = max(sizes.smallest, threshold.smallest_partner(job_size))
  largest = min(sizes.largest, threshold.largest_partner(job_size, most_shared))
  @lists.candidates(family, smallest, max(0, largest))
}

// Returns the profiles that could reach `threshold` with a job, if the first tag that they share is
// the known one at `position`.
internal fn Catalog.candidates_at(
  self,
  job: Job,
  position: Int,
  threshold: Threshold,
  sizes: Sizes,
) -> Candidates {
  family = @families.of_tag[job.known[position]]
  @candidates(family, threshold, job.size, job.known.size - position, sizes)
}

// A range of sizes, with both ends included.
internal data Sizes { smallest: Count, largest: Count }

// Stands for a tag that no profile has. Those are the rarest of all, and are never shared.
internal const unknown_tag: u32 = u32.max_value()

// Jobs number their tags by themselves, and `translation` has the profiles' number for each.
internal data Jobs { sets: Frozen<Sets>, translation: List<u32> }

// One job. `known` has those of its tags that some profile has, from rarest to commonest.
internal type Job { internal readonly size: Count = 0, internal readonly known: List<u32> = [] }

internal fn Job.new() -> Job { Job {} }

// Replaces this job with the one at a place on one of the jobs' shelves.
internal fn Job.load(edit self, jobs: Jobs, shelf: Shelf, place: u32, catalog: Catalog) {
  @size = shelf.size
  @known.clear()
  shelf.each_tag(place, tag => {
    if jobs.translation[tag] != unknown_tag { @known.push(jobs.translation[tag]) }
  })

  catalog.rarity.sort(edit @known)
}

// Returns how many of the known tags are in the job's prefix, which starts with the unknown ones.
internal fn Job.prefix_size(self, threshold: Threshold) -> Int {
  max(0, threshold.prefix_size(@size) - (@size - @known.size))
}
