// Estimates the time that jobs would waste on lists that were made for a lower threshold, or that
// have paused profiles.
//
// It takes a sample of the jobs, and looks at a few of their candidates, picked in proportion to
// their cost. A candidate is *wasted* if it wouldn't be in that list at the job's own threshold, or
// if it's paused and met pairwise. In stripes, a paused profile costs next to nothing.
// Costs are roughly in processor cycles, as they are for tiles.

import bitset { BitSet }
import random
import ./catalog { Catalog, Job, Jobs, Sizes }
import ./grade { largest_short_size }
import ./lists { Candidates }
import ./sets { Shelf }
import ./threshold { Count, Threshold, max_count }
import ./tiles { fill_cost, visit_cost }
import ./visits { short_sizes }

// What a band costs for each of the profiles' tags, each different tag, and each job in the batch.
const listing_cost = 15
const table_cost = 100
const job_cost = 100

// What it costs to verify a candidate pairwise.
const pair_cost = 100

// The sample has about this many tags. Even a few long jobs can matter, so it has more of those.
const sampled_tags = 10_000
const longest_step_of_long = 16

// It takes this many wasted candidates to end a band.
const probes_per_band = 32

// Returns about what it costs to list the profiles again, and to go through the batch once more.
internal fn band_cost_of(catalog: Catalog, jobs: Jobs) -> Int {
  listing_cost * catalog.profiles.total_size()
    + table_cost * catalog.tag_count()
    + job_cost * jobs.sets.count
}

// Goes through the jobs by threshold, from `floor` up, and returns the one at which they've wasted
// as much as another band costs.
internal fn first_wasteful(
  catalog: Catalog,
  jobs: Jobs,
  floor: Threshold,
  band_cost: Int,
) -> Threshold? {
  claim if result is some(threshold) { not threshold.is_below(floor) }

  if jobs.thresholds.is_empty() and not catalog.has_pauses() { return none }

  var survey = Survey {
    cost_per_probe: band_cost.ceil_div(probes_per_band),
    has_long_profiles: catalog.has_long_profiles(),
  }

  for sampled in sample_of(jobs, edit survey.rng) {
    could_waste = catalog.has_pauses() or catalog.threshold.is_below(sampled.threshold)
    if sampled.threshold.is_below(floor) or not could_waste { continue }

    survey.add_job(catalog, jobs, sampled)
    if survey.wasted >= probes_per_band { return sampled.threshold }
  }

  none
}

// A job that stands for `weight` of its size.
type Sampled { threshold: Threshold, size: Count, place: u32, weight: Int }

// Returns one job from each stretch of each shelf, in order of threshold.
fn sample_of(jobs: Jobs, edit rng: random.Rng) -> List<Sampled> {
  short_step = jobs.sets.total_size().ceil_div(sampled_tags)
  var sample = List<Sampled>()
  for size in jobs.sets.sizes() {
    numbers = jobs.sets.shelf(size).numbers
    step = if size > largest_short_size {
      min(short_step, longest_step_of_long)
    } else {
      short_step
    }

    for start in 0..numbers.size by step {
      weight = min(step, numbers.size - start)
      place = u32(start + rng.below(weight))
      sample.push(Sampled { threshold: jobs.threshold_of(numbers[place]), size, place, weight })
    }
  }

  sample.sort_with((a, b) => a.threshold.is_below(b.threshold))
  sample
}

type Survey {
  cost_per_probe: Int,
  has_long_profiles: Bool,
  wasted: Int = 0,
  // The lists that a short job has visited, and so paid to put in stripes.
  filled: BitSet = BitSet(),
  // The seed is fixed, so the bands are the same on every run.
  rng: random.Rng = random.new(0),
}

fn Survey.add_job(edit self, catalog: Catalog, jobs: Jobs, sampled: Sampled) {
  Sampled { threshold, size, place, weight } = sampled
  is_short = size <= largest_short_size
  pairwise = Sizes {
    smallest: if is_short { largest_short_size + 1 } else { 1 },
    largest: max_count,
  }

  var job = Job(), visited = Set<u32>()
  job.load(jobs, jobs.sets.shelf(size), place, catalog)
  for position in 0..job.prefix_size(threshold) {
    tag = job.known[position]
    family = catalog.families.of_tag[tag]
    if not visited.add(family) { continue }

    if not is_short or @has_long_profiles {
      in_pairs = catalog.candidates_at(job, position, threshold, pairwise)
      @probe(catalog, in_pairs, weight * pair_cost * in_pairs.count(), (shelf, met) => {
        catalog.is_paused(shelf.numbers[met]) or not is_needed(catalog, shelf, met, tag, threshold)
      })
    }

    in_stripes = catalog.candidates_at(job, position, threshold, short_sizes)
    count = in_stripes.count()
    if is_short and count > 0 {
      filling = if @filled.add(family) { fill_cost(count) } else { 0 }
      @probe(catalog, in_stripes, weight * visit_cost(size, count) + filling, (shelf, met) => {
        not is_needed(catalog, shelf, met, tag, threshold)
      })
    }
  }
}

// Looks at as many of a list's candidates as their cost calls for.
fn Survey.probe(
  edit self,
  catalog: Catalog,
  candidates: Candidates,
  cost: Int,
  is_wasted: fn(Shelf, u32) -> Bool,
) {
  for _ in 0..(cost + @rng.below(@cost_per_probe)) / @cost_per_probe {
    (size, place) = candidates.nth(@rng.below(candidates.count()))
    @wasted += Int(is_wasted(catalog.profiles.shelf(size), place))
  }
}

// Returns true if a profile in the list for a tag would be there at this threshold too.
fn is_needed(catalog: Catalog, shelf: Shelf, place: u32, tag: u32, threshold: Threshold) -> Bool {
  if not catalog.threshold.is_below(threshold) { return true }

  var tags = List<u32>()
  shelf.copy_tags(place, edit tags)
  catalog.rarity.sort(edit tags)
  prefix = tags[..threshold.prefix_size(tags.size)]

  families = catalog.kinship.families
  family = families.of_tag[tag]
  if catalog.kinship.is_broken_up(family, threshold) { return prefix.has(tag) }
  families.count_of(tags, family) >= 2 or families.count_of(prefix, family) >= 1
}
