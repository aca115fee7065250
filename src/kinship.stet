// Decides which families are worth keeping together, at each threshold.
//
// A family's list has nearly all of its profiles, whatever the threshold. If its tags had a list
// each, those would have only the profiles' prefixes, which get shorter as the threshold rises. So
// above some threshold, a large family is quicker to search if it's *broken up*.

import ./families { Families, each_sampled }
import ./rarity { Rarity }
import ./sets { Sets }
import ./threshold { Threshold }
import ./tiles { fill_cost, visit_cost }

// Only large families matter, so a small sample is enough.
const sampled_tags = 25_000
const least_step = 64

// A family is only broken up if that looks this many times as quick, since the costs leave out the
// visits that a good main list spares a job.
const least_gain = 3

// What a job costs besides its visits, and how many profiles there are taken to be for each job.
const cost_per_job = 2000
const profiles_per_job = 4

internal type Kinship {
  internal readonly families: Frozen<Families>,
  // The highest threshold at which each joint family is kept together.
  highest_percents: List<Int>,
}

// What it costs to have each of a family's sampled profiles go through it, as if it were a job.
type Costs { members: Int = 0, tags: Int = 0, apart: Int = 0 }

// One of the tags of a sampled profile that has `set_size` in all.
type Entry { tag: u32, set_size: u32 }

internal fn Kinship.new(profiles: Sets, rarity: Rarity, take families: Families) -> Kinship {
  claim result.families.of_tag == (old families).of_tag

  step = max(least_step, profiles.total_size() / sampled_tags)
  var costs = List.filled(families.joint_count, Costs {})
  entries = sample_members(profiles, step, rarity, families, edit costs)

  // As the threshold falls, the tags' own lists grow, until they cost too much.
  var highest_percents = List.filled(families.joint_count, 0), list_sizes = Map<u32, Int>()
  for family, of_family in costs {
    if of_family.favor_together(step) { highest_percents[family] = 100 }
  }

  for percent, added in reverse entries {
    for Entry { tag, set_size } in added {
      family = families.of_tag[tag]
      if highest_percents[family] > 0 { continue }

      // It meets those that are in the list already, and they meet it.
      edit listed = list_sizes.get_or_insert(tag, 0)
      costs[family].apart += visit_cost(set_size, 2 * step * listed) + fill_cost(profiles_per_job)
      listed += 1
      if costs[family].favor_together(step) { highest_percents[family] = percent }
    }
  }

  Kinship { families: Frozen.of(families), highest_percents }
}

// Counts the sampled profiles that have two tags of each family. Returns those tags, by the highest
// percent at which they're in the prefix.
fn sample_members(
  profiles: Sets,
  step: Int,
  rarity: Rarity,
  families: Families,
  edit costs: [Costs],
) -> List<List<Entry>> {
  var entries = List.filled(101, List<Entry>())
  var tags = List<u32>()
  var counts = List.filled(costs.size, 0)
  if costs.is_empty() { return entries }

  each_sampled(profiles, step, (shelf, place) => {
    shelf.copy_tags(place, edit tags)
    rarity.sort(edit tags)
    for tag in tags {
      if edit counts.get(families.of_tag[tag]) is some(count) { count += 1 }
    }

    for position, tag in tags {
      if counts.get(families.of_tag[tag]) is some(count) and count >= 2 {
        entries[100 * (tags.size - position) / tags.size].push(Entry {
          tag,
          set_size: u32(tags.size),
        })
      }
    }

    for tag in tags {
      family = families.of_tag[tag]
      if family < counts.size and replace(edit counts[family], 0) >= 2 {
        costs[family].members += 1
        costs[family].tags += tags.size
      }
    }
  })

  entries
}

// Each sampled profile stands for `step` of them.
fn Costs.favor_together(self, step: Int) -> Bool {
  @members == 0
    or @members * visit_cost(@tags / @members, step * @members)
      <= least_gain * (@apart + @members * cost_per_job)
}

internal fn Kinship.is_broken_up(self, family: u32, threshold: Threshold) -> Bool {
  @highest_percents.get(family) is some(percent) and not threshold.is_reached_by(percent, 100)
}

internal fn Kinship.families_at(self, threshold: Threshold) -> Frozen<Families> {
  claim result.divide(@families)

  is_kept =
    List.filled_by(@highest_percents.size, family => not @is_broken_up(u32(family), threshold))
  if is_kept.has(false) { Frozen.of(@families.keeping(is_kept)) } else { @families }
}
