// A collection of tag sets. Each distinct tag is stored once, and the sets hold its number.

part proofs/tag_sets

import parallel
import ./conditions { Conditions, EmptyNeed }
import ./counting { is_distinct }
import ./numbering { Numbering, spells }
import ./sets { Part, Sets, joined, renumbered }
import ./threshold { Threshold, max_count }

// `of` has up to this many helpers number the tags, if each has enough sets for a thread. They take
// a limited number at a time, so that they hold little memory.
const most_helpers = 8
const least_per_helper = 10_000
const most_per_turn = 40_000

// Sets are numbered from 0, in the order that they're added. A set may have conditions and a
// threshold, which only count when the collection is used as the jobs.
pub type TagSets<Tag: Key + Copy> {
  internal readonly numbering: Numbering<Tag>,
  // An index shares these, so they're only copied if more are added while it's alive.
  internal readonly sets: Frozen<Sets>,
  // By the sets' numbers. Any sets after the last of these have none.
  internal readonly conditions: List<Conditions<Tag>> = [],
  // And the same for their own thresholds.
  internal readonly thresholds: List<Threshold?> = [],
  // The sets as they were given.
  internal readonly given: ProofOnly<List<List<Tag>>>,
}
  claim spells_all(@sets.lists, @numbering.names(), @given)
  claim @conditions.size <= @given.size and @thresholds.size <= @given.size

internal spec fn TagSets.conditions_of(self, number: Int) -> Conditions<Tag> {
  @conditions.get(number) else Conditions {}
}

internal spec fn TagSets.own_threshold(self, number: Int) -> Threshold? {
  if 0 <= number < @thresholds.size { @thresholds[number] } else { none }
}

// None of the sets has conditions or a threshold.
internal spec fn TagSets.has_only_tags(self) -> Bool {
  @conditions.size == 0 and @thresholds.size == 0
}

pub type Full = too_many_sets | too_many_tags

Full is Shown {
  fn text(self) -> Text {
    match self {
      :too_many_sets => "a collection can't have more than {max_count} sets"
      :too_many_tags => "a collection can't have more than {max_count} different tags"
    }
  }
}

pub fn TagSets.new() -> TagSets<Tag> {
  claim result.given.size == 0 and result.has_only_tags()

  TagSets { numbering: Numbering(), sets: Frozen.of(Sets.new()), given: proof_only([]) }
}

// Gives the same collection as adding each set would, but uses all cores.
pub fn TagSets.of(sets: [List<Tag>]) -> TagSets<Tag> fails Full {
  claim if succeeds { result.given == sets and result.has_only_tags() }

  helper_count = min(sets.size / least_per_helper, most_helpers)
  if helper_count > 1 {
    return TagSets<Tag>.with_helpers(sets, helper_count, most_per_turn, max_count)
  }

  var collection = TagSets<Tag>.new()
  for tags in sets { collection.add(tags) }

  collection
}

// The same, for jobs that each have the conditions at their own position, and the threshold there
// if any are given.
pub fn TagSets.of_jobs(
  sets: [List<Tag>],
  take conditions: List<Conditions<Tag>>,
  take thresholds: List<Threshold?> = [],
) -> TagSets<Tag> fails Full | EmptyNeed {
  require conditions.size == sets.size, thresholds.size == sets.size or thresholds.is_empty()

  claim if succeeds { result.given == sets and result.conditions == old conditions }
  claim if succeeds { result.thresholds == old thresholds }
  claim (fails EmptyNeed) == any of_job in old conditions { of_job.has_empty_need() }

  for job, of_job in conditions { of_job.check(job) }

  var jobs = TagSets<Tag>.of(sets)
  jobs.conditions = conditions
  jobs.thresholds = thresholds
  jobs
}

// Numbers tags in its own way, and has the whole collection's number for each.
type Helper<Tag: Key + Copy> {
  numbering: Numbering<Tag>,
  sets: Sets = Sets(),
  new_numbers: List<u32> = [],
  is_full: Bool = false,
}

fn Helper.new() -> Helper<Tag> { Helper { numbering: Numbering() } }

// `capacity` is the most sets, and the most different tags, that a collection may have. Only tests
// give less than `max_count`.
fn TagSets.with_helpers(
  sets: [List<Tag>],
  helper_count: Int,
  per_turn: Int,
  capacity: Int,
) -> TagSets<Tag> fails Full {
  require helper_count > 0, per_turn > 0

  claim if succeeds { result.given == sets and result.has_only_tags() }

  if sets.size > capacity { fail :too_many_sets }

  var numbering = Numbering<Tag>(), all = Sets()
  var helpers = List.filled_by(helper_count, _ => Helper<Tag>())
  while all.count < sets.size {
    invariant all.count <= sets.size and spells_all(all.lists, numbering.names(), sets[..all.count])
    invariant every helper in helpers { helper.translates_to(numbering.names()) }

    of_turn = sets[all.count..].first_items(helper_count * per_turn)
    spec names = numbering.names()
    share_out(of_turn, edit helpers, capacity)
    catch_up(edit helpers, edit numbering, capacity)

    parts = helpers.map(helper => Part { sets: helper.sets, new_numbers: helper.new_numbers })
    proof parts_spell_the_turn(helpers, parts, numbering.names(), of_turn, helper_count)
    proof spelling_more(
      all.lists,
      names,
      sets[..all.count],
      joined(parts),
      numbering.names(),
      of_turn,
    )
    all.add_parts(parts, numbering.tag_count())
  }

  for helper in helpers { numbering.add_counts(helper.numbering, helper.new_numbers) }

  TagSets { numbering, sets: Frozen.of(all), given: proof_only(sets) }
}

// Replaces the helpers' sets with an even share of these each.
fn share_out<Tag: Key + Copy>(sets: [List<Tag>], edit helpers: [Helper<Tag>], capacity: Int)
    fails Full {
  from sets

  claim if succeeds {
    every n, helper in helpers { helper.took_share((old helpers)[n], sets, n, helpers.size) }
  }

  count = helpers.size
  helpers.parallel_each((n, edit shared) => shared.take_share(sets, n, count, capacity))

  if helpers.any(helper => helper.is_full) { fail :too_many_tags }
}

// This doesn't fail, since a proof can't follow a parallel loop that may.
fn Helper.take_share(edit self, sets: [List<Tag>], n: Int, count: Int, capacity: Int) {
  require 0 <= n < count
  from sets

  claim @is_full or @took_share(old self, sets, n, count)

  // Neighbors in the list share cache lines, so each works on its own stack.
  var helper = replace(edit self, Helper<Tag>())
  helper.take_turn(sets[sets.size * n / count..sets.size * (n + 1) / count], capacity) catch _ {
    helper.is_full = true
  }

  self = helper
}

// Replaces the helper's sets with these.
fn Helper.take_turn(edit self, sets: [List<Tag>], capacity: Int) fails Full {
  from sets

  claim if succeeds { @follows(old self) and @has(sets) }

  @sets.clear()
  for at, tags in sets {
    if sets.get(at + 2) is some(soon) {
      for k in 0..soon.size by 2 { soon.prefetch(k) }
    }

    check_room_for_tags(@numbering, tags, capacity)
    @numbering.read_set(tags)
    @sets.add(@numbering.latest, @numbering.tag_count())
  }
}

// Finds the whole collection's numbers for the tags that are new to each helper.
fn catch_up<Tag: Key + Copy>(
  edit helpers: [Helper<Tag>],
  edit numbering: Numbering<Tag>,
  capacity: Int,
) fails Full {
  proved require every helper in helpers { helper.translates_to(numbering.names()) }

  claim (old numbering).names().is_prefix_of(numbering.names())
  claim if succeeds {
    every n, helper in helpers { helper.has_caught_up((old helpers)[n], numbering.names()) }
  }

  for edit helper in helpers { helper.catch_up(edit numbering, capacity) }
}

fn Helper.catch_up(edit self, edit numbering: Numbering<Tag>, capacity: Int) fails Full {
  proved require @translates_to(numbering.names())

  claim (old numbering).names().is_prefix_of(numbering.names())
  claim if succeeds { @has_caught_up(old self, numbering.names()) }

  usage = @numbering.usage
  first = @new_numbers.size
  known =
    parallel.filled_by(usage.size - first, n => numbering.usage.position(usage.key_at(first + n)))

  for n, position in known {
    invariant (old numbering).names().is_prefix_of(numbering.names())
    invariant @new_numbers.size == first + n and @translates_to(numbering.names())

    number = position else numbering.number_for(usage.key_at(first + n))
    if number >= capacity { fail :too_many_tags }
    @new_numbers.push(u32(number))
  }
}

// Returns the number of sets.
pub fn TagSets.count(self) -> Int {
  claim result == @given.size

  @sets.count
}

// Adds a set. Its tags may be in any order, and one that's repeated counts once. If this fails, the
// collection is left as it was.
pub fn TagSets.add(edit self, tags: [Tag]) fails Full {
  from tags

  claim if succeeds { @given == old @given + [tags] } else { identical(self, old self) }
  claim @conditions == old @conditions and @thresholds == old @thresholds

  @check_room(tags, max_count)
  @numbering.read_set(tags)
  @sets.edit_value(sets => sets.add(@numbering.latest, @numbering.tag_count()))
  @given = proof_only(@given + [tags])
}

// The same, for a job that has conditions, or a threshold to use in place of the index's.
pub fn TagSets.add_job(
  edit self,
  tags: [Tag],
  take conditions: Conditions<Tag> = Conditions {},
  threshold: Threshold? = none,
) fails Full | EmptyNeed {
  from tags, conditions

  spec job = old @given.size

  claim if succeeds { @given == old @given + [tags] } else { identical(self, old self) }
  claim if succeeds {
    @conditions_of(job) == old conditions and @own_threshold(job) == threshold
  }

  claim every other in 0..job { @conditions_of(other) == (old self).conditions_of(other) }
  claim every other in 0..job { @own_threshold(other) == (old self).own_threshold(other) }
  claim (fails EmptyNeed) == (old conditions).has_empty_need()

  conditions.check(@count())
  @add(tags)
  @conditions.grow_to(@count() - 1, Conditions {})
  @conditions.push(conditions)
  if threshold is not none {
    @thresholds.grow_to(@count() - 1, none)
    @thresholds.push(threshold)
  }
}

fn TagSets.check_room(self, tags: [Tag], capacity: Int) fails Full {
  if @count() >= capacity { fail :too_many_sets }
  check_room_for_tags(@numbering, tags, capacity)
}

// The new tags are only counted when they might not fit.
fn check_room_for_tags<Tag: Key + Copy>(numbering: Numbering<Tag>, tags: [Tag], capacity: Int)
    fails Full {
  room = capacity - numbering.tag_count()
  if tags.size > room and Set.of(tags).count(tag => not numbering.usage.has(tag)) > room {
    fail :too_many_tags
  }
}
