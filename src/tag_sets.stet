// A collection of tag sets. Each distinct tag is stored once, and the sets hold its number.

import parallel
import ./numbering { Numbering, Usage }
import ./sets { Part, Sets }
import ./threshold { max_count }

// `of` has up to this many helpers number the tags, if each has enough sets for a thread. They take
// a limited number at a time, so that they hold little memory.
const most_helpers = 8
const least_per_helper = 10_000
const most_per_turn = 40_000

// Sets are numbered from 0, in the order that they're added.
pub type TagSets<Tag: Key + Copy> {
  internal readonly numbering: Numbering<Tag>,
  // An index shares these, so they're only copied if more are added while it's alive.
  internal readonly sets: Frozen<Sets>,
}

// The sets in order, with the tags themselves in place of their numbers.
internal spec fn named<Tag: Key + Copy>(sets: Sets, usage: Map<Tag, Usage>) -> [List<Tag>] {
  range_list(0, sets.count).map(number => sets.tags_of(number).map(tag => usage.key_at(tag)))
}

pub type Full = too_many_sets | too_many_tags

Full is Shown {
  fn text(self) -> Text {
    match self {
      :too_many_sets => "a collection can't have more than {max_count} sets"
      :too_many_tags => "a collection can't have more than {max_count} different tags"
    }
  }
}

pub fn TagSets.new() -> TagSets<Tag> {
  TagSets { numbering: Numbering(), sets: Frozen.of(Sets.new()) }
}

// Gives the same collection as adding each set would, but uses all cores.
pub fn TagSets.of(sets: [List<Tag>]) -> TagSets<Tag> fails Full {
  helper_count = min(sets.size / least_per_helper, most_helpers)
  if helper_count > 1 {
    return TagSets<Tag>.with_helpers(sets, helper_count, most_per_turn, max_count)
  }

  var collection = TagSets<Tag>.new()
  for tags in sets { collection.add(tags) }
  collection
}

// Numbers tags in its own way, and has the whole collection's number for each.
type Helper<Tag: Key + Copy> {
  numbering: Numbering<Tag>,
  sets: Sets = Sets(),
  new_numbers: List<u32> = [],
}

fn Helper.new() -> Helper<Tag> { Helper { numbering: Numbering() } }

fn TagSets.with_helpers(
  sets: [List<Tag>],
  helper_count: Int,
  per_turn: Int,
  limit: Int,
) -> TagSets<Tag> fails Full {
  if sets.size > limit { fail :too_many_sets }

  var numbering = Numbering<Tag>(), all = Sets()
  var helpers = List.filled_by(helper_count, _ => Helper<Tag>())
  for of_turn in sets.chunks(helper_count * per_turn) {
    helpers.parallel_each((n, edit shared) => {
      // Neighbors in the list share cache lines, so each works on its own stack.
      var helper = replace(edit shared, Helper<Tag>())
      (start, end) = (of_turn.size * n / helper_count, of_turn.size * (n + 1) / helper_count)
      helper.take_turn(of_turn[start..end], limit)
      shared = helper
    })

    for edit helper in helpers {
      usage = helper.numbering.usage
      first = helper.new_numbers.size
      known = parallel.filled_by(
        usage.size - first,
        n => numbering.usage.position(usage.key_at(first + n)),
      )
      for n, position in known {
        number = position else numbering.number_for(usage.key_at(first + n))
        if number >= limit { fail :too_many_tags }
        helper.new_numbers.push(u32(number))
      }
    }

    parts = helpers.map(helper => Part { sets: helper.sets, new_numbers: helper.new_numbers })
    all.add_parts(parts, numbering.tag_count())
  }

  for helper in helpers { numbering.add_counts(helper.numbering, helper.new_numbers) }
  TagSets { numbering, sets: Frozen.of(all) }
}

// Replaces the helper's sets with these.
fn Helper.take_turn(edit self, sets: [List<Tag>], limit: Int) fails Full {
  from sets

  @sets.clear()
  for at, tags in sets {
    if sets.get(at + 2) is some(soon) {
      for k in 0..soon.size by 2 { soon.prefetch(k) }
    }

    check_room_for_tags(@numbering, tags, limit)
    @numbering.read_set(tags)
    @sets.add(@numbering.latest, @numbering.tag_count())
  }
}

// Returns the number of sets.
pub fn TagSets.count(self) -> Int { @sets.count }

// Adds a set. Its tags may be in any order, and one that's repeated counts once. If this fails, the
// collection is left as it was.
pub fn TagSets.add(edit self, tags: [Tag]) fails Full {
  from tags

  @check_room(tags, max_count)
  @numbering.read_set(tags)
  @sets.edit_value(sets => sets.add(@numbering.latest, @numbering.tag_count()))
}

fn TagSets.check_room(self, tags: [Tag], limit: Int) fails Full {
  if @count() >= limit { fail :too_many_sets }
  check_room_for_tags(@numbering, tags, limit)
}

// The new tags are only counted when they might not fit.
fn check_room_for_tags<Tag: Key + Copy>(numbering: Numbering<Tag>, tags: [Tag], limit: Int)
    fails Full {
  room = limit - numbering.tag_count()
  if tags.size > room and Set.of(tags).count(tag => not numbering.usage.has(tag)) > room {
    fail :too_many_tags
  }
}
