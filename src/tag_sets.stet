// A collection of tag sets. Each distinct tag is stored once, and the sets hold its number.

import parallel
import ./sets { Part, Sets }
import ./threshold { max_count }

// `of` numbers the tags in up to this many parts at once, if each has enough sets for a thread.
const most_parts = 16
const least_part_size = 10_000

// Sets are numbered from 0, in the order that they're added.
pub type TagSets<Tag: Key + Copy> {
  // A tag's number is its position in this map.
  internal readonly usage: Map<Tag, Usage>,
  // An index shares these, so they're only copied if more are added while it's alive.
  internal readonly sets: Frozen<Sets>,
  // The set that's being added.
  scratch: List<u32> = [],
}

// How many sets have a tag, and how many had been added by the last of them, which shows when a
// set repeats it.
internal data Usage { sets: u32 = 0, last_added: u32 = 0 }

pub type Full = too_many_sets | too_many_tags

Full is Shown {
  fn text(self) -> Text {
    match self {
      :too_many_sets => "a collection can't have more than {max_count} sets"
      :too_many_tags => "a collection can't have more than {max_count} different tags"
    }
  }
}

pub fn TagSets.new() -> TagSets<Tag> { TagSets { usage: Map(), sets: Frozen.of(Sets.new()) } }

// Gives the same collection as adding each set would, but uses all cores.
pub fn TagSets.of(sets: [List<Tag>]) -> TagSets<Tag> fails Full {
  TagSets<Tag>.in_parts(sets, (sets.size / least_part_size).clamp(1, most_parts), max_count)
}

fn TagSets.in_parts(sets: [List<Tag>], part_count: Int, limit: Int) -> TagSets<Tag> fails Full {
  if sets.size > limit { fail :too_many_sets }

  var collections = parallel.filled_by(part_count, n => {
    var collection = TagSets<Tag>.new()
    for tags in sets[sets.size * n / part_count..sets.size * (n + 1) / part_count] {
      collection.add(tags)
    }

    collection
  })

  if part_count == 1 { return collections.remove(0) }

  var usage = Map<Tag, Usage>(), parts = List<Part>()
  for collection in take collections {
    var new_numbers = List<u32>()
    for tag, in_part in collection.usage {
      number = usage.position_or_insert(tag, Usage {})
      if number >= limit { fail :too_many_tags }
      usage.value_at(number).sets += in_part.sets
      new_numbers.push(u32(number))
    }

    parts.push(Part { sets: (take collection.sets).into_owned(), new_numbers })
  }

  joined = Sets.joined(parts, usage.size)
  TagSets { usage, sets: Frozen.of(joined) }
}

// Returns the number of sets.
pub fn TagSets.count(self) -> Int { @sets.count }

// Adds a set. Its tags may be in any order, and one that's repeated counts once. If this fails, the
// collection is left as it was.
pub fn TagSets.add(edit self, tags: [Tag]) fails Full {
  from tags

  @check_room(tags, max_count)

  added = u32(@count() + 1)
  @scratch.clear()
  for tag in tags {
    number = @usage.position(tag) else @usage.position_or_insert(tag, Usage {})
    edit usage = @usage.value_at(number)
    if usage.last_added == added { continue }

    usage.last_added = added
    usage.sets += 1
    @scratch.push(u32(number))
  }

  @sets.edit_value(sets => sets.add(@scratch, @usage.size))
}

fn TagSets.check_room(self, tags: [Tag], limit: Int) fails Full {
  if @count() >= limit { fail :too_many_sets }

  // The new tags are only counted when they might not fit.
  room = limit - @usage.size
  if tags.size > room and Set.of(tags).count(tag => not @usage.has(tag)) > room {
    fail :too_many_tags
  }
}
