// A collection of tag sets. Each distinct tag is stored once, and the sets hold its number.

import ./threshold { max_count }

// Sets are numbered from 0, in the order that they're added.
pub type TagSets<Tag: Key + Copy> {
  // A tag's number is its position in this map.
  internal readonly usage: Map<Tag, Usage>,
  // The sets' tag numbers, end to end. Set n is from `starts[n]` up to `starts[n + 1]`.
  internal readonly tags: List<u32>,
  internal readonly starts: List<Int>,
}

// How many sets have a tag, and the last of them, which shows when a set repeats it.
internal data Usage { sets: u32 = 0, last_set: u32? = none }

pub type Full = too_many_sets | too_many_tags

Full is Shown {
  fn text(self) -> Text {
    match self {
      :too_many_sets => "a collection can't have more than {max_count} sets"
      :too_many_tags => "a collection can't have more than {max_count} different tags"
    }
  }
}

pub fn TagSets.new() -> TagSets<Tag> { TagSets { usage: Map(), tags: [], starts: [0] } }

pub fn TagSets.of(sets: [List<Tag>]) -> TagSets<Tag> fails Full {
  var collection = TagSets<Tag>.new()
  for tags in sets { collection.add(tags) }
  collection
}

// Returns the number of sets.
pub fn TagSets.count(self) -> Int { @starts.size - 1 }

// Adds a set. Its tags may be in any order, and one that's repeated counts once. If this fails, the
// collection is left as it was.
pub fn TagSets.add(edit self, tags: [Tag]) fails Full {
  from tags

  @check_room(tags, max_count)

  number = u32(@count())
  for tag in tags {
    tag_number = @usage.position_or_insert(tag, Usage {})
    edit usage = @usage.value_at(tag_number)
    if usage.last_set == number { continue }

    usage.last_set = number
    usage.sets += 1
    @tags.push(u32(tag_number))
  }

  @starts.push(@tags.size)
}

fn TagSets.check_room(self, tags: [Tag], limit: Int) fails Full {
  if @count() >= limit { fail :too_many_sets }

  // The new tags are only counted when they might not fit.
  room = limit - @usage.size
  if tags.size > room and Set.of(tags).count(tag => not @usage.has(tag)) > room {
    fail :too_many_tags
  }
}
