// Gives each different tag a number, and counts the sets that have it.

import ./counting { is_distinct }

// A tag's number is its position in `usage`, so tags are numbered in the order they're first seen.
internal type Numbering<Tag: Key + Copy> {
  internal readonly usage: Map<Tag, Usage>,
  // The numbers of the latest set's tags, with no repeats.
  internal readonly latest: List<u32> = [],
  sets_read: u32 = 0,
}
  claim every _, of_tag in @usage { of_tag.last_set <= @sets_read }

// How many sets have a tag, and what `sets_read` was for the last of them, which shows when a set
// repeats it.
internal data Usage { sets: u32 = 0, last_set: u32 = 0 }

// The tags, by their numbers.
internal spec fn names_in<Tag: Key + Copy>(usage: Map<Tag, Usage>) -> [Tag] {
  usage.entry_list().map(entry => entry.key)
}

internal spec fn Numbering.names(self) -> [Tag] { names_in(@usage) }

// The numbers stand for just these tags.
internal spec fn spells<Tag: Exact>(numbers: [u32], names: [Tag], tags: [Tag]) -> Bool {
  (every number in numbers { number < names.size and tags.has(names[number]) })
    and every tag in tags {
      any number in numbers { number < names.size and names[number] == tag }
    }
}

internal fn Numbering.new() -> Numbering<Tag> { Numbering { usage: Map() } }

internal fn Numbering.tag_count(self) -> Int { @usage.size }

// Counts a set, and leaves its tags' numbers in `latest`.
internal fn Numbering.read_set(edit self, tags: [Tag]) {
  from tags

  claim is_distinct(@latest) and spells(@latest, @names(), tags)
  claim (old self).names().is_prefix_of(@names())

  @sets_read += 1
  @latest.clear()
  for at, tag in tags {
    invariant is_distinct(@latest) and spells(@latest, names_in(@usage), tags[..at])
    invariant (old self).names().is_prefix_of(names_in(@usage))
    invariant every number, entry in @usage.entry_list() {
      entry.value.last_set <= @sets_read
        and (entry.value.last_set == @sets_read) == @latest.has(u32(number))
    }

    number = @usage.position(tag) else @usage.position_or_insert(tag, Usage {})
    edit usage = @usage.value_at(number)
    if usage.last_set == @sets_read { continue }

    usage.last_set = @sets_read
    usage.sets += 1
    @latest.push(u32(number))
  }
}

// Returns a tag's number, and gives it one if it's new, without counting a set.
internal fn Numbering.number_for(edit self, take tag: Tag) -> Int {
  claim (old self).names().is_prefix_of(@names())
  claim 0 <= result < @names().size and @names()[result] == old tag

  @usage.position_or_insert(tag, Usage {})
}

// Adds in the counts of another numbering, given this one's number for each of its tags.
internal fn Numbering.add_counts(edit self, other: Numbering<Tag>, numbers: [u32]) {
  claim @names() == (old self).names()

  for theirs, number in numbers {
    @usage.value_at(number).sets += other.usage.value_at(theirs).sets
  }
}
