// Gives each different tag a number, and counts the sets that have it.

// A tag's number is its position in `usage`, so tags are numbered in the order they're first seen.
internal type Numbering<Tag: Key + Copy> {
  internal readonly usage: Map<Tag, Usage>,
  // The numbers of the latest set's tags, with no repeats.
  internal readonly latest: List<u32> = [],
  sets_read: u32 = 0,
}

// How many sets have a tag, and what `sets_read` was for the last of them, which shows when a set
// repeats it.
internal data Usage { sets: u32 = 0, last_set: u32 = 0 }

internal fn Numbering.new() -> Numbering<Tag> { Numbering { usage: Map() } }

internal fn Numbering.tag_count(self) -> Int { @usage.size }

// Counts a set, and leaves its tags' numbers in `latest`.
internal fn Numbering.read_set(edit self, tags: [Tag]) {
  from tags

  @sets_read += 1
  @latest.clear()
  for tag in tags {
    number = @usage.position(tag) else @usage.position_or_insert(tag, Usage {})
    edit usage = @usage.value_at(number)
    if usage.last_set == @sets_read { continue }

    usage.last_set = @sets_read
    usage.sets += 1
    @latest.push(u32(number))
  }
}

// Returns a tag's number, and gives it one if it's new, without counting a set.
internal fn Numbering.number_for(edit self, take tag: Tag) -> Int {
  @usage.position_or_insert(tag, Usage {})
}

// Adds in the counts of another numbering, given this one's number for each of its tags.
internal fn Numbering.add_counts(edit self, other: Numbering<Tag>, numbers: [u32]) {
  for theirs, number in numbers {
    @usage.value_at(number).sets += other.usage.value_at(theirs).sets
  }
}
