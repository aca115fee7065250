// How the shelves stand for the sets, and why they still do when more are added.

part of sets

internal spec fn renumbered(tags: [u32], new_numbers: [u32]) -> [u32] {
  tags.map(tag => new_numbers.get(tag) else 0)
}

internal spec fn joined(parts: [Part]) -> [List<u32>] { parts.flat_map(part => part.lists()) }

spec fn Tags.items(self) -> [u32] {
  match self {
    :narrow(tags) => tags.map(tag => u32(tag))
    :wide(tags) => tags
  }
}

// One of the sets of `size` tags that are end to end in `tags`.
spec fn row(tags: [u32], size: Int, place: Int) -> [u32] {
  opaque
  start = place * size
  if 0 <= start <= start + size <= tags.size { tags[start..start + size] } else { [] }
}

// The shelf has exactly the sets of its size, in order.
internal spec fn Shelf.holds(self, lists: [List<u32>]) -> Bool {
  @size > 0
    and @tags.items().size == @size * @numbers.size
    and is_ascending(@numbers)
    and (every place, number in @numbers {
      number < lists.size and lists[number].size == @size and lists[number] == @tags_at(place)
    })
    and every number, list in lists {
      list.size != @size or any own in @numbers { own == number }
    }
}

proof fn rows_of_joined(a: [u32], b: [u32], size: Int, a_count: Int, b_count: Int) {
  require size > 0, a.size == size * a_count, b.size == size * b_count

  claim every place in 0..a_count { row(a + b, size, place) == row(a, size, place) }
  claim every place in a_count..a_count + b_count {
    row(a + b, size, place) == row(b, size, place - a_count)
  }
}

proof fn pushing_holds(was: Shelf, shelf: Shelf, lists: [List<u32>], tags: [u32]) {
  require was.holds(lists), shelf.size == was.size == tags.size, lists.size <= u32.max_value()
  require shelf.numbers == was.numbers + [u32(lists.size)]
  require shelf.tags.items() == was.tags.items() + tags

  claim shelf.holds(lists + [tags])
}

proof fn extending_holds(was: Shelf, shelf: Shelf, more: Shelf, lists: [List<u32>], part: Part) {
  require was.holds(lists), more.holds(part.sets.lists), shelf.size == was.size == more.size
  require shelf.numbers.size == was.numbers.size + more.numbers.size
  require shelf.numbers[..was.numbers.size] == was.numbers
  require every at, number in more.numbers {
    shelf.numbers[was.numbers.size + at] == lists.size + number
  }

  require shelf.tags.items() == was.tags.items() + renumbered(more.tags.items(), part.new_numbers)

  claim shelf.holds(lists + part.lists())

  added = renumbered(more.tags.items(), part.new_numbers)
  rows_of_joined(was.tags.items(), added, was.size, was.numbers.size, more.numbers.size)
}

proof fn joined_size(parts: [Part]) {
  claim joined(parts).size == parts.sum(part => Int(part.sets.count))

  if parts.size > 0 { joined_size(parts[..parts.size - 1]) }
}

internal spec fn Span.has(self, size: Int, place: Int) -> Bool {
  @size == size and @start <= place < @end
}

internal spec fn Span.is_in(self, sets: Sets) -> Bool { @start < @end <= sets.numbers(@size).size }

// The spans are in order of size and then place, and don't overlap.
internal spec fn are_in_order(spans: [Span]) -> Bool {
  every j in 0..spans.size {
    every i in 0..j {
      spans[i].size < spans[j].size
        or (spans[i].size == spans[j].size and spans[i].end <= spans[j].start)
    }
  }
}

// The spans have the first `count` places on a shelf.
internal spec fn covers(spans: [Span], size: Int, count: Int) -> Bool {
  every place in 0..count {
    any span in spans { span.has(size, place) }
  }
}
