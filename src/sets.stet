// Sets of tag numbers, kept on a *shelf* for each size.
//
// A search goes through sets of one size at a time. On a shelf those are close together in memory,
// and a set's *place* there says where its tags are, with no table to read first.

import parallel
import ./threshold { Count }

// Tag numbers take two bytes each, as long as all of them fit in that.
const narrow_tag_count = 1 << 16

type Tags = narrow(List<u16>) | wide(List<u32>)

// The sets of one size, end to end in the order that they were added, and each one's number. A
// set's tags are all different, and in no set order.
internal type Shelf {
  internal readonly size: Count,
  internal readonly numbers: List<u32>,
  tags: Tags,
}

fn Shelf.new(size: Count) -> Shelf { Shelf { size, numbers: [], tags: :narrow([]) } }

internal fn Shelf.count(self) -> Int { @numbers.size }

internal inline fn Shelf.each_tag(self, place: u32, visit: fn(u32)) {
  start = Int(place) * @size
  match @tags {
    :narrow(tags) => {
      for tag in tags[start..start + @size] { visit(tag) }
    }
    :wide(tags) => {
      for tag in tags[start..start + @size] { visit(tag) }
    }
  }
}

// Returns how many of a set's tags pass a test, and gives up once that can't come to `least`.
internal inline fn Shelf.count_if_at_least(
  self,
  place: u32,
  least: Int,
  test: fn(u32) -> Bool,
) -> Int? {
  start = Int(place) * @size
  var most: Int = @size
  match @tags {
    :narrow(tags) => {
      for tag in tags[start..start + @size] {
        most -= Int(not test(tag))
        if most < least { break }
      }
    }
    :wide(tags) => {
      for tag in tags[start..start + @size] {
        most -= Int(not test(tag))
        if most < least { break }
      }
    }
  }

  if most >= least { most } else { none }
}

// Starts to load a set's tags.
internal inline fn Shelf.prefetch(self, place: u32) {
  start = Int(place) * @size
  match @tags {
    :narrow(tags) => {
      tags.prefetch(start)
      tags.prefetch(start + @size - 1)
    }
    :wide(tags) => {
      tags.prefetch(start)
      tags.prefetch(start + @size - 1)
    }
  }
}

// An empty set is counted, but is on no shelf.
internal type Sets { internal readonly count: Count = 0, shelves: Map<Int, Shelf> = Map() }

internal fn Sets.new() -> Sets { Sets {} }

// Returns the shelves' sizes, in ascending order.
internal fn Sets.sizes(self) -> List<Int> { @shelves.keys().sorted() }

internal fn Sets.shelf(self, size: Int) -> read Shelf { @shelves[size] }

// Adds a set, whose tags all have numbers below `tag_count`.
internal fn Sets.add(edit self, tags: [u32], tag_count: Int) {
  @count += 1
  if tags.is_empty() { return }

  edit shelf = @shelves.get_or_insert_by(tags.size, () => Shelf(tags.size))
  if tag_count > narrow_tag_count and shelf.tags is :narrow(narrow) {
    shelf.tags = :wide(narrow.map(tag => u32(tag)))
  }

  shelf.numbers.push(u32(@count - 1))
  match edit shelf.tags {
    :narrow(all) => {
      for tag in tags { all.push(u16(tag)) }
    }
    :wide(all) => all.extend(tags)
  }
}

// The places from `start` up to `end` on the shelf for `size`.
internal data Span { size: Count, start: u32, end: u32 }

// Cuts the shelves into spans with about `most_tags` tags at most, in order of size and then place.
internal fn Sets.spans(self, most_tags: Int) -> List<Span> {
  var spans = List<Span>()
  for size in @sizes() {
    count = @shelves[size].count()
    step = count.ceil_div((count * size).ceil_div(most_tags))
    for start in 0..count by step {
      spans.push(Span { size, start: u32(start), end: u32(min(start + step, count)) })
    }
  }

  spans
}

// Returns the sum of the sets' sizes.
internal fn Sets.total_size(self) -> Int {
  var total = 0
  for size, shelf in @shelves { total += size * shelf.count() }
  total
}

// Some sets that numbered their tags by themselves, and the number that each of those should have.
internal data Part { sets: Sets, new_numbers: List<u32> }

// Puts the parts end to end, with their new numbers, which are all below `tag_count`.
internal fn Sets.joined(parts: [Part], tag_count: Int) -> Sets {
  sizes = Set.of(parts.flat_map(part => part.sets.sizes())).keys()
  shelves = parallel.map(sizes, size => {
    var numbers = List<u32>(), earlier_sets = 0
    numbers.reserve_exact(parts.sum(part => part.sets.shelves.get(size)?.count() else 0))
    for part in parts {
      if part.sets.shelves.get(size) is some(shelf) {
        for number in shelf.numbers { numbers.push(u32(earlier_sets + number)) }
      }

      earlier_sets += part.sets.count
    }

    tags: Tags = if tag_count <= narrow_tag_count {
      :narrow(renumbered(parts, size, numbers.size, number => u16(number)))
    } else {
      :wide(renumbered(parts, size, numbers.size, number => number))
    }

    Shelf { size, numbers, tags }
  })

  var joined = Sets { count: parts.sum(part => Int(part.sets.count)) }
  for shelf in take shelves { joined.shelves[shelf.size] = shelf }
  joined
}

// Returns the tags of the parts' `count` sets of one size.
fn renumbered<T: Plain>(parts: [Part], size: Int, count: Int, convert: fn(u32) -> T) -> List<T> {
  var all = List<T>()
  all.reserve_exact(size * count)
  for part in parts {
    shelf = part.sets.shelves.get(size) else continue
    match shelf.tags {
      :narrow(tags) => {
        for tag in tags { all.push(convert(part.new_numbers[tag])) }
      }
      :wide(tags) => {
        for tag in tags { all.push(convert(part.new_numbers[tag])) }
      }
    }
  }

  all
}
