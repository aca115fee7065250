// Sets of tag numbers, kept on a *shelf* for each size.
//
// A search goes through sets of one size at a time. On a shelf those are close together in memory,
// and a set's *place* there says where its tags are, with no table to read first.

import ./threshold { Count }

// Tag numbers take two bytes each, as long as all of them fit in that.
const narrow_tag_count = 1 << 16

type Tags = narrow(List<u16>) | wide(List<u32>)

// The sets of one size, end to end in the order that they were added, and each one's number. A
// set's tags are all different, and in no set order.
internal type Shelf {
  internal readonly size: Count,
  internal readonly numbers: List<u32>,
  tags: Tags,
}

fn Shelf.new(size: Count) -> Shelf { Shelf { size, numbers: [], tags: :narrow([]) } }

inline fn Shelf.widen_for(edit self, tag_count: Int) {
  if tag_count > narrow_tag_count and @tags is :narrow(narrow) {
    @tags = :wide(narrow.map(tag => u32(tag)))
  }
}

internal fn Shelf.count(self) -> Int { @numbers.size }

// The tags of the set at a place.
internal spec fn Shelf.tags_at(self, place: Int) -> [u32] {
  (start, end) = (place * @size, place * @size + @size)
  match @tags {
    :narrow(tags) if 0 <= start and end <= tags.size => tags[start..end].map(tag => u32(tag))
    :wide(tags) if 0 <= start and end <= tags.size => tags[start..end]
    else => []
  }
}

internal inline fn Shelf.each_tag(self, place: u32, visit: fn(u32)) {
  @each_tag_in(place, 1, visit)
}

// Visits the tags of `count` sets in a row.
inline fn Shelf.each_tag_in(self, first_place: Int, count: Int, visit: fn(u32)) {
  (start, end) = (first_place * @size, (first_place + count) * @size)
  match @tags {
    :narrow(tags) => {
      for tag in tags[start..end] { visit(tag) }
    }
    :wide(tags) => {
      for tag in tags[start..end] { visit(tag) }
    }
  }
}

// Returns how many of a set's tags pass a test, and gives up once that can't come to `least`.
internal inline fn Shelf.count_if_at_least(
  self,
  place: u32,
  least: Int,
  test: fn(u32) -> Bool,
) -> Int? {
  start = Int(place) * @size
  var most: Int = @size
  match @tags {
    :narrow(tags) => {
      for tag in tags[start..start + @size] {
        most -= Int(not test(tag))
        if most < least { break }
      }
    }
    :wide(tags) => {
      for tag in tags[start..start + @size] {
        most -= Int(not test(tag))
        if most < least { break }
      }
    }
  }

  if most >= least { most } else { none }
}

// Starts to load a set's tags, or the first few hundred bytes of a long one's.
internal inline fn Shelf.prefetch(self, place: u32) {
  start = Int(place) * @size
  match @tags {
    :narrow(tags) => prefetch_items(tags, start, @size, 32)
    :wide(tags) => prefetch_items(tags, start, @size, 16)
  }
}

inline fn prefetch_items<T>(items: [T], start: Int, count: Int, per_line: Int) {
  items.prefetch(start)
  items.prefetch(start + count - 1)
  for at in per_line..min(count, 8 * per_line) by per_line { items.prefetch(start + at) }
}

// An empty set is counted, but is on no shelf.
internal type Sets { internal readonly count: Count = 0, shelves: Map<Int, Shelf> = Map() }

internal fn Sets.new() -> Sets { Sets {} }

// Returns the shelves' sizes, in ascending order.
internal fn Sets.sizes(self) -> List<Int> { @shelves.keys().sorted() }

internal fn Sets.shelf(self, size: Int) -> read Shelf { @shelves[size] }

// The tags of the set that has this number.
internal spec fn Sets.tags_of(self, number: Int) -> [u32] {
  for _, shelf in @shelves {
    if shelf.numbers.find_where(other => other == number) is some(place) {
      return shelf.tags_at(place)
    }
  }

  []
}

// Adds a set, whose tags all have numbers below `tag_count`.
internal fn Sets.add(edit self, tags: [u32], tag_count: Int) {
  @count += 1
  if tags.is_empty() { return }

  edit shelf = @shelves.get_or_insert_by(tags.size, () => Shelf(tags.size))
  shelf.widen_for(tag_count)
  shelf.numbers.push(u32(@count - 1))
  match edit shelf.tags {
    :narrow(all) => {
      for tag in tags { all.push(u16(tag)) }
    }
    :wide(all) => all.extend(tags)
  }
}

// The places from `start` up to `end` on the shelf for `size`.
internal data Span { size: Count, start: u32, end: u32 }

// Cuts the shelves into spans with about `most_tags` tags at most, in order of size and then place.
internal fn Sets.spans(self, most_tags: Int) -> List<Span> {
  var spans = List<Span>()
  for size in @sizes() {
    count = @shelves[size].count()
    step = count.ceil_div((count * size).ceil_div(most_tags))
    for start in 0..count by step {
      spans.push(Span { size, start: u32(start), end: u32(min(start + step, count)) })
    }
  }

  spans
}

// Returns the sum of the sets' sizes.
internal fn Sets.total_size(self) -> Int {
  var total = 0
  for size, shelf in @shelves { total += size * shelf.count() }
  total
}

// Forgets the sets, but keeps their memory for more.
internal fn Sets.clear(edit self) {
  @count = 0
  for _, edit shelf in @shelves {
    shelf.numbers.clear()
    match edit shelf.tags {
      :narrow(tags) => tags.clear()
      :wide(tags) => tags.clear()
    }
  }
}

// Some sets that numbered their tags by themselves, and the number that each of those should have.
internal data Part { sets: read Sets, new_numbers: [u32] }

// Adds the parts' sets in order, with their new numbers, which are all below `tag_count`.
internal fn Sets.add_parts(edit self, parts: [Part], tag_count: Int) {
  for part in parts {
    for size, _ in part.sets.shelves { _ = @shelves.get_or_insert_by(size, () => Shelf(size)) }
  }

  var shelves = replace(edit @shelves, Map()).into_list()
  first_number = @count
  shelves.parallel_each((_, edit entry) => {
    entry.1.widen_for(tag_count)
    var earlier_sets: Int = first_number
    for part in parts {
      if part.sets.shelves.get(entry.0) is some(more) {
        entry.1.extend(more, earlier_sets, part.new_numbers)
      }

      earlier_sets += part.sets.count
    }
  })

  @shelves = Map.of_pairs(shelves)
  @count += parts.sum(part => Int(part.sets.count))
}

fn Shelf.extend(edit self, more: Shelf, earlier_sets: Int, new_numbers: [u32]) {
  for number in more.numbers { @numbers.push(u32(earlier_sets + number)) }
  match edit @tags {
    :narrow(all) => more.each_tag_in(0, more.count(), tag => all.push(u16(new_numbers[tag])))
    :wide(all) => more.each_tag_in(0, more.count(), tag => all.push(new_numbers[tag]))
  }
}
