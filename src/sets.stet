// Sets of tag numbers, kept on a *shelf* for each size.
//
// A search goes through sets of one size at a time. On a shelf those are close together in memory,
// and a set's *place* there says where its tags are, with no table to read first.

part proofs/sets

import ./counting { is_ascending, is_distinct }
import ./threshold { Count, max_count }

// Tag numbers take two bytes each, as long as all of them fit in that.
const narrow_tag_count = 1 << 16

type Tags = narrow(List<u16>) | wide(List<u32>)

// The sets of one size, end to end in the order that they were added, and each one's number. A
// set's tags are all different, and in no set order.
internal type Shelf {
  internal readonly size: Count,
  internal readonly numbers: List<u32>,
  tags: Tags,
}

fn Shelf.new(size: Count) -> Shelf { Shelf { size, numbers: [], tags: :narrow([]) } }

inline fn Shelf.widen_for(edit self, tag_count: Int) {
  claim @tags.items() == (old @tags).items()

  if tag_count > narrow_tag_count and @tags is :narrow(narrow) {
    @tags = :wide(narrow.map(tag => u32(tag)))
  }
}

internal fn Shelf.count(self) -> Int { @numbers.size }

// The tags of the set at a place.
internal spec fn Shelf.tags_at(self, place: Int) -> [u32] { row(@tags.items(), @size, place) }

// Visits each tag of a set, with the number of those before it.
internal inline fn Shelf.each_tag(self, place: u32, visit: fn(Int, u32)) {
  @each_tag_in(place, 1, visit)
}

// Replaces a list with the tags of the set at a place.
internal inline fn Shelf.copy_tags(self, place: u32, edit tags: List<u32>) {
  claim tags == @tags_at(place)

  tags.clear()
  @each_tag(place, (_, tag) => tags.push(tag))
}

// Visits the tags of `count` sets in a row.
inline fn Shelf.each_tag_in(self, first_place: Int, count: Int, visit: fn(Int, u32)) {
  (start, end) = (first_place * @size, (first_place + count) * @size)
  match @tags {
    :narrow(tags) => {
      for at, tag in tags[start..end] { visit(at, tag) }
    }
    :wide(tags) => {
      for at, tag in tags[start..end] { visit(at, tag) }
    }
  }
}

// Returns how many of a set's tags pass a test, and gives up once that can't come to `least`.
internal inline fn Shelf.count_if_at_least(
  self,
  place: u32,
  least: Int,
  test: fn(u32) -> Bool,
) -> Int? {
  claim (result is not none) == (@tags_at(place).count(test) >= least)
  claim if result is some(count) { count == @tags_at(place).count(test) }

  start = Int(place) * @size
  var most: Int = @size
  match @tags {
    :narrow(tags) => {
      for at, tag in tags[start..start + @size] {
        invariant most == @size - at + @tags_at(place)[..at].count(test)

        most -= Int(not test(tag))
        if most < least { break }
      }
    }
    :wide(tags) => {
      for at, tag in tags[start..start + @size] {
        invariant most == @size - at + @tags_at(place)[..at].count(test)

        most -= Int(not test(tag))
        if most < least { break }
      }
    }
  }

  if most >= least { most } else { none }
}

// Starts to load a set's tags, or the first few hundred bytes of a long one's.
internal inline fn Shelf.prefetch(self, place: u32) {
  start = Int(place) * @size
  match @tags {
    :narrow(tags) => prefetch_items(tags, start, @size, 32)
    :wide(tags) => prefetch_items(tags, start, @size, 16)
  }
}

inline fn prefetch_items<T>(items: [T], start: Int, count: Int, per_line: Int) {
  items.prefetch(start)
  items.prefetch(start + count - 1)
  for at in per_line..min(count, 8 * per_line) by per_line { items.prefetch(start + at) }
}

// An empty set is counted, but is on no shelf.
internal type Sets {
  internal readonly count: Count = 0,
  shelves: Map<Int, Shelf> = Map(),
  // Each set's tags, by its number.
  internal readonly lists: ProofOnly<List<List<u32>>> = proof_only([]),
}
  claim @lists.size == @count and every list in @lists { is_distinct(list) }
  claim every list in @lists { list.size == 0 or @shelves.has(list.size) }
  claim every size, shelf in @shelves { shelf.size == size and shelf.holds(@lists) }

internal fn Sets.new() -> Sets {
  claim result.count == 0

  Sets {}
}

// Returns the shelves' sizes, in ascending order.
internal fn Sets.sizes(self) -> List<Int> {
  claim every j in 0..result.size {
    every i in 0..j { result[i] < result[j] }
  }

  claim every size: Count { @numbers(size).size == 0 or result.has(size) }

  @shelves.keys().sorted()
}

// The tags of the set that has this number.
internal spec fn Sets.tags(self, number: Int) -> [u32] {
  claim is_distinct(result) and result.size <= max_count

  @lists.get(number) else []
}

// The numbers of the sets on a shelf, by their places.
internal spec fn Sets.numbers(self, size: Int) -> [u32] {
  opaque

  claim is_ascending(result)
  claim every number in result { number < @count and @tags(number).size == size and size > 0 }

  if @shelves.get(size) is some(shelf) { shelf.numbers } else { [] }
}

// Where a set is on its shelf.
internal spec fn Sets.place_of(self, number: Int) -> Int {
  opaque

  claim if @tags(number).size > 0 {
    0 <= result < @numbers(@tags(number).size).size
      and @numbers(@tags(number).size)[result] == number
  }

  @numbers(@tags(number).size).find_where(own => own == number) else 0
}

internal spec fn Shelf.is_in(self, sets: Sets) -> Bool {
  @size > 0
    and @numbers == sets.numbers(@size)
    and every place, number in @numbers { @tags_at(place) == sets.tags(number) }
}

internal fn Sets.shelf(self, size: Int) -> read Shelf {
  claim result.size == size and result.is_in(self)

  @shelves[size]
}

// Adds a set, whose tags all have numbers below `tag_count`.
internal fn Sets.add(edit self, tags: [u32], tag_count: Int) {
  proved require is_distinct(tags)
  claim @lists == old @lists + [tags]

  spec before = @lists
  @count += 1
  @lists = proof_only(@lists + [tags])
  if tags.is_empty() { return }

  edit shelf = @shelves.get_or_insert_by(tags.size, () => Shelf(tags.size))
  spec was = shelf
  shelf.widen_for(tag_count)
  shelf.push(u32(@count - 1), tags)
  proof pushing_holds(was, shelf, before, tags)
}

inline fn Shelf.push(edit self, number: u32, tags: [u32]) {
  claim @numbers == old @numbers + [number] and @tags.items() == (old @tags).items() + tags

  @numbers.push(number)
  match edit @tags {
    :narrow(all) => {
      for tag in tags { all.push(u16(tag)) }
    }
    :wide(all) => all.extend(tags)
  }
}

// The places from `start` up to `end` on the shelf for `size`.
internal data Span { size: Count, start: u32, end: u32 }

// Cuts the shelves into spans with about `most_tags` tags at most, in order of size and then place.
internal fn Sets.spans(self, most_tags: Int) -> List<Span> {
  claim are_in_order(result) and every span in result { span.is_in(self) }
  claim every size: Count { covers(result, size, @numbers(size).size) }

  var spans = List<Span>()
  sizes = @sizes()
  for at, size in sizes {
    invariant are_in_order(spans)
      and every span in spans { span.is_in(self) and sizes[..at].has(span.size) }
    invariant every done in sizes[..at] { covers(spans, done, @numbers(done).size) }

    count = @shelf(size).count()
    spans.append(spans_of(size, count, count.ceil_div((count * size).ceil_div(most_tags))))
  }

  spans
}

fn spans_of(size: Count, count: Count, step: Int) -> List<Span> {
  require step > 0

  claim are_in_order(result) and covers(result, size, count)
  claim every span in result { span.size == size and span.start < span.end <= count }

  var spans = List<Span>(), start = 0
  while start < count {
    end = min(start + step, count)
    spans.push(Span { size, start: u32(start), end: u32(end) })
    start = end
  }

  spans
}

// Returns the sum of the sets' sizes.
internal fn Sets.total_size(self) -> Int {
  var total = 0
  for size, shelf in @shelves { total += size * shelf.count() }
  total
}

// Forgets the sets, but keeps their memory for more.
internal fn Sets.clear(edit self) {
  claim @count == 0

  @count = 0
  @lists = proof_only([])
  for _, edit shelf in @shelves {
    shelf.numbers.clear()
    match edit shelf.tags {
      :narrow(tags) => tags.clear()
      :wide(tags) => tags.clear()
    }
  }
}

// Some sets that numbered their tags by themselves, and the number that each of those should have.
internal data Part { sets: read Sets, new_numbers: [u32] }

// The part's sets, with their tags' new numbers.
internal spec fn Part.lists(self) -> [List<u32>] {
  @sets.lists.map(list => renumbered(list, @new_numbers))
}

// Adds the parts' sets in order, with their new numbers, which are all below `tag_count`.
internal fn Sets.add_parts(edit self, parts: [Part], tag_count: Int) {
  proved require every part in parts {
    every list in part.lists() { is_distinct(list) }
  }

  claim @lists == old @lists + joined(parts)

  for part in parts {
    for size, _ in part.sets.shelves { _ = @shelves.get_or_insert_by(size, () => Shelf(size)) }
  }

  spec all = @lists + joined(parts)
  prove every list in all { list.size == 0 or @shelves.has(list.size) }

  var shelves = replace(edit @shelves, Map()).into_list()
  (first_number, lists) = (@count, @lists)
  spec before = shelves
  shelves.parallel_each((_, edit entry) => {
    entry.1.add_parts(parts, tag_count, first_number, lists)
  })

  prove every at, entry in shelves {
    entry.0 == before[at].0 == entry.1.size and entry.1.holds(all)
  }

  @shelves = Map.of_pairs(shelves)
  @count += parts.sum(part => Int(part.sets.count))
  @lists = proof_only(all)
  proof joined_size(parts)
}

fn Shelf.add_parts(
  edit self,
  parts: [Part],
  tag_count: Int,
  first_number: Count,
  lists: ProofOnly<List<List<u32>>>,
) {
  claim if (old self).holds(lists) and first_number == lists.size { @holds(lists + joined(parts)) }
  claim @size == old @size

  spec held = @holds(lists) and first_number == lists.size
  @widen_for(tag_count)
  var earlier_sets: Int = first_number
  for at, part in parts {
    invariant earlier_sets == first_number + joined(parts[..at]).size
    invariant if held { @holds(lists + joined(parts[..at])) }

    spec was = self
    if part.sets.shelves.get(@size) is some(more) {
      @extend(more, earlier_sets, part.new_numbers)
      proof if held {
        extending_holds(was, self, more, lists + joined(parts[..at]), part)
      }
    }

    earlier_sets += part.sets.count
  }
}

fn Shelf.extend(edit self, more: Shelf, earlier_sets: Int, new_numbers: [u32]) {
  claim @numbers.size == old @numbers.size + more.numbers.size
  claim @numbers[..old @numbers.size] == old @numbers
  claim every at, number in more.numbers {
    @numbers[old @numbers.size + at] == earlier_sets + number
  }

  claim if more.tags.items().size == more.size * more.numbers.size {
    @tags.items() == (old @tags).items() + renumbered(more.tags.items(), new_numbers)
  }

  for number in more.numbers { @numbers.push(u32(earlier_sets + number)) }
  match edit @tags {
    :narrow(all) => more.each_tag_in(0, more.count(), (_, tag) => all.push(u16(new_numbers[tag])))
    :wide(all) => more.each_tag_in(0, more.count(), (_, tag) => all.push(new_numbers[tag]))
  }
}
