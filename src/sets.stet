// Sets of tag numbers, end to end.

import parallel
import ./threshold { Count }

// Tag numbers take two bytes each, as long as all of them fit in that.
const narrow_tag_count = 1 << 16

type Numbers = narrow(List<u16>) | wide(List<u32>)

// Set n is from `starts[n]` up to `starts[n + 1]`. Its tags are all different, and in no set order.
internal type Sets { numbers: Numbers, starts: List<Int> }

internal fn Sets.new() -> Sets { Sets { numbers: :narrow([]), starts: [0] } }

internal fn Sets.count(self) -> Count { @starts.size - 1 }

internal fn Sets.size_of(self, set: Int) -> Count { @starts[set + 1] - @starts[set] }

internal fn Sets.largest_size(self) -> Count {
  var largest = 0
  for set in 0..@count() { largest = max(largest, @size_of(set)) }
  largest
}

internal inline fn Sets.each_tag(self, set: Int, visit: fn(u32)) {
  (start, end) = (@starts[set], @starts[set + 1])
  match @numbers {
    :narrow(tags) => {
      for tag in tags[start..end] { visit(tag) }
    }
    :wide(tags) => {
      for tag in tags[start..end] { visit(tag) }
    }
  }
}

// Returns how many of a set's tags pass a test, and gives up once that can't come to `least`.
internal inline fn Sets.count_if_at_least(
  self,
  set: Int,
  least: Int,
  test: fn(u32) -> Bool,
) -> Int? {
  (start, end) = (@starts[set], @starts[set + 1])
  var most = end - start
  match @numbers {
    :narrow(tags) => {
      for tag in tags[start..end] {
        most -= Int(not test(tag))
        if most < least { break }
      }
    }
    :wide(tags) => {
      for tag in tags[start..end] {
        most -= Int(not test(tag))
        if most < least { break }
      }
    }
  }

  if most >= least { most } else { none }
}

// These start to load what `each_tag` will read. The second one reads what the first loads.
internal fn Sets.prefetch_start(self, set: Int) { @starts.prefetch(set) }

internal inline fn Sets.prefetch_tags(self, set: Int) {
  (first, last) = (@starts[set], @starts[set + 1] - 1)
  match @numbers {
    :narrow(tags) => {
      tags.prefetch(first)
      tags.prefetch(last)
    }
    :wide(tags) => {
      tags.prefetch(first)
      tags.prefetch(last)
    }
  }
}

// Adds a set, whose tags all have numbers below `tag_count`.
internal fn Sets.add(edit self, tags: [u32], tag_count: Int) {
  if tag_count > narrow_tag_count and @numbers is :narrow(narrow) {
    @numbers = :wide(narrow.map(tag => u32(tag)))
  }

  match edit @numbers {
    :narrow(all) => {
      for tag in tags { all.push(u16(tag)) }
    }
    :wide(all) => all.extend(tags)
  }

  @starts.push(@starts[@starts.size - 1] + tags.size)
}

// Some sets that numbered their tags by themselves, and the number that each of those should have.
internal data Part { sets: Sets, new_numbers: List<u32> }

// Puts the parts end to end, with their new numbers, which are all below `tag_count`.
internal fn Sets.joined(parts: [Part], tag_count: Int) -> Sets {
  var tag_bounds: List<Int> = [0], set_bounds: List<Int> = [1]
  for n, part in parts {
    tag_bounds.push(tag_bounds[n] + part.sets.starts[part.sets.count()])
    set_bounds.push(set_bounds[n] + part.sets.count())
  }

  var starts = List.filled(set_bounds[parts.size], 0)
  parallel.parts(edit starts, set_bounds, (n, edit ends) => {
    for set, edit end in ends { end = tag_bounds[n] + parts[n].sets.starts[set + 1] }
  })

  numbers: Numbers = if tag_count <= narrow_tag_count {
    :narrow(renumbered(parts, tag_bounds, number => u16(number)))
  } else {
    :wide(renumbered(parts, tag_bounds, number => number))
  }

  Sets { numbers, starts }
}

fn renumbered<T: Plain>(parts: [Part], bounds: [Int], convert: pure fn(u32) -> T) -> List<T> {
  var all = List.filled(bounds[parts.size], convert(0))
  parallel.parts(edit all, bounds, (n, edit out) => {
    new_numbers = parts[n].new_numbers[..]
    match parts[n].sets.numbers {
      :narrow(tags) => {
        for at, tag in tags { out[at] = convert(new_numbers[tag]) }
      }
      :wide(tags) => {
        for at, tag in tags { out[at] = convert(new_numbers[tag]) }
      }
    }
  })

  all
}
