// Puts tags in one order, from rarest to commonest. A tag's place in that order is its *rank*.
//
// Any order would give the same matches. This one puts rare tags in the sets' prefixes, so that few
// pairs collide there by chance.

part proofs/rarity

import ./counting { has_same_items, is_distinct, same_items_count_alike }

const row_size = 16

internal type Rarity { internal readonly ranks: List<u32> }
  claim is_distinct(@ranks) and every rank in @ranks { rank < @ranks.size }

internal spec fn Rarity.rank(self, tag: u32) -> u32 { @ranks.get(tag) else tag }

// How many of a set's tags are rarer than this one.
internal spec fn Rarity.position(self, tags: [u32], tag: u32) -> Int {
  tags.count(other => @rank(other) < @rank(tag))
}

internal spec fn Rarity.is_in_order(self, tags: [u32]) -> Bool {
  every j in 0..tags.size {
    every i in 0..j { @rank(tags[i]) < @rank(tags[j]) }
  }
}

// A set's tags, from rarest to commonest.
internal spec fn Rarity.in_order(self, tags: [u32]) -> [u32] {
  opaque

  claim @is_in_order(result) and has_same_items(result, tags)

  last = tags.last() else return []
  rest = @in_order(tags[..tags.size - 1])
  rest.filter(tag => @rank(tag) < @rank(last))
    + [last]
    + rest.filter(tag => @rank(tag) > @rank(last))
}

// Takes the number of profiles that have each tag. Tags that are equally common stay in order.
internal fn Rarity.new(profile_counts: [u32]) -> Rarity {
  var rarest_first = List.filled_by(profile_counts.size, tag => u32(tag))
  rarest_first.sort_by_int(tag => profile_counts[tag])

  var ranks = List.filled(rarest_first.size, u32(0))
  for rank, tag in rarest_first {
    invariant every earlier in 0..rank { ranks[rarest_first[earlier]] == earlier }

    ranks[tag] = u32(rank)
  }

  prove every tag in 0..ranks.size { ranks[tag] < ranks.size and rarest_first[ranks[tag]] == tag }
  Rarity { ranks }
}

// Sorts a set's tags, which have to be different, from rarest to commonest.
internal simd fn Rarity.sort(self, edit tags: [u32]) {
  claim if is_distinct(old tags) { tags == @in_order(old tags) }

  match tags.size {
    0..=16 => @sort_by_counting<1>(edit tags)
    17..=128 => @sort_by_counting<8>(edit tags)
    // allow(slow-guard): the sort reads each of those ranks anyway.
    else => @sort_long(edit tags)
  }

  proof if is_distinct(old tags) { one_order(self, tags, old tags) }
}

fn Rarity.sort_long(self, edit tags: [u32]) {
  require every tag in tags { tag < @ranks.size }

  claim if is_distinct(old tags) { @is_in_order(tags) and has_same_items(tags, old tags) }

  tags.sort_by_int(tag => @ranks[tag])
}

// A tag's place is the number of tags that are rarer, which is counted for a row of them at a time.
inline fn Rarity.sort_by_counting<rows>(self, edit tags: [u32]) {
  require tags.size <= rows * row_size

  claim if is_distinct(old tags) { @is_in_order(tags) and has_same_items(tags, old tags) }

  var unsorted = [u32(0); rows * row_size], ranks = [u32(0); rows * row_size]
  for at, tag in tags {
    invariant every i in 0..at { unsorted[i] == tags[i] and ranks[i] == @rank(tags[i]) }

    unsorted[at] = tag
    ranks[at] = @ranks[tag]
  }

  var places = [u32(0); rows * row_size]
  for start in 0..tags.size by row_size {
    rarer = count_lower(ranks[..tags.size], ranks[start..start + row_size])
    for k in 0..row_size { places[start + k] = rarer[k] }
  }

  prove every i in 0..tags.size { places[i] == @position(tags, tags[i]) }
  proof positions_keep_order(self, tags)
  for at in 0..tags.size {
    invariant if is_distinct(old tags) {
      every i in 0..at { tags[places[i]] == unsorted[i] }
    }

    tags[places[at]] = unsorted[at]
  }

  proof if is_distinct(old tags) { placing_sorts(self, old tags, tags) }
}

// Returns how many of the ranks are lower than each of those in a row.
inline fn count_lower(ranks: [u32], row: [u32]) -> [u32; row_size] {
  require row.size == row_size

  claim every k in 0..row_size { result[k] == ranks.count(rank => rank < row[k]) }

  var lower = [u32(0); row_size]
  for rank in ranks {
    for k in 0..row_size { lower[k] += u32(rank < row[k]) }
  }

  lower
}
