// Puts tags in one order, from rarest to commonest. A tag's place in that order is its *rank*.
//
// Any order would give the same matches. This one puts rare tags in the sets' prefixes, so that few
// pairs collide there by chance.

const row_size = 16

internal type Rarity { internal readonly ranks: List<u32> }

// Takes the number of profiles that have each tag. Tags that are equally common stay in order.
internal fn Rarity.new(profile_counts: [u32]) -> Rarity {
  var rarest_first = List.filled_by(profile_counts.size, tag => u32(tag))
  rarest_first.sort_by_int(tag => profile_counts[tag])

  var ranks = List.filled(rarest_first.size, u32(0))
  for rank, tag in rarest_first { ranks[tag] = u32(rank) }
  Rarity { ranks }
}

// Sorts a set's tags, which have to be different, from rarest to commonest.
internal simd fn Rarity.sort(self, edit tags: [u32]) {
  match tags.size {
    0..=16 => @sort_by_counting<1>(edit tags)
    17..=128 => @sort_by_counting<8>(edit tags)
    else => tags.sort_by_int(tag => @ranks[tag])
  }
}

// A tag's place is the number of tags that are rarer, which is counted for a row of them at a time.
inline fn Rarity.sort_by_counting<rows>(self, edit tags: [u32]) {
  require tags.size <= rows * row_size

  var unsorted = [u32(0); rows * row_size], ranks = [u32(0); rows * row_size]
  for at, tag in tags {
    unsorted[at] = tag
    ranks[at] = @ranks[tag]
  }

  var places = [u32(0); rows * row_size]
  for start in 0..tags.size by row_size {
    row = ranks[start..start + row_size]
    var rarer = [u32(0); row_size]
    for rank in ranks[..tags.size] {
      for k in 0..row_size { rarer[k] += u32(rank < row[k]) }
    }

    for k in 0..row_size { places[start + k] = rarer[k] }
  }

  for at in 0..tags.size { tags[places[at]] = unsorted[at] }
}
