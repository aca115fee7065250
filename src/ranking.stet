// Puts tags in one order, from rarest to commonest. A tag's place in that order is its *rank*.
//
// Any order would give the same matches. This one puts rare tags in the sets' prefixes, so that few
// pairs collide there by chance.

import parallel
import ./tag_sets { TagSets }
import ./threshold { Count }

// The rank of every tag that no profile has. Those are the rarest of all, and are never shared.
internal const unknown: u32 = 0

// Gives ranks from 1 up to the tags that profiles have.
internal type Ranking<Tag: Key + Copy> { ranks: Map<Tag, u32> }

// Sets whose tags have been replaced by their ranks, in ascending order.
internal type RankedSets { ranks: List<u32>, starts: List<Int> }

// Tags that are equally common stay in the order that they were first seen.
internal fn Ranking.new(profiles: TagSets<Tag>) -> Ranking<Tag> {
  var rarest_first = List.filled_by(profiles.usage.size, number => u32(number))
  rarest_first.sort_by_int(number => profiles.usage.value_at(number).sets)

  var ranks = Map<Tag, u32>()
  ranks.reserve(rarest_first.size)
  for place, number in rarest_first { ranks[profiles.usage.key_at(number)] = u32(place + 1) }
  Ranking { ranks }
}

// Returns a number that every rank is below.
internal fn Ranking.rank_count(self) -> Int { @ranks.size + 1 }

internal fn Ranking.apply(self, sets: TagSets<Tag>) -> RankedSets {
  rank_of = parallel.filled_by(sets.usage.size, number => {
    @ranks.get(sets.usage.key_at(number)) else unknown
  })

  var ranks = List<u32>(), starts: List<Int> = [0]
  for set in 0..sets.count() {
    sets.sets.each_tag(set, tag => ranks.push(rank_of[tag]))
    starts.push(ranks.size)
  }

  parallel.parts(edit ranks, starts, (_, edit set) => set.sort())
  RankedSets { ranks, starts }
}

internal fn RankedSets.count(self) -> Count { @starts.size - 1 }

internal fn RankedSets.largest_size(self) -> Count {
  var largest = 0
  for number in 0..@count() { largest = max(largest, @get(number).size) }
  largest
}

internal fn RankedSets.get(self, number: Int) -> [u32] {
  @ranks[@starts[number]..@starts[number + 1]]
}

// These start to load what `get` will read. The second one reads what the first loads.
internal fn RankedSets.prefetch_start(self, number: Int) { @starts.prefetch(number) }

internal fn RankedSets.prefetch_tags(self, number: Int) {
  @ranks.prefetch(@starts[number])
  @ranks.prefetch(@starts[number + 1] - 1)
}
