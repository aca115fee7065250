import ./ranking { Ranking }
import ./tag_sets { TagSets }

// Returns the size, position and profile of each entry.
fn Candidates.entries(self) -> List<(Int, Int, Int)> {
  var entries = List<(Int, Int, Int)>()
  for bucket in @buckets {
    for at in bucket.start..bucket.end() {
      entries.push((bucket.set_size, position_of(@shard.sketches[at]), @shard.profiles[at]))
    }
  }

  entries
}

fn check_lists(lists: [List<Int>], threshold: Threshold, smallest: Int, largest: Int) {
  sets = TagSets<Int>.of(lists)
  ranking = Ranking(sets)
  profiles = ranking.apply(sets)
  postings = Postings(profiles, ranking.rank_count(), threshold)

  for rank in 0..ranking.rank_count() {
    var expected = List<(Int, Int, Int)>()
    for profile in 0..profiles.count() {
      set = profiles.get(profile)
      position = set[..threshold.prefix_size(set.size)].find(u32(rank)) else continue
      if smallest <= set.size <= largest { expected.push((set.size, position, profile)) }
    }

    expect postings.candidates(u32(rank), smallest, largest).entries() == expected.sorted()
  }
}

type Small = Int where 0 <= it < 12

test "a tag's list has the profiles with it in their prefix, in order" (
  lists: List<List<Small>>,
  smallest: Small,
  largest: Small,
) {
  check_lists(lists.map(list => list.map(tag => Int(tag))), Threshold(1, 2), smallest, largest)
}

test "tags that share a shard keep their own lists" {
  lists = List.filled_by(40, n => List.filled_by(20 + n % 3, i => 17 * n + i))
  check_lists(lists, Threshold(1, 3), 0, 100)
}
