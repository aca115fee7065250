test "each set is ordered from its rarest tag to its commonest" {
  profiles = TagSets<Text>.of([["sql", "go", "zig"], ["go", "sql"], ["sql"]])
  ranked = Ranking(profiles).apply(profiles)
  expect ranked.get(0) == [1, 2, 3]
  expect ranked.get(1) == [2, 3]
  expect ranked.get(2) == [3]
}

test "tags that no profile has come first, and still count toward a set's size" {
  ranking = Ranking(TagSets<Text>.of([["sql", "go"], ["sql"]]))
  jobs = ranking.apply(TagSets<Text>.of([["sql", "cobol", "ada"], []]))
  expect jobs.count() == 2
  expect jobs.get(0) == [unknown, unknown, 2]
  expect jobs.get(1).is_empty()
}

test "no two tags have one rank, and a rarer tag has a lower one" (lists: List<List<u8>>) {
  ranking = Ranking(TagSets<u8>.of(lists))
  for a, rank_a in ranking.ranks {
    expect unknown < rank_a < ranking.rank_count()
    for b, rank_b in ranking.ranks {
      expect (a == b) == (rank_a == rank_b)
      if lists.count(list => list.has(a)) < lists.count(list => list.has(b)) {
        expect rank_a < rank_b
      }
    }
  }
}
