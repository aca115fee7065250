import similar { Index, TagSets, Threshold }
import ./samples { in_full }

test "empty text is a tag, and spaces aren't trimmed" {
  index = Index(TagSets<Text>.of([["", "go"], ["", "go "], ["Go"]]), Threshold(1, 3))
  expect in_full(index.all_matches(TagSets<Text>.of([["", "go"]]))) == ["(0, 0) 2/2", "(0, 1) 1/3"]
}

test "a tag can be a skill with a level" {
  profiles = TagSets<(Text, Int)>.of([[("go", 2), ("sql", 1)], [("sql", 1), ("go", 3)]])
  job = TagSets<(Text, Int)>.of([[("go", 3), ("sql", 1)]])
  expect in_full(Index(profiles, Threshold(1, 3)).all_matches(job)) == ["(0, 1) 2/2", "(0, 0) 1/3"]
}
