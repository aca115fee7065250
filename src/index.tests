// Returns how many profiles are in the list that a job goes through for one of its tags.
fn Index.list_size(self, tag: Tag) -> Int {
  number = @usage.position(tag) else panic("some profile has the tag")
  @catalog.lists.size_of(@catalog.families.of_tag[number])
}

test "a rare tag doesn't lead to a crowd of very short or very long profiles that lack it" {
  size = each(2, 128)
  crowd = List<List<Int>>.filled_by(3000, n => {
    [0, 1] + List.filled_by(size - 2, k => 10 + (n + k) % 1000)
  })

  few = List<List<Int>>.filled(4, [0, 1, 2, 3])
  expect Index(TagSets<Int>.of(few + crowd), Threshold(9, 10)).list_size(3) == few.size
}
