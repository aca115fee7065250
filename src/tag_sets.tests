fn TagSets.tags_of(self, number: Int) -> List<Tag> {
  @tags[@starts[number]..@starts[number + 1]].map(tag => @usage.key_at(tag))
}

test "a repeated tag counts once, and an empty set still gets a number" {
  sets = TagSets<Text>.of([["go", "sql", "go"], [], ["sql"]])
  expect sets.count() == 3
  expect sets.tags_of(0) == ["go", "sql"]
  expect sets.tags_of(1).is_empty()
  expect sets.usage["go"].sets == 1
  expect sets.usage["sql"].sets == 2
}

test "a collection holds the sets that it was given" (lists: List<List<u8>>) {
  sets = TagSets<u8>.of(lists)
  expect sets.count() == lists.size
  for number, list in lists {
    expect sets.tags_of(number).sorted() == Set.of(list).keys().sorted()
  }

  for tag, usage in sets.usage { expect usage.sets == lists.count(list => list.has(tag)) }
}

test "a set is refused only if it doesn't fit" {
  sets = TagSets<Int>.of([[1], [2]])
  expect sets.check_room([], 2) fails :too_many_sets
  expect sets.check_room([3, 4], 3) fails :too_many_tags
  sets.check_room([1, 2, 3, 3], 3)
}
