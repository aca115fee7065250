fn TagSets.tags_of(self, number: Int) -> List<Tag> {
  var tags = List<u32>()
  for size in @sets.sizes() {
    place = @sets.shelf(size).numbers.find(u32(number)) else continue
    @sets.shelf(size).each_tag(u32(place), (_, tag) => tags.push(tag))
  }

  tags.map(tag => @numbering.usage.key_at(tag))
}

test "a repeated tag counts once, and an empty set still gets a number" {
  sets = TagSets<Text>.of([["go", "sql", "go"], [], ["sql"]])
  expect sets.count() == 3
  expect sets.tags_of(0) == ["go", "sql"]
  expect sets.tags_of(1).is_empty()
  expect sets.numbering.usage["go"].sets == 1
  expect sets.numbering.usage["sql"].sets == 2
}

type Few = Int where 1 <= it <= 5

test "a collection holds the sets that it was given" (
  first: List<List<u8>>,
  later: List<List<u8>>,
  helper_count: Few,
  per_turn: Few,
) {
  var sets = TagSets<u8>.with_helpers(first, helper_count, per_turn, max_count)
  for tags in later { sets.add(tags) }

  lists = first + later
  expect sets.count() == lists.size
  for number, list in lists {
    expect sets.tags_of(number).sorted() == Set.of(list).keys().sorted()
  }

  for tag, usage in sets.numbering.usage { expect usage.sets == lists.count(list => list.has(tag)) }
}

test "a set is refused only if it doesn't fit" {
  sets = TagSets<Int>.of([[1], [2]])
  expect sets.check_room([], 2) fails :too_many_sets
  expect sets.check_room([3, 4], 3) fails :too_many_tags
  sets.check_room([1, 2, 3, 3], 3)
}

test "parts that fit by themselves are refused if they don't fit together" {
  expect TagSets<Int>.with_helpers([[1], [1], [1]], 2, 5, 2) fails :too_many_sets
  expect TagSets<Int>.with_helpers([[1, 2], [3]], 2, 5, 2) fails :too_many_tags
  expect TagSets<Int>.with_helpers([[1, 2], [2]], 2, 5, 2).count() == 2
}

type SmallCapacity = Int where 0 <= it <= 12

test "sets are refused exactly when there are too many of them, or of their tags" (
  drawn: List<List<u8>>,
  helper_count: Few,
  per_turn: Few,
  capacity: SmallCapacity,
) {
  lists = drawn.first_items(8).map(list => list.map(tag => tag % 12))
  fits = lists.size <= capacity and Set.of(lists.flatten()).size <= capacity
  count = TagSets<u8>.with_helpers(lists, helper_count, per_turn, capacity).count() catch _ { -1 }
  expect count == if fits { lists.size } else { -1 }

  var one_by_one = TagSets<u8>.new(), has_room = true
  for tags in lists {
    one_by_one.check_room(tags, capacity) catch _ { has_room = false }
    one_by_one.add(tags)
  }

  expect has_room == fits
}

test "sets keep their tags when there come to be too many to number in two bytes" {
  tag_count = each(65_536, 65_537)
  lists: List<List<Int>> = [[7, 3], List.filled_by(tag_count - 1, n => n), [tag_count - 1, 3]]
  sets = TagSets<Int>.with_helpers(lists, each(1, 3), 1, max_count)
  for number, list in lists { expect sets.tags_of(number) == list }
}

test "adding to a collection leaves alone the sets that were shared from it" {
  var collection = TagSets<Int>.of([[1, 2]])
  shared = collection.sets
  collection.add([3])
  expect shared.count == 1 and collection.count() == 2
}
