fn sketch_at(set: [u32], position: Int) -> Sketch {
  var sketches = List<Sketch>()
  sketch_prefix(set, position + 1, edit sketches)
  sketches[position]
}

test "it counts the tags before the shared one, and those after it that the other set lacks" {
  mine = sketch_at([1, 2, 5, 6, 7, 8], 2)
  theirs = sketch_at([5, 7, 9], 0)
  expect least_missing(mine, theirs) == 4
  expect least_missing(theirs, mine) == 1
}

test "a position that doesn't fit is stored as the last that does" {
  long = List.filled_by(400, rank => u32(rank))
  expect position_of(sketch_at(long, 254)) == 254
  expect position_of(sketch_at(long, 256)) == 255
}

test "it never says that more tags are missing than are" (a: List<u8>, b: List<u8>, both: u8) {
  mine = Set.of(a + [both]).map(rank => u32(rank)).sorted()
  theirs = Set.of(b + [both]).map(rank => u32(rank)).sorted()
  i = mine.find_where(rank => theirs.has(rank)) else panic("they share a tag")
  j = theirs.find(mine[i]) else panic("they share that tag")

  missing = mine.count(rank => not theirs.has(rank))
  expect least_missing(sketch_at(mine, i), sketch_at(theirs, j)) <= missing
}
