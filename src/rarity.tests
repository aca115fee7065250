import random

test "a set is ordered from its rarest tag to its commonest, and then by number" {
  var tags: List<u32> = [0, 3, 2, 1]
  Rarity([9, 4, 1, 4]).sort(edit tags)
  expect tags == [2, 1, 3, 0]
}

test "sets of every size are sorted as the standard sort would" (seed: u32, size: u8) {
  var rng = random.new(seed)
  counts = List.filled_by(300, _ => u32(rng.below(50)))
  var tags = rng.sample(List.filled_by(300, tag => u32(tag)), size)
  expected = tags.sorted_by(tag => (counts[tag], tag))
  Rarity(counts).sort(edit tags)
  expect tags == expected
}
