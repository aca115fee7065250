import random
import ./families { families_by_remainder }

// All the tags are one family, and each profile has `size` of them.
fn kinship_of(profile_count: Int, size: Int, tag_count: Int) -> Kinship {
  var rng = random.new(1), profiles = Sets.new()
  tags = List.filled_by(tag_count, tag => u32(tag))
  for _ in 0..profile_count {
    first = rng.below(tag_count - size + 1)
    profiles.add(tags[first..first + size], tag_count)
  }

  Kinship(profiles, Rarity(List.filled(tag_count, u32(1))), families_by_remainder(tag_count, 1))
}

test "a large, loose family is broken up at a high threshold, but not at a low one" {
  kinship = kinship_of(80_000, 50, 3000)
  expect kinship.families_at(Threshold.percent(100)).count == 3000
  expect kinship.families_at(Threshold.percent(20)).count == 1
}

test "a family is kept if it's small, or if its profiles would collide anyway" {
  kinship = if each(true, false) { kinship_of(2000, 50, 3000) } else { kinship_of(80_000, 50, 51) }
  expect kinship.families_at(Threshold.percent(100)).count == 1
}
