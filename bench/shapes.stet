// Made-up tag sets, which are the same on every run.

import random

pub type Shape =
  // 4 to 20 of 50,000 skills. Most are from one of 500 trades, and the rest are general ones.
  | market
  // 3 to 6 of only 12 skills, so every list is crowded and most matches are ties.
  | crowded
  // 30 to 90 skills, from the same trades as `market`.
  | long
  // 4 to 20 of a million tags, with no trades. Each set is a variation on one of 500,000 others.
  | scattered
  // The same, but with 100 to 500 tags, and variations on one of 50,000.
  | documents

const trade_count = 500
const skills_per_trade = 80
const general_skills = 10_000

// Replaces `tags` with those of a collection's set. A tag may be repeated.
pub fn Shape.draw(self, seed: Int, number: Int, edit tags: List<Int>) {
  var rng = random.stream(seed, number)
  tags.clear()
  match self {
    :market => add_skills(edit rng, 4 + rng.below(17), edit tags)
    :long => add_skills(edit rng, 30 + rng.below(61), edit tags)
    :scattered => add_variation(edit rng, 500_000, 4, 20, edit tags)
    :documents => add_variation(edit rng, 50_000, 100, 500, edit tags)
    :crowded => {
      for _ in 0..3 + rng.below(4) { tags.push(rng.below(12)) }
    }
  }
}

fn add_skills(edit rng: random.Rng, count: Int, edit tags: List<Int>) {
  first_of_trade = general_skills + skills_per_trade * popular(edit rng, trade_count)
  for _ in 0..count {
    tags.push(
      if rng.chance(0.7) {
        first_of_trade + popular(edit rng, skills_per_trade)
      } else {
        popular(edit rng, general_skills)
      }
    )
  }
}

fn add_variation(
  edit rng: random.Rng,
  originals: Int,
  least: Int,
  most: Int,
  edit tags: List<Int>,
) {
  var original = random.stream(0, rng.below(originals))
  for _ in 0..least + original.below(most - least + 1) {
    tag = popular(edit original, 1_000_000)
    tags.push(if rng.chance(0.15) { popular(edit rng, 1_000_000) } else { tag })
  }
}

// Returns a number below `count`, where n comes up about 1 / (n + 1) times as often as 0 does.
pub fn popular(edit rng: random.Rng, count: Int) -> Int {
  F64(count + 1).pow(rng.float()).floor().to_int_clamped(1, count) - 1
}
