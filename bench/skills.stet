// The sets of skills in a marketplace's full run.

import random
import ./shapes { popular }

const trade_count = 200
const skills_per_trade = 100
const general_skills = 5000
const most_from_trade = 90

pub const skill_count = general_skills + trade_count * skills_per_trade

pub table Side | seed: Int | least: Int | most: Int {
  job          | 1         | 3          | 12
  profile      | 2         | 5          | 30
}

// Replaces `skills` with a set's, which are all different. One set in twenty is long.
pub fn Side.draw(self, number: Int, edit skills: List<Int>) {
  var rng = random.stream(@seed, number)
  size = if rng.chance(0.05) { 30 + rng.below(61) } else { @least + rng.below(@most - @least + 1) }
  draw_skills(edit rng, size, edit skills)
}

pub fn draw_skills(edit rng: random.Rng, size: Int, edit skills: List<Int>) {
  first_of_trade = general_skills + skills_per_trade * popular(edit rng, trade_count)

  skills.clear()
  var from_trade = 0
  for count in 0..size {
    is_general = rng.chance(0.25) or from_trade == most_from_trade
    from_trade += Int(not is_general)
    while skills.size == count {
      skills.push_unique(
        if is_general {
          popular(edit rng, general_skills)
        } else {
          first_of_trade + popular(edit rng, skills_per_trade)
        }
      )
    }
  }
}
