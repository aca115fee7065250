// Checks that a search costs about what an easier one of the same size does. Each kind of input has
// cases at full size, and smaller ones that are drawn from a seed. It needs Linux.

import ./best_few
import ./duplicates
import ./keywords
import ./pauses
import ./thresholds
import ./trials { Verdict }

fn main() -> u8 {
  var verdict = Verdict {}
  match Env.args().map(arg => arg.utf8_lossy()) {
    ["thresholds"] => thresholds.at_full_size(edit verdict)
    ["thresholds", word] if word.to_int() is some(seed) => thresholds.drawn(edit verdict, seed)
    ["keywords"] => keywords.at_full_size(edit verdict)
    ["keywords", word] if word.to_int() is some(seed) => keywords.drawn(edit verdict, seed)
    ["pauses"] => pauses.at_full_size(edit verdict)
    ["pauses", word] if word.to_int() is some(seed) => pauses.drawn(edit verdict, seed)
    ["best_few"] => best_few.at_full_size(edit verdict)
    ["best_few", word] if word.to_int() is some(seed) => best_few.drawn(edit verdict, seed)
    ["duplicates"] => duplicates.at_full_size(edit verdict)
    ["duplicates", word] if word.to_int() is some(seed) => duplicates.drawn(edit verdict, seed)
    else => {
      Log.line("usage: costs thresholds|keywords|pauses|best_few|duplicates [SEED]")
      return 2
    }
  }

  u8(verdict.has_failed)
}
