// Checks that a search costs about what an easier one of the same size does. Each kind of input has
// cases at full size. It needs Linux.

import ./thresholds
import ./trials { Verdict }

fn main() -> u8 {
  var verdict = Verdict {}
  match Env.args().map(arg => arg.utf8_lossy()) {
    ["thresholds"] => thresholds.at_full_size(edit verdict)
    else => {
      Log.line("usage: costs thresholds")
      return 2
    }
  }

  u8(verdict.has_failed)
}
