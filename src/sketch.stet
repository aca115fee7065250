// A sketch sums up a set in one word, as seen from one of its tags: how many tags come before that
// one, and roughly which come after it. Two sketches rule out most pairs that collide by chance,
// without a look at either set.

// The top 8 bits hold the tag's position, and each later tag sets one of the other 56.
internal type Sketch = u64

const tag_bits = 56
const tag_mask: u64 = (1 << tag_bits) - 1

// Later positions are stored as this one. That only lets more pairs through to be verified.
internal const last_position = 255

// Replaces `sketches` with one for each of the first `prefix_size` tags of a ranked set.
internal fn sketch_prefix(set: [u32], prefix_size: Size, edit sketches: List<Sketch>) {
  require prefix_size <= set.size

  sketches.clear()
  sketches.grow_by(prefix_size, 0)

  var later: u64 = 0
  for rank in set[prefix_size..] { later |= bit_of(rank) }
  for position in reverse 0..prefix_size {
    sketches[position] = (u64(min(position, last_position)) << tag_bits) | later
    later |= bit_of(set[position])
  }
}

// Neighboring ranks get different bits, so the commonest tags never hide each other.
fn bit_of(rank: u32) -> u64 { u64(1) << (rank % tag_bits) }

internal fn position_of(sketch: Sketch) -> Int { Int(sketch >> tag_bits) }

// Returns how many of one set's tags, at least, are missing from another. Both sketches have to be
// of the first tag that the sets share, so that all the tags before it are missing.
inline fn least_missing(sketch: Sketch, other: Sketch) -> Int {
  position_of(sketch) + (sketch & ~other & tag_mask).count_ones()
}

// A job's sketch, and how many tags it and a profile can each have that the other lacks.
internal data Filter { sketch: Sketch, job_spare: Int, profile_spare: Int }

// Adds the places of the profiles that might qualify to `survivors`, from `start` on, until it has
// `enough`. Returns the place to go on from. The profiles have to be in order of position.
internal fn Filter.sift(
  self,
  profiles: [Sketch],
  start: Int,
  enough: Int,
  edit survivors: List<Int>,
) -> Int {
  if position_of(@sketch) > @job_spare { return profiles.size }
  for at in start..profiles.size {
    profile = profiles[at]
    if position_of(profile) > @profile_spare { break }
    if least_missing(@sketch, profile) <= @job_spare
        and least_missing(profile, @sketch) <= @profile_spare {
      survivors.push(at)
      if survivors.size >= enough { return at + 1 }
    }
  }

  profiles.size
}
