// A sketch sums up a set in one word, as seen from one of its tags: how many tags come before that
// one, and roughly which come after it. Two sketches rule out most pairs that collide by chance,
// without a look at either set.

// The top 8 bits hold the tag's position, and each later tag sets one of the other 56.
internal type Sketch = u64

const tag_bits = 56
const tag_mask: u64 = (1 << tag_bits) - 1

// Later positions are stored as this one. That only lets more pairs through to be verified.
internal const last_position = 255

// Replaces `sketches` with one for each of the first `prefix_size` tags of a ranked set.
internal fn sketch_prefix(set: [u32], prefix_size: Size, edit sketches: List<Sketch>) {
  require prefix_size <= set.size

  sketches.clear()
  sketches.grow_by(prefix_size, 0)

  var later: u64 = 0
  for rank in set[prefix_size..] { later |= bit_of(rank) }
  for position in reverse 0..prefix_size {
    sketches[position] = (u64(min(position, last_position)) << tag_bits) | later
    later |= bit_of(set[position])
  }
}

// Neighboring ranks get different bits, so the commonest tags never hide each other.
fn bit_of(rank: u32) -> u64 { u64(1) << (rank % tag_bits) }

internal fn position_of(sketch: Sketch) -> Int { Int(sketch >> tag_bits) }

// Returns how many of one set's tags, at least, are missing from another. Both sketches have to be
// of the first tag that the sets share, so that all the tags before it are missing.
inline fn least_missing(sketch: Sketch, other: Sketch) -> Int {
  position_of(sketch) + (sketch & ~other & tag_mask).count_ones()
}

// A job's sketch, and how many tags it and a profile can each have that the other lacks.
internal data Filter { sketch: Sketch, job_spare: Int, profile_spare: Int }

// Sketches are sifted this many at a time, as vectors where the processor can count their bits.
const row_size = 16

// How far ahead to load, in sketches. A row is two cache lines.
const lookahead = 4 * row_size

// Adds the places of the profiles that might qualify to `survivors`, from `start` on, and may stop
// once it has `enough`. Returns the place to go on from. The profiles have to be in order of
// position.
internal simd fn Filter.sift(
  self,
  profiles: [Sketch],
  start: Size,
  enough: Int,
  edit survivors: List<Int>,
) -> Int {
  if position_of(@sketch) > @job_spare { return profiles.size }

  var at = start
  while at + row_size <= profiles.size {
    row = profiles[at..at + row_size]
    if position_of(row[0]) > @profile_spare { return profiles.size }
    profiles.prefetch(at + lookahead)
    profiles.prefetch(at + lookahead + row_size / 2)

    var passed: u32 = 0
    for k in 0..row_size {
      passed |= if @lets_through(row[k]) { u32(1) << k } else { 0 }
    }

    while passed != 0 {
      survivors.push(at + passed.trailing_zeros())
      passed &= passed - 1
    }

    at += row_size
    if survivors.size >= enough { return at }
  }

  for place in at..profiles.size {
    if position_of(profiles[place]) > @profile_spare { break }
    if @lets_through(profiles[place]) { survivors.push(place) }
  }

  profiles.size
}

inline fn Filter.lets_through(self, profile: Sketch) -> Bool {
  job_fits = least_missing(@sketch, profile) <= @job_spare
  profile_fits = least_missing(profile, @sketch) <= @profile_spare
  job_fits & profile_fits
}
