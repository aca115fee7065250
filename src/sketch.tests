fn sketch_at(set: [u32], position: Int) -> Sketch {
  var sketches = List<Sketch>()
  sketch_prefix(set, position + 1, edit sketches)
  sketches[position]
}

test "it counts the tags before the shared one, and those after it that the other set lacks" {
  mine = sketch_at([1, 2, 5, 6, 7, 8], 2)
  theirs = sketch_at([5, 7, 9], 0)
  expect least_missing(mine, theirs) == 4
  expect least_missing(theirs, mine) == 1
}

test "a position that doesn't fit is stored as the last that does" {
  long = List.filled_by(400, rank => u32(rank))
  expect position_of(sketch_at(long, 254)) == 254
  expect position_of(sketch_at(long, 256)) == 255
}

test "it never says that more tags are missing than are" (a: List<u8>, b: List<u8>, both: u8) {
  mine = Set.of(a + [both]).map(rank => u32(rank)).sorted()
  theirs = Set.of(b + [both]).map(rank => u32(rank)).sorted()
  i = mine.find_where(rank => theirs.has(rank)) else panic("they share a tag")
  j = theirs.find(mine[i]) else panic("they share that tag")

  missing = mine.count(rank => not theirs.has(rank))
  expect least_missing(sketch_at(mine, i), sketch_at(theirs, j)) <= missing
}

type Spare = Int where 0 <= it <= 4
type Enough = Int where 1 <= it <= 40

// Sparse sketches with early positions, so that many are near the limits.
fn small_sketch(bits: u16) -> Sketch { (u64(bits >> 14) << tag_bits) | u64(bits & 0x3f) }

test "sifting a batch at a time gives each profile that's within both limits" (
  job: u16,
  others: List<u16>,
  job_spare: Spare,
  profile_spare: Spare,
  enough: Enough,
) {
  sketch = small_sketch(job)
  profiles = others.repeat(5).map(small_sketch).sorted_by(position_of)
  filter = Filter { sketch, job_spare, profile_spare }

  var found = List<Int>(), at = 0
  while at < profiles.size {
    var survivors = List<Int>()
    at = filter.sift(profiles, at, enough, edit survivors)
    found.append(survivors)
  }

  expect found == List.filled_by(profiles.size, n => n).filter(n => {
    least_missing(sketch, profiles[n]) <= job_spare
      and least_missing(profiles[n], sketch) <= profile_spare
  })
}
