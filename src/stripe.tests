import random
import ./sets { Sets }

fn Lanes.list(self) -> List<Int> {
  var lanes = List<Int>(), queue = @queue()
  while queue.pop() is some(lane) { lanes.push(lane) }
  lanes
}

fn first_few<rows>(stripe: Stripe, columns: [u32], job_size: Int) -> Tally<rows, 4> {
  match job_size {
    0..=4 => stripe.tally_first<rows, 4>(columns)
    5..=6 => stripe.tally_first<rows, 6>(columns)
    7..=8 => stripe.tally_first<rows, 8>(columns)
    9..=10 => stripe.tally_first<rows, 10>(columns)
    else => stripe.tally_first<rows, 12>(columns)
  }
}

// The job has the first `job_size` tags, and each profile has as many, out of twice that number.
fn check_counts<rows, digits>(seed: Int, profile_count: Int, job_size: Int) {
  var rng = random.new(seed), sets = Sets.new(), shared = List<Int>()
  tags = List.filled_by(2 * job_size, tag => u32(tag))
  for _ in 0..profile_count {
    overlap = rng.below(job_size + 1)
    set = rng.sample(tags[..job_size], overlap) + rng.sample(tags[job_size..], job_size - overlap)
    sets.add(set, tags.size)
    shared.push(set.count(tag => tag < job_size))
  }

  column_of = tags.map(tag => if tag < job_size { tag + 2 } else { unused_column })
  var columns = copy column_of[..job_size], stripe = Stripe()
  columns.grow_to(job_size.round_up(columns_per_step), empty_column)

  // Nothing is left of the first filling.
  profiles = List.filled_by(profile_count, profile => u32(profile))
  stripe.fill<rows>(sets.shelf(job_size), profiles.reversed(), column_of, job_size + 2)
  stripe.fill<rows>(sets.shelf(job_size), profiles, column_of, job_size + 2)

  tally = stripe.tally<rows, digits>(columns)
  for least in 1..=job_size + 1 {
    expected = profiles.map(lane => Int(lane)).filter(lane => shared[lane] >= least)
    expect tally.at_least(least).list() == expected
    expect tally.at_least(least).is_empty() == expected.is_empty()
    if job_size <= 12 {
      expect first_few<rows>(stripe, columns, job_size).at_least(least).list() == expected
    }
  }
}

type FourBits = Int where 1 <= it <= 15

test "each lane's count is the number of tags that its profile shares" (
  seed: u32,
  profile_count: u8,
  job_size: FourBits,
) {
  check_counts<1, 4>(seed, 1 + Int(profile_count), job_size)
}

test "the counts are right in every lane of a full stripe, and up to the most that fit" {
  check_counts<4, 4>(1, 4 * row_lanes, 15)
  check_counts<2, 7>(2, row_lanes + 1, 127)
}

test "a queue gives every lane once, in order" {
  expect Lanes<4>.all_if(true).list() == List.filled_by(4 * row_lanes, lane => lane)
  expect Lanes<4>.all_if(false).list().is_empty()
}
