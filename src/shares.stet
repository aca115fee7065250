// Divides the profiles among the pieces of a job that's matched pairwise.
//
// Each piece has a *share*, which is one stretch of the shelves, laid end to end in order of size.
// So a profile is only in one share, however many of the job's lists have it, and a piece needn't
// look at buckets of other sizes. The shares end where a sample of the job's candidates says to, so
// that they're even wherever those are.

import ./catalog { Sizes }
import ./counting { is_ascending, is_chain }
import ./threshold { max_count }

// A place on the shelf for a size.
internal data Address { size: u32, place: u32 }

const before_all = Address { size: 0, place: 0 }
const after_all = Address { size: u32.max_value(), place: u32.max_value() }

internal spec fn is_before(size: Int, place: Int, other: Address) -> Bool {
  size < other.size or (size == other.size and place < other.place)
}

internal spec fn are_in_order(a: Address, b: Address) -> Bool { not is_before(b.size, b.place, a) }

// The profiles from `start` up to `end`.
internal data Share { start: Address, end: Address }

internal spec fn Share.has(self, size: Int, place: Int) -> Bool {
  is_before(size, place, @end) and not is_before(size, place, @start)
}

internal spec fn Share.reaches(self, size: Int) -> Bool {
  min(@start.size, max_count) <= size <= @end.size
}

// Returns those of some sizes that the share reaches.
internal fn Share.sizes_among(self, sizes: Sizes) -> Sizes {
  claim every size: Int { result.has(size) == (sizes.has(size) and @reaches(size)) }

  Sizes {
    smallest: max(sizes.smallest, min(Int(@start.size), max_count)),
    largest: min(sizes.largest, Int(@end.size)),
  }
}

// Returns those of some places on the shelf for a size that are in the share.
internal fn Share.of(self, size: u32, places: [u32]) -> [u32] {
  claim if are_in_order(@start, @end) and is_ascending(places) {
    every place: u32 {
      result.has(place) == (places.has(place) and @has(size, place))
    }
  }

  places[count_before(size, places, @start)..count_before(size, places, @end)]
}

inline fn count_before(size: u32, places: [u32], address: Address) -> Int {
  if size == address.size {
    return places.partition_point(place => place < address.place)
  }

  if size < address.size { places.size } else { 0 }
}

// Some of a job's candidates, which stand for all of them. With none, its first piece has them all.
internal type Sample { internal readonly addresses: List<Address> }
  claim is_chain(@addresses, (a, b) => are_in_order(a, b))

internal fn Sample.new(take addresses: List<Address>) -> Sample {
  addresses.sort_by(address => (address.size, address.place))
  Sample { addresses }
}

// Where the shares have got to, after `done` of a job's `whole` cost.
spec fn reach(sample: [Address], done: Int, whole: Int) -> Address {
  if done <= 0 { return before_all }
  if done >= whole { return after_all }
  sample.get(sample.size * done / whole) else after_all
}

internal spec fn share_between(sample: [Address], start: Int, end: Int, whole: Int) -> Share {
  Share { start: reach(sample, start, whole), end: reach(sample, end, whole) }
}

// Returns the share of the piece that's from `start` up to `end` of a job's `whole` cost.
internal fn Sample.share(self, start: Int, end: Int, whole: Int) -> Share {
  claim if 0 <= start < end <= whole { result == share_between(@addresses, start, end, whole) }

  Share { start: @boundary(start, whole), end: @boundary(end, whole) }
}

fn Sample.boundary(self, done: Int, whole: Int) -> Address {
  if done == 0 { return before_all }
  @addresses.get(Int(i128(@addresses.size) * done / whole)) else after_all
}

internal proof fn shares_run_forward(sample: Sample, start: Int, end: Int, whole: Int) {
  spec share = share_between(sample.addresses, start, end, whole)

  require start <= end

  claim are_in_order(share.start, share.end)
}
