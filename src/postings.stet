// The inverted index: for each tag, the profiles that have it in their prefix.
//
// A tag's list is sorted by the profile's size, then by the tag's position in the profile, and then
// by the profile's number. So the profiles of a suitable size are one stretch of the list, and in
// each size, those that have enough tags left come first.

import parallel
import ./ranking { RankedSets }
import ./sketch { Sketch, position_of, sketch_prefix }
import ./threshold { Threshold }

// Tags are dealt out to shards by rank. Each shard is built on one thread, mostly in its cache.
const shard_count = 256

// The profiles are read in this many batches.
const batch_count = 16

internal type Postings { shards: List<Shard> }

// Holds its tags' lists end to end. `sketches` and `profiles` each have an item for every entry,
// and are apart because most entries are ruled out by their sketch alone.
internal type Shard {
  // The buckets of the tag in slot n are from `first_buckets[n]` up to `first_buckets[n + 1]`.
  first_buckets: List<Int>,
  buckets: List<Bucket>,
  internal readonly sketches: List<Sketch>,
  internal readonly profiles: List<u32>,
}

// The entries of one tag's list whose profiles have the same size. It's never empty.
internal data Bucket { start: Int, count: u32, set_size: u32 }

// The part of one tag's list that has profiles of a suitable size.
internal data Candidates { shard: read Shard, buckets: [Bucket] }

// An entry on its way to a shard. Its key packs the slot, size and position in 23, 31 and 8 bits.
type Entry { key: Int, sketch: Sketch, profile: u32 }

fn Entry.new(slot: Int, set_size: Int, sketch: Sketch, profile: u32) -> Entry {
  Entry { key: (slot << 39) | (set_size << 8) | position_of(sketch), sketch, profile }
}

fn Entry.slot(self) -> Int { @key >> 39 }
fn Entry.set_size(self) -> u32 { u32((@key >> 8) & 0x7fff_ffff) }

internal fn Postings.new(profiles: RankedSets, rank_count: Int, threshold: Threshold) -> Postings {
  batches = parallel.filled_by(batch_count, batch => {
    start = profiles.count() * batch / batch_count
    end = profiles.count() * (batch + 1) / batch_count
    entries_by_shard(profiles, start, end, threshold)
  })

  shards = parallel.filled_by(shard_count, shard => {
    var entries = List<Entry>()
    entries.reserve(batches.sum(batch => batch[shard].size))
    for batch in batches { entries.extend(batch[shard]) }

    // The sort is stable, so equal keys stay in the order of their profiles.
    entries.sort_by_int(entry => entry.key)
    Shard(entries, rank_count.ceil_div(shard_count))
  })

  Postings { shards }
}

fn entries_by_shard(
  profiles: RankedSets,
  start: Int,
  end: Int,
  threshold: Threshold,
) -> List<List<Entry>> {
  var shards = List.filled(shard_count, List<Entry>()), sketches = List<Sketch>()
  for profile in start..end {
    set = profiles.get(profile)
    sketch_prefix(set, threshold.prefix_size(set.size), edit sketches)
    for position, sketch in sketches {
      rank = set[position]
      shards[rank % shard_count].push(Entry(rank / shard_count, set.size, sketch, u32(profile)))
    }
  }

  shards
}

fn Shard.new(sorted: [Entry], slot_count: Int) -> Shard {
  var first_buckets = List<Int>(), buckets = List<Bucket>()
  for at, entry in sorted {
    is_new_tag = entry.slot() >= first_buckets.size
    if is_new_tag { first_buckets.grow_to(entry.slot() + 1, buckets.size) }
    if is_new_tag or entry.set_size() != sorted[at - 1].set_size() {
      buckets.push(Bucket { start: at, count: 0, set_size: entry.set_size() })
    }

    buckets[buckets.size - 1].count += 1
  }

  first_buckets.grow_to(slot_count + 1, buckets.size)
  Shard {
    first_buckets,
    buckets,
    sketches: sorted.map(entry => entry.sketch),
    profiles: sorted.map(entry => entry.profile),
  }
}

// Returns a tag's entries for profiles whose size is from `smallest` to `largest`, inclusive.
internal fn Postings.candidates(self, rank: u32, smallest: Int, largest: Int) -> Candidates {
  shard = @shards[rank % shard_count]
  slot = rank / shard_count
  all = shard.buckets[shard.first_buckets[slot]..shard.first_buckets[slot + 1]]
  large_enough = all[all.partition_point(bucket => bucket.set_size < smallest)..]
  count = large_enough.partition_point(bucket => bucket.set_size <= largest)
  Candidates { shard, buckets: large_enough[..count] }
}

// Returns where the entries with the same position as the one at `start` end, in a bucket that goes
// on to `end`. Those are a *run*, and are in order of profile.
internal fn Shard.end_of_run(self, start: Int, end: Int) -> Int {
  position = position_of(@sketches[start])
  start + @sketches[start..end].partition_point(sketch => position_of(sketch) == position)
}

// The candidates are `count()` of their shard's entries in a row, from `start()` on.
internal fn Candidates.start(self) -> Int {
  if @buckets.is_empty() { 0 } else { @buckets[0].start }
}

internal fn Candidates.count(self) -> Int {
  last = @buckets.last() else return 0
  last.end() - @start()
}

internal fn Bucket.end(self) -> Int { @start + @count }

// Returns the bucket's entries that are from `start` up to `end`, if there are any.
internal fn Bucket.within(self, start: Int, end: Int) -> Bucket? {
  first = max(@start, start)
  count = min(@end(), end) - first
  if count > 0 {
    Bucket { start: first, count: u32(count), set_size: @set_size }
  } else {
    none
  }
}
