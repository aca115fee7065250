// The inverted index, which has a list of profiles for each family of tags.
//
// A profile is listed under the family of each tag in its prefix, so any qualifying pair collides
// under the first tag that it shares. It's also listed under a family that it has two tags of. That
// adds very few entries, and a job that has been through its main family's list then knows that the
// profiles it hasn't met have at most one of those tags.
//
// A list is sorted by the profile's size, and then by its number.

import parallel
import ./families { Families }
import ./grade { largest_short_size }
import ./rarity { Rarity }
import ./sets { Sets }
import ./threshold { Count, Threshold }

// Families are dealt out to shards by number. Each shard is built on one thread, in its cache.
const shard_count = 256

// The profiles are read in up to this many batches, if each has enough for a thread.
const most_batches = 16
const least_batch_size = 2000

internal type Lists { shards: List<Shard> }

// Holds its families' lists end to end.
type Shard {
  // The buckets of the family in slot n are from `first_buckets[n]` up to `first_buckets[n + 1]`.
  first_buckets: List<Int>,
  buckets: List<Bucket>,
  profiles: List<u32>,
}

// The entries of one list whose profiles have the same class of size. It's never empty.
internal data Bucket { start: Int, count: u32, size_class: u32 }

// The part of one list that has profiles of a suitable size.
internal type Candidates { internal readonly buckets: [Bucket], profiles: [u32] }

// A size is its own class up to `largest_short_size`. Beyond that, each doubling has 16 classes.
fn size_class(size: Count) -> Int {
  claim 0 <= result < 512

  if size <= largest_short_size { return size }
  shift = size.bit_width() - 5
  64 + 16 * shift + (size >> shift)
}

// An entry on its way to a shard. It packs the slot, size class and profile in 23, 9 and 31 bits.
type Entry { bits: Int }

fn Entry.new(slot: Int, class: Int, profile: Int) -> Entry {
  Entry { bits: (slot << 40) | (class << 31) | profile }
}

fn Entry.bucket_key(self) -> Int { @bits >> 31 }
fn Entry.slot(self) -> Int { @bits >> 40 }
fn Entry.size_class(self) -> u32 { u32((@bits >> 31) & 511) }
fn Entry.profile(self) -> u32 { u32(@bits & 0x7fff_ffff) }

internal fn Lists.new(
  profiles: Sets,
  rarity: Rarity,
  families: Families,
  threshold: Threshold,
) -> Lists {
  batch_count = (profiles.count() / least_batch_size).clamp(1, most_batches)
  batches = parallel.filled_by(batch_count, batch => {
    var shards = List.filled(shard_count, List<Entry>())
    var lister = Lister { marks: List.filled(families.count, 0) }
    for profile in profiles.count() * batch / batch_count
        ..profiles.count() * (batch + 1) / batch_count {
      lister.tags.clear()
      profiles.each_tag(profile, tag => lister.tags.push(tag))
      rarity.sort(edit lister.tags)
      class = size_class(lister.tags.size)
      for family in lister.choose(profile, families, threshold.prefix_size(lister.tags.size)) {
        shards[family % shard_count].push(Entry(family / shard_count, class, profile))
      }
    }

    shards
  })

  shards = parallel.filled_by(min(shard_count, families.count), shard => {
    var entries = List<Entry>()
    entries.reserve(batches.sum(batch => batch[shard].size))
    for batch in batches { entries.extend(batch[shard]) }

    // The sort is stable, so each bucket stays in order of profile.
    entries.sort_by_int(entry => entry.bucket_key())
    Shard(entries, families.count.ceil_div(shard_count))
  })

  Lists { shards }
}

// Works out where profiles are listed, one after another in ascending order. A family's mark is
// `2 * profile + 1` once the profile has one tag of it, and one more once it's listed there.
type Lister { marks: List<u32>, tags: List<u32> = [], chosen: List<u32> = [] }

// Returns the families to list a profile under, whose sorted tags are in `tags`.
fn Lister.choose(edit self, profile: Int, families: Families, prefix_size: Int) -> edit [u32] {
  (seen, listed) = (u32(2 * profile + 1), u32(2 * profile + 2))
  @chosen.grow_to(@tags.size, 0)

  var count = 0
  for position, tag in @tags {
    family = families.of_tag[tag]
    before = @marks[family]
    is_listed = (position < prefix_size) | (before >= seen)
    @marks[family] = seen + u32(is_listed)
    @chosen[count] = family
    count += Int(is_listed & (before != listed))
  }

  @chosen[..count]
}

fn Shard.new(sorted: [Entry], slot_count: Int) -> Shard {
  var first_buckets = List<Int>(), buckets = List<Bucket>(), start = 0
  while start < sorted.size {
    first = sorted[start]
    var end = start + 1
    while end < sorted.size and sorted[end].bucket_key() == first.bucket_key() { end += 1 }

    first_buckets.grow_to(first.slot() + 1, buckets.size)
    buckets.push(Bucket { start, count: u32(end - start), size_class: first.size_class() })
    start = end
  }

  first_buckets.grow_to(slot_count + 1, buckets.size)
  Shard { first_buckets, buckets, profiles: sorted.map(entry => entry.profile()) }
}

fn Lists.whole(self, family: u32) -> Candidates {
  shard = @shards[family % shard_count]
  slot = family / shard_count
  buckets = shard.buckets[shard.first_buckets[slot]..shard.first_buckets[slot + 1]]
  Candidates { buckets, profiles: shard.profiles }
}

internal fn Lists.size_of(self, family: u32) -> Int { @whole(family).count() }

// Returns a family's entries for profiles whose size is from `smallest` to `largest`, inclusive.
// Beyond `largest_short_size`, some that are close to those sizes come with them.
internal fn Lists.candidates(self, family: u32, smallest: Count, largest: Count) -> Candidates {
  (lowest, highest) = (size_class(smallest), size_class(largest))
  all = @whole(family)
  large_enough = all.buckets[all.buckets.partition_point(bucket => bucket.size_class < lowest)..]
  count = large_enough.partition_point(bucket => bucket.size_class <= highest)
  Candidates { ..all, buckets: large_enough[..count] }
}

internal fn Candidates.count(self) -> Int {
  last = @buckets.last() else return 0
  last.start + last.count - @buckets[0].start
}

// Returns one of the buckets' profiles, in ascending order.
internal fn Candidates.profiles_in(self, bucket: Bucket) -> [u32] {
  @profiles[bucket.start..bucket.start + bucket.count]
}
