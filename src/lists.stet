// The inverted index, which has a list of profiles for each family of tags.
//
// A profile is listed under the family of each tag in its prefix, so any qualifying pair collides
// under the first tag that it shares. It's also listed under a family that it has two tags of. That
// adds very few entries, and a job that has been through its main family's list then knows that the
// profiles it hasn't met have at most one of those tags.
//
// A list is sorted by the profile's size, and then by its number.

import bitset { BitSet }
import masks
import parallel
import ./families { Families }
import ./grade { largest_short_size }
import ./rarity { Rarity }
import ./sets { Sets }
import ./threshold { Count, Threshold, max_count }

const class_count = 512

// A class of sizes is cut into several segments if it has more than this part of all the tags, and
// more than enough for a thread.
const largest_share = 16
const least_segment_tags = 20_000

// How many profiles ahead to load.
const lookahead = 8

// A *segment* has the entries of some profiles of one class of size. Each is built on one thread.
internal type Lists {
  segments: List<List<u32>>,
  // The buckets of family n are from `first_buckets[n]` up to `first_buckets[n + 1]`.
  first_buckets: List<Int>,
  buckets: List<Bucket>,
}

// The entries of one list that are in one segment. It's never empty. `earlier` counts the list's
// entries before these.
internal data Bucket { segment: u16, size_class: u16, start: u32, count: u32, earlier: u32 }

// The part of one list that has profiles of a suitable size.
internal type Candidates { internal readonly buckets: [Bucket], segments: [List<u32>] }

// A size is its own class up to `largest_short_size`. Beyond that, each doubling has 16 classes.
fn size_class(size: Count) -> Int {
  claim 0 <= result < class_count

  if size <= largest_short_size { return size }
  shift = size.bit_width() - 5
  64 + 16 * shift + (size >> shift)
}

// The profiles of one class of size, in order, and how many tags they have together.
type Class { profiles: List<u32> = [], tag_count: Int = 0 }

// A segment's entries are in order of `families`, and `counts` says how many each of those has.
type Segment { size_class: u16, entries: List<u32>, families: List<u32>, counts: List<u32> }

internal fn Lists.new(
  profiles: Sets,
  rarity: Rarity,
  families: Families,
  threshold: Threshold,
) -> Lists {
  classes = classes_of(profiles)
  all_tags = classes.sum(class => class.tag_count)
  most_tags = (all_tags / largest_share).clamp(least_segment_tags, max_count / 2)
  var groups = List<[u32]>()
  for class in classes {
    if class.tag_count == 0 { continue }
    group_size = class.profiles.size.ceil_div(class.tag_count.ceil_div(most_tags))
    for group in class.profiles.chunks(group_size) { groups.push(group) }
  }

  lister = Lister { profiles, rarity, family_of: families.of_tag, threshold }
  Lists.of(parallel.map(groups, group => lister.segment(group, families.count)), families.count)
}

fn classes_of(profiles: Sets) -> List<Class> {
  parallel.fold(
    profiles.count(),
    (profiles.count() / least_segment_tags).clamp(1, 8),
    List.filled(class_count, Class {}),
    (edit classes, profile) => {
      size = profiles.size_of(profile)
      edit class = classes[size_class(size)]
      class.profiles.push(u32(profile))
      class.tag_count += size
    },
    (edit classes, take later) => {
      for n, edit class in classes {
        class.profiles.extend(later[n].profiles)
        class.tag_count += later[n].tag_count
      }
    },
  )
}

// The segments have to be in the order that the lists are.
fn Lists.of(take segments: List<Segment>, family_count: Int) -> Lists {
  var first_buckets = List.filled(family_count + 1, 0)
  for segment in segments {
    for family in segment.families { first_buckets[Int(family) + 1] += 1 }
  }

  for family in 0..family_count { first_buckets[family + 1] += first_buckets[family] }

  no_bucket = Bucket { segment: 0, size_class: 0, start: 0, count: 0, earlier: 0 }
  var buckets = List.filled(first_buckets[family_count], no_bucket)
  var added = List.filled(family_count, (u32(0), u32(0))), entries = List<List<u32>>()
  for segment in take segments {
    var start: u32 = 0
    for n, family in segment.families {
      (count, (place, earlier)) = (segment.counts[n], added[family])
      buckets[first_buckets[family] + place] = Bucket {
        segment: u16(entries.size),
        size_class: segment.size_class,
        start,
        count,
        earlier,
      }

      added[family] = (place + 1, earlier + count)
      start += count
    }

    entries.push(segment.entries)
  }

  Lists { segments: entries, first_buckets, buckets }
}

// Works out where profiles are listed.
type Lister { profiles: read Sets, rarity: read Rarity, family_of: [u32], threshold: Threshold }

// The families that some profiles are listed under, end to end, and where each profile's end.
type Chosen { families: List<u32> = [], ends: List<u32> = [] }

fn Lister.segment(self, group: [u32], family_count: Int) -> Segment {
  size = @profiles.size_of(group[0])
  chosen = match size {
    0..=16 => @choose_by_masks<1>(group)
    17..=32 => @choose_by_masks<2>(group)
    33..=64 => @choose_by_masks<4>(group)
    else => @choose_by_sorting(group)
  }

  // This is a counting sort. `places` first counts each family's entries, and then says where its
  // next one goes.
  var places = List.filled(family_count, u32(0)), families = List<u32>()
  for family in chosen.families {
    if places[family] == 0 { families.push(family) }
    places[family] += 1
  }

  var counts = List<u32>(), total: u32 = 0
  for family in families {
    counts.push(places[family])
    total += replace(edit places[family], total)
  }

  var entries = List.filled(total, u32(0)), owner = 0
  for at, family in chosen.families {
    // Every profile is listed somewhere, so this keeps up.
    owner += Int(at == chosen.ends[owner])
    entries[places[family]] = group[owner]
    places[family] += 1
  }

  Segment { size_class: u16(size_class(size)), entries, families, counts }
}

inline fn Lister.prefetch_after(self, group: [u32], at: Int) {
  if group.get(at + 2 * lookahead) is some(later) { @profiles.prefetch_start(later) }
  if group.get(at + lookahead) is some(soon) { @profiles.prefetch_tags(soon) }
}

fn Lister.choose_by_sorting(self, group: [u32]) -> Chosen {
  var chosen = Chosen {}, tags = List<u32>(), seen = BitSet(), listed = BitSet()
  for at, profile in group {
    @prefetch_after(group, at)
    tags.clear()
    @profiles.each_tag(profile, tag => tags.push(tag))
    @rarity.sort(edit tags)

    prefix_size = @threshold.prefix_size(tags.size)
    for position, tag in tags {
      family = @family_of[tag]
      is_first = seen.add(family)
      if (position < prefix_size or not is_first) and listed.add(family) {
        chosen.families.push(family)
      }
    }

    for tag in tags {
      seen.remove(@family_of[tag])
      listed.remove(@family_of[tag])
    }

    chosen.ends.push(u32(chosen.families.size))
  }

  chosen
}

// Makes the same choices without sorting, for profiles of one size that fits in `rows` of 16 tags.
// It takes a family at a time, and only works out a tag's position if it's alone in its family.
simd fn Lister.choose_by_masks<rows>(self, group: [u32]) -> Chosen {
  size = @profiles.size_of(group[0])
  prefix_size = @threshold.prefix_size(size)

  // No family has the number that the spare places hold, and no tag is commoner.
  var families = [u32.max_value(); 16 * rows], ranks = [u32.max_value(); 16 * rows]
  var chosen = Chosen {}, count = 0
  chosen.ends.reserve_exact(group.size)
  for at, profile in group {
    @prefetch_after(group, at)
    var filled = 0
    @profiles.each_tag(profile, tag => {
      (families[filled], ranks[filled]) = (@family_of[tag], @rarity.ranks[tag])
      filled += 1
    })

    if chosen.families.size < count + size { chosen.families.grow_by(1024, 0) }
    var left = u64.max_value() >> (64 - size)
    while left != 0 {
      first = masks.first_set_bit(left)
      (family, rank) = (families[first], ranks[first])
      var in_family: u64 = 0, rarer: u64 = 0
      for row in 0..rows {
        in_family |= u64(masks.bitmask_x16(k => families[16 * row + k] == family)) << (16 * row)
        rarer |= u64(masks.bitmask_x16(k => ranks[16 * row + k] < rank)) << (16 * row)
      }

      left &= ~in_family
      chosen.families[count] = family
      count += Int((in_family.count_ones() >= 2) | (rarer.count_ones() < prefix_size))
    }

    chosen.ends.push(u32(count))
  }

  chosen.families.truncate(count)
  chosen
}

fn Lists.whole(self, family: u32) -> Candidates {
  buckets = @buckets[@first_buckets[family]..@first_buckets[Int(family) + 1]]
  Candidates { buckets, segments: @segments }
}

internal fn Lists.size_of(self, family: u32) -> Int { @whole(family).count() }

// Returns a family's entries for profiles whose size is from `smallest` to `largest`, inclusive.
// Beyond `largest_short_size`, some that are close to those sizes come with them.
internal fn Lists.candidates(self, family: u32, smallest: Count, largest: Count) -> Candidates {
  (lowest, highest) = (size_class(smallest), size_class(largest))
  all = @whole(family)
  large_enough = all.buckets[all.buckets.partition_point(bucket => bucket.size_class < lowest)..]
  count = large_enough.partition_point(bucket => bucket.size_class <= highest)
  Candidates { ..all, buckets: large_enough[..count] }
}

internal fn Candidates.count(self) -> Int {
  last = @buckets.last() else return 0
  last.earlier + last.count - @buckets[0].earlier
}

// Returns one of the buckets' profiles, in ascending order.
internal fn Candidates.profiles_in(self, bucket: Bucket) -> [u32] {
  @segments[bucket.segment][bucket.start..Int(bucket.start) + bucket.count]
}
