// The inverted index, which has a list of profiles for each family of tags.
//
// A profile is listed under the family of each tag in its prefix, so any qualifying pair collides
// under the first tag that it shares. It's also listed under a family that it has two tags of. That
// adds very few entries, and a job that has been through its main family's list then knows that the
// profiles it hasn't met have at most one of those tags.
//
// A list is sorted by the profile's size, and then by its number.

import bitset { BitSet }
import parallel
import ./families { Families }
import ./lister { Lister }
import ./rarity { Rarity }
import ./segment { Places, Segment }
import ./sets { Sets, Span }
import ./threshold { Count, Threshold, max_count }

// A shelf is cut into several segments if it has more than this part of all the tags, and more than
// enough for a thread.
const largest_share = 16
const least_segment_tags = 20_000

// The segments are dealt out to up to this many tasks, which each have a table of all the families.
const most_tasks = 32

// A *segment* has the entries for one span of a shelf. An entry is a profile's place there.
internal type Lists {
  segments: List<List<u32>>,
  // For each segment, how many profiles are on shelves before its own.
  shelf_starts: List<Int>,
  // The buckets of family n are from `first_buckets[n]` up to `first_buckets[n + 1]`.
  first_buckets: List<Int>,
  buckets: List<Bucket>,
  // The joint families whose lists have every profile with any of their tags.
  complete: BitSet,
}

// The entries of one list that are in one segment. It's never empty. `earlier` counts the list's
// entries before these.
internal data Bucket { set_size: u32, segment: u32, start: u32, count: u32, earlier: u32 }

// The part of one list that has profiles of a suitable size.
internal type Candidates { internal readonly buckets: [Bucket], segments: [List<u32>] }

internal fn Lists.new(
  profiles: Sets,
  rarity: Rarity,
  families: Families,
  threshold: Threshold,
) -> Lists {
  total_size = profiles.total_size()
  most_tags = (total_size / largest_share).clamp(least_segment_tags, max_count / 2)

  // The largest go first, so that no thread is left with one at the end.
  spans = profiles.spans(most_tags).sorted_by(span => -span.size * (span.end - span.start))
  task_count = (total_size / least_segment_tags).clamp(1, most_tasks)
  tasks = parallel.filled_by(task_count, task => {
    var segments = List<Segment>()
    var incomplete = BitSet()
    var places = Places(families.count)
    for n in task..spans.size by task_count {
      shelf = profiles.shelf(spans[n].size)
      lister = Lister { shelf, span: spans[n], threshold, rarity, families }
      segments.push(Segment(spans[n], lister.choose(edit incomplete), edit places))
    }

    (segments, incomplete)
  })

  var segments = List<Segment>(), complete = BitSet()
  _ = complete.add_range(0, families.joint_count)
  for (of_task, incomplete) in take tasks {
    segments.append(of_task)
    complete.remove_all(incomplete)
  }

  segments.sort_by(segment => (segment.span.size, segment.span.start))
  Lists.of(segments, families.count, complete)
}

// The segments have to be in the order that the lists are.
fn Lists.of(take segments: List<Segment>, family_count: Int, take complete: BitSet) -> Lists {
  var first_buckets = List.filled(family_count + 1, 0)
  for segment in segments {
    for family in segment.families { first_buckets[Int(family) + 1] += 1 }
  }

  for family in 0..family_count { first_buckets[family + 1] += first_buckets[family] }

  no_bucket = Bucket { set_size: 0, segment: 0, start: 0, count: 0, earlier: 0 }
  var buckets = List.filled(first_buckets[family_count], no_bucket)
  var added = List.filled(family_count, (u32(0), u32(0))), entries = List<List<u32>>()
  var shelf_starts = List<Int>(), profile_count = 0
  for segment in take segments {
    var start: u32 = 0
    for n, family in segment.families {
      (count, (place, earlier)) = (segment.counts[n], added[family])
      buckets[first_buckets[family] + place] = Bucket {
        set_size: u32(segment.span.size),
        segment: u32(entries.size),
        start,
        count,
        earlier,
      }

      added[family] = (place + 1, earlier + count)
      start += count
    }

    shelf_starts.push(profile_count - segment.span.start)
    profile_count += segment.span.end - segment.span.start
    entries.push(segment.entries)
  }

  Lists { segments: entries, shelf_starts, first_buckets, buckets, complete }
}

// Adding this to a place in the bucket gives a number that no other profile has.
internal fn Lists.shelf_start(self, bucket: Bucket) -> Int { @shelf_starts[bucket.segment] }

// Returns the most tags of a family that a profile can have without being in its list.
internal fn Lists.most_unlisted(self, family: u32) -> Int { Int(not @complete.has(family)) }

fn Lists.whole(self, family: u32) -> Candidates {
  buckets = @buckets[@first_buckets[family]..@first_buckets[Int(family) + 1]]
  Candidates { buckets, segments: @segments }
}

internal fn Lists.size_of(self, family: u32) -> Int { @whole(family).count() }

// Returns a family's entries for profiles whose size is from `smallest` to `largest`, inclusive.
internal fn Lists.candidates(self, family: u32, smallest: Count, largest: Count) -> Candidates {
  all = @whole(family)
  large_enough = all.buckets[all.buckets.partition_point(bucket => bucket.set_size < smallest)..]
  count = large_enough.partition_point(bucket => bucket.set_size <= largest)
  Candidates { ..all, buckets: large_enough[..count] }
}

internal fn Candidates.count(self) -> Int {
  last = @buckets.last() else return 0
  last.earlier + last.count - @buckets[0].earlier
}

// Returns the places of a bucket's profiles on their shelf, in ascending order.
internal fn Candidates.places_in(self, bucket: Bucket) -> [u32] {
  @segments[bucket.segment][bucket.start..Int(bucket.start) + bucket.count]
}
