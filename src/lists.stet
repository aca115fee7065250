// The inverted index, which has a list of profiles for each family of tags.
//
// A profile is listed under the family of each tag in its prefix, so any qualifying pair collides
// under the first tag that it shares. It's also listed under a family that it has two tags of. That
// adds very few entries, and a job that has been through its main family's list then knows that the
// profiles it hasn't met have at most one of those tags.
//
// A list is sorted by the profile's size, and then by its number.

part proofs/lists

import bitset { BitSet }
import parallel
import ./counting { has_room, is_ascending, is_dealt, is_distinct }
import ./families { Families }
import ./lister { Lister, is_divided, is_noted, is_within, nth }
import ./rarity { Rarity }
import ./scheme { Scheme }
import ./segment { Places, Segment }
import ./sets { Sets, Span, are_in_order, covers }
import ./threshold { Count, Threshold, max_count }

// A shelf is cut into several segments if it has more than this part of all the tags, and more than
// enough for a thread.
const largest_share = 16
const least_segment_tags = 20_000

// The segments are dealt out to up to this many tasks, which each have a table of all the families.
const most_tasks = 32

// A *segment* has the entries for one span of a shelf. An entry is a profile's place there.
internal type Lists {
  segments: List<List<u32>>,
  // For each segment, how many profiles are on shelves before its own.
  shelf_starts: List<Int>,
  // The buckets of family n are from `first_buckets[n]` up to `first_buckets[n + 1]`.
  first_buckets: List<Int>,
  buckets: List<Bucket>,
  // The joint families whose lists have every profile with any of their tags.
  complete: BitSet,
  spans: ProofOnly<List<Span>>,
  // The profiles that are in no list.
  internal readonly left_out: ProofOnly<BitSet>,
}

// The entries of one list that are in one segment. It's never empty. `earlier` counts the list's
// entries before these.
internal data Bucket { set_size: u32, segment: u32, start: u32, count: u32, earlier: u32 }

// The part of one list that has profiles of a suitable size.
internal type Candidates { internal readonly buckets: [Bucket], segments: [List<u32>] }

// The lists have each profile wherever a search counts on finding it.
internal spec fn Lists.is_index_of(self, profiles: Sets, scheme: Scheme) -> Bool {
  opaque
  @is_sound() and (every span in @spans { span.is_in(profiles) }) and every profile: u32 {
    tags = profiles.tags(profile)
    @left_out.has(profile) or every tag in tags {
      family = scheme.families.family(tag)
      @has(family, tags.size, profiles.place_of(profile))
        or not (scheme.is_listed(tags, family) or @is_complete(family))
    }
  }
}

internal spec fn Lists.leave_out_nobody(self) -> Bool {
  every profile: Int { not @left_out.has(profile) }
}

// Whether a family's list has the profile at a place on a shelf.
internal spec fn Lists.has(self, family: u32, size: Int, place: Int) -> Bool {
  any bucket in @buckets_of(family) {
    bucket.set_size == size and any own in @places(bucket) { own == place }
  }
}

internal spec fn Lists.is_complete(self, family: u32) -> Bool { @complete.has(family) }

internal fn Lists.new(
  profiles: Sets,
  rarity: Rarity,
  families: Families,
  threshold: Threshold,
  left_out: BitSet,
) -> Lists {
  spec scheme = Scheme { rarity, families, threshold }

  claim result.is_index_of(profiles, scheme) and identical(result.left_out, left_out)

  total_size = profiles.total_size()
  spans = profiles.spans((total_size / largest_share).clamp(least_segment_tags, max_count / 2))

  // The largest go first, so that no thread is left with one at the end.
  by_cost = spans.sorted_by(span => -span.size * (span.end - span.start))
  task_count = (total_size / least_segment_tags).clamp(1, most_tasks)
  tasks = parallel.filled_by(task_count, task => {
    list_spans(profiles, rarity, families, threshold, left_out, by_cost, task, task_count)
  })

  var segments = List<Segment>(), incomplete = BitSet()
  prove every task in tasks {
    are_right(task.segments, profiles, scheme, left_out, task.incomplete)
  }

  for task in take tasks {
    spec before = incomplete
    incomplete.add_all(task.incomplete)
    proof noting_more(segments, profiles, scheme, left_out, before, incomplete)
    segments.append(task.segments)
  }

  segments.sort_by(segment => (segment.span.size, segment.span.start))
  if segments.map(segment => segment.span) != spans { panic("each span is dealt to one task") }

  spec all = segments
  prove every at, segment in all {
    segment.span == spans[at] and is_right(segment, profiles, scheme, left_out, incomplete)
  }

  lists = Lists.of(
    segments,
    families.count,
    families_without(incomplete, families.joint_count),
    proof_only(left_out),
  )
  proof lists_are_an_index(lists, all, profiles, scheme, left_out, incomplete)
  lists
}

// One task's segments, and the joint families that they leave a profile out of.
type Task { segments: List<Segment> = [], incomplete: BitSet = BitSet() }

// Makes a segment for the span at `first`, and for every `step` after it.
fn list_spans(
  profiles: Sets,
  rarity: Rarity,
  families: Families,
  threshold: Threshold,
  left_out: BitSet,
  spans: [Span],
  first: Int,
  step: Int,
) -> Task {
  spec scheme = Scheme { rarity, families, threshold }

  claim are_right(result.segments, profiles, scheme, left_out, result.incomplete)

  var task = Task {}, places = Places(families.count)
  for n in first..spans.size by step {
    lister = Lister {
      shelf: profiles.shelf(spans[n].size),
      span: spans[n],
      threshold,
      rarity,
      families,
    }

    spec before = task
    chosen = lister.choose(edit task.incomplete)
    var segment = Segment(spans[n], chosen, edit places)
    proof segment_is_right(
      lister, chosen.families, chosen.ends, segment, profiles, left_out, task.incomplete,
    )
    if not left_out.is_empty() {
      spec whole = segment
      segment = segment.without(left_out, lister.shelf.numbers)
      proof if spans[n].is_in(profiles) {
        leaving_out(whole, segment, profiles, scheme, left_out, task.incomplete)
      }
    }

    proof noting_more(
      before.segments, profiles, scheme, left_out, before.incomplete, task.incomplete,
    )
    task.segments.push(segment)
  }

  task
}

fn families_without(incomplete: BitSet, count: Int) -> BitSet {
  claim every family: u32 {
    result.has(family) == (family < count and not incomplete.has(family))
  }

  var complete = BitSet()
  for family in 0..count {
    if not incomplete.has(family) { complete.add(family) }
  }

  complete
}

// The segments have to be in the order that the lists are.
fn Lists.of(
  take segments: List<Segment>,
  family_count: Size,
  take complete: BitSet,
  left_out: ProofOnly<BitSet>,
) -> Lists {
  proved require every segment in segments {
    segment.is_sound() and segment.span.start < segment.span.end
  }

  claim result.is_made_of(old segments) and identical(result.complete, old complete)
  claim identical(result.left_out, left_out)

  spec all = segments
  first_buckets = first_buckets_of(segments, family_count)
  buckets = buckets_of(segments, first_buckets)

  var entries = List<List<u32>>(), shelf_starts = List<Int>(), profile_count = 0
  for at, segment in take segments {
    invariant are_end_to_end(spans_of(all[..at]), shelf_starts, profile_count)

    shelf_starts.push(profile_count - segment.span.start)
    profile_count += segment.span.end - segment.span.start
    entries.push(segment.entries)
  }

  Lists {
    segments: entries,
    shelf_starts,
    first_buckets,
    buckets,
    complete,
    spans: proof_only(spans_of(all)),
    left_out,
  }
}

// Each family has a bucket for each segment that it's in.
fn first_buckets_of(segments: [Segment], family_count: Size) -> List<Int> {
  proved require every segment in segments { is_distinct(segment.families) }

  claim result.size == family_count + 1 and result[0] == 0
  claim every family in 0..family_count {
    result[family + 1] == result[family] + segments_with(segments, family)
  }

  var first_buckets = List.filled(family_count + 1, 0)
  for at, segment in segments {
    for n, family in segment.families {
      invariant every other in 0..family_count {
        first_buckets[other + 1]
          == segments_with(segments[..at], other) + Int(is_among(other, segment.families[..n]))
      }

      first_buckets[Int(family) + 1] += 1
    }
  }

  for family in 0..family_count {
    invariant every other in 0..family_count {
      first_buckets[other + 1]
        == segments_with(segments, other) + if other < family { first_buckets[other] } else { 0 }
    }

    first_buckets[family + 1] += first_buckets[family]
  }

  first_buckets
}

// This is a counting sort.
fn buckets_of(segments: [Segment], first_buckets: [Int]) -> List<Bucket> {
  spec family_count = first_buckets.size - 1

  proved require every segment in segments { is_distinct(segment.families) }
  proved require first_buckets.first() == 0 and every family in 0..family_count {
    first_buckets[family + 1] == first_buckets[family] + segments_with(segments, family)
  }

  claim every family: u32 {
    is_list_of(slice_of(result, first_buckets, family), segments, family)
  }

  no_bucket = Bucket { set_size: 0, segment: 0, start: 0, count: 0, earlier: 0 }
  var buckets = List.filled(first_buckets[first_buckets.size - 1], no_bucket)
  var added = List.filled(first_buckets.size - 1, (u32(0), u32(0)))
  spec var piles = range_list(0, family_count).map(_ => List<Bucket>())
  prove has_room(first_buckets, buckets.size)
  for at, segment in segments {
    invariant every done in segments[..at] {
      every family in done.families { family < family_count }
    }

    invariant every family, pile in piles { is_list_of(pile, segments[..at], family) }

    spec before = piles
    var start: u32 = 0
    for n, family in segment.families {
      invariant is_dealt(buckets, first_buckets, piles) and are_tallied(piles, added)
      invariant start == segment.start(n)
        and every done in segment.families[..n] { done < family_count }
      invariant every other, pile in piles {
        if is_among(other, segment.families[..n]) {
          is_list_of(pile, segments[..at + 1], other)
        } else {
          pile == before[other]
        }
      }

      (count, (place, earlier)) = (segment.counts[n], added[family])
      bucket = Bucket { set_size: u32(segment.span.size), segment: u32(at), start, count, earlier }
      proof adding_a_bucket(piles[family], segments, at, n, bucket)
      spec piles = piles.with_item_at(family, piles[family] + [bucket])
      buckets[first_buckets[family] + place] = bucket
      added[family] = (place + 1, earlier + count)
      start += count
    }

    prove every other, pile in piles { is_list_of(pile, segments[..at + 1], other) }
  }

  buckets
}

// Adding this to a place in the bucket gives a number that no other profile has.
internal fn Lists.shelf_start(self, bucket: Bucket) -> Int {
  claim result == @first_number(bucket)

  @shelf_starts[bucket.segment]
}

// Returns the most tags of a family that a profile can have without being in its list.
internal fn Lists.most_unlisted(self, family: u32) -> Int {
  claim result == Int(not @is_complete(family))

  Int(not @complete.has(family))
}

fn Lists.whole(self, family: u32) -> Candidates {
  claim result.buckets == @buckets_of(family) and result.is_from(self)

  buckets = @buckets[@first_buckets[family]..@first_buckets[Int(family) + 1]]
  Candidates { buckets, segments: @segments }
}

internal fn Lists.size_of(self, family: u32) -> Int { @whole(family).count() }

// Returns a family's entries for profiles whose size is from `smallest` to `largest`, inclusive.
internal fn Lists.candidates(self, family: u32, smallest: Count, largest: Count) -> Candidates {
  claim result.is_from(self)
  claim if @is_sound() {
    @is_list(result.buckets)
      and (every bucket in result.buckets {
        smallest <= bucket.set_size <= largest and @buckets_of(family).has(bucket)
      })
      and every bucket in @buckets_of(family) {
        result.buckets.has(bucket) or not (smallest <= bucket.set_size <= largest)
      }
  }

  all = @whole(family)
  large_enough = all.buckets[all.buckets.partition_point(bucket => bucket.set_size < smallest)..]
  count = large_enough.partition_point(bucket => bucket.set_size <= largest)
  Candidates { ..all, buckets: large_enough[..count] }
}

internal fn Candidates.count(self) -> Int {
  claim if are_counted(@buckets) { result >= Int(@buckets.size > 0) }

  last = @buckets.last() else return 0
  last.earlier + last.count - @buckets[0].earlier
}

// Returns the size and the place of the profile that has this many candidates before it.
internal fn Candidates.nth(self, n: Int) -> (u32, u32) {
  in_list = @buckets[0].earlier + n
  bucket = @buckets[@buckets.partition_point(other => other.earlier <= in_list) - 1]
  (bucket.set_size, @places_in(bucket)[in_list - bucket.earlier])
}

// Returns the places of a bucket's profiles on their shelf, in ascending order.
internal fn Candidates.places_in(self, bucket: Bucket) -> [u32] {
  claim result == places_in(@segments, bucket)

  @segments[bucket.segment][bucket.start..Int(bucket.start) + bucket.count]
}
