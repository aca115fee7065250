// What the lists are like, and why they have every entry of the segments that they're made of.

part of lists

spec fn slice_of(buckets: [Bucket], first_buckets: [Int], family: Int) -> [Bucket] {
  (start, end) = (first_buckets.get(family) else 0, first_buckets.get(family + 1) else 0)
  if 0 <= start <= end <= buckets.size { buckets[start..end] } else { [] }
}

internal spec fn Lists.buckets_of(self, family: u32) -> [Bucket] {
  slice_of(@buckets, @first_buckets, family)
}

spec fn places_in(segments: [List<u32>], bucket: Bucket) -> [u32] {
  entries = segments.get(bucket.segment) else return []
  if bucket.start + bucket.count <= entries.size {
    entries[bucket.start..bucket.start + bucket.count]
  } else {
    []
  }
}

internal spec fn Lists.places(self, bucket: Bucket) -> [u32] { places_in(@segments, bucket) }

internal spec fn Lists.first_number(self, bucket: Bucket) -> Int {
  @shelf_starts.get(bucket.segment) else 0
}

internal spec fn Candidates.is_from(self, lists: Lists) -> Bool { @segments == lists.segments }

// The bucket has some places of its segment's span, in order.
internal spec fn Lists.is_bucket(self, bucket: Bucket) -> Bool {
  bucket.segment < @spans.size
    and 0 < bucket.count == @places(bucket).size
    and is_ascending(@places(bucket))
    and every place in @places(bucket) { @spans[bucket.segment].has(bucket.set_size, place) }
}

internal spec fn are_counted(buckets: [Bucket]) -> Bool {
  every j in 0..buckets.size {
    buckets[j].count > 0 and every i in 0..j { buckets[i].earlier <= buckets[j].earlier }
  }
}

internal spec fn Lists.is_list(self, buckets: [Bucket]) -> Bool {
  are_counted(buckets) and every j in 0..buckets.size {
    @is_bucket(buckets[j]) and every i in 0..j {
      buckets[i].segment < buckets[j].segment and buckets[i].set_size <= buckets[j].set_size
    }
  }
}

// Adding each span's start to its places numbers them all in order, below `end`.
spec fn are_end_to_end(spans: [Span], starts: [Int], end: Int) -> Bool {
  starts.size == spans.size and every j in 0..spans.size {
    starts[j] + spans[j].end <= end
      and every i in 0..j { starts[i] + spans[i].end <= starts[j] + spans[j].start }
  }
}

internal spec fn Lists.is_sound(self) -> Bool {
  opaque
  are_in_order(@spans)
    and @numbers_in_order()
    and every family: u32 { @is_list(@buckets_of(family)) }
}

spec fn Lists.numbers_in_order(self) -> Bool {
  @shelf_starts.size == @spans.size and every j in 0..@spans.size {
    every i in 0..j {
      @shelf_starts[i] + @spans[i].end <= @shelf_starts[j] + @spans[j].start
    }
  }
}

spec fn spans_of(segments: [Segment]) -> [Span] { segments.map(segment => segment.span) }

spec fn Lists.is_made_of(self, segments: [Segment]) -> Bool {
  @spans == spans_of(segments)
    and @segments == segments.map(segment => segment.entries)
    and @numbers_in_order()
    and every family: u32 { is_list_of(@buckets_of(family), segments, family) }
}

spec fn is_among(family: Int, families: [u32]) -> Bool {
  any own in families { own == family }
}

spec fn segments_with(segments: [Segment], family: Int) -> Int {
  segments.count(segment => is_among(family, segment.families))
}

spec fn is_bucket_of(bucket: Bucket, segment: Segment, family: Int) -> Bool {
  bucket.set_size == segment.span.size and any n in 0..segment.families.size {
    segment.families[n] == family
      and bucket.start == segment.start(n)
      and segment.counts.get(n) == bucket.count
  }
}

// There's one bucket for each of the segments that has the family, in order.
spec fn is_list_of(buckets: [Bucket], segments: [Segment], family: Int) -> Bool {
  opaque
  buckets.size == segments_with(segments, family)
    and (every j, bucket in buckets {
      bucket.segment < segments.size
        and is_bucket_of(bucket, segments[bucket.segment], family)
        and every i in 0..j {
          buckets[i].segment < bucket.segment and buckets[i].earlier <= bucket.earlier
        }
    })
    and every at, segment in segments {
      not is_among(family, segment.families) or any bucket in buckets { bucket.segment == at }
    }
}

// `added` has the size of each pile, and no fewer entries than come before any of its buckets.
spec fn are_tallied(piles: [List<Bucket>], added: [(u32, u32)]) -> Bool {
  piles.size == added.size and every family, pile in piles {
    added[family].0 == pile.size and every bucket in pile { bucket.earlier <= added[family].1 }
  }
}

proof fn adding_a_bucket(pile: [Bucket], segments: [Segment], at: Int, n: Int, bucket: Bucket) {
  spec family = segments[at].families[n]

  require 0 <= at < segments.size, 0 <= n < segments[at].families.size
  require is_list_of(pile, segments[..at], family),
    every other in pile { other.earlier <= bucket.earlier }
  require bucket.segment == at, is_bucket_of(bucket, segments[at], family)

  claim is_list_of(pile + [bucket], segments[..at + 1], family)
  claim pile.size < segments_with(segments, family)
}

// The segment has each of its span's profiles wherever it has to.
spec fn is_right(
  segment: Segment,
  profiles: Sets,
  scheme: Scheme,
  left_out: BitSet,
  incomplete: BitSet,
) -> Bool {
  opaque
  segment.is_sound() and every place in segment.span.start..segment.span.end {
    profile = profiles.numbers(segment.span.size).get(place) else 0
    tags = profiles.tags(profile)
    left_out.has(profile) or every tag in tags {
      family = scheme.families.family(tag)
      segment.has(family, place)
        or (not scheme.is_listed(tags, family) and is_noted(scheme.families, family, incomplete))
    }
  }
}

spec fn are_right(
  segments: [Segment],
  profiles: Sets,
  scheme: Scheme,
  left_out: BitSet,
  incomplete: BitSet,
) -> Bool {
  every segment in segments {
    not segment.span.is_in(profiles) or is_right(segment, profiles, scheme, left_out, incomplete)
  }
}

proof fn segment_is_right(
  lister: Lister,
  families: [u32],
  ends: [u32],
  segment: Segment,
  profiles: Sets,
  left_out: BitSet,
  incomplete: BitSet,
) {
  spec span = lister.span

  require lister.shelf.is_in(profiles), lister.shelf.size == span.size, segment.span == span
  require if lister.has_sets() { lister.has_chosen(families, ends, span.end, incomplete) }
  require if is_divided(families, ends) and ends.size == span.end - span.start {
    segment.is_sound() and every n in 0..ends.size {
      every family in nth(families, ends, n) { segment.has(family, span.start + n) }
    }
  }

  claim if span.is_in(profiles) {
    is_right(segment, profiles, lister.scheme(), left_out, incomplete)
  }

  if span.is_in(profiles) { prove lister.has_sets() }
}

proof fn leaving_out(
  whole: Segment,
  kept: Segment,
  profiles: Sets,
  scheme: Scheme,
  left_out: BitSet,
  incomplete: BitSet,
) {
  require is_right(whole, profiles, scheme, left_out, incomplete), kept.span == whole.span
  require if whole.is_sound() {
    kept.keeps(whole, whole.families.size, left_out, profiles.numbers(whole.span.size))
  }

  claim is_right(kept, profiles, scheme, left_out, incomplete)
}

proof fn noting_more(
  segments: [Segment],
  profiles: Sets,
  scheme: Scheme,
  left_out: BitSet,
  before: BitSet,
  incomplete: BitSet,
) {
  require are_right(segments, profiles, scheme, left_out, before), is_within(before, incomplete)

  claim are_right(segments, profiles, scheme, left_out, incomplete)
}

proof fn lists_are_sound(lists: Lists, segments: [Segment]) {
  require lists.is_made_of(segments), are_in_order(spans_of(segments))
  require every segment in segments { segment.is_sound() }

  claim lists.is_sound()

  prove every family: u32 { lists.is_list(lists.buckets_of(family)) } by {
    unfold is_list_of(lists.buckets_of(family), segments, family)
    prove every bucket in lists.buckets_of(family) { lists.is_bucket(bucket) }
  }
}

proof fn lists_have_an_entry(lists: Lists, segments: [Segment], at: Int, family: u32, place: Int) {
  require lists.is_made_of(segments), 0 <= at < segments.size
  require segments[at].is_sound(), segments[at].has(family, place)

  claim lists.has(family, segments[at].span.size, place)

  unfold is_list_of(lists.buckets_of(family), segments, family)
}

proof fn lists_are_an_index(
  lists: Lists,
  segments: [Segment],
  profiles: Sets,
  scheme: Scheme,
  left_out: BitSet,
  incomplete: BitSet,
) {
  spec spans = spans_of(segments)

  require lists.is_made_of(segments), are_right(segments, profiles, scheme, left_out, incomplete)
  require identical(lists.left_out, left_out)
  require are_in_order(spans), every span in spans { span.is_in(profiles) }
  require every size: Count { covers(spans, size, profiles.numbers(size).size) }
  require every family: u32 {
    lists.is_complete(family) != is_noted(scheme.families, family, incomplete)
  }

  claim lists.is_index_of(profiles, scheme)

  prove every segment in segments {
    is_right(segment, profiles, scheme, left_out, incomplete) and segment.is_sound()
  }

  lists_are_sound(lists, segments)
  prove every profile: u32 {
    tags = profiles.tags(profile)
    left_out.has(profile) or every tag in tags {
      family = scheme.families.family(tag)
      lists.has(family, tags.size, profiles.place_of(profile))
        or not (scheme.is_listed(tags, family) or lists.is_complete(family))
    }
  } by {
    (size, place) = (profiles.tags(profile).size, profiles.place_of(profile))
    prove covers(spans, size, profiles.numbers(size).size)
    if spans.find_where(span => span.has(size, place)) is some(at) {
      unfold is_right(segments[at], profiles, scheme, left_out, incomplete)
      prove every family: u32 {
        if segments[at].has(family, place) { lists.has(family, size, place) }
      } by {
        lists_have_an_entry(lists, segments, at, family, place)
      }
    }
  }
}
