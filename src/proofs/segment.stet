// Why the counting sort leaves each family with its profiles, in order.

part of segment

spec fn is_counted(chosen: [u32], counts: [u32]) -> Bool {
  (every family in chosen { family < counts.size })
    and every family in 0..counts.size { counts[family] == chosen.count(own => own == family) }
}

spec fn is_laid_out(families: [u32], counts: [u32], before: [u32], places: [u32]) -> Bool {
  counts.size == families.size
    and places.size == before.size
    and (every n, family in families {
      family < places.size and counts[n] == before[family] and places[family] == counts[..n].sum()
    })
    and every other, place in places {
      place == before[other] or any family in families { family == other }
    }
}

spec fn starts_of(counts: [u32]) -> [Int] {
  range_list(0, counts.size + 1).map(n => counts[..n].sum())
}

proof fn starts_have_room(counts: [u32]) {
  claim has_room(starts_of(counts), counts.sum())
  claim every n, count in counts { starts_of(counts)[n + 1] == starts_of(counts)[n] + count }
}

// Which profile the family at `at` was chosen for.
spec fn owner_of(ends: [u32], at: Int) -> Int {
  opaque

  claim 0 <= result <= ends.size
  claim if is_ascending(ends) {
    every n, end in ends { (n < result) == (end <= at) }
  }

  ends.find_where(end => end > at) else ends.size
}

proof fn owners_keep_up(chosen: Chosen, at: Int) {
  spec last = owner_of(chosen.ends, at - 1)

  require is_divided(chosen.families, chosen.ends), 0 <= at < chosen.families.size

  claim last < chosen.ends.size and owner_of(chosen.ends, at) == last + Int(at == chosen.ends[last])
}

// The places that a family gets from the first `count` choices.
spec fn pile(chosen: Chosen, first_place: u32, family: u32, count: Int) -> [u32] {
  require count <= chosen.families.size

  claim result.size == chosen.families[..max(count, 0)].count_of(family)

  if count <= 0 { return [] }
  earlier = pile(chosen, first_place, family, count - 1)
  place = u32(min(first_place + owner_of(chosen.ends, count - 1), u32.max_value()))
  if chosen.families[count - 1] == family { earlier + [place] } else { earlier }
}

spec fn piles(chosen: Chosen, first_place: u32, families: [u32], count: Int) -> [List<u32>] {
  require count <= chosen.families.size

  families.map(family => pile(chosen, first_place, family, count))
}

proof fn dealing_an_entry(
  chosen: Chosen,
  first_place: u32,
  families: [u32],
  counts: [u32],
  entries: [u32],
  at: Int,
  n: Int,
) {
  spec place = u32(min(first_place + owner_of(chosen.ends, at), u32.max_value()))
  spec slot = counts[..n].sum() + chosen.families[..at].count_of(families[n])

  require 0 <= at < chosen.families.size,
    0 <= n < families.size == counts.size,
    is_distinct(families)
  require families[n] == chosen.families[at], counts[n] == chosen.families.count_of(families[n])
  require is_dealt(entries, starts_of(counts), piles(chosen, first_place, families, at))

  claim is_dealt(
    entries.with_item_at(slot, place),
    starts_of(counts),
    piles(chosen, first_place, families, at + 1),
  )

  before = piles(chosen, first_place, families, at)
  starts_have_room(counts)
  prove chosen.families[..at].count_of(families[n]) < counts[n]
  dealing(entries, starts_of(counts), before, n, place)
  prove piles(chosen, first_place, families, at + 1) == before.with_item_at(n, before[n] + [place])
}

proof fn pile_has_its_profiles(chosen: Chosen, first_place: u32, family: u32, count: Int) {
  spec places = pile(chosen, first_place, family, count)

  require is_divided(chosen.families, chosen.ends), 0 <= count <= chosen.families.size
  require first_place + chosen.ends.size <= u32.max_value()

  claim is_ascending(places)
  claim every place in places {
    any at in 0..count {
      chosen.families[at] == family and place == first_place + owner_of(chosen.ends, at)
    }
  }

  claim every at in 0..count {
    chosen.families[at] != family
      or any place in places { place == first_place + owner_of(chosen.ends, at) }
  }

  decreases count

  if count > 0 {
    last = count - 1
    pile_has_its_profiles(chosen, first_place, family, last)
    owner = owner_of(chosen.ends, last)
    start = start_of(chosen.ends, owner)
    prove every at in 0..last {
      if chosen.families[at] == chosen.families[last] { owner_of(chosen.ends, at) < owner }
    } by {
      own = nth(chosen.families, chosen.ends, owner)
      prove own[last - start] == chosen.families[last]
    }
  }
}

proof fn dealt_segment_is_sound(segment: Segment, chosen: Chosen) {
  spec (span, all) = (segment.span, chosen.families.size)

  require is_divided(chosen.families, chosen.ends), chosen.ends.size == span.end - span.start
  require is_distinct(segment.families), has_same_items(segment.families, chosen.families)
  require segment.counts.size == segment.families.size
  require every n, family in segment.families {
    segment.counts[n] == chosen.families.count_of(family)
  }

  require is_dealt(
    segment.entries,
    starts_of(segment.counts),
    piles(chosen, span.start, segment.families, all),
  )

  claim segment.is_sound()
  claim every n in 0..chosen.ends.size {
    every family in nth(chosen.families, chosen.ends, n) { segment.has(family, span.start + n) }
  }

  unfold is_dealt(
    segment.entries,
    starts_of(segment.counts),
    piles(chosen, span.start, segment.families, all),
  )
  prove every n, family in segment.families {
    segment.places(n) == pile(chosen, span.start, family, all)
  }

  prove every n, family in segment.families {
    is_ascending(segment.places(n))
      and every place in segment.places(n) { span.start <= place < span.end }
  } by {
    pile_has_its_profiles(chosen, span.start, family, all)
  }

  prove every at, family in chosen.families {
    segment.has(family, span.start + owner_of(chosen.ends, at))
  } by {
    pile_has_its_profiles(chosen, span.start, family, all)
  }
}

// It has the entries of the first `count` families of the whole, but for those that are left out.
internal spec fn Segment.keeps(
  self,
  whole: Segment,
  count: Int,
  left_out: BitSet,
  numbers: [u32],
) -> Bool {
  0 <= count <= whole.families.size
    and @is_sound()
    and @entries.size == @counts.sum()
    and (every family in @families { whole.families[..count].has(family) })
    and every n in 0..count {
      every place in whole.places(n) {
        left_out.has(numbers.get(place) else 0) or @has(whole.families[n], place)
      }
    }
}

spec fn Segment.has_added(self, earlier: Segment, family: u32, places: [u32]) -> Bool {
  @span == earlier.span
    and @entries == earlier.entries + places
    and @families == earlier.families + [family]
    and @counts.last() is some(count)
    and count == places.size
    and @counts == earlier.counts + [count]
}

proof fn adding_a_family(segment: Segment, earlier: Segment, family: u32, places: [u32]) {
  require segment.has_added(earlier, family, places), earlier.is_sound()
  require earlier.entries.size == earlier.counts.sum()

  claim segment.places(earlier.families.size) == places
  claim every n in 0..earlier.families.size { segment.places(n) == earlier.places(n) }
}

proof fn keeping_a_family(
  kept: Segment,
  earlier: Segment,
  whole: Segment,
  n: Int,
  places: [u32],
  left_out: BitSet,
  numbers: [u32],
) {
  require whole.is_sound(), n < whole.families.size, earlier.keeps(whole, n, left_out, numbers)
  require earlier.span == whole.span, is_ascending(places)
  require every place: u32 {
    places.has(place)
      == (whole.places(n).has(place) and not left_out.has(numbers.get(place) else 0))
  }

  require if places.size == 0 {
    kept == earlier
  } else {
    kept.has_added(earlier, whole.families[n], places)
  }

  claim kept.keeps(whole, n + 1, left_out, numbers)

  if places.size > 0 {
    adding_a_family(kept, earlier, whole.families[n], places)
    prove kept.is_sound()
  }
}
