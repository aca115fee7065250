// The entries of all the lists, for one span of a shelf. An entry is a profile's place there.

part proofs/segment

import bitset { BitSet }
import ./counting { dealing, has_room, has_same_items, is_ascending, is_dealt, is_distinct }
import ./lister { Chosen, is_divided, nth, start_of }
import ./sets { Span }

// The entries are in order of `families`, and `counts` says how many each of those has.
internal data Segment { span: Span, entries: List<u32>, families: List<u32>, counts: List<u32> }

// Where the entries of the family at `n` start.
internal spec fn Segment.start(self, n: Int) -> Int { @counts[..n.clamp(0, @counts.size)].sum() }

internal spec fn Segment.places(self, n: Int) -> [u32] {
  (start, end) = (@start(n), @start(n + 1))
  if 0 <= start <= end <= @entries.size { @entries[start..end] } else { [] }
}

// Each family is there once, with some of the span's places in order.
internal spec fn Segment.is_sound(self) -> Bool {
  opaque
  is_distinct(@families) and @counts.size == @families.size and every n, count in @counts {
    0 < count == @places(n).size
      and is_ascending(@places(n))
      and every place in @places(n) { @span.start <= place < @span.end }
  }
}

internal spec fn Segment.has(self, family: u32, place: Int) -> Bool {
  any n in 0..@families.size {
    @families[n] == family and any own in @places(n) { own == place }
  }
}

// Room to sort in, with a 0 for each family. During a sort, that first counts the family's entries,
// and then says where its next one goes.
internal type Places { of_family: List<u32> }
  claim every place in @of_family { place == 0 }

internal fn Places.new(family_count: Int) -> Places {
  Places { of_family: List.filled(family_count, 0) }
}

// This is a counting sort.
internal fn Segment.new(span: Span, chosen: Chosen, edit room: Places) -> Segment {
  spec is_of_span =
    is_divided(chosen.families, chosen.ends) and chosen.ends.size == span.end - span.start

  claim result.span == span
  claim if is_of_span {
    result.is_sound() and every n in 0..chosen.ends.size {
      every family in nth(chosen.families, chosen.ends, n) { result.has(family, span.start + n) }
    }
  }

  edit places = room.of_family
  families = count_each(chosen.families, edit places)
  (counts, total) = lay_out(families, edit places)
  entries = deal(chosen, span.start, total, edit places, proof_only(families), proof_only(counts))
  for at, family in families {
    invariant every other, place in places {
      place == 0 or any left in families[at..] { left == other }
    }

    places[family] = 0
  }

  segment = Segment { span, entries, families, counts }
  proof if is_of_span { dealt_segment_is_sound(segment, chosen) }
  segment
}

// Leaves out some profiles' entries. `numbers` has the profile at each place on the shelf.
internal fn Segment.without(self, left_out: BitSet, numbers: [u32]) -> Segment {
  claim result.span == @span
  claim if @is_sound() { result.keeps(self, @families.size, left_out, numbers) }

  var kept = Segment { span: @span, entries: [], families: [], counts: [] }, start = 0
  for n, family in @families {
    invariant kept.span == @span and start == @start(n)
    invariant if @is_sound() { kept.keeps(self, n, left_out, numbers) }

    spec before = kept
    places = @entries[start..start + @counts[n]].filter(place => not left_out.has(numbers[place]))
    if not places.is_empty() { kept.add(family, places) }
    proof if @is_sound() {
      keeping_a_family(kept, before, self, n, places, left_out, numbers)
    }

    start += @counts[n]
  }

  kept
}

fn Segment.add(edit self, family: u32, places: [u32]) {
  claim @has_added(old self, family, places)

  @entries.extend(places)
  @families.push(family)
  @counts.push(u32(places.size))
}

// Counts how often each family is chosen, and returns those that are.
inline fn count_each(chosen: [u32], edit counts: [u32]) -> List<u32> {
  proved require every count in counts { count == 0 }

  claim is_distinct(result) and has_same_items(result, chosen) and is_counted(chosen, counts)

  var families = List<u32>()
  for at, family in chosen {
    invariant is_distinct(families) and has_same_items(families, chosen[..at])
    invariant is_counted(chosen[..at], counts)

    if counts[family] == 0 { families.push(family) }
    counts[family] += 1
  }

  families
}

// Replaces each family's count with where its entries start. Returns the counts and their total.
inline fn lay_out(families: [u32], edit places: [u32]) -> (List<u32>, u32) {
  proved require is_distinct(families)

  claim result.0.size == families.size and result.1 == result.0.sum()
  claim is_laid_out(families, result.0, old places, places)

  var counts = List<u32>(), total: u32 = 0
  for family in families {
    counts.push(places[family])
    total += replace(edit places[family], total)
  }

  (counts, total)
}

// Puts each profile's place among the entries of each of its families.
inline fn deal(
  chosen: Chosen,
  first_place: u32,
  total: u32,
  edit places: [u32],
  families: ProofOnly<List<u32>>,
  counts: ProofOnly<List<u32>>,
) -> List<u32> {
  proved require is_distinct(families) and has_same_items(families, chosen.families)
  proved require counts.size == families.size and total == counts.sum()
  proved require every n, family in families {
    places.get(family) is some(place)
      and place == counts[..n].sum()
      and counts[n] == chosen.families.count_of(family)
  }

  claim every other, place in places {
    place == (old places)[other] or any family in families { family == other }
  }

  claim if is_divided(chosen.families, chosen.ends) {
    is_dealt(result, starts_of(counts), piles(chosen, first_place, families, chosen.families.size))
  }

  spec (starts, is_whole) = (starts_of(counts), is_divided(chosen.families, chosen.ends))
  var entries = List.filled(total, u32(0)), owner: u32 = 0
  for at, family in chosen.families {
    invariant every n, own in families {
      places[own] == starts[n] + chosen.families[..at].count_of(own)
    }

    invariant if is_whole { owner == owner_of(chosen.ends, at - 1) }
    invariant if is_whole {
      is_dealt(entries, starts, piles(chosen, first_place, families, at))
    }

    // Every profile is listed somewhere, so this keeps up.
    proof if is_whole { owners_keep_up(chosen, at) }
    owner += u32(at == chosen.ends[owner])
    proof if is_whole {
      dealing_an_entry(
        chosen,
        first_place,
        families,
        counts,
        entries,
        at,
        families.find(family) else 0,
      )
    }

    entries[places[family]] = first_place + owner
    places[family] += 1
  }

  entries
}
