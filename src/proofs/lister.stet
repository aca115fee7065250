// What it takes for a choice of families to be right, and why both ways of choosing give one.

part of lister

internal spec fn is_within(a: BitSet, b: BitSet) -> Bool {
  every family: u32 { not a.has(family) or b.has(family) }
}

// Nothing will count on this family's list having every profile with one of its tags.
internal spec fn is_noted(families: Families, family: u32, incomplete: BitSet) -> Bool {
  family >= families.joint_count or incomplete.has(family)
}

// A profile goes in no list twice, and in each one that it has to.
internal spec fn is_right_choice(
  scheme: Scheme,
  tags: [u32],
  chosen: [u32],
  incomplete: BitSet,
) -> Bool {
  is_distinct(chosen) and every tag in tags {
    family = scheme.families.family(tag)
    chosen.has(family)
      or (not scheme.is_listed(tags, family) and is_noted(scheme.families, family, incomplete))
  }
}

internal spec fn start_of(ends: [u32], n: Int) -> Int { ends.get(n - 1) else 0 }

// The families of the profile that's `n` from the start.
internal spec fn nth(families: [u32], ends: [u32], n: Int) -> [u32] {
  (start, end) = (start_of(ends, n), start_of(ends, n + 1))
  if start <= end <= families.size { families[start..end] } else { [] }
}

// Each profile has some families, and none twice.
internal spec fn is_divided(families: [u32], ends: [u32]) -> Bool {
  is_ascending(ends) and start_of(ends, ends.size) == families.size and every n, end in ends {
    0 < end <= families.size and is_distinct(nth(families, ends, n))
  }
}

internal spec fn Lister.scheme(self) -> Scheme {
  Scheme { rarity: @rarity, families: @families, threshold: @threshold }
}

internal spec fn Lister.has_sets(self) -> Bool {
  @shelf.size > 0 and @span.start <= @span.end and every place in @span.start..@span.end {
    @shelf.tags_at(place).size == @shelf.size and is_distinct(@shelf.tags_at(place))
  }
}

// The choices are right for the span's profiles before `end`.
internal spec fn Lister.has_chosen(
  self,
  families: [u32],
  ends: [u32],
  end: Int,
  incomplete: BitSet,
) -> Bool {
  opaque
  ends.size == end - @span.start and is_divided(families, ends) and every n in 0..ends.size {
    is_right_choice(@scheme(), @shelf.tags_at(@span.start + n), nth(families, ends, n), incomplete)
  }
}

proof fn rarest_is_first(rarity: Rarity, tags: [u32]) {
  require tags.size > 0

  claim any tag in tags { rarity.position(tags, tag) == 0 }

  rarest = rarity.in_order(tags)[0]
  prove tags.has(rarest) and rarity.position(tags, rarest) == 0
}

proof fn choosing_one_more(
  lister: Lister,
  families: [u32],
  ends: [u32],
  was_incomplete: BitSet,
  added: [u32],
  incomplete: BitSet,
) {
  spec place = lister.span.start + ends.size

  require lister.has_chosen(families, ends, place, was_incomplete)
  require is_within(was_incomplete, incomplete), lister.shelf.tags_at(place).size > 0
  require is_right_choice(lister.scheme(), lister.shelf.tags_at(place), added, incomplete)
  require families.size + added.size <= u32.max_value()

  claim lister.has_chosen(
    families + added,
    ends + [u32(families.size + added.size)],
    place + 1,
    incomplete,
  )

  unfold lister.has_chosen(families, ends, place, was_incomplete)
  rarest_is_first(lister.rarity, lister.shelf.tags_at(place))
  prove added.size > 0
  more_ends = ends + [u32(families.size + added.size)]
  prove every n in 0..ends.size {
    nth(families + added, more_ends, n) == nth(families, ends, n)
  }

  prove nth(families + added, more_ends, ends.size) == added
  prove is_divided(families + added, more_ends)
}

spec fn is_alone(families: Families, tags: [u32], at: Int) -> Bool {
  0 <= at < tags.size and every other, tag in tags {
    other == at or families.family(tag) != families.family(tags[at])
  }
}

// `is_right_choice`, for tags that are in order.
spec fn is_sorted_choice(
  families: Families,
  tags: [u32],
  prefix_size: Int,
  chosen: [u32],
  incomplete: BitSet,
) -> Bool {
  is_distinct(chosen) and every at, tag in tags {
    family = families.family(tag)
    chosen.has(family)
      or (at >= prefix_size
        and is_alone(families, tags, at)
        and is_noted(families, family, incomplete))
  }
}

spec fn is_prefix_size(threshold: Threshold, size: Int, prefix_size: Int) -> Bool {
  every position in 0..size {
    (position < prefix_size) == reaches(threshold, size - position, size)
  }
}

proof fn sorted_choice_is_right(
  scheme: Scheme,
  tags: [u32],
  prefix_size: Int,
  chosen: [u32],
  incomplete: BitSet,
) {
  spec sorted = scheme.rarity.in_order(tags)

  require is_distinct(tags), is_prefix_size(scheme.threshold, tags.size, prefix_size)
  require is_sorted_choice(scheme.families, sorted, prefix_size, chosen, incomplete)

  claim is_right_choice(scheme, tags, chosen, incomplete)

  positions_in_order(scheme.rarity, tags)
  prove every at, tag in sorted {
    if at >= prefix_size and is_alone(scheme.families, sorted, at) {
      not scheme.is_listed(tags, scheme.families.family(tag))
    }
  } by {
    family = scheme.families.family(tag)
    count_within(tags, other => scheme.families.family(other) == family, [tag], _ => true)
  }
}

spec fn Row.is_spare_from(self, size: Int) -> Bool {
  every k in max(0, size)..16 * rows {
    @families[k] == u32.max_value() and @ranks[k] == u32.max_value()
  }
}

spec fn Row.is_of(self, tags: [u32], family_of: [u32], rank_of: [u32]) -> Bool {
  tags.size <= 16 * rows and every k, tag in tags {
    family_of.get(tag) == @families[k] and rank_of.get(tag) == @ranks[k]
  }
}

// `is_right_choice`, for the row's tags apart from those in the mask `left`. It supposes that only
// joint families have several tags.
spec fn Row.is_choice(
  self,
  size: Int,
  joint_count: u32,
  prefix_size: Int,
  chosen: [u32],
  incomplete: BitSet,
  left: u64,
) -> Bool {
  opaque
  0 <= size <= 16 * rows
    and if @has_lone_families(size, joint_count) {
      is_distinct(chosen) and every k in 0..size {
        if has_bit(left, k) {
          not chosen.has(@families[k])
        } else {
          chosen.has(@families[k]) or @can_leave_out(size, joint_count, prefix_size, k, incomplete)
        }
      }
    }
}

spec fn Row.has_lone_families(self, size: Int, joint_count: u32) -> Bool {
  size <= 16 * rows and every b in 0..size {
    every a in 0..b { @families[a] != @families[b] or @families[a] < joint_count }
  }
}

spec fn Row.can_leave_out(
  self,
  size: Int,
  joint_count: u32,
  prefix_size: Int,
  k: Int,
  incomplete: BitSet,
) -> Bool {
  0 <= k < size <= 16 * rows
    and @ranks[..size].count(rank => rank < @ranks[k]) >= prefix_size
    and (every other in 0..size { other == k or @families[other] != @families[k] })
    and (@families[k] >= joint_count or incomplete.has(@families[k]))
}

proof fn choosing_a_family<rows>(
  row: Row<rows>,
  size: Int,
  joint_count: u32,
  prefix_size: Int,
  first: Int,
  done: [u32],
  was_incomplete: BitSet,
  was_left: u64,
  chosen: [u32],
  incomplete: BitSet,
  left: u64,
) {
  require 0 <= first < size <= 16 * rows,
    has_bit(was_left, first),
    is_within(was_incomplete, incomplete)
  require row.is_choice(size, joint_count, prefix_size, done, was_incomplete, was_left)
  require if row.has_lone_families(size, joint_count) {
    (every k in 0..size {
      has_bit(left, k) == (has_bit(was_left, k) and row.families[k] != row.families[first])
    })
      and (chosen == done + [row.families[first]]
        or (chosen == done
          and row.can_leave_out(size, joint_count, prefix_size, first, incomplete)))
  }

  claim row.is_choice(size, joint_count, prefix_size, chosen, incomplete, left)
}

proof fn row_choice_is_right<rows>(
  scheme: Scheme,
  tags: [u32],
  prefix_size: Int,
  row: Row<rows>,
  chosen: [u32],
  incomplete: BitSet,
) {
  require is_distinct(tags), is_prefix_size(scheme.threshold, tags.size, prefix_size)
  require row.is_of(tags, scheme.families.of_tag, scheme.rarity.ranks)
  require 0 <= scheme.families.joint_count <= u32.max_value()
  require row.is_choice(
    tags.size,
    u32(scheme.families.joint_count),
    prefix_size,
    chosen,
    incomplete,
    0,
  )

  claim is_right_choice(scheme, tags, chosen, incomplete)

  joint_count = u32(scheme.families.joint_count)
  prove row.ranks[..tags.size] == tags.map(tag => scheme.rarity.rank(tag))
  prove every k, tag in tags {
    if row.can_leave_out(tags.size, joint_count, prefix_size, k, incomplete) {
      not scheme.is_listed(tags, scheme.families.family(tag))
    }
  } by {
    family = scheme.families.family(tag)
    count_within(tags, other => scheme.families.family(other) == family, [tag], _ => true)
  }
}

// A mask has a bit for each of the first `size` items that pass a test.
proof fn ones_count(mask: u64, items: [u32], size: Int, test: fn(u32) -> Bool) {
  require 0 <= size <= min(items.size, 64)
  require every k in 0..64 { has_bit(mask, k) == (k < size and test(items[k])) }

  claim mask.count_ones() == items[..size].count(test)

  prove mask.count_ones() == range_list(0, 64).count(k => has_bit(mask, k))
  prove every n in 0..=64 {
    range_list(0, n).count(k => has_bit(mask, k)) == items[..min(n, size)].count(test)
  }
}
