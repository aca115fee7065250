// Works out which families' lists each profile goes in, by the rule in scheme.stet.

part proofs/lister

import bitset { BitSet }
import masks
import ./counting { count_within, is_ascending, is_distinct }
import ./families { Families }
import ./rarity { Rarity, positions_in_order }
import ./scheme { Scheme }
import ./sets { Shelf, Span }
import ./threshold { Threshold, reaches }

// The families that some profiles are listed under, end to end, and where each profile's end.
internal data Chosen { families: List<u32> = [], ends: List<u32> = [] }

// Chooses for one span's profiles.
internal data Lister {
  shelf: read Shelf,
  span: Span,
  threshold: Threshold,
  rarity: read Rarity,
  families: read Families,
}

// Adds to `incomplete` each joint family that a profile has a tag of, but isn't listed under.
internal fn Lister.choose(self, edit incomplete: BitSet) -> Chosen {
  claim if @has_sets() {
    @has_chosen(result.families, result.ends, @span.end, incomplete)
  }

  claim is_within(old incomplete, incomplete)

  match @shelf.size {
    1..=16 => @choose_by_masks<1>(edit incomplete)
    17..=32 => @choose_by_masks<2>(edit incomplete)
    33..=64 => @choose_by_masks<4>(edit incomplete)
    else => @choose_by_sorting(edit incomplete)
  }
}

fn Lister.choose_by_sorting(self, edit incomplete: BitSet) -> Chosen {
  claim if @has_sets() {
    @has_chosen(result.families, result.ends, @span.end, incomplete)
  }

  claim is_within(old incomplete, incomplete)

  prefix_size = @threshold.prefix_size(@shelf.size)
  var chosen = Chosen {}, tags = List<u32>(), marks = Marks {}
  for place in @span.start..@span.end {
    spec (before, was_incomplete) = (chosen, incomplete)
    @shelf.copy_tags(place, edit tags)
    @rarity.sort(edit tags)
    marks.choose(tags, @families, prefix_size, edit chosen.families, edit incomplete)
    chosen.ends.push(u32(chosen.families.size))
    proof if @has_sets() {
      added = chosen.families[before.families.size..]
      sorted_choice_is_right(@scheme(), @shelf.tags_at(place), prefix_size, added, incomplete)
      choosing_one_more(self, before.families, before.ends, was_incomplete, added, incomplete)
    }
  }

  chosen
}

// The families that one profile has a tag of, and those that it's listed under.
type Marks { seen: BitSet = BitSet(), listed: BitSet = BitSet() }
  claim every family: u32 { not @seen.has(family) and not @listed.has(family) }

// Adds the families of a profile whose tags are in order.
inline fn Marks.choose(
  edit self,
  tags: [u32],
  families: Families,
  prefix_size: Int,
  edit chosen: List<u32>,
  edit incomplete: BitSet,
) {
  spec start = old chosen.size

  claim (old chosen).is_prefix_of(chosen) and is_within(old incomplete, incomplete)
  claim is_sorted_choice(families, tags, prefix_size, chosen[start..], incomplete)

  for position, tag in tags {
    invariant (old chosen).is_prefix_of(chosen) and is_distinct(chosen[start..])
    invariant every family: u32 {
      @seen.has(family) == any at in 0..position { families.family(tags[at]) == family }
    }

    invariant every family: u32 { @listed.has(family) == chosen[start..].has(family) }
    invariant every family: u32 { not @listed.has(family) or @seen.has(family) }
    invariant every at in 0..position {
      @listed.has(families.family(tags[at]))
        or (at >= prefix_size and is_alone(families, tags[..position], at))
    }

    family = families.of_tag[tag]
    is_first = @seen.add(family)
    if (position < prefix_size or not is_first) and @listed.add(family) { chosen.push(family) }
  }

  for position, tag in tags {
    invariant every family: u32 {
      if @seen.has(family) {
        @listed.has(family) == chosen[start..].has(family)
          and any at in position..tags.size { families.family(tags[at]) == family }
      } else {
        not @listed.has(family)
      }
    }

    invariant every own in tags {
      family = families.family(own)
      @seen.has(family) or chosen[start..].has(family) or is_noted(families, family, incomplete)
    }

    family = families.of_tag[tag]
    if @seen.remove(family) and not @listed.remove(family) and family < families.joint_count {
      incomplete.add(family)
    }
  }
}

// Makes the same choices without sorting, for profiles that fit in `rows` of 16 tags.
simd fn Lister.choose_by_masks<rows>(self, edit incomplete: BitSet) -> Chosen {
  require 0 < @shelf.size <= 16 * rows

  claim if @has_sets() {
    @has_chosen(result.families, result.ends, @span.end, incomplete)
  }

  claim is_within(old incomplete, incomplete)

  (family_of, rank_of) = (@families.of_tag[..], @rarity.ranks[..])
  (joint_count, prefix_size) = (u32(@families.joint_count), @threshold.prefix_size(@shelf.size))

  // No family has the number that the spare places hold, and no tag is commoner.
  var row = Row<rows> {
    families: [u32.max_value(); 16 * rows],
    ranks: [u32.max_value(); 16 * rows],
  }

  var chosen = Chosen {}, count = 0
  chosen.ends.reserve_exact(@span.end - @span.start)
  for place in @span.start..@span.end {
    spec (before, ends, was_incomplete) = (chosen.families[..count], chosen.ends, incomplete)
    row.load(@shelf, place, family_of, rank_of)
    if chosen.families.size < count + @shelf.size { chosen.families.grow_by(1024, 0) }
    count = row.choose(
      @shelf.size,
      joint_count,
      prefix_size,
      edit chosen.families,
      count,
      edit incomplete,
    )
    chosen.ends.push(u32(count))
    proof if @has_sets() {
      added = chosen.families[before.size..count]
      row_choice_is_right(@scheme(), @shelf.tags_at(place), prefix_size, row, added, incomplete)
      choosing_one_more(self, before, ends, was_incomplete, added, incomplete)
    }
  }

  chosen.families.truncate(count)
  chosen
}

// The family and the rank of each of a profile's tags.
type Row<rows> { families: [u32; 16 * rows], ranks: [u32; 16 * rows] }

inline fn Row.load(edit self, shelf: Shelf, place: u32, family_of: [u32], rank_of: [u32]) {
  proved require @is_spare_from(shelf.size)
  claim @is_spare_from(shelf.size) and @is_of(shelf.tags_at(place), family_of, rank_of)

  shelf.each_tag(place, (at, tag) => {
    invariant @is_spare_from(shelf.size) and @is_of(shelf.tags_at(place)[..at], family_of, rank_of)

    (@families[at], @ranks[at]) = (family_of[tag], rank_of[tag])
  })
}

// Writes the profile's families from `start` on, and returns where they end. It takes a family at a
// time, and only needs a tag's position if it's alone in its family.
inline fn Row.choose(
  self,
  size: Int,
  joint_count: u32,
  prefix_size: Int,
  edit chosen: [u32],
  start: Int,
  edit incomplete: BitSet,
) -> Int {
  require 0 < size <= 16 * rows, 0 <= start <= chosen.size
  proved require @is_spare_from(size)

  claim start <= result <= chosen.size and chosen[..start] == (old chosen)[..start]
  claim is_within(old incomplete, incomplete)
  claim @is_choice(size, joint_count, prefix_size, chosen[start..result], incomplete, 0)

  var count = start
  var joint = mask_of<rows>(at => @families[at] < joint_count)
  var alone = (u64.max_value() >> (64 - size)) & ~joint
  prove every k in 0..64 { has_bit(alone, k) == (k < size and not has_bit(joint, k)) }
  while joint != 0 {
    invariant start <= count <= chosen.size and chosen[..start] == (old chosen)[..start]
    invariant is_within(old incomplete, incomplete)
    invariant every k in 0..64 {
      if has_bit(joint, k) { k < size and @families[k] < joint_count }
    }

    invariant @is_choice(
      size,
      joint_count,
      prefix_size,
      chosen[start..count],
      incomplete,
      joint | alone,
    )

    first = masks.first_set_bit(joint)
    family = @families[first]
    in_family = mask_of<rows>(at => @families[at] == family)
    proof ones_count(in_family, @families, size, other => other == family)
    spec (done, left, was_incomplete) = (chosen[start..count], joint | alone, incomplete)
    joint &= ~in_family
    if in_family.count_ones() >= 2 or @position(first, size) < prefix_size {
      chosen[count] = family
      count += 1
    } else {
      incomplete.add(family)
    }

    proof choosing_a_family(
      self,
      size,
      joint_count,
      prefix_size,
      first,
      done,
      was_incomplete,
      left,
      chosen[start..count],
      incomplete,
      joint | alone,
    )
  }

  while alone != 0 {
    invariant start <= count <= chosen.size and chosen[..start] == (old chosen)[..start]
    invariant every k in 0..64 {
      if has_bit(alone, k) { k < size and @families[k] >= joint_count }
    }

    invariant @is_choice(size, joint_count, prefix_size, chosen[start..count], incomplete, alone)

    first = masks.first_set_bit(alone)
    spec (done, left) = (chosen[start..count], alone)
    chosen[count] = @families[first]
    count += Int(@position(first, size) < prefix_size)
    alone = masks.clear_first_set_bit(alone)
    proof choosing_a_family(
      self,
      size,
      joint_count,
      prefix_size,
      first,
      done,
      incomplete,
      left,
      chosen[start..count],
      incomplete,
      alone,
    )
  }

  count
}

// Returns how many of the tags are rarer than the one at `at`.
inline fn Row.position(self, at: Int, size: Int) -> Int {
  proved require 0 <= at < size <= 16 * rows and @is_spare_from(size)
  claim result == @ranks[..size].count(rank => rank < @ranks[at])

  rank = @ranks[at]
  rarer = mask_of<rows>(other => @ranks[other] < rank)
  proof ones_count(rarer, @ranks, size, other => other < rank)
  rarer.count_ones()
}

inline fn mask_of<rows>(is_set: fn(Int) -> Bool) -> u64 {
  claim every k in 0..64 { has_bit(result, k) == (k < 16 * rows and is_set(k)) }

  var mask: u64 = 0
  for row in 0..rows {
    invariant every k in 0..64 { has_bit(mask, k) == (k < 16 * row and is_set(k)) }

    mask |= u64(masks.bitmask_x16(k => is_set(16 * row + k))) << (16 * row)
  }

  mask
}
