// Why putting each tag at its position sorts a set.

part of rarity

internal proof fn one_order(rarity: Rarity, sorted: [u32], tags: [u32]) {
  require rarity.is_in_order(sorted), has_same_items(sorted, tags)

  claim sorted == rarity.in_order(tags)

  same_members_sorted(sorted, rarity.in_order(tags), (a, b) => rarity.rank(a) < rarity.rank(b))
}

proof fn positions_keep_order(rarity: Rarity, tags: [u32]) {
  claim every tag in tags { 0 <= rarity.position(tags, tag) < tags.size }
  claim every a in tags {
    every b in tags {
      (rarity.position(tags, a) < rarity.position(tags, b)) == (rarity.rank(a) < rarity.rank(b))
    }
  }
}

proof fn placing_sorts(rarity: Rarity, tags: [u32], placed: [u32]) {
  require is_distinct(tags), placed.size == tags.size
  require every tag in tags { placed.get(rarity.position(tags, tag)) == tag }

  claim rarity.is_in_order(placed) and has_same_items(placed, tags)

  pigeonhole_in_range(tags, tag => rarity.position(tags, tag), 0, tags.size)
}

internal proof fn positions_in_order(rarity: Rarity, tags: [u32]) {
  spec sorted = rarity.in_order(tags)

  require is_distinct(tags)

  claim sorted.size == tags.size and is_distinct(sorted)
  claim every at, tag in sorted { rarity.position(tags, tag) == at }

  same_items_count_alike(sorted, tags, _ => true)
  prove every at, tag in sorted { rarity.position(tags, tag) == at } by {
    same_items_count_alike(sorted, tags, other => rarity.rank(other) < rarity.rank(tag))
    prove sorted == sorted[..at] + sorted[at..]
    prove rarity.position(sorted[..at], tag) == at and rarity.position(sorted[at..], tag) == 0
  }
}
