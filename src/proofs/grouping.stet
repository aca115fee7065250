// What a grouping is, and why the counting sort makes one.

part of grouping

internal spec fn with_key<T: Exact>(items: [T], wanted: Int, key: fn(T) -> u32) -> [T] {
  items.filter(item => key(item) == wanted)
}

// The keys are in order, and each has the same items as before, in the same order.
internal spec fn is_grouping_of<T: Exact>(sorted: [T], items: [T], key: fn(T) -> u32) -> Bool {
  is_chain(sorted, (a, b) => key(a) <= key(b)) and every wanted: u32 {
    with_key(sorted, wanted, key) == with_key(items, wanted, key)
  }
}

spec fn are_counts<T: Exact>(counts: [Int], items: [T], key: fn(T) -> u32) -> Bool {
  (every item in items { key(item) < counts.size })
    and every k, count in counts { count == with_key(items, k, key).size }
}

spec fn starts_of<T: Exact>(items: [T], key_count: Int, key: fn(T) -> u32) -> [Int] {
  opaque

  require key_count >= 0

  claim result.size == key_count + 1 and result[0] == 0 and has_room(result, result[key_count])
  claim every k in 0..key_count { result[k + 1] == result[k] + with_key(items, k, key).size }

  if key_count == 0 { return [0] }
  earlier = starts_of(items, key_count - 1, key)
  earlier + [earlier[key_count - 1] + with_key(items, key_count - 1, key).size]
}

spec fn piles_of<T: Exact>(items: [T], key_count: Int, key: fn(T) -> u32) -> [List<T>] {
  range_list(0, key_count).map(k => with_key(items, k, key))
}

// The items that are `done` have been put in their places.
spec fn is_sorting<T: Exact>(
  sorted: [T],
  places: [Int],
  all: [T],
  done: [T],
  key: fn(T) -> u32,
) -> Bool {
  starts = starts_of(all, places.size, key)
  sorted.size == starts[places.size]
    and is_dealt(sorted, starts, piles_of(done, places.size, key))
    and every k, place in places { place == starts[k] + with_key(done, k, key).size }
}

proof fn sorting_one_more<T: Exact>(
  sorted: [T],
  places: [Int],
  all: [T],
  at: Int,
  key: fn(T) -> u32,
) {
  spec (starts, own) = (starts_of(all, places.size, key), key(all[at]))

  require 0 <= at < all.size, own < places.size, is_sorting(sorted, places, all, all[..at], key)

  claim is_sorting(
    sorted.with_item_at(places[own], all[at]),
    places.with_item_at(own, places[own] + 1),
    all,
    all[..at + 1],
    key,
  )

  piles = piles_of(all[..at], places.size, key)
  prove piles[own].size < with_key(all, own, key).size
  dealing(sorted, starts, piles, own, all[at])
  prove piles_of(all[..at + 1], places.size, key) == piles.with_item_at(own, piles[own] + [all[at]])
}

proof fn joining_groups<T: Exact>(
  sorted: [T],
  all: [T],
  starts: [Int],
  count: Int,
  key: fn(T) -> u32,
) {
  spec done = sorted[..starts[count]]

  require 0 <= count < starts.size, starts[0] == 0, has_room(starts, sorted.size)
  require every k in 0..count { sorted[starts[k]..starts[k + 1]] == with_key(all, k, key) }

  claim is_chain(done, (a, b) => key(a) <= key(b)) and every item in done { key(item) < count }
  claim every wanted: u32 {
    with_key(done, wanted, key) == if wanted < count { with_key(all, wanted, key) } else { [] }
  }

  decreases count

  if count > 0 {
    joining_groups(sorted, all, starts, count - 1, key)
    group = with_key(all, count - 1, key)
    prove every wanted: u32 {
      with_key(group, wanted, key) == if wanted == count - 1 { group } else { [] }
    }
  }
}

proof fn sorting_groups<T: Exact>(sorted: [T], places: [Int], all: [T], key: fn(T) -> u32) {
  spec starts = starts_of(all, places.size, key)

  require is_sorting(sorted, places, all, all, key), every item in all { key(item) < places.size }

  claim is_grouping_of(sorted, all, key)

  joining_groups(sorted, all, starts, places.size, key)
}

// A grouping has the same items, and those with one key keep any order that they had.
internal proof fn grouping_keeps<T: Exact>(
  sorted: [T],
  items: [T],
  key: fn(T) -> u32,
  before: fn(T, T) -> Bool,
) {
  require is_grouping_of(sorted, items, key)

  claim has_same_items(sorted, items)
  claim if is_chain(items, (a, b) => key(a) != key(b) or before(a, b)) {
    is_chain(sorted, (a, b) => key(a) != key(b) or before(a, b))
  }

  prove every item in sorted { items.has(item) } by {
    prove with_key(sorted, key(item), key).has(item)
  }

  prove every item in items { sorted.has(item) } by {
    prove with_key(items, key(item), key).has(item)
  }

  if is_chain(items, (a, b) => key(a) != key(b) or before(a, b)) {
    prove every wanted: u32 { is_chain(with_key(items, wanted, key), before) }
    chaining_groups(sorted, key, before)
  }
}

// If each key's items are in some order, any two items with the same key are.
internal proof fn chaining_groups<T: Exact>(
  items: [T],
  key: fn(T) -> u32,
  before: fn(T, T) -> Bool,
) {
  require every wanted: u32 { is_chain(with_key(items, wanted, key), before) }

  claim is_chain(items, (a, b) => key(a) != key(b) or before(a, b))

  prove every j in 0..items.size {
    every i in 0..j { key(items[i]) != key(items[j]) or before(items[i], items[j]) }
  } by {
    own = key(items[j])
    group = with_key(items, own, key)
    (earlier, later) = (with_key(items[..j], own, key), with_key(items[j + 1..], own, key))
    prove group == earlier + [items[j]] + later
  }
}
