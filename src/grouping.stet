// A counting sort, for items that come in several lists.

part proofs/grouping

import ./counting { dealing, flattened, has_room, has_same_items, is_chain, is_dealt }

// Joins the lists and sorts their items by a key below `key_count`. Equal keys stay in order.
internal fn grouped<T: Plain>(lists: [List<T>], key_count: Size, key: fn(T) -> u32) -> List<T> {
  claim is_grouping_of(result, flattened(lists), key)

  first = lists.first_where(list => not list.is_empty()) else return []

  // This first counts each key's items, and then says where its next one goes.
  var places = counts_of(lists, key_count, key), total = 0
  spec all = flattened(lists)
  for at, edit place in places {
    invariant total == starts_of(all, key_count, key)[at]
    invariant every k, other in places {
      other == if k < at { starts_of(all, key_count, key)[k] } else { with_key(all, k, key).size }
    }

    total += replace(edit place, total)
  }

  var sorted = List.filled(total, first[0])
  for at, list in lists {
    invariant is_sorting(sorted, places, all, flattened(lists[..at]), key)

    spec earlier = flattened(lists[..at])
    prove all == earlier + list + flattened(lists[at + 1..])
    for n, item in list {
      invariant is_sorting(sorted, places, all, earlier + list[..n], key)

      proof sorting_one_more(sorted, places, all, earlier.size + n, key)
      edit place = places[key(item)]
      sorted[place] = item
      place += 1
    }
  }

  proof sorting_groups(sorted, places, all, key)
  sorted
}

inline fn counts_of<T: Plain>(lists: [List<T>], key_count: Size, key: fn(T) -> u32) -> List<Int> {
  claim result.size == key_count and are_counts(result, flattened(lists), key)

  var counts = List.filled(key_count, 0)
  for at, list in lists {
    for n, item in list {
      invariant are_counts(counts, flattened(lists[..at]) + list[..n], key)

      counts[key(item)] += 1
    }
  }

  counts
}

// Returns where the items stop having the same key as the one at `start`.
internal inline fn end_of_group<T: Plain>(items: [T], start: Int, key: fn(T) -> u32) -> Int {
  require 0 <= start < items.size

  claim start < result <= items.size
    and every at in start..result { key(items[at]) == key(items[start]) }
  claim result == items.size or key(items[result]) != key(items[start])

  var end = start + 1
  while end < items.size and key(items[end]) == key(items[start]) { end += 1 }
  end
}
