// A counting sort, for items that come in several lists.

// Joins the lists and sorts their items by a key below `key_count`. Equal keys stay in order.
internal fn grouped<T: Plain>(lists: [List<T>], key_count: Int, key: fn(T) -> u32) -> List<T> {
  first = lists.first_where(list => not list.is_empty()) else return []

  // This first counts each key's items, and then says where its next one goes.
  var places = List.filled(key_count, 0), total = 0
  for list in lists {
    for item in list { places[key(item)] += 1 }
  }

  for edit place in places { total += replace(edit place, total) }

  var sorted = List.filled(total, first[0])
  for list in lists {
    for item in list {
      edit place = places[key(item)]
      sorted[place] = item
      place += 1
    }
  }

  sorted
}
