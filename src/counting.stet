// Words and lemmas about lists, for the other modules' proofs. None of this runs.

internal spec fn is_distinct<T: Exact>(items: [T]) -> Bool {
  every j in 0..items.size {
    every i in 0..j { items[i] != items[j] }
  }
}

internal spec fn is_ascending(numbers: [u32]) -> Bool {
  every j in 0..numbers.size {
    every i in 0..j { numbers[i] < numbers[j] }
  }
}

internal spec fn has_same_items<T: Exact>(a: [T], b: [T]) -> Bool {
  (every item in a { b.has(item) }) and every item in b { a.has(item) }
}

internal spec fn has_any<T: Exact>(items: [T], wanted: [T]) -> Bool {
  any item in wanted { items.has(item) }
}

// If each item that's counted in `a` is counted in `b` too, there are at least as many there.
internal proof fn count_within<T: Exact>(a: [T], in_a: fn(T) -> Bool, b: [T], in_b: fn(T) -> Bool) {
  require is_distinct(a), every item in a { not in_a(item) or (b.has(item) and in_b(item)) }

  claim a.count(in_a) <= b.count(in_b)

  pigeonhole(a.filter(in_a), item => item, b.filter(in_b))
}

internal proof fn same_items_count_alike(a: [u32], b: [u32], test: fn(u32) -> Bool) {
  require is_distinct(a), is_distinct(b), has_same_items(a, b)

  claim a.count(test) == b.count(test) and a.size == b.size

  count_within(a, test, b, test)
  count_within(b, test, a, test)
  pigeonhole(a, item => item, b)
  pigeonhole(b, item => item, a)
}

// A counting sort is under way. Pile k is in `out` from `starts[k]` on, and stops short of the
// next.
internal spec fn is_dealt<T: Exact>(out: [T], starts: [Int], piles: [List<T>]) -> Bool {
  opaque
  starts.size == piles.size + 1 and has_room(starts, out.size) and every k, pile in piles {
    starts[k] + pile.size <= starts[k + 1] and out[starts[k]..starts[k] + pile.size] == pile
  }
}

internal spec fn has_room(starts: [Int], size: Int) -> Bool {
  every j in 0..starts.size {
    0 <= starts[j] <= size and every i in 0..j { starts[i] <= starts[j] }
  }
}

internal proof fn dealing<T: Exact>(out: [T], starts: [Int], piles: [List<T>], k: Int, item: T) {
  require is_dealt(out, starts, piles), 0 <= k < piles.size
  require starts[k] + piles[k].size < starts[k + 1]

  claim is_dealt(
    out.with_item_at(starts[k] + piles[k].size, item),
    starts,
    piles.with_item_at(k, piles[k] + [item]),
  )
}

internal spec fn flattened<T: Exact>(lists: [List<T>]) -> [T] { lists.flat_map(list => list) }

// Each item is `before` all the later ones.
internal spec fn is_chain<T: Exact>(items: [T], before: fn(T, T) -> Bool) -> Bool {
  every j in 0..items.size {
    every i in 0..j { before(items[i], items[j]) }
  }
}

// Two lists that pass their tests at the same positions have the same count. `a` may go on.
internal proof fn counting_in_step(
  a: [u32],
  in_a: fn(u32) -> Bool,
  b: [u32],
  in_b: fn(u32) -> Bool,
) {
  require b.size <= a.size, every at, item in a { in_a(item) == (at < b.size and in_b(b[at])) }

  claim a.count(in_a) == b.count(in_b)
}
