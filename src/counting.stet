// Words and lemmas about lists, for the other modules' proofs. None of this runs.

internal spec fn is_distinct<T: Exact>(items: [T]) -> Bool {
  every j in 0..items.size {
    every i in 0..j { items[i] != items[j] }
  }
}

internal spec fn is_ascending(numbers: [u32]) -> Bool {
  every j in 0..numbers.size {
    every i in 0..j { numbers[i] < numbers[j] }
  }
}

internal spec fn has_same_items<T: Exact>(a: [T], b: [T]) -> Bool {
  (every item in a { b.has(item) }) and every item in b { a.has(item) }
}

// If each item that's counted in `a` is counted in `b` too, there are at least as many there.
internal proof fn count_within(a: [u32], in_a: fn(u32) -> Bool, b: [u32], in_b: fn(u32) -> Bool) {
  require is_distinct(a), every item in a { not in_a(item) or (b.has(item) and in_b(item)) }

  claim a.count(in_a) <= b.count(in_b)

  filter_is(a, in_a)
  filter_is(b, in_b)
  prove is_distinct(a.filter(in_a))
  pigeonhole(a.filter(in_a), item => item, b.filter(in_b))
}

internal proof fn same_items_count_alike(a: [u32], b: [u32], test: fn(u32) -> Bool) {
  require is_distinct(a), is_distinct(b), has_same_items(a, b)

  claim a.count(test) == b.count(test) and a.size == b.size

  count_within(a, test, b, test)
  count_within(b, test, a, test)
  pigeonhole(a, item => item, b)
  pigeonhole(b, item => item, a)
}
