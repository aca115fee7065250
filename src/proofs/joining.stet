// Why joining and merging keep each job's best.

part of joining

// `best` has the top of the jobs before `end`, which is between two jobs.
spec fn has_joined(best: [Match], all: [Match], end: Int, limit: Int) -> Bool {
  opaque
  0 <= end <= all.size and has_the_top(best, all[..end], limit) and every later in all[end..] {
    (every found in all[..end] { found.job < later.job })
      and every found in best { found.job < later.job }
  }
}

proof fn joining_a_job(
  best: [Match],
  added: [Match],
  all: [Match],
  start: Int,
  end: Int,
  limit: Int,
) {
  spec (own, job) = (all[start..end], all[start].job)

  require has_joined(best, all, start, limit), are_by_job(all), 0 <= start < end <= all.size
  require every at in start..end { all[at].job == job }
  require end == all.size or all[end].job != job
  require every found in added { own.has(found) }
  require if are_rivals(own) { is_top_of(added, own, limit) }

  claim has_joined(best + added, all, end, limit)

  unfold has_joined(best, all, start, limit)
  prove all[..end] == all[..start] + own and all[start..][0] == all[start]
  prove of_job(own, job) == own and of_job(added, job) == added
  prove of_job(best, job) == [] and of_job(all[..start], job) == []
  prove every other: u32 {
    other == job or (of_job(own, other) == [] and of_job(added, other) == [])
  }

  prove has_the_top(best + added, all[..end], limit)
}

// Each job's matches are in order and few enough.
internal spec fn is_in_order(matches: [Match], limit: Int) -> Bool {
  are_by_job(matches) and every job: u32 {
    of_job(matches, job).size <= limit and is_chain(of_job(matches, job), (a, b) => is_ahead(a, b))
  }
}

internal spec fn can_merge(a: [Match], b: [Match], limit: Int) -> Bool {
  opaque
  limit > 0
    and is_in_order(a, limit)
    and is_in_order(b, limit)
    and every job: u32 { are_rivals(of_job(a, job) + of_job(b, job)) }
}

internal proof fn jobs_are_in_order(matches: [Match], limit: Int) {
  require is_in_order(matches, limit)

  claim is_chain(matches, (a, b) => precedes(a, b))

  chaining_groups(matches, found => found.job, (a, b) => is_ahead(a, b))
}

// Two lists that are each in order, and have no pair in common.
spec fn are_apart(a: [Match], b: [Match]) -> Bool {
  is_chain(a, (x, y) => precedes(x, y))
    and is_chain(b, (x, y) => precedes(x, y))
    and (every found in a + b { found.combined > 0 })
    and every x in a {
      every y in b { x.job != y.job or x.profile != y.profile }
    }
}

// The match is kept, or its job has all that it may, and they're better.
spec fn is_dealt_with(merged: [Match], other: Match, limit: Int) -> Bool {
  merged.has(other)
    or (of_job(merged, other.job).size == limit
      and every found in merged { found.job != other.job or is_ahead(found, other) })
}

spec fn has_merged(merged: [Match], a: [Match], b: [Match], i: Int, j: Int, limit: Int) -> Bool {
  opaque
  0 <= i <= a.size
    and 0 <= j <= b.size
    and limit > 0
    and are_apart(a, b)
    and is_chain(merged, (x, y) => precedes(x, y))
    and (every job: u32 { of_job(merged, job).size <= limit })
    and (every found in merged {
      (a.has(found) or b.has(found))
        and (i == a.size or precedes(found, a[i]))
        and (j == b.size or precedes(found, b[j]))
    })
    and (every at in 0..i { is_dealt_with(merged, a[at], limit) })
    and every at in 0..j { is_dealt_with(merged, b[at], limit) }
}

proof fn merging_starts(a: [Match], b: [Match], limit: Int) {
  require can_merge(a, b, limit)

  claim has_merged([], a, b, 0, 0, limit)
  claim if a == [] or b == [] { has_the_top(a + b, a + b, limit) }

  unfold can_merge(a, b, limit)
  jobs_are_in_order(a, limit)
  jobs_are_in_order(b, limit)
  prove every x in a { x.combined > 0 } by { prove (of_job(a, x.job) + of_job(b, x.job)).has(x) }
  prove every y in b { y.combined > 0 } by { prove (of_job(a, y.job) + of_job(b, y.job)).has(y) }
  prove every x in a {
    every y in b { x.job != y.job or x.profile != y.profile }
  } by {
    (left, right) = (of_job(a, x.job), of_job(b, x.job))
    if left.find(x) is some(m) and right.find(y) is some(n) {
      prove (left + right)[m] == x and (left + right)[left.size + n] == y
    }
  }

  prove are_apart(a, b)
}

// In a list that ends with a job, looking `limit` back shows whether it has that many.
proof fn looking_back(merged: [Match], job: u32, limit: Int) {
  require limit > 0, are_by_job(merged), every found in merged { found.job <= job }

  claim (of_job(merged, job).size >= limit)
    == (merged.size >= limit and merged[merged.size - limit].job == job)

  start = merged.find_where(found => found.job == job) else merged.size
  prove of_job(merged[..start], job) == [] and of_job(merged[start..], job) == merged[start..]
}

proof fn merging_one(
  merged: [Match],
  a: [Match],
  b: [Match],
  i: Int,
  j: Int,
  limit: Int,
  is_from_a: Bool,
) {
  spec next = if is_from_a { a[i] } else { b[j] }
  spec has_room = merged.size < limit or merged[merged.size - limit].job != next.job
  spec after = if has_room { merged + [next] } else { merged }

  require has_merged(merged, a, b, i, j, limit), 0 <= i <= a.size, 0 <= j <= b.size, limit > 0
  require i < a.size or j < b.size,
    is_from_a == (j == b.size or (i < a.size and precedes(a[i], b[j])))

  claim has_merged(after, a, b, i + Int(is_from_a), j + Int(not is_from_a), limit)

  order_holds()
  prove next.combined > 0 and every found in merged { precedes(found, next) and found.combined > 0 }
  looking_back(merged, next.job, limit)
}

proof fn merging_ends(merged: [Match], a: [Match], b: [Match], limit: Int) {
  require has_merged(merged, a, b, a.size, b.size, limit)

  claim has_the_top(merged, a + b, limit)

  unfold has_merged(merged, a, b, a.size, b.size, limit)
  prove every job: u32 { is_top_of(of_job(merged, job), of_job(a + b, job), limit) } by {
    filter_is(merged, found => found.job == job)
    filter_is(a + b, found => found.job == job)
    prove is_chain(of_job(merged, job), (x, y) => precedes(x, y))
    prove every other in a + b { is_dealt_with(merged, other, limit) }
  }
}
