// Why going through a list's buckets gives each visitor the best that the tile has for it.

part of sweep

// The tile's part of a bucket's profiles.
internal spec fn part_of(pairs: Pairs, tile: Tile, bucket: Bucket) -> [u32] {
  (all, count) = (profiles_in(pairs, bucket), tile.part_count)
  if not (0 <= tile.part < count) { return [] }
  (start, end) =
    (part_start(all.size, tile.part, count), part_start(all.size, tile.part + 1, count))
  if start <= end { all[start..end] } else { [] }
}

internal spec fn is_in_tile(pairs: Pairs, tile: Tile, family: u32, profile: u32) -> Bool {
  any bucket in pairs.catalog.lists.buckets_of(family) { part_of(pairs, tile, bucket).has(profile) }
}

spec fn unpaused(catalog: Catalog, profiles: [u32]) -> [u32] {
  opaque

  claim every profile: u32 {
    result.has(profile) == (profiles.has(profile) and not catalog.is_paused(profile))
  }

  claim if is_ascending(profiles) { is_ascending(result) }
  claim catalog.has_pauses() or result == profiles

  profiles.filter(profile => not catalog.is_paused(profile))
}

spec fn met_in(pairs: Pairs, tile: Tile, buckets: [Bucket]) -> [u32] {
  opaque

  claim every profile: u32 {
    result.has(profile) == any bucket in buckets {
      unpaused(pairs.catalog, part_of(pairs, tile, bucket)).has(profile)
    }
  }

  buckets.flat_map(bucket => unpaused(pairs.catalog, part_of(pairs, tile, bucket)))
}

// The visitor's picks are the best of what it wants in the tile.
spec fn is_done(scan: Scan, visitor: Visitor, tile: Tile) -> Bool {
  opaque

  claim if result { visitor.picks.is_sound(scan.limit) }

  (pairs, picks) = (scan.pairs, visitor.picks)
  picks.is_sound(scan.limit)
    and (every grade in picks.grades {
      profile = unpacked(grade).profile
      is_in_tile(pairs, tile, scan.family, profile)
        and scan.wants(visitor, profile)
        and grade == pairs.grade(visitor.job, profile)
    })
    and every profile: u32 {
      not (is_in_tile(pairs, tile, scan.family, profile) and scan.wants(visitor, profile))
        or picks.accounts_for(pairs.grade(visitor.job, profile))
    }
}

spec fn Sweep.can_start(self, visits: [Visit]) -> Bool {
  @is_between_buckets()
    and @stage.met == []
    and @visitors.size == visits.size
    and is_chain(@visitors, (a, b) => a.size <= b.size)
    and every n, visitor in @visitors { visitor.size == visits[n].job_size }
}

// Each visitor that has started to wait either still does, or would take no more profiles.
spec fn are_waiting(scan: Scan, visitors: [Visitor], waiting: [u32], next: Int, size: Int) -> Bool {
  opaque
  next <= visitors.size
    and is_ascending(waiting)
    and (every number in waiting { number < next })
    and every n in 0..next {
      is_listed(n, waiting) or is_finished(scan, visitors[n], size)
    }
}

spec fn has_more(waiting: [u32], earlier: [u32], first: Int, next: Int) -> Bool {
  earlier.is_prefix_of(waiting)
    and waiting.size == earlier.size + next - first
    and every at in earlier.size..waiting.size { waiting[at] == first + at - earlier.size }
}

proof fn other_sizes_are_no_use(
  scan: Scan,
  visitors: [Visitor],
  stage: Stage,
  job_size: Int,
  smallest: Int,
) {
  spec pairs = scan.pairs

  require every visitor in visitors { scan.is_at(visitor, stage, 0) and visitor.size >= job_size }
  require smallest <= job_size
  require job_size == 0 or every shared in 0..=job_size {
    reaches(pairs.catalog.threshold, shared, job_size) == (shared >= smallest)
  }

  claim every visitor in visitors {
    every profile: u32 {
      if scan.wants(visitor, profile) { pairs.tags(profile).size >= smallest }
    }
  }
}

proof fn the_next_bucket_is_new(pairs: Pairs, tile: Tile, buckets: [Bucket], n: Int) {
  spec (bucket, met) = (buckets[n], met_in(pairs, tile, buckets[..n]))
  spec ahead = unpaused(pairs.catalog, part_of(pairs, tile, bucket))

  require pairs.catalog.lists.is_list(buckets), 0 <= n < buckets.size

  claim is_ascending(ahead) and every profile in ahead {
    pairs.tags(profile).size == bucket.set_size
      and not met.has(profile)
      and not pairs.catalog.is_paused(profile)
  }

  claim every place in pairs.catalog.lists.places(bucket) {
    place < pairs.catalog.profiles.numbers(bucket.set_size).size
  }

  claim met_in(pairs, tile, buckets[..n + 1]) == met + ahead

  buckets_have_profiles(pairs, bucket)
  prove every earlier in buckets[..n] {
    every profile in part_of(pairs, tile, earlier) { not ahead.has(profile) }
  } by {
    buckets_share_none(pairs, earlier, bucket)
  }

  unfold met_in(pairs, tile, buckets[..n + 1])
  unfold met_in(pairs, tile, buckets[..n])
}

proof fn waiting_more(
  scan: Scan,
  visitors: [Visitor],
  stage: Stage,
  earlier: [u32],
  first: Int,
  last_size: Int,
  waiting: [u32],
  next: Int,
  size: u8,
) {
  spec (pairs, threshold) = (scan.pairs, scan.pairs.catalog.threshold)

  require are_waiting(scan, visitors, earlier, first, last_size), last_size <= size
  require 0 <= first <= next <= visitors.size, has_more(waiting, earlier, first, next)
  require every visitor in visitors { scan.is_at(visitor, stage, 0) }
  require every n in next..visitors.size {
    visitors[n].size > threshold.largest_partner(size, size)
  }

  claim are_waiting(scan, visitors, waiting, next, size)
    and only_waiting_could_take(scan, visitors, waiting, size)

  unfold are_waiting(scan, visitors, earlier, first, last_size)
  prove every n in first..next { waiting[earlier.size + n - first] == n }
  prove every n in 0..first { is_listed(n, waiting) or not is_listed(n, earlier) }
  prove every n in next..visitors.size {
    every profile: u32 {
      if pairs.tags(profile).size == size { not scan.wants(visitors[n], profile) }
    }
  } by {
    job = visitors[n].job
    unfold pairs.reaches(job, profile, threshold)
    prove not qualifies(threshold, pairs.shared(job, profile), size, visitors[n].size)
  }
}

proof fn leaving_a_bucket(scan: Scan, visitors: [Visitor], hopefuls: [Hopeful], stage: Stage) {
  require are_at(scan, visitors, hopefuls, stage), stage.ahead == []

  claim every visitor in visitors { scan.is_at(visitor, stage, 0) }
}

proof fn waiting_on(
  scan: Scan,
  visitors: [Visitor],
  earlier: [Visitor],
  all: [u32],
  waiting: [u32],
  next: Int,
  size: Int,
) {
  require are_waiting(scan, earlier, all, next, size),
    drops_the_finished(scan, earlier, all, waiting, size)
  require are_like(visitors, earlier)

  claim are_waiting(scan, visitors, waiting, next, size)

  unfold are_waiting(scan, earlier, all, next, size)
}

proof fn finishing(
  scan: Scan,
  visitors: [Visitor],
  stage: Stage,
  tile: Tile,
  buckets: [Bucket],
  count: Int,
  smallest: Int,
  waiting: [u32],
  next: Int,
  size: Int,
) {
  spec (pairs, all) = (scan.pairs, scan.pairs.catalog.lists.buckets_of(scan.family))

  require every visitor in visitors { scan.is_at(visitor, stage, 0) }
  require 0 <= count <= buckets.size, stage.met == met_in(pairs, tile, buckets[..count])
  require every bucket in buckets { all.has(bucket) }
  require every bucket in all {
    buckets.has(bucket) or not (smallest <= bucket.set_size <= largest_short_size)
  }

  require every visitor in visitors {
    every profile: u32 {
      if scan.wants(visitor, profile) { pairs.tags(profile).size >= smallest }
    }
  }

  require are_waiting(scan, visitors, waiting, next, size),
    every later in buckets[count..] { later.set_size >= size }
  require count == buckets.size or (waiting == [] and next == visitors.size)

  claim every visitor in visitors { is_done(scan, visitor, tile) } by {
    unfold scan.is_at(visitor, stage, 0)
    prove every bucket in all {
      every profile in part_of(pairs, tile, bucket) {
        stage.met.has(profile) or not scan.would_take(visitor, profile)
      }
    } by {
      prove buckets[..count].has(bucket) or buckets[count..].has(bucket) or not buckets.has(bucket)
    }
  }

  prove every bucket in all {
    every profile in part_of(pairs, tile, bucket) { pairs.tags(profile).size == bucket.set_size }
  } by {
    buckets_have_profiles(pairs, bucket)
    prove profiles_in(pairs, bucket).has(profile)
  }
}
