// Why sorting a job's matches and dropping the last loses none of its best.

part of shortlist

internal proof fn sorting_gives_the_top(sorted: [Match], all: [Match], limit: Int) {
  require limit > 0, are_rivals(all), is_permutation(sorted, all)
  require if is_strict_weak_order(all, (a, b) => is_ahead(a, b)) {
    sorted.sorted((a, b) => is_ahead(a, b))
  }

  claim is_top_of(sorted[..min(limit, sorted.size)], all, limit)
}

internal proof fn the_top_are_rivals(best: [Match], all: [Match], limit: Int) {
  require is_top_of(best, all, limit), are_rivals(all)

  claim are_rivals(best) and every found in best { all.has(found) }
}

proof fn setting_a_cutoff(shortlist: Shortlist, earlier: Shortlist) {
  spec (best, all, limit) = (shortlist.current(), earlier.current(), shortlist.limit)

  require limit == earlier.limit, shortlist.finished() == earlier.finished()
  require are_rivals(all),
    is_top_of(best, all, limit),
    best.size == limit,
    shortlist.cutoff == best[limit - 1]

  claim shortlist.is_sound()
    and shortlist.follows(earlier)
    and every found in best { all.has(found) }

  the_top_are_rivals(best, all, limit)
  prove every pair: Match {
    if pair.combined > 0 and earlier.accounts_for(pair) { shortlist.accounts_for(pair) }
  } by {
    the_top_stay_ahead(best, all, limit, pair)
  }

  prove every pair: Match {
    if pair.combined > 0 and is_ahead(best[limit - 1], pair) { count_ahead(best, pair) >= limit }
  } by {
    order_holds()
  }
}
