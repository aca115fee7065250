// At a high threshold, sets cost about the same whether or not their tags are common enough to pass
// for one family.

import random
import similar { Index, Match, TagSets, Threshold }
import ./trials { Pool, Trial, Verdict, drawn_sets }

pub fn at_full_size(edit verdict: Verdict) {
  compare_pools(edit verdict, 1_000_000, 2_000_000, Pool(50, 5000), Pool(50, 7000), 100)
  compare_pools(edit verdict, 1_000_000, 4_000_000, Pool(20, 1000), Pool(20, 2000), 95)
}

pub fn drawn(edit verdict: Verdict, seed: Int) {
  var rng = random.new(seed)
  size = 20 + rng.below(60)
  (dense, sparse) = (Pool(size, size * (30 + rng.below(size))), Pool(size, size * 160))
  compare_pools(edit verdict, 200_000, 400_000, dense, sparse, 95 + rng.below(6))
}

fn compare_pools(
  edit verdict: Verdict,
  job_count: Int,
  profile_count: Int,
  dense: Pool,
  sparse: Pool,
  percent: Int,
) {
  threshold = Threshold.percent(percent)
  var trials = List<Trial>()
  for pool in [sparse, dense] {
    lists = drawn_sets(1, job_count, [pool])
    jobs = TagSets<Int>.of(lists)
    var profiles = TagSets<Int>.of(drawn_sets(2, profile_count, [pool]))
    index = Index(profiles, threshold)
    trial = Trial("{pool.most} of {pool.size} tags at {percent}%", () => index.all_matches(jobs))
    verdict.check(trial.matches.is_empty(), "no drawn sets match")
    trials.push(trial)

    profiles.add(lists[7])
    size = u32(Set.of(lists[7]).size)
    expected = [Match { job: 7, profile: u32(profile_count), shared: size, combined: size }]
    verdict.check(Index(profiles, threshold).all_matches(jobs) == expected, "just a copy matches")
  }

  verdict.check_work(trials[1], trials[0].work)
}
