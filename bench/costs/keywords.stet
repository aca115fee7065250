// Sets of common categories and rare keywords cost about what the two kinds of tag do apart.

import random
import similar { Index, Match, TagSets, Threshold }
import ./trials { Pool, Trial, Verdict, drawn_sets }

pub fn at_full_size(edit verdict: Verdict) {
  pools = [Pool { least: 3, most: 6, size: 12 }, Pool(4, 2_000_000)]
  var jobs = drawn_sets(1, 1_000_000, pools), profiles = drawn_sets(2, 4_000_000, pools)
  jobs[0] = [0, 1, 2, 3_000_000, 3_000_001, 3_000_002, 3_000_003]
  profiles.push(jobs[0][3..])
  profiles.push(jobs[0])

  matches = compare_with_halves(edit verdict, jobs, profiles, 12, 20, 10)
  expected = [
    Match { job: 0, profile: 4_000_001, shared: 7, combined: 7 },
    Match { job: 0, profile: 4_000_000, shared: 4, combined: 7 },
  ]

  verdict.check(matches[..2] == expected, "job 0's best are the added profiles")
}

pub fn drawn(edit verdict: Verdict, seed: Int) {
  var rng = random.new(seed)
  categories = Pool { least: 3, most: 6 + rng.below(4), size: 8 + rng.below(8) }
  keywords = Pool { least: 2 + rng.below(3), most: 4 + rng.below(5), size: 400_000 << rng.below(3) }
  jobs = drawn_sets(seed, 300_000, [categories, keywords])
  profiles = drawn_sets(seed + 1, 1_000_000, [categories, keywords])
  _ = compare_with_halves(
    edit verdict,
    jobs,
    profiles,
    categories.size,
    5 + rng.below(25),
    1 + rng.below(20),
  )
}

fn compare_with_halves(
  edit verdict: Verdict,
  jobs: [List<Int>],
  profiles: [List<Int>],
  first_keyword: Int,
  percent: Int,
  limit: Size,
) -> List<Match> {
  index = Index(TagSets<Int>.of(profiles), Threshold.percent(percent))
  unknown =
    TagSets<Int>.of(jobs.map(tags => tags.map(tag => if tag < first_keyword { tag } else { -tag })))
  categories = Trial("keywords that no profile has", () => index.best_matches(unknown, limit))

  by_keyword = Index(keywords_of(profiles, first_keyword), Threshold.percent(1))
  of_jobs = keywords_of(jobs, first_keyword)
  keywords = Trial("every pair that shares a keyword", () => by_keyword.all_matches(of_jobs))

  batch = TagSets<Int>.of(jobs)
  both = Trial("the best {limit} at {percent}%", () => index.best_matches(batch, limit))
  verdict.check_sample(both, jobs, profiles, percent, limit)
  verdict.check_work(both, categories.work + keywords.work)
  both.matches
}

fn keywords_of(sets: [List<Int>], first_keyword: Int) -> TagSets<Int> {
  TagSets<Int>.of(sets.map(tags => tags.filter(tag => tag >= first_keyword)))
}
