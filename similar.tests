import random
import ./src/markets { Market, Percent }
import ./src/plain { first_of_each_job, related_sets }

fn check(jobs: [List<Int>], profiles: [List<Int>], numerator: Int, denominator: Int) {
  market = Market { jobs, profiles, threshold: Threshold(numerator, denominator) }
  unpaused = Index(TagSets<Int>.of(profiles), market.threshold)
  market.check_variants(seed: numerator, (variant, expected) => {
    var index = copy unpaused
    for profile in variant.paused { index.pause(profile) }

    job_sets = jobs_of(variant)
    expect index.all_matches(job_sets) == expected
    for limit in [0, 1, 2, 5] {
      expect index.best_matches(job_sets, limit) == first_of_each_job(expected, limit)
    }
  })
}

fn jobs_of(market: Market) -> TagSets<Int> {
  if market.conditions.is_empty() and market.own_thresholds.is_empty() {
    return TagSets<Int>.of(market.jobs)
  }

  TagSets<Int>.of_jobs(market.jobs, market.conditions_of_each_job(), market.own_thresholds)
}

test "matches come by job, then best first, and then by profile" {
  jobs = TagSets<Text>.of([["go", "sql", "docker"], ["cobol"], ["figma", "css"]])
  profiles = TagSets<Text>.of([["figma"], ["sql", "go"], ["docker", "go", "sql"], ["go", "docker"]])
  expect Index(profiles, Threshold.percent(50)).all_matches(jobs) == [
    Match { job: 0, profile: 2, shared: 3, combined: 3 },
    Match { job: 0, profile: 1, shared: 2, combined: 3 },
    Match { job: 0, profile: 3, shared: 2, combined: 3 },
    Match { job: 2, profile: 0, shared: 1, combined: 2 },
  ]
}

test "the best few are the most similar, and a tie goes to the earlier profile" {
  jobs = TagSets<Int>.of([[1, 2, 3], [4]])
  profiles = TagSets<Int>.of([[1], [2, 3], [1, 2], [1, 2, 3], [4, 5]])
  expect Index(profiles, Threshold(1, 3)).best_matches(jobs, 2) == [
    Match { job: 0, profile: 3, shared: 3, combined: 3 },
    Match { job: 0, profile: 1, shared: 2, combined: 3 },
    Match { job: 1, profile: 4, shared: 1, combined: 2 },
  ]
}

test "a match's similarity is its shared tags over its combined tags" {
  expect Match { job: 0, profile: 1, shared: 3, combined: 4 }.similarity() == 0.75
}

test "two thirds reaches 2/3, but not the next number up" {
  jobs = TagSets<Int>.of([[1, 2, 3]])
  profiles = TagSets<Int>.of([[1, 2]])
  whole = 1_000_000_000_000_000_000
  expect Index(profiles, Threshold(2, 3)).all_matches(jobs).size == 1
  expect Index(profiles, Threshold(666_666_666_666_666_666, whole)).all_matches(jobs).size == 1
  expect Index(profiles, Threshold(666_666_666_666_666_667, whole)).all_matches(jobs).size == 0
}

test "empty sets and empty collections match nothing" {
  index = Index(TagSets<Int>.of(each([], [[]], [[], [1]])), Threshold(1, 100))
  expect index.all_matches(TagSets<Int>.of(each([], [[]], [[2], []]))).is_empty()
}

test "tags can be borrowed from the text that they're in" {
  text = "go,sql\nsql,go,c"
  var sets = TagSets<Str>.new()
  for line in text.lines() { sets.add(line.split(',').list()) }
  expect Index(sets, Threshold(2, 3)).all_matches(sets).size == 4
}

test "every pair of sets of up to 6 tags, at every threshold that tells them apart" {
  subsets = List.filled_by(64, bits => [0, 1, 2, 3, 4, 5].filter(tag => ((bits >> tag) & 1) == 1))
  denominator = each(4, 5, 6)
  check(subsets, subsets, each(1..=denominator), denominator)
}

type FewTags = Int where 0 <= it < 8

test "it agrees with the plain version on any sets" (
  jobs: List<List<FewTags>>,
  profiles: List<List<FewTags>>,
  percent: Percent,
) {
  as_jobs = jobs.map(tags => tags.map(tag => Int(tag)))
  check(as_jobs, profiles.map(tags => tags.map(tag => Int(tag))), percent, 100)
}

test "it agrees with the plain version on sets that are alike" (seed: u32, percent: Percent) {
  (jobs, profiles) = related_sets(seed, 8, 40, 400)
  check(jobs, profiles, percent, 100)
}

test "it agrees with the plain version on sets that are too large for stripes" {
  (jobs, profiles) = related_sets(each(1, 2), 4, 1500, 5000)
  check(jobs, profiles, each(1, 30, 60, 90), 100)
}

test "a pair is found when its first shared tag is the last of a long prefix" {
  // The 300 tags that they share are the commonest, and make them exactly 1/3 similar.
  shared = List.filled_by(300, n => n)
  job = shared + List.filled_by(300, n => 1000 + n)
  profile = shared + List.filled_by(300, n => 2000 + n)
  check([job], [profile, shared], 1, 3)
  check([job], [profile, shared], 334, 1000)
}

test "among crowds of ties, the earliest profiles win wherever they're found" {
  // Each profile has two of the job's tags and one other, so all of them tie.
  count = 90
  shift = each(0..6)
  profiles = List<List<Int>>.filled_by(count, n => {
    pair = [[1, 2], [2, 3], [1, 3]][(n + shift) % 3]
    [pair[0], pair[1], if (n + shift) % 2 == 0 { 100 + n } else { 4 }]
  })

  check([[1, 2, 3]], profiles, 1, 2)

  // A better profile at the end of a run of ties still gets in.
  check([[1, 2, 3]], profiles + [[1, 2, 3]], 1, 2)
}

test "huge sets that collide under thousands of tags are matched once" {
  shared = List.filled_by(30_000, n => n)
  job = shared + List.filled_by(10_000, n => 100_000 + n)
  profile = shared + List.filled_by(10_000, n => 200_000 + n)
  index = Index(TagSets<Int>.of([profile, shared]), Threshold(1, 3))
  expect index.all_matches(TagSets<Int>.of([job])) == [
    Match { job: 0, profile: 1, shared: 30_000, combined: 40_000 },
    Match { job: 0, profile: 0, shared: 30_000, combined: 50_000 },
  ]
}

test "it agrees with the plain version when a few jobs have long lists" (
  seed: u32,
  percent: Percent,
) {
  (jobs, profiles) = related_sets(seed, 100, 5, 9)
  check(jobs[..3], profiles, percent, 100)
}

test "an earlier profile wins a tie with a crowd that has a different rarest tag" {
  // Tag 1 is the rarest in each of the crowd, but second in profile 0.
  crowd = List<List<Int>>.filled(100, [1, 2, 3])
  first: List<List<Int>> = [[1, 2, 99]]
  check([[1, 2]], first + crowd + List<List<Int>>.filled(5, [2, 3]), 1, 2)
}

test "it agrees with the plain version on a small marketplace, whose trades become families" {
  var rng = random.new(each(1, 2))
  jobs = List.filled_by(40, _ => listing(edit rng, 3, 12))
  profiles = List.filled_by(800, _ => listing(edit rng, 5, 30))
  check(jobs, profiles, each(30, 50), 100)
}

// Three quarters of the skills are from one of four trades, and one set in twenty is long.
fn listing(edit rng: random.Rng, least: Int, most: Int) -> List<Int> {
  size = if rng.chance(0.05) { 30 + rng.below(61) } else { least + rng.below(most - least + 1) }
  first_of_trade = 1000 * (1 + rng.below(4))
  List.filled_by(size, _ => {
    if rng.chance(0.25) {
      rng.below(1 + rng.below(200))
    } else {
      first_of_trade + rng.below(1 + rng.below(50))
    }
  })
}

test "tags whose numbers don't fit in two bytes are told apart from those that do" {
  many: List<List<Int>> = [List.filled_by(65_536, n => n)]
  late = List<List<Int>>.filled_by(600, n => [65_536, 65_537, 65_538 + n % 3])
  sets = many + late + List<List<Int>>.filled(5, [0, 1, 2])
  check(late[..4].list() + [[0, 1, 65_538]], sets, 1, 2)
}

test "profiles that are added later don't reach an index" {
  var profiles = TagSets<Int>.of([[1, 2]])
  index = Index(profiles, Threshold(1, 2))
  profiles.add([1, 2, 3])
  expect index.all_matches(profiles).map(found => (found.job, found.profile)) == [(0, 0), (1, 0)]
}

test "the largest limit gives every match" {
  sets = TagSets<Int>.of(List<List<Int>>.filled(50, [1, 2]))
  expect Index(sets, Threshold(1, 2)).best_matches(sets, 1 << 56).size == 2500
}
