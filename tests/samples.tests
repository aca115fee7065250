// The profiles that most of the cases for pausing, conditions and thresholds use.

import similar { Conditions, Index, Match, TagSets, Threshold }

pub const skills: List<Text> = ["go", "sql", "docker"]

// With `skills`, they share 3/3, 3/4, 2/4, 3/4, 1/5 and 0/5.
pub const six: List<List<Text>> = [
  ["go", "sql", "docker"],
  ["go", "sql", "docker", "aws"],
  ["go", "docker", "mysql"],
  ["go", "sql", "docker", "agency"],
  ["go", "postgres", "german"],
  ["figma", "german"],
]

pub fn index_of_six(numerator: Int = 1, denominator: Int = 5) -> Index<Text> {
  Index(TagSets<Text>.of(six), Threshold(numerator, denominator))
}

// 100,000 profiles that are the same, and one more that's half as similar to them.
pub fn index_of_crowd() -> Index<Text> {
  var profiles = TagSets<Text>.of(List<List<Text>>.filled(100_000, ["go", "sql"]))
  profiles.add(["go", "sql", "rust", "german"])
  Index(profiles, Threshold(1, 2))
}

pub fn profiles_in(matches: [Match]) -> List<Int> { matches.map(found => Int(found.profile)) }

pub fn counts_in(matches: [Match]) -> List<Text> {
  matches.map(found => "{found.profile}: {found.shared}/{found.combined}")
}

// Writes each match as "(job, profile) shared/combined".
pub fn in_full(matches: [Match]) -> List<Text> {
  matches.map(found => "({found.job}, {found.profile}) {found.shared}/{found.combined}")
}

pub type Adding = one_by_one | all_at_once

pub fn Adding.collect(
  self,
  sets: [List<Text>],
  conditions: [Conditions<Text>],
  thresholds: [Threshold?] = [],
) -> TagSets<Text> {
  if self is :all_at_once { return TagSets<Text>.of_jobs(sets, conditions, thresholds) }

  var jobs = TagSets<Text>.new()
  for job, tags in sets {
    jobs.add_job(tags, conditions[job], thresholds.get(job) else none)
  }

  jobs
}
