// The profiles that most of the cases for pausing and conditions use.

import similar { Index, Match, TagSets, Threshold }

pub const skills: List<Text> = ["go", "sql", "docker"]

// With `skills`, they share 3/3, 3/4, 2/4, 3/4, 1/5 and 0/5.
pub const six: List<List<Text>> = [
  ["go", "sql", "docker"],
  ["go", "sql", "docker", "aws"],
  ["go", "docker", "mysql"],
  ["go", "sql", "docker", "agency"],
  ["go", "postgres", "german"],
  ["figma", "german"],
]

pub fn index_of_six(numerator: Int = 1, denominator: Int = 5) -> Index<Text> {
  Index(TagSets<Text>.of(six), Threshold(numerator, denominator))
}

// 100,000 profiles that are the same, and one more that's half as similar to them.
pub fn index_of_crowd() -> Index<Text> {
  var profiles = TagSets<Text>.of(List<List<Text>>.filled(100_000, ["go", "sql"]))
  profiles.add(["go", "sql", "rust", "german"])
  Index(profiles, Threshold(1, 2))
}

pub fn profiles_in(matches: [Match]) -> List<Int> { matches.map(found => Int(found.profile)) }
