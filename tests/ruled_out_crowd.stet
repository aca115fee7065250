// Prints a job's best matches when they come after a crowd of 100,000 that's ruled out.
// test/threads.sh builds this, to run it on real threads.

import similar { Conditions, Index, Match, TagSets, Threshold }

fn show(matches: [Match]) {
  Console.print(matches.map(found => "{found.profile} {found.shared}/{found.combined}").join(", "))
}

fn main() {
  job: List<Text> = ["go", "sql"]
  var profiles = TagSets<Text>.of(List.filled(100_000, job))
  profiles.add(["go", "sql", "rust", "german"])

  var index = Index(profiles, Threshold(1, 2))
  show(index.best_matches(TagSets<Text>.of_jobs([job], [Conditions { needs: [["german"]] }]), 1))

  for profile in 0..=99_997 { index.pause(profile) }
  show(index.best_matches(TagSets<Text>.of([job]), 3))
}
