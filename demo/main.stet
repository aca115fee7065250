// Matches a few jobs with the freelancers who have most of their skills.

import similar { Index, TagSets, Threshold }

const jobs: List<(Text, Text)> = [
  ("Payments API", "go postgres docker grpc"),
  ("Landing page", "figma css html"),
  ("Mainframe audit", "cobol jcl"),
]

const freelancers: List<(Text, Text)> = [
  ("Ada", "go postgres docker grpc kafka"),
  ("Bo", "css html javascript"),
  ("Chen", "go docker"),
  ("Dara", "figma css html"),
  ("Eli", "go postgres grpc"),
]

// A set's number is its place in the list, which is how a match leads back to a name.
fn skill_sets(listings: [(Text, Text)]) -> TagSets<Str> {
  var sets = TagSets<Str>.new()
  for listing in listings { sets.add(listing.1.words().list()) }
  sets
}

fn main() {
  index = Index(skill_sets(freelancers), Threshold.percent(50))
  for found in index.best_matches(skill_sets(jobs), 2) {
    (title, _) = jobs[found.job]
    (name, _) = freelancers[found.profile]
    Console.print("{title}: {name} shares {found.shared} of {found.combined} skills")
  }
}
