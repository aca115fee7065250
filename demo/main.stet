// Matches a few jobs with the freelancers who have most of their skills, and then with just those
// who can take them.

import similar { Conditions, Index, TagSets, Threshold }

const jobs: List<(Text, Text)> = [
  ("Payments API", "go postgres docker grpc"),
  ("Landing page", "figma css html"),
  ("Mainframe audit", "cobol jcl"),
]

const freelancers: List<(Text, Text)> = [
  ("Ada", "go postgres docker grpc kafka"),
  ("Bo", "css html javascript"),
  ("Chen", "go docker"),
  ("Dara", "figma css html"),
  ("Eli", "go postgres grpc"),
]

// A set's number is its place in the list, which is how a match leads back to a name.
fn skill_sets(listings: [(Text, Text)]) -> TagSets<Str> {
  var sets = TagSets<Str>.new()
  for listing in listings { sets.add(listing.1.words().list()) }
  sets
}

fn number_of(name: Str) -> Int {
  freelancers.find_where(listing => listing.0 == name) else panic("the name is a freelancer's")
}

fn print_shortlists(index: Index<Str>, job_sets: TagSets<Str>) {
  for found in index.best_matches(job_sets, 2) {
    (title, _) = jobs[found.job]
    (name, _) = freelancers[found.profile]
    Console.print("{title}: {name} shares {found.shared} of {found.combined} skills")
  }
}

fn main() {
  var index = Index(skill_sets(freelancers), Threshold.percent(50))
  print_shortlists(index, skill_sets(jobs))

  Console.print("\nWith conditions, and Ada booked:")
  picky_jobs = TagSets<Str>.of_jobs(jobs.map(job => job.1.words().list()), [
    Conditions { needs: [["go"], ["docker", "podman"]] },
    Conditions { unwanted: ["php"], barred: [number_of("Dara")] },
    Conditions {},
  ])

  index.pause(number_of("Ada"))
  print_shortlists(index, picky_jobs)

  Console.print("\nOnce Ada is free again:")
  index.resume(number_of("Ada"))
  print_shortlists(index, picky_jobs)
}
