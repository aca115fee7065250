// What a job asks of a profile besides being similar, as the caller gives it.

// Conditions only rule profiles out, and never change how similar a pair is. They may name any
// tags.
pub data Conditions<Tag: Key + Copy> {
  // A profile has to have at least one tag of each of these.
  needs: List<List<Tag>> = [],
  // A profile may have none of these.
  unwanted: List<Tag> = [],
  // Profiles' numbers, in any order. One that the index doesn't have bars nobody.
  barred: List<Int> = [],
}

// `job` is the number that the job would have had.
pub data EmptyNeed { job: Int }

EmptyNeed is Shown {
  fn text(self) -> Text {
    "job {@job} has a need with no tags, which no profile could meet"
  }
}

internal fn Conditions.check(self, job: Int) fails EmptyNeed {
  claim fails == @has_empty_need()

  if @needs.any(need => need.is_empty()) { fail EmptyNeed { job } }
}

internal spec fn Conditions.has_empty_need(self) -> Bool {
  any need in @needs { need.size == 0 }
}
