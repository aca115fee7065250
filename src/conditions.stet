// What a job asks of a profile besides being similar, as the caller gives it.

// Conditions only rule profiles out, and never change how similar a pair is.
pub data Conditions<Tag: Key + Copy> {
  // Profiles' numbers, in any order. One that the index doesn't have bars nobody.
  barred: List<Int> = [],
}

// The rule itself, for the profile that has this number.
internal spec fn Conditions.allow(self, profile: Int) -> Bool { not @barred.has(profile) }
