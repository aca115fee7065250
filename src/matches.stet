// A match, and the order of a job's matches.

// A job and a profile that qualify, each by its number in its own collection. Their similarity is
// exactly `shared / combined`.
pub data Match { job: u32, profile: u32, shared: u32, combined: u32 }

// Returns the similarity as a float, for display. The package never compares these.
pub fn Match.similarity(self) -> F64 { F64(@shared) / F64(@combined) }

// Of two matches for one job, the more similar comes first, and then the earlier profile.
internal fn is_better(a: Match, b: Match) -> Bool {
  left = u64(a.shared) * b.combined
  right = u64(b.shared) * a.combined
  left > right or (left == right and a.profile < b.profile)
}
