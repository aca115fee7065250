// A match, and the order of a job's matches.

// A job and a profile that qualify, each by its number in its own collection. Their similarity is
// exactly `shared / combined`.
pub data Match { job: u32, profile: u32, shared: u32, combined: u32 }

// Returns the similarity as a float, for display. The package never compares these.
pub fn Match.similarity(self) -> F64 { F64(@shared) / F64(@combined) }

// The order itself, for a pair that may never become a Match. Of two pairs with one job, the more
// similar comes first, and then the earlier profile.
internal spec fn outranks(shared: Int, combined: Int, profile: Int, other: Match) -> Bool {
  shared * other.combined > other.shared * combined
    or (shared * other.combined == other.shared * combined and profile < other.profile)
}

internal spec fn is_ahead(a: Match, b: Match) -> Bool {
  opaque
  outranks(a.shared, a.combined, a.profile, b)
}

internal fn is_better(a: Match, b: Match) -> Bool {
  claim result == is_ahead(a, b)

  left = u64(a.shared) * b.combined
  right = u64(b.shared) * a.combined
  left > right or (left == right and a.profile < b.profile)
}

// The order of a whole answer.
internal spec fn precedes(a: Match, b: Match) -> Bool {
  a.job < b.job or (a.job == b.job and is_ahead(a, b))
}

internal fn comes_before(a: Match, b: Match) -> Bool {
  claim result == precedes(a, b)

  a.job < b.job or (a.job == b.job and is_better(a, b))
}

// A job's matches have only one order, so it can't depend on the order that they were found in.
pub proof fn order_is_total(a: Match, b: Match, c: Match) {
  require a.combined > 0, b.combined > 0, c.combined > 0

  claim if a.profile != b.profile { is_better(a, b) != is_better(b, a) }
  claim if is_better(a, b) and is_better(b, c) { is_better(a, c) }
}

// The same, for the other proofs to use.
internal proof fn order_holds() {
  claim every a: Match, b: Match {
    not (is_ahead(a, b) and is_ahead(b, a))
      and (a.profile == b.profile or is_ahead(a, b) or is_ahead(b, a))
  }

  claim every a: Match, b: Match, c: Match {
    if a.combined > 0 and b.combined > 0 and c.combined > 0 and is_ahead(a, c) {
      is_ahead(a, b) or is_ahead(b, c)
    }
  }
}
