// The best grades that one job has met in one place.

part proofs/picks

import sorted/numbers
import ./counting { is_chain, is_distinct }
import ./grade { Grade }

// Up to this many of a job's best are kept in order, so that its cutoff is never out of date.
const most_kept_in_order = 32

// Any other grades that it takes are below `cutoff`, which was `first` to begin with.
internal type Picks {
  internal readonly cutoff: Grade,
  internal readonly grades: List<Grade> = [],
  internal readonly first: ProofOnly<Grade>,
}

// The grade has been kept, or is no use.
internal spec fn Picks.accounts_for(self, grade: Int) -> Bool {
  @grades.has(grade) or grade >= @cutoff
}

// No grade is there twice, and the cutoff only falls to a grade that `limit` are as good as.
internal spec fn Picks.is_sound(self, limit: Int) -> Bool {
  opaque

  claim if result {
    @cutoff == @first or (@cutoff < @first and @grades.has(@cutoff))
  }

  limit > 0
    and is_distinct(@grades)
    and (every grade in @grades { grade < @first })
    and (@cutoff == @first or (@grades.has(@cutoff) and count_up_to(@grades, @cutoff) >= limit))
    and (limit > most_kept_in_order or @is_in_order(limit))
}

// Nothing has been lost since.
internal spec fn Picks.follows(self, earlier: Picks) -> Bool {
  @first == earlier.first
    and @cutoff <= earlier.cutoff
    and every grade in earlier.grades { @accounts_for(grade) }
}

// The list has the grade, or `limit` that are as good.
internal spec fn settles(grades: [Int], grade: Int, limit: Int) -> Bool {
  grades.has(grade) or count_up_to(grades, grade) >= limit
}

internal fn Picks.new(cutoff: Grade) -> Picks {
  claim result.cutoff == cutoff and result.first == cutoff and result.grades == []
  claim every limit: Int { limit <= 0 or result.is_sound(limit) }

  Picks { cutoff, first: proof_only(cutoff) }
}

internal fn Picks.prefetch(self) { @grades.prefetch(0) }

// Returns false if the grade doesn't beat the cutoff.
internal inline fn Picks.offer(edit self, grade: Grade, limit: Int) -> Bool {
  claim result == (grade < old @cutoff)
  claim if (old self).is_sound(limit) and not (old @grades).has(grade) {
    @has_taken(old self, grade, limit)
  }

  if grade >= @cutoff { return false }

  if limit <= most_kept_in_order { @insert(grade, limit) } else { @push(grade, limit) }
  true
}

inline fn Picks.insert(edit self, grade: Grade, limit: Int) {
  spec is_new = (old self).is_sound(limit) and not (old @grades).has(grade)

  proved require grade < @cutoff and limit <= most_kept_in_order
  claim if is_new { @has_taken(old self, grade, limit) }

  spec with_new = inserted(@grades, grade)
  var carried = grade
  for at, edit kept in @grades {
    invariant if is_new {
      @grades == with_new[..at] + (old @grades)[at..]
        and carried == max(grade, (old @grades).get(at - 1) else grade)
    }

    (kept, carried) = (min(kept, carried), max(kept, carried))
  }

  if @grades.size < limit { @grades.push(carried) }
  if @grades.size == limit { @cutoff = @grades[limit - 1] }
  proof if is_new { keeping_the_best(self, old self, grade, with_new, limit) }
}

// Each sort waits for as many grades again, so that it's paid for.
inline fn Picks.push(edit self, grade: Grade, limit: Int) {
  spec is_new = (old self).is_sound(limit) and not (old @grades).has(grade)

  proved require grade < @cutoff and limit > most_kept_in_order
  claim if is_new { @has_taken(old self, grade, limit) }

  @grades.push(grade)
  if @grades.size - limit >= limit {
    spec all = @grades
    keep_best(edit @grades, 0, limit)
    @cutoff = @grades[limit - 1]
    proof if is_new {
      keeping_the_best(self, old self, grade, in_order(all), limit)
    }
  }
}

// Adds the best `limit` to a list, in order.
internal inline fn Picks.write(self, edit grades: List<Grade>, limit: Int) {
  spec start = old grades.size

  claim (old grades).is_prefix_of(grades)
  claim if @is_sound(limit) { @is_written(grades[start..], limit) }

  position = grades.size
  grades.extend(@grades)
  if limit > most_kept_in_order and @grades.size > 0 { keep_best(edit grades, position, limit) }
  proof if @is_sound(limit) { writing_the_best(self, grades[start..], limit) }
}

// Sorts the grades from `start` on, and keeps the first `limit` of those.
internal fn keep_best(edit grades: List<Grade>, start: Size, limit: Size) {
  require start <= grades.size

  claim grades == (old grades)[..start] + best_of((old grades)[start..], limit)

  numbers.sort_ints(edit grades[start..])
  proof permutation_sorted(in_order((old grades)[start..]), grades[start..], (a, b) => a < b)
  grades.truncate(start + min(limit, grades.size - start))
}
