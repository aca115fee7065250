// Why picks lose no grade that's among the best.

part of picks

internal spec fn count_up_to(grades: [Int], most: Int) -> Int {
  grades.count(grade => grade <= most)
}

internal spec fn is_rising(grades: [Int]) -> Bool { is_chain(grades, (a, b) => a < b) }

internal spec fn in_order(grades: [Int]) -> [Int] {
  opaque

  claim result.size == grades.size
    and is_permutation(result, grades)
    and is_chain(result, (a, b) => a <= b)

  last = grades.last() else return []
  inserted(in_order(grades[..grades.size - 1]), last)
}

internal spec fn best_of(grades: [Int], limit: Int) -> [Int] {
  in_order(grades)[..limit.clamp(0, in_order(grades).size)]
}

spec fn Picks.is_in_order(self, limit: Int) -> Bool {
  is_rising(@grades)
    and @grades.size <= limit
    and (@grades.size < limit or @grades.last() == @cutoff)
}

// The picks are what they were, after an offer of one more grade.
internal spec fn Picks.has_taken(self, earlier: Picks, offered: Int, limit: Int) -> Bool {
  @is_sound(limit) and @follows(earlier) and @accounts_for(offered) and every grade in @grades {
    earlier.grades.has(grade) or (grade == offered and grade < earlier.cutoff)
  }
}

// The list has the best of the picks, in order.
internal spec fn Picks.is_written(self, list: [Int], limit: Int) -> Bool {
  is_rising(list)
    and list.size <= limit
    and (every grade in list { @grades.has(grade) })
    and every grade: Int {
      grade >= @first or not @accounts_for(grade) or settles(list, grade, limit)
    }
}

// A sorted list, with one more grade in its place.
spec fn inserted(grades: [Int], new: Int) -> [Int] {
  opaque

  claim result.size == grades.size + 1 and is_permutation(result, grades + [new])
  claim if is_chain(grades, (a, b) => a <= b) { is_chain(result, (a, b) => a <= b) }
  claim if is_rising(grades) and not grades.has(new) {
    is_rising(result) and every at, grade in result {
      grade == min(
        max(new, grades.get(at - 1) else new),
        grades.get(at) else max(new, grades.get(at - 1) else new),
      )
    }
  }

  at = grades.find_where(grade => grade > new) else grades.size
  grades[..at] + [new] + grades[at..]
}

internal proof fn sorting_rises(grades: [Int]) {
  claim is_permutation(in_order(grades), grades)
  claim if is_distinct(grades) { is_rising(in_order(grades)) }
}

// What's settled by a list is settled by its best `limit`, and any that they leave out is worse.
internal proof fn best_settle(sorted: [Int], grades: [Int], limit: Int, grade: Int) {
  spec best = sorted[..min(limit, sorted.size)]

  require limit > 0,
    is_rising(sorted),
    is_permutation(sorted, grades),
    settles(grades, grade, limit)

  claim best.has(grade) or (best.size == limit and every kept in best { kept < grade })
  claim settles(best, grade, limit)

  prove count_up_to(sorted, grade) == count_up_to(grades, grade)
  if not best.has(grade) and not sorted.has(grade) and sorted[limit - 1] > grade {
    prove sorted == sorted[..limit - 1] + sorted[limit - 1..]
  }
}

proof fn keeping_the_best(picks: Picks, earlier: Picks, offered: Int, sorted: [Int], limit: Int) {
  spec all = earlier.grades + [offered]

  require earlier.is_sound(limit), offered < earlier.cutoff, not earlier.grades.has(offered)
  require is_permutation(sorted, all), is_rising(sorted) or sorted == in_order(all)
  require picks.first == earlier.first, picks.grades == sorted[..min(limit, sorted.size)]
  require picks.cutoff == if sorted.size >= limit { sorted[limit - 1] } else { earlier.cutoff }

  claim picks.has_taken(earlier, offered, limit)

  prove is_rising(sorted) and sorted.size == all.size
  prove every grade in sorted { all.has(grade) }
  if earlier.cutoff != earlier.first and sorted.size >= limit {
    if picks.cutoff > earlier.cutoff { prove count_up_to(sorted[limit - 1..], earlier.cutoff) == 0 }
  }

  prove picks.cutoff <= earlier.cutoff
  prove sorted.size < limit or count_up_to(picks.grades, picks.cutoff) == limit
  prove picks.is_sound(limit)
}

proof fn writing_the_best(picks: Picks, list: [Int], limit: Int) {
  require picks.is_sound(limit)
  require list == best_of(picks.grades, limit)
    or (list == picks.grades and (limit <= most_kept_in_order or list == []))

  claim picks.is_written(list, limit)

  unfold picks.is_sound(limit)
  prove every grade: Int {
    if grade < picks.first and picks.accounts_for(grade) { settles(list, grade, limit) }
  } by {
    if list != picks.grades {
      best_settle(in_order(picks.grades), picks.grades, limit, grade)
    }
  }
}

internal proof fn rising_is_in_order(grades: [Int]) {
  require is_rising(grades)

  claim in_order(grades) == grades
}
