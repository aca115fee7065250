// Why thinning the hauls and lowering the cutoffs between waves loses none of a job's best.

part of waves

internal spec fn tiles_of(blocks: [Block]) -> [Tile] { blocks.flat_map(block => block.tiles) }

// The blocks are of the work's visits, and meet no pair twice.
internal spec fn can_sweep(work: Work, blocks: [Block]) -> Bool {
  work.is_sound()
    and (every block in blocks { block.is_of(work.visits) })
    and every job: u32, profile: u32 {
      if work.pairs.is_indexed_match(job, profile) {
        work.times_met(tiles_of(blocks), job, profile) <= 1
      }
    }
}

internal spec fn have_found(hauls: [Haul], work: Work, blocks: [Block]) -> Bool {
  (every haul in hauls { haul.is_sound(work.limit) })
    and every job: u32 { work.has_found(hauled(hauls, job), tiles_of(blocks), job) }
}

// Each cutoff is the work's own, or else the hauls have enough grades that are as good.
spec fn are_lowered(cutoffs: [Int], work: Work, hauls: [Haul]) -> Bool {
  every job: u32 {
    cutoff = cutoffs.get(job) else 0
    cutoff == work.cutoff(job)
      or (work.pairs.is_cutoff(job, cutoff)
        and count_up_to(hauled(hauls, job), cutoff) >= work.limit)
  }
}

proof fn hauling_all(work: Work, hauls: [Haul], blocks: [Block], job: u32) {
  require hauls.size == blocks.size,
    every at, haul in hauls { work.has_hauled(haul, blocks[at].tiles) }

  claim work.has_found(hauled(hauls, job), tiles_of(blocks), job)
  decreases hauls.size

  if hauls.size > 0 {
    last = hauls.size - 1
    hauling_all(work, hauls[..last], blocks[..last], job)
    finding_more(
      work,
      hauled(hauls[..last], job),
      tiles_of(blocks[..last]),
      hauls[last].of(job),
      blocks[last].tiles,
      job,
    )
  }
}

proof fn finding_the_better(
  work: Work,
  cutoffs: [Int],
  grades: [Int],
  tiles: [Tile],
  more: [Int],
  more_tiles: [Tile],
  job: u32,
) {
  spec lowered = Work { ..work, cutoffs }

  require work.has_found(grades, tiles, job), lowered.has_found(more, more_tiles, job)
  require lowered.cutoff(job) == work.cutoff(job)
    or count_up_to(grades, lowered.cutoff(job)) >= work.limit

  claim work.has_found(grades + more, tiles + more_tiles, job)

  prove every grade: Int {
    grade < lowered.cutoff(job)
      or count_up_to(grades, grade) >= count_up_to(grades, lowered.cutoff(job))
  }
}

proof fn adding_a_wave(
  work: Work,
  hauls: [Haul],
  more: [Haul],
  cutoffs: [Int],
  blocks: [Block],
  start: Int,
  end: Int,
) {
  require 0 <= start <= end <= blocks.size
  require have_found(hauls, work, blocks[..start]), are_lowered(cutoffs, work, hauls)
  require have_found(more, Work { ..work, cutoffs }, blocks[start..end])

  claim have_found(hauls + more, work, blocks[..end]) and are_lowered(cutoffs, work, hauls + more)

  (tiles, more_tiles) = (tiles_of(blocks[..start]), tiles_of(blocks[start..end]))
  prove every job: u32 {
    work.has_found(hauled(hauls + more, job), tiles + more_tiles, job)
  } by {
    finding_the_better(work, cutoffs, hauled(hauls, job), tiles, hauled(more, job), more_tiles, job)
  }
}

proof fn counting_once(grades: [Int]) {
  require every grade in grades { grades.count_of(grade) == 1 }

  claim is_distinct(grades)
  decreases grades.size

  if grades.last() is some(last) {
    earlier = grades[..grades.size - 1]
    counting_once(earlier)
  }
}

proof fn grades_are_distinct(work: Work, hauls: [Haul], blocks: [Block], end: Int) {
  require can_sweep(work, blocks), 0 <= end <= blocks.size, have_found(hauls, work, blocks[..end])

  claim every job: u32 { is_distinct(hauled(hauls, job)) } by {
    grades = hauled(hauls, job)
    prove tiles_of(blocks) == tiles_of(blocks[..end]) + tiles_of(blocks[end..])
    unfold work.has_found(grades, tiles_of(blocks[..end]), job)
    counting_once(grades)
  }
}

proof fn keeping_enough(grades: [Int], limit: Int, cutoff: Int) {
  require is_distinct(grades), limit > 0, count_up_to(grades, cutoff) >= limit

  claim count_up_to(best_of(grades, limit), cutoff) >= limit

  sorted = in_order(grades)
  if sorted[limit - 1] > cutoff { prove count_up_to(sorted[limit - 1..], cutoff) == 0 }
}

proof fn keeping_the_best(work: Work, grades: [Int], tiles: [Tile], job: u32) {
  spec best = best_of(grades, work.limit)

  require work.limit > 0, is_distinct(grades), work.has_found(grades, tiles, job)

  claim work.has_found(best, tiles, job)

  sorting_rises(grades)
  prove every grade in best { grades.has(grade) }
  prove every grade: Int { best.count_of(grade) <= grades.count_of(grade) }
  prove every grade: Int {
    if settles(grades, grade, work.limit) { settles(best, grade, work.limit) }
  } by {
    best_settle(in_order(grades), grades, work.limit, grade)
  }
}

proof fn thinning_loses_nothing(
  work: Work,
  all: [Haul],
  best: [Haul],
  cutoffs: [Int],
  blocks: [Block],
) {
  require work.limit > 0, have_found(all, work, blocks), are_lowered(cutoffs, work, all)
  require every haul in best { haul.is_sound(work.limit) }
  require every job: u32 {
    is_distinct(hauled(all, job)) and hauled(best, job) == best_of(hauled(all, job), work.limit)
  }

  claim have_found(best, work, blocks) and are_lowered(cutoffs, work, best)

  prove every job: u32 { work.has_found(hauled(best, job), tiles_of(blocks), job) } by {
    keeping_the_best(work, hauled(all, job), tiles_of(blocks), job)
  }

  prove every job: u32 {
    if count_up_to(hauled(all, job), cutoffs.get(job) else 0) >= work.limit {
      count_up_to(hauled(best, job), cutoffs.get(job) else 0) >= work.limit
    }
  } by {
    keeping_enough(hauled(all, job), work.limit, cutoffs.get(job) else 0)
  }
}

proof fn lowering_again(work: Work, hauls: [Haul], before: [Int], cutoffs: [Int], blocks: [Block]) {
  require have_found(hauls, work, blocks), are_lowered(before, work, hauls)
  require have_lowered(hauls, work.limit, before, cutoffs)

  claim are_lowered(cutoffs, work, hauls)

  prove every job: u32 {
    if job < cutoffs.size and cutoffs[job] != before[job] {
      work.pairs.is_cutoff(job, cutoffs[job])
    }
  } by {
    grading(work.pairs, job, unpacked(cutoffs[job]).profile)
  }
}
