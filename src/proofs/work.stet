// What a block of work has to find, and why its tiles' visitors find it.

part of sweep

// A round's visits, and the cutoffs that its jobs start with.
internal spec data Work { pairs: Pairs, visits: List<Visit>, cutoffs: List<Int>, limit: Int }

internal spec fn Work.cutoff(self, job: u32) -> Int { @cutoffs.get(job) else 0 }

internal spec fn Work.is_sound(self) -> Bool {
  0 < @limit <= Int.max_value()
    and is_chain(@visits, (a, b) => may_precede(a, b))
    and every visit in @visits {
      visit.is_right(@pairs) and @pairs.is_cutoff(visit.job, @cutoff(visit.job))
    }
}

// The job visits the list that the pair belongs to, and meets the profile there, in this tile.
internal spec fn Work.has_pair(self, tile: Tile, job: u32, profile: u32) -> Bool {
  opaque
  any at in tile.start..tile.end {
    @visits.get(at) is some(visit)
      and visit.job == job
      and visit.is_for(@pairs, profile)
      and is_in_tile(@pairs, tile, visit.family, profile)
  }
}

internal spec fn Work.times_met(self, tiles: [Tile], job: u32, profile: u32) -> Int {
  tiles.count(tile => @has_pair(tile, job, profile))
}

// These are true grades of the job, each found no more often than its pair is met. Any that's met
// and is below the cutoff is there, unless enough better ones are.
internal spec fn Work.has_found(self, grades: [Int], tiles: [Tile], job: u32) -> Bool {
  opaque
  (every grade in grades { @pairs.is_grade_of(job, grade) }) and every profile: u32 {
    (grade, times) = (@pairs.grade(job, profile), @times_met(tiles, job, profile))
    if @pairs.is_short_match(job, profile) {
      grades.count_of(grade) <= times
        and (times == 0 or grade >= @cutoff(job) or settles(grades, grade, @limit))
    }
  }
}

internal spec fn Work.has_hauled(self, haul: Haul, tiles: [Tile]) -> Bool {
  haul.is_sound(@limit) and every job: u32 { @has_found(haul.of(job), tiles, job) }
}

internal proof fn finding_more(
  work: Work,
  grades: [Int],
  tiles: [Tile],
  more: [Int],
  more_tiles: [Tile],
  job: u32,
) {
  require work.has_found(grades, tiles, job), work.has_found(more, more_tiles, job)

  claim work.has_found(grades + more, tiles + more_tiles, job)
}

proof fn a_tile_is_sound(work: Work, tile: Tile) {
  spec visits = work.visits[tile.start..tile.end]

  require work.is_sound(), tile.is_of(work.visits)

  claim Work { ..work, visits }.is_sound() and is_to_one_list(visits, 0, visits.size)
}

spec fn Work.has_admitted(self, visitors: [Visitor], count: Int) -> Bool {
  visitors.size == count
    and count <= @visits.size
    and every n, visitor in visitors { visitor.is_for(@visits[n], @cutoff(visitor.job)) }
}

spec fn Work.are_new(self, visitors: [Visitor], columns: Columns, count: Int) -> Bool {
  opaque

  claim if result { visitors.size == count }

  visitors.size == count
    and count <= @visits.size
    and every n, visitor in visitors { @is_new(visitor, @visits[n], columns) }
}

spec fn Work.is_new(self, visitor: Visitor, visit: Visit, columns: Columns) -> Bool {
  known = @pairs.known(visit.job)
  visitor.is_new(visit, known, @cutoff(visit.job), @pairs.catalog)
    and columns.spell(visitor.first_column, known)
    and identical(visitor.filter, @pairs.jobs.filter_of(visit.job))
    and columns.cover(visitor.filter)
}

proof fn admitting_one(
  work: Work,
  visitors: [Visitor],
  earlier: Columns,
  visitor: Visitor,
  columns: Columns,
) {
  require work.are_new(visitors, earlier, visitors.size), visitors.size < work.visits.size
  require columns.follow(earlier), work.is_new(visitor, work.visits[visitors.size], columns)

  claim work.are_new(visitors + [visitor], columns, visitors.size + 1)

  unfold work.are_new(visitors, earlier, visitors.size)
}

proof fn admitting_all(work: Work, scan: Scan, visitors: [Visitor]) {
  spec stage = Stage.first(work.pairs)

  require work.is_sound(), every visit in work.visits { visit.family == scan.family }
  require identical(scan.pairs, work.pairs),
    scan.limit == work.limit,
    scan.columns.are_of(work.pairs.catalog.families)
  require work.are_new(visitors, scan.columns, work.visits.size)

  claim work.has_admitted(visitors, work.visits.size)
    and is_chain(visitors, (a, b) => a.size <= b.size)
  claim every n, visitor in visitors { scan.is_at(visitor, stage, 0) } by {
    starting_a_visit(scan, visitor, work.visits[n], stage)
  }
}

// The haul has the best of each visitor's picks, on top of what it had.
spec fn has_added(haul: Haul, earlier: Haul, visitors: [Visitor], limit: Int) -> Bool {
  haul.is_sound(limit)
    and (every visitor in visitors {
      (now, before) = (haul.of(visitor.job), earlier.of(visitor.job))
      before.is_prefix_of(now) and visitor.picks.is_written(now[before.size..], limit)
    })
    and every job: u32 {
      haul.of(job) == earlier.of(job) or any visitor in visitors { visitor.job == job }
    }
}

proof fn writing_a_visitor(
  work: Work,
  scan: Scan,
  visitor: Visitor,
  tile: Tile,
  at: Int,
  grades: [Int],
) {
  spec (pairs, job) = (work.pairs, visitor.job)

  require work.is_sound(), tile.is_of(work.visits), tile.start <= at < tile.end
  require identical(scan.pairs, pairs),
    scan.limit == work.limit,
    scan.family == work.visits[at].family
  require visitor.is_for(work.visits[at], work.cutoff(job)), is_done(scan, visitor, tile)
  require visitor.picks.is_written(grades, work.limit)

  claim work.has_found(grades, [tile], job)

  prove every other in tile.start..tile.end { other == at or work.visits[other].job != job }
  prove every profile: u32 {
    work.has_pair(tile, job, profile)
      == (scan.is_home(visitor, profile) and is_in_tile(pairs, tile, scan.family, profile))
  }

  prove every profile: u32 {
    if pairs.is_short_match(job, profile) {
      (grade, times) = (pairs.grade(job, profile), work.times_met([tile], job, profile))
      grades.count_of(grade) <= times
        and (times == 0 or grade >= work.cutoff(job) or settles(grades, grade, work.limit))
    }
  } by {
    grading(pairs, job, profile)
    prove grades.count_of(pairs.grade(job, profile)) <= Int(grades.has(pairs.grade(job, profile)))
  }
}

proof fn hauling_a_tile(
  work: Work,
  scan: Scan,
  visitors: [Visitor],
  haul: Haul,
  earlier: Haul,
  tiles: [Tile],
  tile: Tile,
) {
  spec visits = work.visits[tile.start..tile.end]

  require work.is_sound(), tile.is_of(work.visits), work.has_hauled(earlier, tiles)
  require identical(scan.pairs, work.pairs),
    scan.limit == work.limit,
    scan.family == visits[0].family
  require Work { ..work, visits }.has_admitted(visitors, visits.size)
  require has_added(haul, earlier, visitors, work.limit),
    every visitor in visitors { is_done(scan, visitor, tile) }

  claim work.has_hauled(haul, tiles + [tile])

  prove every job: u32 { work.has_found(haul.of(job), tiles + [tile], job) } by {
    added = haul.of(job)[earlier.of(job).size..]
    if visitors.find_where(visitor => visitor.job == job) is some(n) {
      writing_a_visitor(work, scan, visitors[n], tile, tile.start + n, added)
    } else {
      prove every at in tile.start..tile.end {
        visitors[at - tile.start].job == work.visits[at].job
      }
    }

    finding_more(work, earlier.of(job), tiles, added, [tile], job)
  }
}
