// Carries out a round's blocks in *waves*, so that memory doesn't fill with grades that won't be
// kept.
//
// Each of a job's tiles finds up to `limit` grades, and only `limit` of them all are wanted.
// Between waves the hauls are *thinned* to each job's best, which also gives it a better cutoff for
// the rest.

part proofs/waves

import parallel
import ./catalog { Catalog, Jobs }
import ./counting { is_distinct }
import ./findings { Haul, hauled, have_lowered, lower_cutoffs, thinned }
import ./grade { Grade, unpacked }
import ./pairs { Pairs, grading }
import ./picks { best_of, best_settle, count_up_to, in_order, settles, sorting_rises }
import ./sweep { Work, finding_more, sweep_block }
import ./tiles { Block, Tile, cut_into_waves }
import ./visits { Visit }

// How to divide a round. That never changes what it finds.
internal data Waves {
  count: Int = 1,
  // Up to this many grades aren't thinned. With none, the round is always one wave.
  spare_grades: Int? = none,
}

// Has a job make about one visit in each wave. The jobs that make the most count for the most.
internal fn Waves.new(visits: [Visit], job_count: Size, limit: Int, spare_grades: Int) -> Waves {
  waves = Waves { spare_grades }
  most = waves.most_for(visits.size, limit)
  if most == 1 { return waves }

  var counts = List.filled(job_count, u8(0))
  for visit in visits { counts[visit.job] += 1 }
  Waves { ..waves, count: min(most, counts.sum(count => Int(count) * count) / visits.size) }
}

// Any more waves would each find too few grades to matter.
fn Waves.most_for(self, visit_count: Int, limit: Int) -> Int {
  spare = @spare_grades else return 1
  max(1, visit_count / spare.ceil_div(limit))
}

// Returns all that the blocks find, or at least each job's best.
internal fn Waves.sweep(
  self,
  catalog: Catalog,
  jobs: Jobs,
  visits: [Visit],
  blocks: [Block],
  cutoffs: [Grade],
  limit: Int,
) -> List<Haul> {
  spec work = Work { pairs: Pairs { catalog, jobs }, visits, cutoffs, limit }

  proved require can_sweep(work, blocks)
  claim have_found(result, work, blocks)

  // A list that's cut by its profiles gives each of its jobs some grades from every part.
  part_visits = blocks.sum(block => block.tiles.sum(tile => tile.end - tile.start))
  wanted = @count * part_visits / max(1, visits.size)
  ends = cut_into_waves(blocks, min(wanted, @most_for(part_visits, limit)))
  if ends.size == 1 {
    return sweep_blocks(catalog, jobs, visits, blocks, cutoffs, limit)
  }

  var hauls = List<Haul>(), lowered = copy cutoffs, start = 0, kept = 0
  for end in ends {
    invariant have_found(hauls, work, blocks[..start]) and are_lowered(lowered, work, hauls)

    spec earlier = hauls
    more = sweep_blocks(catalog, jobs, visits, blocks[start..end], lowered, limit)
    proof adding_a_wave(work, earlier, more, lowered, blocks, start, end)
    hauls.append(more)
    start = end

    // Each thinning waits for half as many grades again, so that it's paid for.
    if @spare_grades is some(spare) and size_of(hauls) > max(spare, kept + kept / 2) {
      spec (all, before) = (hauls, lowered)
      proof grades_are_distinct(work, all, blocks, end)
      hauls = thinned(hauls, jobs.sets.count, limit)
      proof thinning_loses_nothing(work, all, hauls, lowered, blocks[..end])
      lower_cutoffs(hauls, limit, edit lowered)
      proof lowering_again(work, hauls, before, lowered, blocks[..end])
      kept = size_of(hauls)
    }
  }

  hauls
}

fn size_of(hauls: [Haul]) -> Int { hauls.sum(haul => haul.size()) }

fn sweep_blocks(
  catalog: Catalog,
  jobs: Jobs,
  visits: [Visit],
  blocks: [Block],
  cutoffs: [Grade],
  limit: Int,
) -> List<Haul> {
  spec work = Work { pairs: Pairs { catalog, jobs }, visits, cutoffs, limit }

  proved require work.is_sound() and every block in blocks { block.is_of(visits) }
  claim have_found(result, work, blocks)

  hauls =
    parallel.map(blocks, block => sweep_block(catalog, jobs, visits, block.tiles, cutoffs, limit))
  prove every job: u32 { work.has_found(hauled(hauls, job), tiles_of(blocks), job) } by {
    hauling_all(work, hauls, blocks, job)
  }

  hauls
}
