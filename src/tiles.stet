// Cuts a round of visits into blocks of similar cost, for threads to share.
//
// One list's work is a grid, of its visits against its profiles. A crowded list's grid is cut into
// *tiles*, both ways if need be, so even one job can use every core. Cheap lists share a block.

part proofs/tiles

import ./visits { Visit }

// Each tile of a list puts its profiles in stripes again, so a list is only cut if it's more than
// this part of all the work.
const largest_share = 24

// A block is filled up to this part of a largest tile's cost. The small blocks go last, and make up
// for costs that were misjudged.
const blocks_per_tile = 4

// A wave has at least this many blocks, for the threads to share.
const least_wave_size = 8

// Costs are roughly in processor cycles.
const cost_per_visit = 500
const cost_per_profile = 60
const candidates_per_tag_cost = 256

// The visits from `start` up to `end`, which are to one list, against one part of its profiles.
internal data Tile { start: Int, end: Int, part: Int, part_count: Int }

internal data Block { tiles: List<Tile> = [], cost: Int = 0 }

// The visits to one list, the cost of going through its stripes, and the cost of filling them.
type Grid { start: Int, end: Int, visit_cost: Int, fill_cost: Int }

internal fn visit_cost(job_size: Int, candidate_count: Int) -> Int {
  cost_per_visit + candidate_count * job_size / candidates_per_tag_cost
}

internal fn fill_cost(profile_count: Int) -> Int { cost_per_profile * profile_count }

fn cost_of(visit: Visit) -> Int { visit_cost(visit.job_size, visit.candidate_count) }

// Returns the costliest blocks first, so that no thread is left with a large one at the end.
internal fn cut_into_blocks(
  visits: [Visit],
  least_block_cost: Int,
  wave_count: Int = 1,
) -> List<Block> {
  require least_block_cost > 0

  // Each visit meets each of its list's profiles in exactly one tile.
  claim cover(result, visits, visits.size)

  grids = grids_of(visits)
  total = grids.sum(grid => grid.visit_cost + grid.fill_cost)
  tile_cost = max(least_block_cost, total / max(largest_share, least_wave_size * wave_count))

  var cutter = Cutter { tile_cost, block_cost: max(least_block_cost, tile_cost / blocks_per_tile) }
  for at, grid in grids {
    invariant cutter.covers(visits, end_of(grids[..at]))

    cutter.add_grid(visits, grid)
  }

  cutter.into_blocks(visits)
}

// Returns where each wave of the blocks ends. There are up to `count`, of similar cost.
internal fn cut_into_waves(blocks: [Block], count: Int) -> List<Int> {
  claim result.last() == blocks.size

  wave_cost = blocks.sum(block => block.cost).ceil_div(max(1, count))
  var ends = List<Int>(), cost = 0
  for at, block in blocks {
    if cost >= wave_cost and at - (ends.last() else 0) >= least_wave_size {
      ends.push(at)
      cost = 0
    }

    cost += block.cost
  }

  ends + [blocks.size]
}

fn grids_of(visits: [Visit]) -> List<Grid> {
  claim are_grids(result, visits, visits.size)

  var grids = List<Grid>()
  for at, visit in visits {
    invariant are_grids(grids, visits, at)

    if at == 0 or visit.family != visits[at - 1].family {
      grids.push(Grid { start: at, end: at, visit_cost: 0, fill_cost: 0 })
    }

    edit grid = grids[grids.size - 1]
    grid.end += 1
    grid.visit_cost += cost_of(visit)
    grid.fill_cost = max(grid.fill_cost, fill_cost(visit.candidate_count))
  }

  grids
}

// The full blocks so far, and the one that's being filled.
type Cutter { tile_cost: Int, block_cost: Int, blocks: List<Block> = [], block: Block = Block {} }

// Divides a grid's visits into stretches of even cost, which is about a tile's for each part at
// most.
fn Cutter.add_grid(edit self, visits: [Visit], grid: Grid) {
  proved require is_to_one_list(visits, grid.start, grid.end) and @covers(visits, grid.start)
  claim @covers(visits, grid.end)

  part_count = grid.fill_cost.ceil_div(@tile_cost)
  most_cost = @tile_cost * part_count
  if grid.visit_cost <= most_cost {
    @add_stretch(visits, grid.start, grid.end, part_count, grid.visit_cost + grid.fill_cost)
    return
  }

  stretch_cost = grid.visit_cost.ceil_div(grid.visit_cost.ceil_div(most_cost))
  var start = grid.start, cost = 0
  for at in grid.start..grid.end {
    invariant grid.start <= start <= at
      and @covers(visits, start)
      and (at < grid.end or start == at)

    cost += cost_of(visits[at])
    if cost >= stretch_cost or at + 1 == grid.end {
      @add_stretch(visits, start, at + 1, part_count, cost + grid.fill_cost)
      (start, cost) = (at + 1, 0)
    }
  }
}

// Adds a tile for each part of the list's profiles.
fn Cutter.add_stretch(
  edit self,
  visits: [Visit],
  start: Int,
  end: Int,
  part_count: Int,
  cost: Int,
) {
  require part_count > 0
  proved require is_to_one_list(visits, start, end) and @covers(visits, start)

  claim @covers(visits, end)

  for part in 0..part_count {
    invariant @has_tiles_of(visits)
    invariant every cell: Cell {
      @times_covered(cell)
        == (old self).times_covered(cell)
          + Int(start <= cell.visit < end and cell.spot.is_before(part, part_count))
    }

    @add_tile(Tile { start, end, part, part_count }, cost / part_count, visits)
  }
}

inline fn Cutter.add_tile(edit self, tile: Tile, cost: Int, visits: [Visit]) {
  claim every cell: Cell {
    @times_covered(cell) == (old self).times_covered(cell) + Int(tile.has(cell))
  }

  claim @has_tiles_of(visits) or not ((old self).has_tiles_of(visits) and tile.is_of(visits))

  @block.tiles.push(tile)
  @block.cost += cost
  if @block.cost >= @block_cost { @blocks.push(replace(edit @block, Block {})) }
}

fn Cutter.into_blocks(take self, visits: [Visit]) -> List<Block> {
  proved require @covers(visits, visits.size)
  claim cover(result, visits, visits.size)

  if not @block.tiles.is_empty() { @blocks.push(@block) }
  @blocks.sorted_by(block => -block.cost)
}

// Returns the tile's part of some profiles.
internal fn Tile.part_of(self, profiles: [u32]) -> [u32] {
  claim if 0 <= @part < @part_count {
    result
      == profiles[
        part_start(profiles.size, @part, @part_count)..part_start(
          profiles.size,
          @part + 1,
          @part_count,
        )
      ]
  }

  if @part_count == 1 { return profiles }
  profiles[profiles.size * @part / @part_count..profiles.size * (@part + 1) / @part_count]
}
