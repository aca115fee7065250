// Cuts a round of visits into blocks of similar cost, for threads to share.
//
// One list's work is a grid, of its visits against its profiles. A crowded list's grid is cut into
// *tiles*, both ways if need be, so even one job can use every core. Cheap lists share a block.

import ./visits { Visit }

// Each tile of a list puts its profiles in stripes again, so a list is only cut if it's more than
// this part of all the work.
const largest_share = 24

// A block is filled up to this part of a largest tile's cost. The small blocks go last, and make up
// for costs that were misjudged.
const blocks_per_tile = 4

// Costs are roughly in processor cycles.
const cost_per_visit = 500
const cost_per_profile = 60
const candidates_per_tag_cost = 256

// The visits from `start` up to `end`, which are to one list, against one part of its profiles.
internal data Tile { start: Int, end: Int, part: Int, part_count: Int }

internal data Block { tiles: List<Tile> = [], cost: Int = 0 }

// The visits to one list, the cost of going through its stripes, and the cost of filling them.
type Grid { start: Int, end: Int, visit_cost: Int, fill_cost: Int }

fn cost_of(visit: Visit) -> Int {
  cost_per_visit + Int(visit.candidate_count) * visit.job_size / candidates_per_tag_cost
}

// Returns the costliest blocks first, so that no thread is left with a large one at the end.
internal fn cut_into_blocks(visits: [Visit], least_block_cost: Int) -> List<Block> {
  require least_block_cost > 0

  grids = grids_of(visits)
  total = grids.sum(grid => grid.visit_cost + grid.fill_cost)
  tile_cost = max(least_block_cost, total / largest_share)

  var blocks = List<Block>(), block = Block {}
  for grid in grids {
    part_count = grid.fill_cost.ceil_div(tile_cost)
    each_band(visits, grid, tile_cost * part_count, (start, end, visit_cost) => {
      for part in 0..part_count {
        block.tiles.push(Tile { start, end, part, part_count })
        block.cost += (visit_cost + grid.fill_cost) / part_count
        if block.cost >= max(least_block_cost, tile_cost / blocks_per_tile) {
          blocks.push(replace(edit block, Block {}))
        }
      }
    })
  }

  if not block.tiles.is_empty() { blocks.push(block) }
  blocks.sorted_by(one => -one.cost)
}

fn grids_of(visits: [Visit]) -> List<Grid> {
  var grids = List<Grid>()
  for at, visit in visits {
    if at == 0 or visit.family != visits[at - 1].family {
      grids.push(Grid { start: at, end: at, visit_cost: 0, fill_cost: 0 })
    }

    edit grid = grids[grids.size - 1]
    grid.end += 1
    grid.visit_cost += cost_of(visit)
    grid.fill_cost = max(grid.fill_cost, cost_per_profile * Int(visit.candidate_count))
  }

  grids
}

// Divides a grid's visits into bands of even cost, which is about `most_cost` at most. Calls `add`
// with each band's start, end and cost.
fn each_band(visits: [Visit], grid: Grid, most_cost: Int, add: fn(Int, Int, Int)) {
  if grid.visit_cost <= most_cost {
    add(grid.start, grid.end, grid.visit_cost)
    return
  }

  band_cost = grid.visit_cost.ceil_div(grid.visit_cost.ceil_div(most_cost))
  var start = grid.start, cost = 0
  for at in grid.start..grid.end {
    cost += cost_of(visits[at])
    if cost >= band_cost or at + 1 == grid.end {
      add(start, at + 1, cost)
      (start, cost) = (at + 1, 0)
    }
  }
}

// Returns the tile's part of some profiles.
internal fn Tile.part_of(self, profiles: [u32]) -> [u32] {
  if @part_count == 1 { return profiles }
  profiles[profiles.size * @part / @part_count..profiles.size * (@part + 1) / @part_count]
}
