// What it means for tiles to cover the lists' grids.

part of tiles

// Where a profile is among the `size` that are in its bucket.
internal data Spot { index: Size, size: Size }

// One visit, and one profile of its list.
internal data Cell { visit: Size, spot: Spot }

internal spec fn part_start(size: Int, part: Int, part_count: Int) -> Int {
  require size >= 0, 0 <= part <= part_count, part_count > 0

  claim 0 <= result <= size

  size * part / part_count
}

spec fn Spot.is_before(self, part: Int, part_count: Int) -> Bool {
  0 <= part <= part_count and part_count > 0 and @index < part_start(@size, part, part_count)
}

internal spec fn Tile.has_spot(self, spot: Spot) -> Bool {
  spot.is_before(@part + 1, @part_count) and not spot.is_before(@part, @part_count)
}

internal spec fn Tile.has(self, cell: Cell) -> Bool {
  @start <= cell.visit < @end and @has_spot(cell.spot)
}

internal spec fn is_to_one_list(visits: [Visit], start: Int, end: Int) -> Bool {
  0 <= start < end <= visits.size
    and every at in start..end { visits[at].family == visits[start].family }
}

internal spec fn Tile.is_of(self, visits: [Visit]) -> Bool {
  is_to_one_list(visits, @start, @end) and 0 <= @part < @part_count
}

internal spec fn Block.is_of(self, visits: [Visit]) -> Bool {
  every tile in @tiles { tile.is_of(visits) }
}

internal spec fn Block.times_covered(self, cell: Cell) -> Int {
  @tiles.count(tile => tile.has(cell))
}

// Each cell of the visits before `end` is in exactly one tile, and no other is in any.
internal spec fn cover(blocks: [Block], visits: [Visit], end: Int) -> Bool {
  (every block in blocks { block.is_of(visits) }) and every cell: Cell {
    blocks.sum(block => block.times_covered(cell))
      == Int(cell.visit < end and cell.spot.index < cell.spot.size)
  }
}

spec fn Cutter.has_tiles_of(self, visits: [Visit]) -> Bool {
  @block.is_of(visits) and every block in @blocks { block.is_of(visits) }
}

spec fn Cutter.times_covered(self, cell: Cell) -> Int {
  @blocks.sum(block => block.times_covered(cell)) + @block.times_covered(cell)
}

spec fn Cutter.covers(self, visits: [Visit], end: Int) -> Bool {
  @has_tiles_of(visits) and every cell: Cell {
    @times_covered(cell) == Int(cell.visit < end and cell.spot.index < cell.spot.size)
  }
}

spec fn end_of(grids: [Grid]) -> Int { grids.last()?.end else 0 }

spec fn are_grids(grids: [Grid], visits: [Visit], end: Int) -> Bool {
  end_of(grids) == end and every at, grid in grids {
    grid.start == end_of(grids[..at]) and is_to_one_list(visits, grid.start, grid.end)
  }
}
