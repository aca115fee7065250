// Gives a column of the stripes to each tag that a tile's jobs have, or name in a condition.

import ./families { Families }
import ./filter { Filter }
import ./stripe { columns_per_step, empty_column, unused_column }

const first_own_column = 2

internal type Columns {
  internal readonly of_tag: List<u32>,
  // The tag in each column after the unused and the empty one, and the family in each of them all.
  tags: List<u32> = [],
  internal readonly families: List<u32> = [0, 0],
  // Each job's columns, from its rarest tag to its commonest, padded with the empty one.
  internal readonly of_jobs: List<u32> = [],
}
  claim @families.size == first_own_column + @tags.size and @of_jobs.size % columns_per_step == 0
  claim are_inverses(@of_tag, @tags)

spec fn are_inverses(of_tag: [u32], tags: [u32]) -> Bool {
  (every n, tag in tags {
    of_tag.get(tag) is some(column) and column == first_own_column + n
  })
    and every tag, column in of_tag {
      column == unused_column or (tags.get(column - first_own_column) is some(own) and own == tag)
    }
}

internal spec fn Columns.are_of(self, families: Families) -> Bool {
  every n, tag in @tags { @families[first_own_column + n] == families.family(tag) }
}

internal spec fn padded(size: Int) -> Int {
  (size + columns_per_step - 1) / columns_per_step * columns_per_step
}

// The columns from `first` on are those of a job with these tags.
internal spec fn Columns.spell(self, first: Int, tags: [u32]) -> Bool {
  opaque

  claim if result { 0 <= first <= @of_jobs.size - padded(tags.size) }

  0 <= first <= @of_jobs.size - padded(tags.size) and every at in 0..padded(tags.size) {
    column = @of_jobs[first + at]
    if at < tags.size {
      @tags.get(column - first_own_column) == tags[at]
    } else {
      column == empty_column
    }
  }
}

internal spec fn Columns.have(self, tags: [u32]) -> Bool {
  every tag in tags { @tags.has(tag) }
}

// Each tag that the filter names has a column.
internal spec fn Columns.cover(self, filter: Filter) -> Bool {
  @have(filter.unwanted) and every need in filter.needs { @have(need) }
}

internal spec fn Columns.follow(self, earlier: Columns) -> Bool {
  earlier.tags.is_prefix_of(@tags) and earlier.of_jobs.is_prefix_of(@of_jobs)
}

internal fn Columns.new(tag_count: Size) -> Columns {
  Columns { of_tag: List.filled(tag_count, unused_column) }
}

internal fn Columns.clear(edit self) {
  claim every families: Families { @are_of(families) }

  for tag in @tags { @of_tag[tag] = unused_column }

  @tags.clear()
  @families.truncate(first_own_column)
  @of_jobs.clear()
}

// Adds a job's columns, and returns where they start.
internal inline fn Columns.add(edit self, tags: [u32], families: Families) -> Int {
  claim @spell(result, tags)
    and @follow(old self)
    and (@are_of(families) or not (old self).are_of(families))
  claim @have(tags)

  first = @of_jobs.size
  for tag in tags {
    invariant are_inverses(@of_tag, @tags) and @families.size == first_own_column + @tags.size

    if @of_tag[tag] == unused_column {
      @of_tag[tag] = u32(@families.size)
      @tags.push(tag)
      @families.push(families.of_tag[tag])
    }

    @of_jobs.push(@of_tag[tag])
  }

  @of_jobs.grow_to(@of_jobs.size.round_up(columns_per_step), empty_column)
  first
}

// Gives a column to each tag that a job's conditions name.
internal fn Columns.add_filter(edit self, filter: Filter, families: Families) {
  claim @cover(filter)
    and @follow(old self)
    and (@are_of(families) or not (old self).are_of(families))

  _ = @add(filter.unwanted, families)
  for need in filter.needs { _ = @add(need, families) }
}
