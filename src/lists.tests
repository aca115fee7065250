import ./families { families_by_remainder }

// Returns the size and number of each profile.
fn Candidates.entries(self, profiles: Sets) -> List<(Int, Int)> {
  @buckets.flat_map(bucket => {
    numbers = profiles.shelf(bucket.set_size).numbers
    @places_in(bucket).map(place => (Int(bucket.set_size), Int(numbers[place])))
  })
}

// A tag's rank is its number here.
fn check_lists(lists: [List<Int>], tag_count: Int, family_count: Int, smallest: Int, largest: Int) {
  threshold = Threshold(2, 3)
  var profiles = Sets.new()
  for list in lists { profiles.add(Set.of(list).map(tag => u32(tag)), tag_count) }
  families = families_by_remainder(tag_count, family_count)
  index = Lists(profiles, Rarity(List.filled(tag_count, u32(1))), families, threshold, BitSet())

  sorted = lists.map(list => Set.of(list).keys().sorted())
  for family in 0..families.count {
    var expected = List<(Int, Int)>()
    for profile, set in sorted {
      in_prefix = set[..threshold.prefix_size(set.size)].any(tag => tag % family_count == family)
      is_listed = in_prefix or set.count(tag => tag % family_count == family) >= 2
      if not is_listed {
        expect set.count(tag => tag % family_count == family) <= index.most_unlisted(u32(family))
      }

      if is_listed and smallest <= set.size <= largest { expected.push((set.size, profile)) }
    }

    found = index.candidates(u32(family), smallest, largest)
    expect found.entries(profiles) == expected.sorted()
    expect found.count() == expected.size
  }
}

type Small = Int where 0 <= it < 12

test "a family's list has the profiles with a tag of it in their prefix or two in all, in order" (
  lists: List<List<Small>>,
  families: Small,
  smallest: Small,
  largest: Small,
) {
  check_lists(lists.map(list => list.map(tag => Int(tag))), 12, families + 1, smallest, largest)
}

test "profiles of every size are listed by the same rule" {
  lists = List.filled_by(140, size => List.filled_by(size, n => (17 * n + size) % 200))
  check_lists(lists, 200, each(3, 120, 200), 0, 140)
}

test "profiles from several segments stay in order" {
  lists = List<List<Int>>.filled_by(2 * least_segment_tags + 1, n => [n % 3, n % 2])
  check_lists(lists, 3, 2, 0, 5)
}
