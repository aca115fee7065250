// A job's conditions, in the form that the search uses.

import sorted/numbers
import ./conditions { Conditions }

internal type Filter { barred: List<u32> = [] }
  claim @barred.is_sorted()

internal const no_filter = Filter {}

internal fn Filter.of<Tag: Key + Copy>(conditions: Conditions<Tag>) -> Filter {
  var barred = conditions.barred.filter_map(profile => u32.of(profile))
  numbers.sort_u32s(edit barred)
  Filter { barred }
}

internal inline fn Filter.bars(self, profile: u32) -> Bool {
  claim result == @barred.has(profile)

  @barred.get(@barred.partition_point(barred => barred < profile)) == profile
}
