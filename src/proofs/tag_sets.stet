// Why a collection holds the sets that it was given, however its helpers share them out.

part of tag_sets

internal spec fn spells_all<Tag: Exact>(
  lists: [List<u32>],
  names: [Tag],
  sets: [List<Tag>],
) -> Bool {
  lists.size == sets.size and every n, list in lists { spells(list, names, sets[n]) }
}

spec fn share<Tag: Exact>(sets: [List<Tag>], n: Int, count: Int) -> [List<Tag>] {
  require 0 <= n < count

  sets[sets.size * n / count..sets.size * (n + 1) / count]
}

spec fn Helper.has(self, sets: [List<Tag>]) -> Bool {
  spells_all(@sets.lists, @numbering.names(), sets)
}

// The helper has only read more sets since.
spec fn Helper.follows(self, earlier: Helper<Tag>) -> Bool {
  earlier.numbering.names().is_prefix_of(@numbering.names()) and @new_numbers == earlier.new_numbers
}

spec fn Helper.took_share(
  self,
  earlier: Helper<Tag>,
  sets: [List<Tag>],
  n: Int,
  count: Int,
) -> Bool {
  opaque
  0 <= n < count
    and @follows(earlier)
    and spells_all(@sets.lists, @numbering.names(), share(sets, n, count))
}

// The new numbers that it has so far are right.
spec fn Helper.translates_to(self, names: [Tag]) -> Bool {
  @new_numbers.size <= @numbering.names().size and every own, number in @new_numbers {
    number < names.size and names[number] == @numbering.names()[own]
  }
}

spec fn Helper.has_caught_up(self, earlier: Helper<Tag>, names: [Tag]) -> Bool {
  @sets.lists == earlier.sets.lists
    and @numbering.names() == earlier.numbering.names()
    and @new_numbers.size == @numbering.names().size
    and @translates_to(names)
}

proof fn spelling_more<Tag: Exact>(
  lists: [List<u32>],
  names: [Tag],
  sets: [List<Tag>],
  more_lists: [List<u32>],
  more_names: [Tag],
  more_sets: [List<Tag>],
) {
  require spells_all(lists, names, sets), names.is_prefix_of(more_names)
  require spells_all(more_lists, more_names, more_sets)

  claim spells_all(lists + more_lists, more_names, sets + more_sets)
}

proof fn renumbering_spells<Tag: Key + Copy>(
  helper: Helper<Tag>,
  names: [Tag],
  list: [u32],
  tags: [Tag],
) {
  require helper.translates_to(names), helper.new_numbers.size == helper.numbering.names().size
  require spells(list, helper.numbering.names(), tags), is_distinct(list)

  claim spells(renumbered(list, helper.new_numbers), names, tags)
  claim is_distinct(renumbered(list, helper.new_numbers))
}

proof fn parts_spell_the_turn<Tag: Key + Copy>(
  helpers: [Helper<Tag>],
  parts: [Part],
  names: [Tag],
  sets: [List<Tag>],
  count: Int,
) {
  require 0 <= count <= helpers.size == parts.size, helpers.size > 0
  require every n, helper in helpers {
    spells_all(helper.sets.lists, helper.numbering.names(), share(sets, n, helpers.size))
      and helper.has_caught_up(helper, names)
      and parts[n].sets.lists == helper.sets.lists
      and parts[n].new_numbers == helper.new_numbers
  }

  claim spells_all(joined(parts[..count]), names, sets[..sets.size * count / helpers.size])
  claim every part in parts[..count] {
    every list in part.lists() { is_distinct(list) }
  }

  decreases count

  if count > 0 {
    n = count - 1
    (helper, own) = (helpers[n], share(sets, n, helpers.size))
    parts_spell_the_turn(helpers, parts, names, sets, n)
    prove every k, list in parts[n].lists() {
      spells(list, names, own[k]) and is_distinct(list)
    } by {
      renumbering_spells(helper, names, helper.sets.lists[k], own[k])
    }
  }
}
