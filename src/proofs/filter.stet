// Why a filter rules out just the profiles that its conditions do.

part of filter

// The numbers stand for just those of the tags that are among `names`.
internal spec fn are_numbers_of<Tag: Exact>(numbers: [u32], tags: [Tag], names: [Tag]) -> Bool {
  opaque
  (every number in numbers { number < names.size and tags.has(names[number]) })
    and every number, name in names {
      not tags.has(name) or any own in numbers { own == number }
    }
}

internal spec fn Filter.stands_for<Tag: Key + Copy>(
  self,
  conditions: Conditions<Tag>,
  of_profiles: Map<Tag, Usage>,
) -> Bool {
  names = names_in(of_profiles)
  @needs.size == conditions.needs.size
    and (every n, need in @needs { are_numbers_of(need, conditions.needs[n], names) })
    and are_numbers_of(@unwanted, conditions.unwanted, names)
    and every profile: u32 { @has_barred(profile) == conditions.barred.has(profile) }
}

// A profile has one of a condition's numbers just when it has one of its tags.
internal proof fn naming_the_same<Tag: Exact>(
  names: [Tag],
  numbers: [u32],
  tags: [Tag],
  wanted_numbers: [u32],
  wanted: [Tag],
) {
  require spells(numbers, names, tags), are_numbers_of(wanted_numbers, wanted, names)

  claim has_any(numbers, wanted_numbers) == has_any(tags, wanted)
}
