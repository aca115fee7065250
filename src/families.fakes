// Puts tags in families by the remainder of their numbers, whether or not they go together.
pub fn families_by_remainder(tag_count: Int, family_count: Int) -> Families {
  of_tag = List.filled_by(tag_count, tag => u32(tag % family_count))
  count = min(tag_count, family_count)
  Families { of_tag, count, joint_count: (tag_count - count).clamp(0, count) }
}
