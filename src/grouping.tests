test "it's a stable sort of the joined lists" (lists: List<List<u8>>) {
  expect grouped(lists, 7, item => u32(item % 7)) == lists.flatten().sorted_by(item => item % 7)
}
