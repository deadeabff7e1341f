test "two nights go by before the weather repeats" {
  var seen = List<Str>()
  for night in 1..=2 {
    for lines_told in 0..16 {
      if interlude(night, lines_told) is some(text) { seen.push(text) }
    }
  }

  expect seen.size == 6 and seen.sorted() == delays.sorted()
}

test "a friend doesn't make the same remark on their next line" (friend: Friend, role: Role) {
  expect remark(friend, role, 1) != remark(friend, role, 5)
}
