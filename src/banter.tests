test "two nights go by before the weather repeats" {
  var seen = List<Str>()
  for night in 1..=2 {
    for lines_told in 0..16 {
      if interlude(night, lines_told) is some(text) { seen.push(text) }
    }
  }

  expect seen.size == 6 and seen.sorted() == delays.sorted()
}

test "the weather then repeats, every two nights" {
  (night, lines_told) = (each(1..=40), each(0..16))
  expect interlude(night + 2, lines_told) == interlude(night, lines_told)
}

test "a friend doesn't make the same remark on their next line" (friend: Friend, role: Role) {
  expect remark(friend, role, 1) != remark(friend, role, 5)
}

test "a remark is about the friend who makes it" {
  (friend, role) = (each(Friend.all), each(Role.all))
  expect remark(friend, role, each(0..3)).contains(friend.seat.title)
}

test "only a joke with no exposed wrong word is called word perfect" {
  (wrong_words, is_punchline_wrong) = (each(0..=16), each(false, true))
  verdict = review(wrong_words, is_punchline_wrong)
  expect verdict.starts_with("Word perfect") == (wrong_words == 0 and not is_punchline_wrong)
  expect verdict.starts_with("Nobody understands the ending") == is_punchline_wrong
}
