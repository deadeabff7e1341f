test "the dictionary lists every word under its real motion and handshape" {
  var page = Page.new()
  show_signs(edit page)
  rows = page.lines.filter(line => not line.is_empty())
  expect rows.size == 13
  expect rows[0].words().list() == ["In", "mittens", "beak", "flat", "fist", "claw"]
  for word in Word.all {
    row = rows.first_where(each => each.starts_with(word.motion())) else panic("a row is missing")
    expect row.trim_prefix(word.motion()).words().list()[Int(word.handshape)] == word.name
  }
}

test "the help mentions elimination" {
  var page = Page.new()
  show_help(edit page)
  expect page.lines.join(" ").contains("the guide works out the fourth")
}
