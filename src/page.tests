test "a short line keeps its spacing" {
  var page = Page.new()
  page.say("  1  beak   GOOSE")
  page.gap()
  expect page.lines == ["  1  beak   GOOSE", ""]
}

test "a long item is wrapped under its prefix" {
  var page = Page.new()
  page.item("  * ", "goose ".repeat(13) + "bus")
  expect page.lines == ["  *" + " goose".repeat(12), "    goose bus"]
}

type WordLength = Int where 1 <= it <= 20

test "wrapping keeps every word, in order, and every line fits" (lengths: List<WordLength>) {
  prefix = each("", "  * ", "  1, 2 or 3   ")
  words = List.filled_by(lengths.size, index => "{index}".pad_end(lengths[index], 'x'))
  var page = Page.new()
  page.item(prefix, words.join(" "))
  expect page.lines.all(line => line.size <= 78) and page.lines[0].starts_with(prefix)
  expect page.lines.map(line => "{line[prefix.size..]}").join(" ") == words.join(" ")
}
