test "a short line keeps its spacing" {
  var page = Page.new()
  page.say("  1  beak   GOOSE")
  page.gap()
  expect page.lines == ["  1  beak   GOOSE", ""]
}

test "a long item is wrapped under its prefix" {
  var page = Page.new()
  page.item("  * ", "goose ".repeat(13) + "bus")
  expect page.lines == ["  *" + " goose".repeat(12), "    goose bus"]
}
