import ./guide_pages
import ./page { Page }

const eyebrows = Habit { gesture: :eyebrows, meaning: :holding_nothing }
pub const bluff = Secret { hand: [:flat, :fist, :claw], card: :fist, needed: :beak }
pub const truth = Secret { hand: [:beak, :fist, :claw], card: :beak, needed: :beak }

test "your own catch is inked in at once, and only once" {
  var guide = Guide.new()
  expect guide.record(eyebrows, bluff, true)
  expect not guide.record(eyebrows, bluff, true)
  expect guide.meaning_of(:eyebrows) == :holding_nothing and guide.meaning_of(:scarf) is none
}

test "someone else's catch has to be seen twice" {
  var guide = Guide.new()
  expect not guide.record(eyebrows, bluff, false)
  expect guide.record(eyebrows, bluff, false)
}

test "a false alarm stays in pencil" {
  var guide = Guide.new(), page = Page.new()
  for _ in 0..3 { expect not guide.record(eyebrows, truth, true) }
  guide_pages.show_guide(edit page, guide)
  expect page.lines[1..3] == [
    "A FIELD GUIDE TO THE BUS STOP (0 of 12 habits)",
    "  ? Ines raises her eyebrows early. In pencil: 0 bluffs and 3 truths.",
  ]
}

test "a gesture that means nothing has to be seen with a bluff and a truth" {
  var guide = Guide.new()
  scarf = Habit { gesture: :scarf, meaning: :just_cold }
  for _ in 0..3 { expect not guide.record(scarf, bluff, true) }
  expect guide.record(scarf, truth, false)
}
