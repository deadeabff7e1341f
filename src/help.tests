import server/scenarios
import ./commands
import ./game { Sitting, at_your_line }
import ./main { with_game }
import ./referee { flattened }
import ./transcripts { replay }

test "the dictionary lists every word under its real motion and handshape" {
  var page = Page.new()
  show_signs(edit page)
  rows = page.lines.filter(line => not line.is_empty())
  expect rows.size == 13
  expect rows[0].words().list() == ["In", "mittens", "beak", "flat", "fist", "claw"]
  for word in Word.all {
    row = rows.first_where(each => each.starts_with(word.motion())) else panic("a row is missing")
    expect row.trim_prefix(word.motion()).words().list()[Int(word.handshape)] == word.name
  }
}

test "the help mentions elimination" {
  var page = Page.new()
  show_help(edit page)
  expect page.lines.join(" ").contains("the guide works out the fourth")
}

// One row of the help's list of commands.
data HelpRow { heading: Text, typed: Text, about: Text }

fn help_rows() -> List<HelpRow> {
  var sitting = Sitting(1), rows = List<HelpRow>(), heading = ""
  for line in sitting.enter("help") {
    if line.starts_with("   ") {
      rows[rows.size - 1].about.add(" {line.trim()}")
    } else if line.starts_with("  ") {
      rows.push(HelpRow { heading, typed: line[..14].trim(), about: line[14..] })
    } else {
      heading = line
    }
  }

  rows
}

// A sitting that is asking each question, with that question's heading in the help.
fn questions() -> List<(Text, Sitting)> {
  var finished = Sitting(3)
  _ = finished.play_joke("")
  [
    ("On your line:", at_your_line(3)),
    ("On a friend's line:", Sitting(3)),
    ("After the joke:", finished),
  ]
}

fn HelpRow.applies_under(self, heading: Str) -> Bool {
  @heading == heading or @heading == "At any time:"
}

// The lines that the row offers, in its first column and in a last sentence such as "Also a or b."
fn HelpRow.offers(self) -> List<Text> {
  choices = if @about.cut_text("Also ").1 is some(others) {
    "{@typed}, {others.trim_suffix(".")}"
  } else {
    @typed
  }

  choices.replace(" or ", ", ").replace("Enter", "").split_text(", ").map(choice => "{choice}")
}

test "a word only makes a move where the help says that it does" {
  var unlisted = List<Text>()
  for (heading, before) in questions() {
    rows = help_rows().filter(row => row.applies_under(heading))
    for phrase in commands.phrases.keys() {
      var sitting = copy before
      _ = sitting.enter(phrase)
      if sitting.state() != before.state() and not rows.any(row => row.offers().has(phrase)) {
        unlisted.push("{heading} {phrase}")
      }
    }
  }

  expect unlisted == []
}

// What a row's description promises, by how it starts, as words that should then be printed.
const promises: List<(Text, Text)> = [
  ("Play that card", "with a straight face."),
  ("Play it big", "from the shoulders."),
  ("Demand the mitten off", "You demand the mitten off."),
  ("Let it go", "The mitten stays on."),
  ("Meet again tomorrow", "=== Night 2"),
  ("Only brings the question again", "Same stop tomorrow?"),
  ("Your field guide", "A FIELD GUIDE"),
  ("Heater nights", "Times read: Ines 0, Kofi 0, Bea 0. LIFE LIST"),
  ("The joke so far", "THE LANDLORD'S WILL"),
  ("The dictionary", "In mittens beak flat fist claw"),
  ("Walk home", "The goodbyes"),
]

test "every line that the help offers does what the help says" {
  rows = help_rows()
  expect promises.all(((about, _)) => rows.any(row => row.about.starts_with(about)))
  for row in rows {
    (_, promised) = promises.first_where(((about, _)) => row.about.starts_with(about))
      else panic("a row's promise isn't checked")
    asked = questions().filter(((heading, _)) => row.applies_under(heading))
    expect not asked.is_empty()
    for (_, before) in asked {
      for line in row.offers() {
        var sitting = copy before
        expect flattened(sitting.enter(line)).contains(promised)
      }
    }
  }
}

test "help, signs, joke, guide and winter can be read before the first move" with scenarios {
  with_game(() => { _ = replay("looking_around.txt") })
}
