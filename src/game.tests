import crc
import ./guide { Guide }
import ./referee { Play, Referee, flattened }
import ./words { Word }

fn start(seed: Int) -> Game {
  var page = Page.new()
  Game.new(seed, edit page)
}

// Types a line, and returns what the game prints.
fn Game.enter(edit self, line: Str) -> List<Text> {
  var page = Page.new()
  @respond(commands.parse(line), edit page)
  page.lines
}

// Generators can't be compared, so this has the next number that the game would draw.
fn Game.state(self) -> (Night, Phase, u64) {
  var rng = copy @rng
  (@night, @phase, rng.next())
}

// A game that is waiting for the player's first card.
fn at_your_line(seed: Int) -> Game {
  var game = start(seed)
  for _ in 0..3 { _ = game.enter("") }
  game
}

test "any commands can be typed at any time" (seed: Int, typed: List<Command>) {
  var game = start(seed), page = Page.new()
  for command in typed {
    if not game.is_over() { game.respond(command, edit page) }
  }

  expect page.lines.all(line => line.size <= 78 and not line.has('\n'))
}

test "a word is played only if it fits what shows, and the card is held" (seed: Int) {
  before = at_your_line(seed)
  needed = before.night.line().word
  for word in Word.all {
    var game = copy before
    printed = game.enter(word.name)
    if (word.place, word.movement) != (needed.place, needed.movement) {
      expect game.state() == before.state() and printed[0].ends_with("a mitten can't hide that.")
    } else if not before.night.hand(:you).has(word.handshape) {
      expect game.state() == before.state() and printed[0].starts_with("You don't hold")
    } else {
      expect printed[0]
        == "You make a {word.handshape.name} in your mitten, and claim {needed.gloss()} with a straight face."
      expect game.night.outcomes.size == 4
    }
  }
}

test "an answer to the wrong question costs nothing" (seed: Int) {
  var game = start(seed)
  _ = game.enter(each("1", "goose", "beak"))
  expect game.state() == start(seed).state()

  game = at_your_line(seed)
  _ = game.enter(each("", "off", "no"))
  expect game.state() == at_your_line(seed).state()
}

test "missing the 1 doesn't end the sitting" {
  var game = at_your_line(3)
  _ = game.enter("q")
  expect game.state() == at_your_line(3).state()
}

test "half of a no doesn't demand the mitten" {
  var game = start(3)
  _ = game.enter("o")
  expect game.state() == start(3).state()
}

test "asking to see a sign again doesn't demand the mitten" {
  var game = start(3)
  _ = game.enter("again")
  expect game.state() == start(3).state()
}

// A game that is asking whether to meet again.
fn after_the_joke(seed: Int) -> Game {
  var game = start(seed)
  for _ in 0..16 {
    _ = game.enter(if game.phase is :your_card { "1" } else { "" })
  }

  game
}

// One row of the help's list of commands.
data HelpRow { heading: Text, typed: Text, about: Text }

fn help_rows() -> List<HelpRow> {
  var game = start(1), rows = List<HelpRow>(), heading = ""
  for line in game.enter("help") {
    if line.starts_with("   ") {
      rows[rows.size - 1].about.add(" {line.trim()}")
    } else if line.starts_with("  ") {
      rows.push(HelpRow { heading, typed: line[..14].trim(), about: line[14..] })
    } else {
      heading = line
    }
  }

  rows
}

// A game that is asking each question, with that question's heading in the help.
fn questions() -> List<(Text, Game)> {
  [
    ("On your line:", at_your_line(3)),
    ("On a friend's line:", start(3)),
    ("After the joke:", after_the_joke(3)),
  ]
}

fn HelpRow.applies_under(self, heading: Str) -> Bool {
  @heading == heading or @heading == "At any time:"
}

// The lines that the row offers, in its first column and in a last sentence such as "Also a or b."
fn HelpRow.offers(self) -> List<Text> {
  choices = if @about.cut_text("Also ").1 is some(others) {
    "{@typed}, {others.trim_suffix(".")}"
  } else {
    @typed
  }

  choices.replace(" or ", ", ").replace("Enter", "").split_text(", ").map(choice => "{choice}")
}

test "a word only makes a move where the help says that it does" {
  var unlisted = List<Text>()
  for (heading, before) in questions() {
    rows = help_rows().filter(row => row.applies_under(heading))
    for phrase in commands.phrases.keys() {
      var game = copy before
      _ = game.enter(phrase)
      if game.state() != before.state() and not rows.any(row => row.offers().has(phrase)) {
        unlisted.push("{heading} {phrase}")
      }
    }
  }

  expect unlisted == []
}

// What a row's description promises, by how it starts, as words that should then be printed.
const promises: List<(Text, Text)> = [
  ("Play that card", "with a straight face."),
  ("Play it big", "from the shoulders."),
  ("Demand the mitten off", "You demand the mitten off."),
  ("Let it go", "The mitten stays on."),
  ("Meet again tomorrow", "=== Night 2"),
  ("Only brings the question again", "Same stop tomorrow?"),
  ("Your field guide", "A FIELD GUIDE"),
  ("Heater nights", "Times read: Ines 0, Kofi 0, Bea 0. LIFE LIST"),
  ("The joke so far", "THE LANDLORD'S WILL"),
  ("The dictionary", "In mittens beak flat fist claw"),
  ("Walk home", "The goodbyes"),
]

test "every line that the help offers does what the help says" {
  rows = help_rows()
  expect promises.all(((about, _)) => rows.any(row => row.about.starts_with(about)))
  for row in rows {
    (_, promised) = promises.first_where(((about, _)) => row.about.starts_with(about))
      else panic("a row's promise isn't checked")
    asked = questions().filter(((heading, _)) => row.applies_under(heading))
    expect not asked.is_empty()
    for (_, before) in asked {
      for line in row.offers() {
        var game = copy before
        expect flattened(game.enter(line)).contains(promised)
      }
    }
  }
}

// Who demands the mitten if the player types this.
fn Game.accuser_of(self, line: Str) -> Seat? {
  var game = copy self
  _ = game.enter(line)
  game.last_accuser()
}

fn Game.last_accuser(self) -> Seat? {
  if @night.outcomes.last() is some(:exposed(accuser, _)) { accuser } else { none }
}

// The player signs each of the sixteen lines once in four nights.
test "the card that you put face down doesn't change who accuses you" (seed: Int) {
  manner = each("", " big")
  var game = start(seed), lines_tried = Set<Int>()
  for _ in 0..4 * 17 {
    if game.phase is :your_card {
      accusers = ["1", "2", "3"].map(card => game.accuser_of("{card}{manner}"))
      expect accusers[0] == accusers[1] and accusers[1] == accusers[2]
      _ = lines_tried.add(game.night.stake())
    }

    _ = game.enter(if game.phase is :your_card { "1{manner}" } else { "yes" })
  }

  expect lines_tried.size == 16
}

test "the retelling is whole, with just the exposed wrong words" (seed: Int, demands: [Bool; 16]) {
  var game = start(seed), expected = "", last = List<Text>()
  for index, line in copy game.night.joke.lines {
    slot = if game.phase is :your_demand(sign) { sign.slot } else { 0 }
    card = game.night.hand(game.night.signer())[slot]
    last = game.enter(if index % 4 == 3 { "1" } else if demands[index] { "off" } else { "" })

    is_exposed = last[..2].any(printed => printed.contains(" the mitten off."))
    if demands[index] and index % 4 != 3 { expect last[0].starts_with("You demand") }
    word = if is_exposed { line.word.with_handshape(card) } else { line.word }
    if word != line.word { expected.add("* ") }
    expected.add("{line.before}{word.name.upper_ascii()}{line.after} ")
  }

  expect last.join(" ").words().list().join(" ").contains(expected)
}

test "four nights have four jokes, and everyone gets a punchline" (seed: Int) {
  var game = start(seed), titles = Set<Text>(), closers = List<Seat>()
  for _ in 0..4 {
    expect Seat.all.all(seat => game.night.warmth_of(seat) == 30)
    _ = titles.add(game.night.joke.title)
    closers.push(game.night.signer_of(15))
    for _ in 0..16 {
      _ = game.enter(if game.phase is :your_card { "1" } else { "off" })
    }

    _ = game.enter("yes")
  }

  expect titles.size == 4 and closers == [:you, :ines, :kofi, :bea]
}

test "the jokes keep their order, and the punchline skips a seat as they start again" (seed: Int) {
  var game = start(seed), titles = List<Text>(), closers = List<Str>()
  for _ in 0..17 {
    titles.push(game.night.joke.title)
    closers.push(game.night.signer_of(15).name)
    _ = game.play_night("")
  }

  expect titles[4..] == titles[..13]
  expect closers.chunks(4).map(four => four.join(" ")) == [
    "you ines kofi bea",
    "ines kofi bea you",
    "kofi bea you ines",
    "bea you ines kofi",
    "you",
  ]
}

test "over a winter, you get every joke's punchline" {
  var game = start(11), titles = Set<Text>()
  for _ in 0..100 {
    if game.night.signer_of(15) == :you { _ = titles.add(game.night.joke.title) }
    _ = game.play_night("")
  }

  expect titles.size == 4
}

test "in each sixteen nights, you're asked to sign every line of every joke once" (seed: Int) {
  var game = start(seed)
  for _ in 0..3 {
    var signed = Set<(Text, Int)>()
    for _ in 0..16 * 17 {
      if game.phase is :your_card {
        expect signed.add((game.night.joke.title, game.night.stake()))
      }

      _ = game.enter(if game.phase is :your_card { "1" } else { "yes" })
    }

    expect signed.size == jokes.saga.sum(joke => joke.lines.size)
  }
}

test "Ines's eyebrows are about the card that is then exposed" {
  var raised = 0, bluffs = 0
  for seed in 0..400 {
    var page = Page.new(), game = Game.new(seed, edit page)
    if not page.lines.has("  ~ Ines raises her eyebrows early.") { continue }
    raised += 1
    if game.enter("off").any(line => line.starts_with("A bluff.")) { bluffs += 1 }
  }

  expect raised > 100 and bluffs * 100 > raised * 80
}

// Plays to the end of the joke. `answer` is typed on each friend's line.
fn Game.play_joke(edit self, answer: Str) -> List<Text> {
  var printed = List<Text>()
  for _ in 0..16 {
    printed.append(@enter(if @phase is :your_card { "1" } else { answer }))
  }

  printed
}

// Plays a night and starts the next.
fn Game.play_night(edit self, answer: Str) -> List<Text> { @play_joke(answer) + @enter("yes") }

test "the guide fills up with just the friends' real habits, if nobody is read" (seed: Int) {
  var game = start(seed)
  dealt = game.fieldwork.habits
  for _ in 0..80 { _ = game.play_night("") }
  expect game.fieldwork.habits == dealt and Set.of(game.fieldwork.guide.inked) == Set.of(dealt)
}

test "through many moults, the ink stays true and the life list only grows" (seed: Int) {
  var game = start(seed)
  for _ in 0..40 * 17 {
    before = game.fieldwork.guide.life_list
    _ = game.enter(if game.phase is :your_card { "1" } else { "yes" })
    expect game.fieldwork.guide.inked.all(habit => game.fieldwork.habits.has(habit))
    expect game.fieldwork.guide.life_list.first_items(before.size) == before
  }

  expect game.fieldwork.guide.life_list.size > 12
}

test "the life list can be finished" {
  var game = start(1)
  for _ in 0..600 { _ = game.play_night("off") }
  expect game.enter("winter").has("LIFE LIST (75 of 75)")
}

// What seed 7 prints if you let every line go, with the seating and the last question of earlier
// versions. Their punchline only ever moved on one seat.
fn as_earlier_versions(nights: Int) -> List<Text> {
  var page = Page.new(), game = Game.new(7, edit page), printed = page.lines
  for number in 2..=nights + 1 {
    printed.append(game.play_joke(""))
    joke = jokes.saga[(game.first_joke + number - 1) % 4]
    game.night_number = number
    game.night = Night.new(joke, Seat.you.after(number), edit game.rng)
    var opening = Page.new()
    screens.show_opening(edit opening, game.night, number)
    game.advance(edit opening)
    game.ask(edit opening)
    printed.extend(opening.lines)
  }

  printed.map(line => line.replace("(yes, or quit to walk home)", "(yes or no)"))
}

// The checksum is of what the program printed before it had moults or heater nights.
test "until the first moult, a seed plays as it always has, but for the seating" {
  var printed = as_earlier_versions(8)
  printed.retain(line => not line.starts_with("Heater nights: "))
  expect crc.crc32(0, printed.join("\n")) == 0xc52887ed
}

// The checksum is of what the program printed before it had elimination.
test "until a friend is read, elimination changes nothing but the guide" {
  printed = as_earlier_versions(40)
  expect printed.any(line => line.starts_with("  + By elimination: "))
  expect crc.crc32(0, without_guide(printed).join("\n")) == 0x2c257bf6
}

// Leaves out the guide, its announcements, and its reminders beside the gestures.
fn without_guide(printed: [Text]) -> List<Text> {
  var kept = List<Text>(), is_in_item = false
  for line in printed {
    if is_in_item and line.starts_with("    ") { continue }
    is_in_item = ["  + ", "  ? ", "  ~ "].any(mark => line.starts_with(mark))
    if line.starts_with("  ~ ") { kept.push(line.cut('.').0) }
    if not is_in_item and not line.starts_with("A FIELD GUIDE") { kept.push(line) }
  }

  kept
}

test "nobody learns anything from a mitten that stays on" (seed: Int) {
  var game = start(seed)
  for _ in 0..16 {
    before = (game.fieldwork.guide, game.gossip)
    _ = game.enter(if game.phase is :your_card { "1" } else { "" })
    if game.night.outcomes.last() == Outcome.let_go {
      expect (game.fieldwork.guide, game.gossip) == before
    }
  }
}

test "the guide and the friends' memories last from one night to the next" (seed: Int) {
  var game = start(seed)
  for _ in 0..3 {
    for _ in 0..16 {
      _ = game.enter(if game.phase is :your_card { "1" } else { "off" })
    }

    before = (game.fieldwork.habits, game.fieldwork.guide, game.gossip)
    expect game.fieldwork.guide != Guide.new() and game.gossip != Gossip.new()
    _ = game.enter("yes")
    expect game.night.outcomes.is_empty()
      and (game.fieldwork.habits, game.fieldwork.guide, game.gossip) == before
  }
}

test "a player who only signs big when lying gets written up" {
  var game = start(1), printed = List<Text>()
  for _ in 0..3 * 17 {
    if game.phase is not :your_card {
      _ = game.enter("yes")
    } else {
      is_bluff = game.secret(0).is_bluff()
      printed.append(game.enter(if is_bluff { "1 big" } else { "1" }).map(line => "{line.trim()}"))
    }
  }

  expect printed.join(" ").contains("You, juvenile. Signs big when lying.")
}

// Decides from the printed lines alone whether to demand a friend's mitten.
fn is_suspicious(printed: [Text], reads_guide: Bool) -> Bool {
  screen = printed.join(" ").words().list().join(" ")
  sign = screen.split_text(" claims ").last() else panic("a split has a last part")
  needed = words.Handshape.all.first_where(shape => sign.contains(": a {shape.name},"))
    else panic("the claim names no handshape")
  (_, some(hand)) = sign.cut_text("You hold") else panic("the hand isn't shown")

  var evidence = hand.count(needed.name)
  if reads_guide {
    evidence += 2 * (sign.count("holding nothing") - sign.count("telling the truth"))
    evidence += 2 * sign.count("there's a ") - 4 * sign.count("there's a {needed.name}")
  }

  evidence >= 2
}

// How many of 200 nights are won, in sittings of five, by a player who counts cards.
fn nights_won(reads_guide: Bool) -> Int {
  var wins = 0
  for seed in 0..40 {
    var page = Page.new(), game = Game.new(seed, edit page), printed = page.lines
    for _ in 0..5 {
      for _ in 0..16 {
        printed = game.enter(
          if game.phase is :your_card {
            "{friends.choose_card(game.night.view(:you)) + 1}"
          } else if is_suspicious(printed, reads_guide) {
            "off"
          } else {
            ""
          }
        )
      }

      if game.night.warmest() == [Seat.you] { wins += 1 }
      printed = game.enter("yes")
    }
  }

  wins
}

test "the tells are worth learning, but don't make winning certain" {
  (without, with_guide) = (nights_won(false), nights_won(true))
  expect 30 <= without and without + 30 <= with_guide <= 150
}

test "the teapot is explained, even on the player's own line" {
  var game = start(11), printed = List<Text>()
  for _ in 0..15 {
    printed = game.enter(if game.phase is :your_card { "1" } else { "" })
  }

  expect printed.has("In mittens, it could just as well be bath, cannon or trombone.")
}

// What the referee expects to read from the start of a line, or from the end of the joke.
fn Game.next_screen(self, edit referee: Referee) -> Text {
  hand = @night.hand(:you)
  screen = match @phase {
    :your_card => referee.claim_screen(hand, [])
    :your_demand(sign) => referee.claim_screen(hand, sign.gestures)
    :another_night | :gone_home => referee.end_night(@fieldwork.habits)
  }

  flattened([screen, referee.question(hand)])
}

fn Game.look_around(edit self, referee: Referee) {
  question = referee.question(@night.hand(:you))
  expect flattened(@enter("joke")) == flattened([referee.retelling(), question])
  expect flattened(@enter("guide")) == flattened([referee.field_guide(), question])
  expect flattened(@enter("winter")) == flattened([referee.winter(), question])
  expect flattened(@enter("of")) == "Three blank looks. (Type help for the commands.) {question}"
}

// Makes a random move. The referee only takes the game's word for which friend made a demand.
fn Game.play_refereed_line(edit self, edit referee: Referee, edit whims: Rng) {
  hand = @night.hand(referee.signer())
  (sign, typed) = if @phase is :your_demand(theirs) {
    (copy theirs, if whims.below(3) == 0 { "off" } else { "" })
  } else {
    (slot, manner) = (whims.below(3), if whims.below(2) == 0 { Gesture.big } else { :deadpan })
    (Sign { slot, gestures: [manner] }, "{slot + 1}{if manner == :big { " big" } else { "" }}")
  }

  printed = flattened(@enter(typed))
  accuser = if typed == "off" { Seat.you } else { @last_accuser() }
  play = Play { hand, card: hand[sign.slot], gestures: sign.gestures, accuser }
  outcome = referee.settle(play, printed)
  expect printed == flattened([outcome, @next_screen(edit referee)])
}

// Plays five nights, checks every word that follows the introduction, and returns the winners.
fn refereed_sitting(seed: Int) -> List<List<Seat>> {
  var page = Page.new(), game = Game.new(seed, edit page), whims = random.stream(seed, 1)
  var referee = Referee.new(game.fieldwork.habits, game.night.joke), winners = List<List<Seat>>()
  (_, opening) = flattened(page.lines).cut_text("Type help at any time. ")
  expect (opening else "") == "{referee.opening()} {game.next_screen(edit referee)}"

  for night in 1..=5 {
    for _ in 0..16 {
      if whims.below(8) == 0 { game.look_around(referee) }
      game.play_refereed_line(edit referee, edit whims)
    }

    game.look_around(referee)
    winners.push(referee.winners())
    referee.start_night(jokes.saga[(game.first_joke + night) % 4])
    printed = flattened(game.enter("yes"))
    expect printed == "{referee.opening()} {game.next_screen(edit referee)}"
  }

  winners
}

test "every screen says what really happened" (seed: Int) { _ = refereed_sitting(seed) }

test "the heater goes to the right player, whoever wins, and is shared in a tie" {
  var winners = List<List<Seat>>()
  for seed in 0..30 { winners.append(refereed_sitting(seed)) }
  expect Seat.all.all(seat => winners.has([seat])) and winners.any(seats => seats.size > 1)
}

test "a sitting can start with any joke" {
  expect Set.of(List.filled_by(40, seed => start(seed).night.joke.title)).size == 4
}

test "each night has a fresh deal" {
  var game = start(1), deals = Set<List<cards.Hand>>()
  for _ in 0..9 {
    expect deals.add(Seat.all.map(seat => game.night.hand(seat)))
    for _ in 0..16 {
      _ = game.enter(if game.phase is :your_card { "1" } else { "" })
    }

    expect deals.add(Seat.all.map(seat => game.night.hand(seat)))
    _ = game.enter("yes")
  }
}

// A fair deal puts a handshape in a slot 1 time in 4, and in a hand 340 times in 560. Each margin
// is over four standard deviations.
test "the deal favors no seat, slot or handshape, and doesn't look at the joke" {
  nights = List.filled_by(4000, seed => start(seed).night)
  for seat in Seat.all {
    for slot in 0..3 {
      for shape in words.Handshape.all {
        expect (nights.count(night => night.hand(seat)[slot] == shape) - 1000).abs() < 120
      }
    }

    for line in 0..16 {
      held = nights.count(night => night.hand(seat).has(night.joke.lines[line].word.handshape))
      expect (held - 2429).abs() < 130
    }
  }
}

test "winter is shown between blank lines, and then the question is asked again" {
  var game = start(11)
  for line in ["", "", "", "1", "off"] { _ = game.enter(line) }
  expect game.enter("winter") == [
    "",
    "Heater nights: Ines 0, Kofi 0, Bea 0, You 0.",
    "Times read: Ines 0, Kofi 0, Bea 0.",
    "LIFE LIST (1 of 75)",
    "  + Ines, winter plumage. Raises her eyebrows early when holding nothing.",
    "",
    "You hold fist, claw, beak. Mitten off? (off, or Enter to let it go)",
  ]
}
