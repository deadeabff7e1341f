import crc
import server/scenarios { run_command }
import ./main { night_of_demands, with_game }
import ./transcripts { replay }
import ./referee { Play, Referee, flattened }
import ./words { Word }

// A game, as the tests play it. Only this file sees inside a Game, so the others ask through these
// methods.
pub type Sitting { pub readonly game: Game, pub readonly opening: List<Text> }

pub fn Sitting.new(seed: Int) -> Sitting {
  var page = Page.new()
  game = Game.new(seed, edit page)
  Sitting { game, opening: page.lines }
}

pub fn Sitting.resume(take game: Game) -> Sitting {
  var page = Page.new()
  game.show_return(edit page)
  Sitting { game, opening: page.lines }
}

// A sitting that is waiting for the player's first card.
pub fn at_your_line(seed: Int) -> Sitting {
  var sitting = Sitting(seed)
  _ = sitting.enter_all("\n\n\n")
  sitting
}

// This, and each of the methods that type or play, returns what the game prints.
pub fn Sitting.respond(edit self, command: Command) -> List<Text> {
  var page = Page.new()
  @game.respond(command, edit page)
  page.lines
}

pub fn Sitting.enter(edit self, line: Str) -> List<Text> { @respond(commands.parse(line)) }

pub fn Sitting.enter_all(edit self, input: Str) -> List<Text> {
  input.lines().flat_map(line => @enter(line))
}

// Types `card` on the player's own line, and otherwise `answer`.
pub fn Sitting.play_line(edit self, answer: Str, card: Str = "1") -> List<Text> {
  @enter(if @is_your_line() { card } else { answer })
}

// Plays a whole joke, as far as the question whether to meet again.
pub fn Sitting.play_joke(edit self, answer: Str) -> List<Text> {
  var printed = List<Text>()
  for _ in 0..16 { printed.append(@play_line(answer)) }
  printed
}

// Plays a whole joke, and starts the next night.
pub fn Sitting.play_night(edit self, answer: Str) -> List<Text> {
  @play_joke(answer) + @enter("yes")
}

pub fn Sitting.night(self) -> Night { @game.night }

pub fn Sitting.fieldwork(self) -> Fieldwork { @game.fieldwork }

pub fn Sitting.gossip(self) -> Gossip { @game.gossip }

pub fn Sitting.is_your_line(self) -> Bool { @game.phase is :your_card }

pub data FaceDown { slot: Slot, gestures: List<Gesture> }

// The sign that the player is being asked about, if it's a friend's line.
pub fn Sitting.friends_sign(self) -> FaceDown? {
  :your_demand(sign) = @game.phase else return none
  FaceDown { slot: sign.slot, gestures: sign.gestures }
}

pub fn Sitting.last_accuser(self) -> Seat? {
  if @night().outcomes.last() is some(:exposed(accuser, _)) { accuser } else { none }
}

// The whole game, in a form that can be compared. Its generator can't be compared as it is.
pub fn Sitting.state(self) -> List<u8> { bytes.encode(@game) }

test "any commands can be typed at any time" (seed: Int, typed: List<Command>) {
  var sitting = Sitting(seed), printed = List<Text>()
  for command in typed {
    if not sitting.game.is_over() { printed.append(sitting.respond(command)) }
  }

  expect printed.all(line => line.size <= 78 and not line.has('\n'))
}

test "a word is played only if it fits what shows, and the card is held" (seed: Int) {
  before = at_your_line(seed)
  needed = before.night().line().word
  for word in Word.all {
    var sitting = copy before
    printed = sitting.enter(word.name)
    if (word.place, word.movement) != (needed.place, needed.movement) {
      expect sitting.state() == before.state() and printed[0].ends_with("a mitten can't hide that.")
    } else if not before.night().hand(:you).has(word.handshape) {
      expect sitting.state() == before.state() and printed[0].starts_with("You don't hold")
    } else {
      expect printed[0]
        == "You make a {word.handshape.name} in your mitten, and claim {needed.gloss()} with a straight face."
      expect sitting.night().outcomes.size == 4
    }
  }
}

test "an answer to the wrong question costs nothing" (seed: Int) {
  var sitting = Sitting(seed)
  _ = sitting.enter(each("1", "goose", "beak"))
  expect sitting.state() == Sitting(seed).state()

  sitting = at_your_line(seed)
  _ = sitting.enter(each("", "off", "no"))
  expect sitting.state() == at_your_line(seed).state()
}

// Who demands the mitten if the player types this.
fn accuser_after_typing(line: Str, before: Sitting) -> Seat? {
  var sitting = copy before
  _ = sitting.enter(line)
  sitting.last_accuser()
}

// The player signs each of the sixteen lines once in four nights.
test "the card that you put face down doesn't change who accuses you" (seed: Int) {
  manner = each("", " big")
  var sitting = Sitting(seed), lines_tried = Set<Int>()
  for _ in 0..4 * 17 {
    if sitting.is_your_line() {
      accusers = ["1", "2", "3"].map(card => accuser_after_typing("{card}{manner}", sitting))
      expect accusers[0] == accusers[1] and accusers[1] == accusers[2]
      _ = lines_tried.add(sitting.night().stake())
    }

    _ = sitting.play_line("yes", card: "1{manner}")
  }

  expect lines_tried.size == 16
}

test "the retelling is whole, with just the exposed wrong words" (seed: Int, demands: [Bool; 16]) {
  var sitting = Sitting(seed), expected = "", last = List<Text>()
  for index, line in copy sitting.night().joke.lines {
    slot = sitting.friends_sign()?.slot else 0
    card = sitting.night().hand(sitting.night().signer())[slot]
    last = sitting.play_line(if demands[index] { "off" } else { "" })

    is_exposed = last[..2].any(printed => printed.contains(" the mitten off."))
    if demands[index] and index % 4 != 3 { expect last[0].starts_with("You demand") }
    word = if is_exposed { line.word.with_handshape(card) } else { line.word }
    if word != line.word { expected.add("* ") }
    expected.add("{line.before}{word.name.upper_ascii()}{line.after} ")
  }

  expect flattened(last).contains(expected)
}

test "Ines's eyebrows are about the card that is then exposed" {
  var raised = 0, bluffs = 0
  for seed in 0..400 {
    var sitting = Sitting(seed)
    if not sitting.opening.has("  ~ Ines raises her eyebrows early.") { continue }
    raised += 1
    if sitting.enter("off").any(line => line.starts_with("A bluff.")) { bluffs += 1 }
  }

  expect raised > 100 and bluffs * 100 > raised * 80
}

// What seed 7 prints if you let every line go, with the seating and the last question of earlier
// versions. Their punchline only ever moved on one seat.
fn as_earlier_versions(nights: Int) -> List<Text> {
  var sitting = Sitting(7), printed = copy sitting.opening
  for number in 2..=nights + 1 {
    printed.append(sitting.play_joke(""))
    edit game = sitting.game
    joke = jokes.saga[(game.first_joke + number - 1) % 4]
    game.night_number = number
    game.night = Night.new(joke, Seat.you.after(number), edit game.rng)
    var opening = Page.new()
    screens.show_opening(edit opening, game.night, number)
    game.advance(edit opening)
    game.ask(edit opening)
    printed.extend(opening.lines)
  }

  printed.map(line => line.replace("(yes, or quit to walk home)", "(yes or no)"))
}

// The checksum is of what the program printed before it had moults or heater nights.
test "until the first moult, a seed plays as it always has, but for the seating" {
  var printed = as_earlier_versions(8)
  printed.retain(line => not line.starts_with("Heater nights: "))
  expect crc.crc32(0, printed.join("\n")) == 0xc52887ed
}

// The checksum is of what the program printed before it had elimination.
test "until a friend is read, elimination changes nothing but the guide" {
  printed = as_earlier_versions(40)
  expect printed.any(line => line.starts_with("  + By elimination: "))
  expect crc.crc32(0, without_guide(printed).join("\n")) == 0x2c257bf6
}

// Leaves out the guide, its announcements, and its reminders beside the gestures.
fn without_guide(printed: [Text]) -> List<Text> {
  var kept = List<Text>(), is_in_item = false
  for line in printed {
    if is_in_item and line.starts_with("    ") { continue }
    is_in_item = ["  + ", "  ? ", "  ~ "].any(mark => line.starts_with(mark))
    if line.starts_with("  ~ ") { kept.push(line.cut('.').0) }
    if not is_in_item and not line.starts_with("A FIELD GUIDE") { kept.push(line) }
  }

  kept
}

test "a player who only signs big when lying gets written up" {
  var sitting = Sitting(1), printed = List<Text>()
  for _ in 0..3 * 17 {
    is_bluff =
      sitting.is_your_line() and sitting.night().real_word(0) != sitting.night().line().word
    printed.append(sitting.play_line("yes", card: if is_bluff { "1 big" } else { "1" }))
  }

  expect flattened(printed).contains("You, juvenile. Signs big when lying.")
}

// Decides from the printed lines alone whether to demand a friend's mitten.
fn is_suspicious(printed: [Text], reads_guide: Bool) -> Bool {
  screen = flattened(printed)
  sign = screen.split_text(" claims ").last() else panic("a split has a last part")
  needed = words.Handshape.all.first_where(shape => sign.contains(": a {shape.name},"))
    else panic("the claim names no handshape")
  (_, some(hand)) = sign.cut_text("You hold") else panic("the hand isn't shown")

  var evidence = hand.count(needed.name)
  if reads_guide {
    evidence += 2 * (sign.count("holding nothing") - sign.count("telling the truth"))
    evidence += 2 * sign.count("there's a ") - 4 * sign.count("there's a {needed.name}")
  }

  evidence >= 2
}

// How many of 200 nights are won, in sittings of five, by a player who counts cards.
fn nights_won(reads_guide: Bool) -> Int {
  var wins = 0
  for seed in 0..40 {
    var sitting = Sitting(seed), printed = sitting.opening
    for _ in 0..5 {
      for _ in 0..16 {
        printed = sitting.enter(
          if sitting.is_your_line() {
            "{friends.choose_card(sitting.night().view(:you)) + 1}"
          } else if is_suspicious(printed, reads_guide) {
            "off"
          } else {
            ""
          }
        )
      }

      if sitting.night().warmest() == [Seat.you] { wins += 1 }
      printed = sitting.enter("yes")
    }
  }

  wins
}

test "the tells are worth learning, but don't make winning certain" {
  (without, with_guide) = (nights_won(false), nights_won(true))
  expect 30 <= without and without + 30 <= with_guide <= 150
}

test "the teapot is explained, even on the player's own line" {
  var sitting = Sitting(11), printed = List<Text>()
  for _ in 0..15 { printed = sitting.play_line("") }

  expect printed.has("In mittens, it could just as well be bath, cannon or trombone.")
}

// What the referee expects to read from the start of a line, or from the end of the joke.
fn Sitting.next_screen(self, edit referee: Referee) -> Text {
  hand = @night().hand(:you)
  screen = if @friends_sign() is some(sign) {
    referee.claim_screen(hand, sign.gestures)
  } else if @is_your_line() {
    referee.claim_screen(hand, [])
  } else {
    referee.end_night(@fieldwork().habits)
  }

  flattened([screen, referee.question(hand)])
}

fn Sitting.look_around(edit self, referee: Referee) {
  question = referee.question(@night().hand(:you))
  expect flattened(@enter("joke")) == flattened([referee.retelling(), question])
  expect flattened(@enter("guide")) == flattened([referee.field_guide(), question])
  expect flattened(@enter("winter")) == flattened([referee.winter(), question])
  expect flattened(@enter("of")) == "Three blank looks. (Type help for the commands.) {question}"
}

// Makes a random move. The referee only takes the game's word for which friend made a demand.
fn Sitting.play_refereed_line(edit self, edit referee: Referee, edit whims: Rng) {
  hand = @night().hand(referee.signer())
  (sign, typed) = if @friends_sign() is some(theirs) {
    (copy theirs, if whims.below(3) == 0 { "off" } else { "" })
  } else {
    (slot, manner) = (whims.below(3), if whims.below(2) == 0 { Gesture.big } else { :deadpan })
    (FaceDown { slot, gestures: [manner] }, "{slot + 1}{if manner == :big { " big" } else { "" }}")
  }

  printed = flattened(@enter(typed))
  accuser = if typed == "off" { Seat.you } else { @last_accuser() }
  play = Play { hand, card: hand[sign.slot], gestures: sign.gestures, accuser }
  outcome = referee.settle(play, printed)
  expect printed == flattened([outcome, @next_screen(edit referee)])
}

// Plays five nights, checks every word that follows the introduction, and returns the winners.
fn refereed_sitting(seed: Int) -> List<List<Seat>> {
  var sitting = Sitting(seed), whims = random.stream(seed, 1)
  var referee = Referee.new(sitting.fieldwork().habits, sitting.night().joke)
  var winners = List<List<Seat>>()
  first_joke = jokes.saga.find(sitting.night().joke) else panic("that joke isn't in the saga")
  (_, opening) = flattened(sitting.opening).cut_text("Type help at any time. ")
  expect (opening else "") == "{referee.opening()} {sitting.next_screen(edit referee)}"

  for night in 1..=5 {
    for _ in 0..16 {
      if whims.below(8) == 0 { sitting.look_around(referee) }
      sitting.play_refereed_line(edit referee, edit whims)
    }

    sitting.look_around(referee)
    winners.push(referee.winners())
    referee.start_night(jokes.saga[(first_joke + night) % 4])
    printed = flattened(sitting.enter("yes"))
    expect printed == "{referee.opening()} {sitting.next_screen(edit referee)}"
  }

  winners
}

test "every screen says what really happened" (seed: Int) { _ = refereed_sitting(seed) }

test "the heater goes to the right player, whoever wins, and is shared in a tie" {
  var winners = List<List<Seat>>()
  for seed in 0..30 { winners.append(refereed_sitting(seed)) }
  expect Seat.all.all(seat => winners.has([seat])) and winners.any(seats => seats.size > 1)
}

test "each night has a fresh deal" {
  var sitting = Sitting(1), deals = Set<List<cards.Hand>>()
  for _ in 0..9 {
    expect deals.add(Seat.all.map(seat => sitting.night().hand(seat)))
    _ = sitting.play_joke("")

    expect deals.add(Seat.all.map(seat => sitting.night().hand(seat)))
    _ = sitting.enter("yes")
  }
}

// A fair deal puts a handshape in a slot 1 time in 4, and in a hand 340 times in 560. Each margin
// is over four standard deviations.
test "the deal favors no seat, slot or handshape, and doesn't look at the joke" {
  nights = List.filled_by(4000, seed => Sitting(seed).night())
  for seat in Seat.all {
    for slot in 0..3 {
      for shape in words.Handshape.all {
        expect (nights.count(night => night.hand(seat)[slot] == shape) - 1000).abs() < 120
      }
    }

    for line in 0..16 {
      held = nights.count(night => night.hand(seat).has(night.joke.lines[line].word.handshape))
      expect (held - 2429).abs() < 130
    }
  }
}

test "one no too many only brings the question again" with scenarios {
  (stray, arguments) = (each("n", "no", "pass"), each("--seed 11", "--seed 11 --save stop.sav"))
  with_game(() => {
    run = run_command(arguments, input: "{night_of_demands}{stray}\nwinter\n")
    expect run.stdout.contains("LIFE LIST (9 of 75)")
    expect run == run_command("--seed 11", input: "{night_of_demands}\nwinter\n")
  })
}

test "no, n and pass wait after the joke, and still let a friend's line go" with scenarios {
  with_game(() => {
    printed = replay("no_after_the_joke.txt")
    expect printed.contains("Same stop tomorrow? (yes, or quit to walk home)\n".repeat(4))
    expect printed.cut_text("=== Night 2: ").1?.contains("--- Line 5, ") == true
  })
}
