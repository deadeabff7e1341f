// The helpers that play a game, and the tests of which commands are moves. Each other rule's tests
// are in a file that's named for it.
import server/scenarios { run_command }
import ./main { night_of_demands, with_game }
import ./transcripts { replay }
import ./words { Word }

// A game, as the tests play it. Only this file sees inside a Game, so the others ask through these
// methods.
pub type Sitting { pub readonly game: Game, pub readonly opening: List<Text> }

pub fn Sitting.new(seed: Int) -> Sitting {
  var page = Page.new()
  game = Game.new(seed, edit page)
  Sitting { game, opening: page.lines }
}

pub fn Sitting.resume(take game: Game) -> Sitting {
  var page = Page.new()
  game.show_return(edit page)
  Sitting { game, opening: page.lines }
}

// A sitting that is waiting for the player's first card.
pub fn at_your_line(seed: Int) -> Sitting {
  var sitting = Sitting(seed)
  _ = sitting.enter_all("\n\n\n")
  sitting
}

// This, and each of the methods that type or play, returns what the game prints.
pub fn Sitting.respond(edit self, command: Command) -> List<Text> {
  var page = Page.new()
  @game.respond(command, edit page)
  page.lines
}

pub fn Sitting.enter(edit self, line: Str) -> List<Text> { @respond(commands.parse(line)) }

pub fn Sitting.enter_all(edit self, input: Str) -> List<Text> {
  input.lines().flat_map(line => @enter(line))
}

// Types `card` on the player's own line, and otherwise `answer`.
pub fn Sitting.play_line(edit self, answer: Str, card: Str = "1") -> List<Text> {
  @enter(if @is_your_line() { card } else { answer })
}

// Plays a whole joke, as far as the question whether to meet again.
pub fn Sitting.play_joke(edit self, answer: Str) -> List<Text> {
  var printed = List<Text>()
  for _ in 0..16 { printed.append(@play_line(answer)) }
  printed
}

// Plays a whole joke, and starts the next night.
pub fn Sitting.play_night(edit self, answer: Str) -> List<Text> {
  @play_joke(answer) + @enter("yes")
}

pub fn Sitting.night(self) -> Night { @game.night }

pub fn Sitting.fieldwork(self) -> Fieldwork { @game.fieldwork }

pub fn Sitting.gossip(self) -> Gossip { @game.gossip }

pub fn Sitting.is_your_line(self) -> Bool { @game.phase is :your_card }

pub data FaceDown { slot: Slot, gestures: List<Gesture> }

// The sign that the player is being asked about, if it's a friend's line.
pub fn Sitting.friends_sign(self) -> FaceDown? {
  :your_demand(sign) = @game.phase else return none
  FaceDown { slot: sign.slot, gestures: sign.gestures }
}

pub fn Sitting.last_accuser(self) -> Seat? {
  if @night().outcomes.last() is some(:exposed(accuser, _)) { accuser } else { none }
}

// The whole game, in a form that can be compared. Its generator can't be compared as it is.
pub fn Sitting.state(self) -> List<u8> { bytes.encode(@game) }

test "any commands can be typed at any time" (seed: Int, typed: List<Command>) {
  var sitting = Sitting(seed), printed = List<Text>()
  for command in typed {
    if not sitting.game.is_over() { printed.append(sitting.respond(command)) }
  }

  expect printed.all(line => line.size <= 78 and not line.has('\n'))
}

test "a word is played only if it fits what shows, and the card is held" (seed: Int) {
  before = at_your_line(seed)
  needed = before.night().line().word
  for word in Word.all {
    var sitting = copy before
    printed = sitting.enter(word.name)
    if (word.place, word.movement) != (needed.place, needed.movement) {
      expect sitting.state() == before.state() and printed[0].ends_with("a mitten can't hide that.")
    } else if not before.night().hand(:you).has(word.handshape) {
      expect sitting.state() == before.state() and printed[0].starts_with("You don't hold")
    } else {
      expect printed[0]
        == "You make a {word.handshape.name} in your mitten, and claim {needed.gloss()} with a straight face."
      expect sitting.night().outcomes.size == 4
    }
  }
}

test "an answer to the wrong question costs nothing" (seed: Int) {
  var sitting = Sitting(seed)
  _ = sitting.enter(each("1", "goose", "beak"))
  expect sitting.state() == Sitting(seed).state()

  sitting = at_your_line(seed)
  _ = sitting.enter(each("", "off", "no"))
  expect sitting.state() == at_your_line(seed).state()
}

test "typos cost nothing, and a card can be named by its handshape or its word" with scenarios {
  with_game(() => { _ = replay("typos_and_card_names.txt") })
}

test "one no too many only brings the question again" with scenarios {
  (stray, arguments) = (each("n", "no", "pass"), each("--seed 11", "--seed 11 --save stop.sav"))
  with_game(() => {
    run = run_command(arguments, input: "{night_of_demands}{stray}\nwinter\n")
    expect run.stdout.contains("LIFE LIST (9 of 75)")
    expect run == run_command("--seed 11", input: "{night_of_demands}\nwinter\n")
  })
}

test "no, n and pass wait after the joke, and still let a friend's line go" with scenarios {
  with_game(() => {
    printed = replay("no_after_the_joke.txt")
    expect printed.contains("Same stop tomorrow? (yes, or quit to walk home)\n".repeat(4))
    expect printed.cut_text("=== Night 2: ").1?.contains("--- Line 5, ") == true
  })
}
