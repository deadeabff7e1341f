import random
import server/scenarios { run_command }
import ./game { FaceDown, Sitting }
import ./jokes
import ./main { with_game }
import ./referee { Play, Referee, flattened }
import ./transcripts { replay }

// A sitting in which the referee checks every word that follows the introduction.
pub type Refereed { pub readonly sitting: Sitting, referee: Referee }

pub fn Refereed.new(seed: Int) -> Refereed {
  sitting = Sitting(seed)
  referee = Referee.new(sitting.fieldwork().habits, sitting.night().joke)
  (_, opening) = flattened(sitting.opening).cut_text("Type help at any time. ")
  var refereed = Refereed { sitting, referee }
  refereed.expect_screen(opening else "", referee.opening())
  refereed
}

// Checks that `news` was printed, and then the start of a line or the end of the joke.
fn Refereed.expect_screen(edit self, printed: Str, news: Str) {
  hand = @sitting.night().hand(:you)
  screen = if @sitting.friends_sign() is some(sign) {
    @referee.claim_screen(hand, sign.gestures)
  } else if @sitting.is_your_line() {
    @referee.claim_screen(hand, [])
  } else {
    @referee.end_night(@sitting.fieldwork().habits)
  }

  expect printed == flattened([news, screen, @referee.question(hand)])
}

// Plays a line as a Sitting does. The referee only takes the game's word for which friend made a
// demand.
pub fn Refereed.play_line(
  edit self,
  answer: Str,
  slot: Slot = 0,
  manner: Gesture = :deadpan,
) -> List<Text> {
  hand = @sitting.night().hand(@referee.signer())
  sign = @sitting.friends_sign() else FaceDown { slot, gestures: [manner] }
  lines = @sitting.play_line(answer, card: "{slot + 1}{if manner == :big { " big" } else { "" }}")

  printed = flattened(lines)
  accuser = if answer == "off" { Seat.you } else { @sitting.last_accuser() }
  play = Play { hand, card: hand[sign.slot], gestures: sign.gestures, accuser }
  outcome = @referee.settle(play, printed)
  @expect_screen(printed, outcome)
  lines
}

pub fn Refereed.start_next_night(edit self) {
  told = jokes.saga.find(@sitting.night().joke) else panic("that joke isn't in the saga")
  @referee.start_night(jokes.saga[(told + 1) % 4])
  printed = flattened(@sitting.enter("yes"))
  @expect_screen(printed, @referee.opening())
}

fn Refereed.look_around(edit self) {
  question = @referee.question(@sitting.night().hand(:you))
  expect flattened(@sitting.enter("joke")) == flattened([@referee.retelling(), question])
  expect flattened(@sitting.enter("guide")) == flattened([@referee.field_guide(), question])
  expect flattened(@sitting.enter("winter")) == flattened([@referee.winter(), question])
  expect flattened(@sitting.enter("of"))
    == "Three blank looks. (Type help for the commands.) {question}"
}

// Plays five nights of random moves, and returns each night's winners.
fn refereed_sitting(seed: Int) -> List<List<Seat>> {
  var refereed = Refereed(seed), whims = random.stream(seed, 1), winners = List<List<Seat>>()
  for _ in 0..5 {
    for _ in 0..16 {
      if whims.below(8) == 0 { refereed.look_around() }
      _ = if refereed.sitting.is_your_line() {
        refereed.play_line("", whims.below(3), if whims.below(2) == 0 { :big } else { :deadpan })
      } else {
        refereed.play_line(if whims.below(3) == 0 { "off" } else { "" })
      }
    }

    refereed.look_around()
    winners.push(refereed.referee.winners())
    refereed.start_next_night()
  }

  winners
}

test "every screen says what really happened" (seed: Int) { _ = refereed_sitting(seed) }

test "the heater goes to the right player, whoever wins, and is shared in a tie" {
  var winners = List<List<Seat>>()
  for seed in 0..30 { winners.append(refereed_sitting(seed)) }
  expect Seat.all.all(seat => winners.has([seat])) and winners.any(seats => seats.size > 1)
}

test "a caught bluff is told in order, from the claim to the new entry" with scenarios {
  with_game(() => {
    expect run_command("--seed 11", input: "\n\n\n1\noff\n").stdout.contains("""
      --- Line 5, for 5 warmth --- Ines 27, Kofi 30, Bea 33, You 30
          She blows into it, as hard as she can, for a WEEK.
      Ines claims WEEK: a flat, tapped twice on the wrist.
      In mittens, it could just as well be minute, century or tantrum.
        ~ Ines raises her eyebrows early.
        ~ Ines rocks back on one heel.
      You hold fist, claw, beak. Mitten off? (off, or Enter to let it go)
      You demand the mitten off. It's a fist: CENTURY!
          She blows into it, as hard as she can, for a CENTURY.
      A bluff. Ines loses 5 warmth to you.
      'That's how we signed it at my school,' tries Ines. Bea taught there.
        + New in your field guide: Ines, winter plumage. Raises her eyebrows early
          when holding nothing.
      """)
  })
}

test "a tie is announced, and counts as a heater night for each" with scenarios {
  with_game(() => { expect replay("tie.txt").contains("It's a tie.") })
}

test "the retelling is whole, with just the exposed wrong words" (seed: Int, demands: [Bool; 16]) {
  var sitting = Sitting(seed), expected = "", last = List<Text>()
  for index, line in copy sitting.night().joke.lines {
    slot = sitting.friends_sign()?.slot else 0
    card = sitting.night().hand(sitting.night().signer())[slot]
    last = sitting.play_line(if demands[index] { "off" } else { "" })

    is_exposed = last[..2].any(printed => printed.contains(" the mitten off."))
    if demands[index] and index % 4 != 3 { expect last[0].starts_with("You demand") }
    word = if is_exposed { line.word.with_handshape(card) } else { line.word }
    if word != line.word { expected.add("* ") }
    expected.add("{line.before}{word.name.upper_ascii()}{line.after} ")
  }

  expect flattened(last).contains(expected)
}

test "the teapot is explained, even on the player's own line" {
  var sitting = Sitting(11), printed = List<Text>()
  for _ in 0..15 { printed = sitting.play_line("") }

  expect printed.has("In mittens, it could just as well be bath, cannon or trombone.")
}
