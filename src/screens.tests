import random { Rng }
import ./game { FaceDown, Sitting }
import ./jokes
import ./referee { Play, Referee, flattened }

// What the referee expects to read from the start of a line, or from the end of the joke.
fn Sitting.next_screen(self, edit referee: Referee) -> Text {
  hand = @night().hand(:you)
  screen = if @friends_sign() is some(sign) {
    referee.claim_screen(hand, sign.gestures)
  } else if @is_your_line() {
    referee.claim_screen(hand, [])
  } else {
    referee.end_night(@fieldwork().habits)
  }

  flattened([screen, referee.question(hand)])
}

fn Sitting.look_around(edit self, referee: Referee) {
  question = referee.question(@night().hand(:you))
  expect flattened(@enter("joke")) == flattened([referee.retelling(), question])
  expect flattened(@enter("guide")) == flattened([referee.field_guide(), question])
  expect flattened(@enter("winter")) == flattened([referee.winter(), question])
  expect flattened(@enter("of")) == "Three blank looks. (Type help for the commands.) {question}"
}

// Makes a random move. The referee only takes the game's word for which friend made a demand.
fn Sitting.play_refereed_line(edit self, edit referee: Referee, edit whims: Rng) {
  hand = @night().hand(referee.signer())
  (sign, typed) = if @friends_sign() is some(theirs) {
    (copy theirs, if whims.below(3) == 0 { "off" } else { "" })
  } else {
    (slot, manner) = (whims.below(3), if whims.below(2) == 0 { Gesture.big } else { :deadpan })
    (FaceDown { slot, gestures: [manner] }, "{slot + 1}{if manner == :big { " big" } else { "" }}")
  }

  printed = flattened(@enter(typed))
  accuser = if typed == "off" { Seat.you } else { @last_accuser() }
  play = Play { hand, card: hand[sign.slot], gestures: sign.gestures, accuser }
  outcome = referee.settle(play, printed)
  expect printed == flattened([outcome, @next_screen(edit referee)])
}

// Plays five nights, checks every word that follows the introduction, and returns the winners.
fn refereed_sitting(seed: Int) -> List<List<Seat>> {
  var sitting = Sitting(seed), whims = random.stream(seed, 1)
  var referee = Referee.new(sitting.fieldwork().habits, sitting.night().joke)
  var winners = List<List<Seat>>()
  first_joke = jokes.saga.find(sitting.night().joke) else panic("that joke isn't in the saga")
  (_, opening) = flattened(sitting.opening).cut_text("Type help at any time. ")
  expect (opening else "") == "{referee.opening()} {sitting.next_screen(edit referee)}"

  for night in 1..=5 {
    for _ in 0..16 {
      if whims.below(8) == 0 { sitting.look_around(referee) }
      sitting.play_refereed_line(edit referee, edit whims)
    }

    sitting.look_around(referee)
    winners.push(referee.winners())
    referee.start_night(jokes.saga[(first_joke + night) % 4])
    printed = flattened(sitting.enter("yes"))
    expect printed == "{referee.opening()} {sitting.next_screen(edit referee)}"
  }

  winners
}

test "every screen says what really happened" (seed: Int) { _ = refereed_sitting(seed) }

test "the heater goes to the right player, whoever wins, and is shared in a tie" {
  var winners = List<List<Seat>>()
  for seed in 0..30 { winners.append(refereed_sitting(seed)) }
  expect Seat.all.all(seat => winners.has([seat])) and winners.any(seats => seats.size > 1)
}

test "the retelling is whole, with just the exposed wrong words" (seed: Int, demands: [Bool; 16]) {
  var sitting = Sitting(seed), expected = "", last = List<Text>()
  for index, line in copy sitting.night().joke.lines {
    slot = sitting.friends_sign()?.slot else 0
    card = sitting.night().hand(sitting.night().signer())[slot]
    last = sitting.play_line(if demands[index] { "off" } else { "" })

    is_exposed = last[..2].any(printed => printed.contains(" the mitten off."))
    if demands[index] and index % 4 != 3 { expect last[0].starts_with("You demand") }
    word = if is_exposed { line.word.with_handshape(card) } else { line.word }
    if word != line.word { expected.add("* ") }
    expected.add("{line.before}{word.name.upper_ascii()}{line.after} ")
  }

  expect flattened(last).contains(expected)
}

test "the teapot is explained, even on the player's own line" {
  var sitting = Sitting(11), printed = List<Text>()
  for _ in 0..15 { printed = sitting.play_line("") }

  expect printed.has("In mittens, it could just as well be bath, cannon or trombone.")
}
