import random
import ./jokes

// The accuser is given by how far they stand from the signer, so it's never the signer.
type Distance = Int where 1 <= it <= 3
data Turn { slot: Slot, accuser: Distance? }

test "a whole night agrees with a plain ledger" (seed: u32, opener: Seat, turns: [Turn; 16]) {
  var rng = random.new(seed), night = Night.new(jokes.saga[0], opener, edit rng)
  var ledger = [30, 30, 30, 30], retold = List<Word>()
  for index, turn in turns {
    signer = (Int(opener) + index) % 4
    needed = jokes.saga[0].lines[index].word
    card = night.hand(Seat.all[signer])[turn.slot]
    accuser = turn.accuser.map(distance => (signer + distance) % 4)
    expect not night.is_over()
    _ = night.play(turn.slot, accuser.map(at => Seat.all[at]), edit rng)

    if accuser is some(at) {
      gain = if card == needed.handshape { index + 1 } else { -(index + 1) }
      ledger[signer] += gain
      ledger[at] -= gain
      retold.extend(Word.all.filter(word => {
        (word.place, word.movement, word.handshape) == (needed.place, needed.movement, card)
      }))
    } else {
      retold.push(needed)
    }

    expect Seat.all.map(seat => night.warmth_of(seat)) == ledger
    expect night.retold_words() == retold
  }

  expect night.is_over()
  expect night.warmest() == Seat.all.filter(seat => ledger.max() == ledger[Int(seat)])
}

test "if no mitten comes off, everyone ties" {
  var rng = random.new(1), night = Night.new(jokes.saga[0], :ines, edit rng)
  while not night.is_over() { expect night.play(0, none, edit rng) is none }
  expect night.outcomes == List.filled(16, Outcome.let_go)
  expect night.warmest() == Seat.all
}

test "a view has the handshapes that the player's own later lines need" {
  var rng = random.new(1), night = Night.new(jokes.saga[0], :ines, edit rng)
  expect night.view(:ines).needed_later == [:flat, :claw, :flat]  // week, rash, bus
  expect night.view(:you).needed_later == [:claw, :beak, :beak, :beak]
}

test "on every line, a view's later needs are that player's own" {
  (joke, opener) = (jokes.saga[each(0..4)], each(Seat.all))
  var rng = random.new(1), night = Night.new(joke, opener, edit rng)
  for now in 0..16 {
    for seat in Seat.all {
      var needs = List<Handshape>()
      for index, line in joke.lines {
        if index > now and (Int(opener) + index) % 4 == Int(seat) {
          needs.push(line.word.handshape)
        }
      }

      expect night.view(seat).needed_later == needs
    }

    _ = night.play(0, none, edit rng)
  }
}
