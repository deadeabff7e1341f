import random
import ./game { Sitting }

test "seats go around in a circle" {
  expect Seat.ines.after(1) == :kofi and Seat.you.after(1) == :ines and Seat.bea.after(8) == :bea
}

test "a played card goes to the pile, and the hand is refilled from it" (
  seed: u32,
  plays: List<(Seat, Slot)>,
) {
  var rng = random.new(seed), deck = Deck.shuffled(edit rng)
  for (seat, slot) in plays {
    var pile = copy deck.cards[12..]
    pile.push(deck.play(seat, slot, edit rng))
    drawn = deck.hand(seat)[slot]
    for handshape in Handshape.all {
      left = pile.count(card => card == handshape) - if drawn == handshape { 1 } else { 0 }
      expect deck.cards[12..].count(card => card == handshape) == left
    }
  }
}

test "a shuffle can deal any first card" {
  var rng = random.new(1), seen = Set<Handshape>()
  for _ in 0..50 { _ = seen.add(Deck.shuffled(edit rng).hand(:you)[0]) }
  expect seen.size == 4
}

test "each night has a fresh deal" {
  var sitting = Sitting(1), deals = Set<List<Hand>>()
  for _ in 0..9 {
    expect deals.add(Seat.all.map(seat => sitting.night().hand(seat)))
    _ = sitting.play_joke("")

    expect deals.add(Seat.all.map(seat => sitting.night().hand(seat)))
    _ = sitting.enter("yes")
  }
}

// A fair deal puts a handshape in a slot 1 time in 4, and in a hand 340 times in 560. Each margin
// is over four standard deviations.
test "the deal favors no seat, slot or handshape, and doesn't look at the joke" {
  nights = List.filled_by(4000, seed => Sitting(seed).night())
  for seat in Seat.all {
    for slot in 0..3 {
      for shape in Handshape.all {
        expect (nights.count(night => night.hand(seat)[slot] == shape) - 1000).abs() < 120
      }
    }

    for line in 0..16 {
      held = nights.count(night => night.hand(seat).has(night.joke.lines[line].word.handshape))
      expect (held - 2429).abs() < 130
    }
  }
}
