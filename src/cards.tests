import random

test "seats go around in a circle" {
  expect Seat.ines.after(1) == :kofi and Seat.you.after(1) == :ines and Seat.bea.after(8) == :bea
}

test "a played card goes to the pile, and the hand is refilled from it" (
  seed: u32,
  plays: List<(Seat, Slot)>,
) {
  var rng = random.new(seed), deck = Deck.shuffled(edit rng)
  for (seat, slot) in plays {
    var pile = copy deck.cards[12..]
    pile.push(deck.play(seat, slot, edit rng))
    drawn = deck.hand(seat)[slot]
    for handshape in Handshape.all {
      left = pile.count(card => card == handshape) - if drawn == handshape { 1 } else { 0 }
      expect deck.cards[12..].count(card => card == handshape) == left
    }
  }
}

test "a shuffle can deal any first card" {
  var rng = random.new(1), seen = Set<Handshape>()
  for _ in 0..50 { _ = seen.add(Deck.shuffled(edit rng).hand(:you)[0]) }
  expect seen.size == 4
}
