// The four players, and the handshape cards that they hold.
import bytes { Bytes }
import random { Rng }
import ./words { Handshape }

pub const seat_count = 4
pub const hand_size = 3
pub const copies = 4  // The deck has this many cards of each handshape.
pub const deck_size = 16
const pile_start = seat_count * hand_size
const pile_size = deck_size - pile_start

pub table Seat | title: Str {
  ines         | "Ines"
  kofi         | "Kofi"
  bea          | "Bea"
  you          | "You"
}

pub const friend_seats: [Seat; 3] = [:ines, :kofi, :bea]

// The seat that is this many places further around the circle.
pub fn Seat.after(self, places: Size) -> Seat { Seat.all[(Int(self) + places) % seat_count] }

// The player's name as it's written after the start of a sentence.
pub fn Seat.in_sentence(self) -> Str {
  if self == :you { "you" } else { @title }
}

// The start of a sentence with a regular verb, such as "Bea loses" or "You lose".
pub fn Seat.doing(self, verb: Str) -> Text {
  if self == :you { "You {verb}" } else { "{@title} {verb}s" }
}

// A count for each seat, in the order of the seats.
pub type Tally = [Size; seat_count]

pub type Hand = [Handshape; hand_size]
pub type Slot = Int where 0 <= it < hand_size  // A position in a hand.

// `cards` has each seat's hand in turn, and then the pile.
pub type Deck { cards: [Handshape; deck_size] }
  // No card appears or vanishes.
  claim every handshape in Handshape.all { @cards.count(card => card == handshape) == copies }

pub Deck is Bytes

// Each handshape's copies together. Another order would change what every seed deals.
fn unshuffled() -> [Handshape; deck_size] {
  var cards = [Handshape.beak; deck_size]
  for at in 0..deck_size { cards[at] = Handshape.all[at / copies] }
  cards
}

pub fn Deck.shuffled(edit rng: Rng) -> Deck {
  var cards = unshuffled()
  rng.shuffle(edit cards)
  Deck { cards }
}

pub fn Deck.hand(self, seat: Seat) -> Hand {
  first = Int(seat) * hand_size
  [@cards[first], @cards[first + 1], @cards[first + 2]]
}

// Replaces a card with a random one from the pile, and puts the played card in the pile.
pub fn Deck.play(edit self, seat: Seat, slot: Slot, edit rng: Rng) -> Handshape {
  claim result == (old self).hand(seat)[slot]
  claim every other: Seat, kept: Slot {
    if other != seat or kept != slot { @hand(other)[kept] == (old self).hand(other)[kept] }
  }

  // The new card is drawn blind: only the generator decides which of the pile's four it is.
  spec drawn = draw(old rng)
  claim @hand(seat)[slot] == (old self).pile_card(drawn.0) and identical(rng, drawn.1)
  claim every at: PileSlot {
    @pile_card(at) == if at == drawn.0 { result } else { (old self).pile_card(at) }
  }

  position = Int(seat) * hand_size + slot
  played = @cards[position]
  @cards.swap(position, pile_start + rng.below(pile_size))
  played
}

// The rest is only for claims. It has its own numbers, so that one slip can't change both them and
// the code: the pile is the 4 cards that follow the 12 in people's hands.
pub type PileSlot = Int where 0 <= it < 4

pub spec fn Deck.pile_card(self, slot: PileSlot) -> Handshape { @cards[12 + slot] }

// The place in the pile that this generator picks next, and the generator afterward.
pub fn draw(rng: Rng) -> (PileSlot, Rng) {
  var ahead = copy rng
  slot = ahead.below(4)
  (slot, ahead)
}
