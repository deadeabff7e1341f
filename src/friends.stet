// How the three friends choose a card, and when they demand a mitten. Each decides from a View,
// which has nobody else's cards in it.
import random { Rng }
import ./cards { Seat, Slot, hand_size }
import ./gossip { Gossip }
import ./habits { Gesture }
import ./night { Night, View }

// A friend demands the mitten when their suspicion, in percent, reaches their `patience`. A mood
// can move it by as much as `whimsy`, either way, and each point of a reputation by `memory`.
pub table Friend | seat: Seat | patience: Int | whimsy: Int | memory: Int {
  ines           | :ines      | 56            | 10          | 8
  kofi           | :kofi      | 64            | 35          | 5
  bea            | :bea       | 58            | 20          | 14
}

// Signing big draws this much suspicion, whatever its reputation.
const showiness = 12

// What everyone can see of a sign and remember about the signer, besides the claim.
pub data Impression { gestures: List<Gesture>, gossip: Gossip }

// The friend in this seat, or none if it's the player's.
pub table friend_at(seat: Seat) -> Friend? {
  :ines => :ines
  :kofi => :kofi
  :bea  => :bea
  :you  => none
}

// How much a friend feels like making a demand, in percent of their whimsy.
pub type Mood = Int where -100 <= it <= 100
pub type Moods = [Mood; 3]

pub fn random_moods(edit rng: Rng) -> Moods {
  [rng.between(-100, 100), rng.between(-100, 100), rng.between(-100, 100)]
}

// Tells the truth if possible, unless the only card for it is wanted on the signer's next line,
// which is dearer. A bluff uses the card that will be missed least.
pub fn choose_card(view: View) -> Slot {
  spec copies = view.hand.count_of(view.needed)
  claim (view.hand[result] == view.needed)
    == (copies > 1 or (copies == 1 and view.needed_later.first() != view.needed))

  is_saving = view.needed_later.first() == view.needed and held(view) == 1
  if not is_saving and view.hand.find(view.needed) is some(slot) { return slot }

  var spare: Slot = 0
  for slot in 1..hand_size {
    invariant if is_saving and view.hand[spare] == view.needed { slot == 1 and spare == 0 }

    if turns_until_wanted(view, slot) > turns_until_wanted(view, spare) { spare = slot }
  }

  spare
}

// A second copy of a handshape isn't wanted until the second line that needs it.
fn turns_until_wanted(view: View, slot: Slot) -> Int {
  claim result >= 0
  claim if view.needed_later.first() is some(next) {
    (result == 0) == (view.hand[slot] == next and not view.hand[..slot].has(next))
  }

  card = view.hand[slot]
  var copies_ahead = view.hand[..slot].count(other => other == card)
  for turns, needed in view.needed_later {
    if needed != card { continue }
    if copies_ahead == 0 { return turns }
    copies_ahead -= 1
  }

  view.needed_later.size
}

fn held(view: View) -> Int { view.hand.count(card => card == view.needed) }

// The chance, in percent, that three of the other 13 cards don't include the needed handshape.
table chance_of_nothing(copies_held: Int) -> Int {
  0    => 29
  1    => 42
  2    => 58
  else => 77
}

fn Friend.demands(self, view: View, seen: Impression, mood: Mood) -> Bool {
  // They get more merciless toward the punchline.
  var suspicion = chance_of_nothing(held(view)) + view.stake / 2
  suspicion += @memory * seen.gestures.sum(gesture => Int(seen.gossip.reputation(gesture)))
  if seen.gestures.has(:big) { suspicion += showiness }
  suspicion + @whimsy * mood / 100 >= @patience
}

// The first friend after the signer who wants the mitten off.
pub fn first_accuser(night: Night, seen: Impression, moods: Moods) -> Seat? {
  require not night.is_over()
  claim result != night.signer() and result != Seat.you

  // The accuser wants it off, and no friend who wants it off is passed over.
  claim every friend: Friend {
    wants_it_off = friend.demands(night.view(friend.seat), seen, moods[Int(friend)])
    if result == friend.seat {
      wants_it_off
    } else if wants_it_off and friend.seat != night.signer() {
      result is some(by)
        and places_after(night.signer(), by) < places_after(night.signer(), friend.seat)
    }
  }

  accuser_at(night, 1, seen, moods)
    else accuser_at(night, 2, seen, moods)
    else accuser_at(night, 3, seen, moods)
}

spec fn places_after(signer: Seat, seat: Seat) -> Int { (Int(seat) - Int(signer) + 4) % 4 }

// The seat that is this many places after the signer, if a friend there wants the mitten off.
fn accuser_at(night: Night, places: Size, seen: Impression, moods: Moods) -> Seat? {
  require not night.is_over()

  seat = night.signer().after(places)
  friend = try friend_at(seat)
  if friend.demands(night.view(seat), seen, moods[Int(friend)]) { seat } else { none }
}

// Whatever you hold, and whatever is in the pile, the friends do the same.
pub proof fn your_cards_are_secret(a: Night, b: Night, seen: Impression, moods: Moods) {
  require not a.is_over(), a.joke == b.joke, a.outcomes == b.outcomes, a.signer() == b.signer()
  require every friend: Friend { a.hand(friend.seat) == b.hand(friend.seat) }

  claim first_accuser(a, seen, moods) == first_accuser(b, seen, moods)
  claim every friend: Friend {
    choose_card(a.view(friend.seat)) == choose_card(b.view(friend.seat))
  }
}

// The friends use nothing of their memories but the reputations.
pub proof fn only_reputations_matter(night: Night, a: Impression, b: Impression, moods: Moods) {
  require not night.is_over(), a.gestures == b.gestures
  require every gesture: Gesture { a.gossip.reputation(gesture) == b.gossip.reputation(gesture) }

  claim first_accuser(night, a, moods) == first_accuser(night, b, moods)
}
