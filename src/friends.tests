import ./cards { Hand }
import ./words { Handshape }

// The view of someone who holds this hand when the line needs a beak.
fn needing_beak(hand: Hand, later: [Handshape] = []) -> View {
  View { hand, needed: :beak, needed_later: later, stake: 1 }
}

// A sign by someone who has no reputation yet.
fn stranger(gesture: Gesture) -> Impression {
  Impression { gestures: [gesture], gossip: Gossip.new() }
}

test "a friend who can tell the truth usually does" {
  expect choose_card(needing_beak([:fist, :beak, :claw], [:flat, :beak])) == 1
  expect choose_card(needing_beak([:fist, :beak, :beak], [:beak])) == 1
}

test "a friend bluffs to save their only card for a dearer line" {
  expect choose_card(needing_beak([:beak, :fist, :claw], [:beak, :fist])) == 2
}

test "a bluff uses the card that will be missed least" {
  expect choose_card(needing_beak([:flat, :fist, :claw], [:claw, :flat, :fist])) == 1
  expect choose_card(needing_beak([:fist, :fist, :claw], [:fist, :claw])) == 1
}

test "friends count cards" {
  for friend in Friend.all {
    expect friend.demands(needing_beak([:beak, :beak, :beak]), stranger(:deadpan), 0)
    expect not friend.demands(needing_beak([:flat, :fist, :claw]), stranger(:deadpan), 0)
  }
}

test "only Kofi will accuse on nothing but a whim" {
  view = needing_beak([:flat, :fist, :claw])
  expect Friend.all.filter(friend => friend.demands(view, stranger(:deadpan), 100)) == [:kofi]
}

test "signing big is bait, until it's known to be" {
  view = needing_beak([:beak, :fist, :claw])
  var seen = stranger(:big)
  expect not Friend.bea.demands(view, stranger(:deadpan), 50)
  expect Friend.bea.demands(view, seen, 50)

  _ = seen.gossip.record(:big, false)
  expect not Friend.bea.demands(view, seen, 50)
}
