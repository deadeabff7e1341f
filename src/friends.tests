import random
import ./cards { Hand }
import ./words { Handshape }

// The view of someone who holds this hand when the line needs a beak.
fn needing_beak(hand: Hand, later: [Handshape] = []) -> View {
  View { hand, needed: :beak, needed_later: later, stake: 1 }
}

// A sign by someone who has no reputation yet.
fn stranger(gesture: Gesture) -> Impression {
  Impression { gestures: [gesture], gossip: Gossip.new() }
}

test "a friend who can tell the truth usually does" {
  expect choose_card(needing_beak([:fist, :beak, :claw], [:flat, :beak])) == 1
  expect choose_card(needing_beak([:fist, :beak, :beak], [:beak])) == 1
}

test "a friend bluffs to save their only card for a dearer line" {
  expect choose_card(needing_beak([:beak, :fist, :claw], [:beak, :fist])) == 2
}

test "a bluff uses the card that will be missed least" {
  expect choose_card(needing_beak([:flat, :fist, :claw], [:claw, :flat, :fist])) == 1
  expect choose_card(needing_beak([:fist, :fist, :claw], [:fist, :claw])) == 1
}

test "friends count cards" {
  for friend in Friend.all {
    expect friend.demands(needing_beak([:beak, :beak, :beak]), stranger(:deadpan), 0)
    expect not friend.demands(needing_beak([:flat, :fist, :claw]), stranger(:deadpan), 0)
  }
}

test "only Kofi will accuse on nothing but a whim" {
  view = needing_beak([:flat, :fist, :claw])
  expect Friend.all.filter(friend => friend.demands(view, stranger(:deadpan), 100)) == [:kofi]
}

test "signing big is bait, until it's known to be" {
  view = needing_beak([:beak, :fist, :claw])
  var seen = stranger(:big)
  expect not Friend.bea.demands(view, stranger(:deadpan), 50)
  expect Friend.bea.demands(view, seen, 50)

  _ = seen.gossip.record(:big, false)
  expect not Friend.bea.demands(view, seen, 50)
}

// In how many of their moods a friend would make the demand.
fn eagerness(friend: Friend, stake: Int, seen: Impression) -> Int {
  view = View { ..needing_beak([:beak, :beak, :claw]), stake }
  var moods = 0
  for mood in -100..=100 {
    if friend.demands(view, seen, mood) { moods += 1 }
  }

  moods
}

test "friends get more suspicious toward the punchline" {
  friend = each(Friend.all)
  expect eagerness(friend, 1, stranger(:hat)) < eagerness(friend, 16, stranger(:hat))
}

test "friends suspect a gesture that went with a bluff, and trust one that went with the truth" {
  friend = each(Friend.all)
  var caught = stranger(:hat), cleared = stranger(:hat), unrelated = stranger(:hat)
  _ = caught.gossip.record(:hat, true)
  _ = cleared.gossip.record(:hat, false)
  _ = unrelated.gossip.record(:mint, true)
  usual = eagerness(friend, 1, stranger(:hat))
  expect eagerness(friend, 1, cleared) < usual < eagerness(friend, 1, caught)
  expect eagerness(friend, 1, unrelated) == usual
}

test "each friend has moods of their own, both good and bad" {
  var rng = random.new(1)
  drawn = List.filled_by(100, _ => random_moods(edit rng))
  at = each(0..3)
  expect drawn.any(moods => moods[at] < -80) and drawn.any(moods => moods[at] > 80)
  expect drawn.any(moods => moods[at] != moods[(at + 1) % 3])
}

test "a friend sits in their own seat" {
  friend = each(Friend.all)
  expect friend.seat.name == friend.name and friend_at(friend.seat) == friend
}
