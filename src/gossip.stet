// What the friends remember about everyone's gestures, yours included. Like the field guide, it
// only learns from mittens that have come off.
import bytes { Bytes }
import ./habits { Gesture }

// How far a gesture has lately gone with bluffs (above zero) or with truths. The range is small so
// that a player who changes their ways can live a reputation down.
const strongest = 2
pub type Reputation = Int where -strongest <= it <= strongest

pub type Gossip { reputations: Map<Gesture, Reputation> = Map() }

pub Gossip is Bytes

pub fn Gossip.new() -> Gossip { Gossip {} }

pub fn Gossip.reputation(self, gesture: Gesture) -> Reputation { @reputations.get(gesture) else 0 }

// Notes a gesture that came with an exposed sign. Returns true if that has made the friends sure
// of what it means.
pub fn Gossip.record(edit self, gesture: Gesture, was_bluff: Bool) -> Bool {
  // This gesture's reputation moves one step, as far as its range allows, and no other moves.
  spec step = if was_bluff { 1 } else { -1 }
  claim @reputation(gesture) == max(-2, min((old self).reputation(gesture) + step, 2))
  claim every other: Gesture {
    other == gesture or @reputation(other) == (old self).reputation(other)
  }

  before = @reputation(gesture)
  after = if was_bluff { min(before + 1, strongest) } else { max(before - 1, -strongest) }
  @reputations[gesture] = after
  after != before and after.abs() == strongest
}
