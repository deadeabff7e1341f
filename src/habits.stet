// The friends' tells. Each friend always has the same four gestures, but what they mean is dealt
// afresh for each sitting and at each moult, so there's always something to learn.
import random { Rng }
import ./cards { Hand, Seat, friend_seats }
import ./words { Handshape }

// Yours are the last two, and you choose between them.
pub table Gesture | owner: Seat | action: Str {
  eyebrows        | :ines       | "raises her eyebrows early"
  scarf           | :ines       | "straightens her scarf"
  stare           | :ines       | "holds your eye a beat too long"
  heel            | :ines       | "rocks back on one heel"
  cheeks          | :kofi       | "puffs out his cheeks"
  elbows          | :kofi       | "signs with a lot of elbow"
  road            | :kofi       | "glances up the road for the bus"
  hat             | :kofi       | "pulls his hat down"
  glasses         | :bea        | "peers over her glasses"
  mint            | :bea        | "shifts her mint to the other cheek"
  lamp            | :bea        | "edges out of the lamplight"
  smile           | :bea        | "smiles like a saint"
  deadpan         | :you        | "keeps a straight face"
  big             | :you        | "signs big"
}

pub type Meaning = holding_nothing | telling_truth | making(Handshape) | just_cold

const habits_per_friend = 4
pub const habit_count = 12

// A gesture can have any of seven meanings, except that Ines's eyebrows keep one to themselves.
pub const possible_habits = 75

pub data Habit { gesture: Gesture, meaning: Meaning }

// What a signer really has: their whole hand, and the card from it that's in the mitten.
pub data Secret { hand: Hand, card: Handshape, needed: Handshape }

pub fn Secret.is_bluff(self) -> Bool { @card != @needed }

pub fn Meaning.is_true_of(self, secret: Secret) -> Bool {
  match self {
    :holding_nothing => not secret.hand.has(secret.needed)
    :telling_truth => not secret.is_bluff()
    :making(handshape) => secret.card == handshape
    :just_cold => true
  }
}

// How often a gesture is made, in percent. The false alarms keep a known tell from being a
// certainty.
table chance(meaning: Meaning, is_true: Bool) -> Int {
  :just_cold     | _     => 35
  _              | false => 6
  :telling_truth | true  => 55
  _              | true  => 80
}

// Whether each friend's gesture has one meaning, in the order of the gestures, each friend has one
// habit of each kind, and Ines's eyebrows mean what they always do. The claims check the dealing
// against this, so it has its own 4 for the number of habits that a friend has.
pub fn is_full_set(habits: [Habit]) -> Bool {
  habits.size == habit_count
    and habits[0].meaning == :holding_nothing
    and (every at in 0..habit_count { Int(habits[at].gesture) == at })
    and every a in 0..habit_count, b in 0..a {
      a / 4 != b / 4 or not habits[a].meaning.is_like(habits[b].meaning)
    }
}

pub fn deal_habits(edit rng: Rng) -> List<Habit> {
  claim is_full_set(result)

  var habits = List<Habit>()
  for friend in friend_seats { habits.extend(deal_to(friend, edit rng)) }
  habits
}

// Gives a friend one habit of each kind.
fn deal_to(friend: Seat, edit rng: Rng) -> [Habit; habits_per_friend] {
  require friend != :you
  claim every at in 0..habits_per_friend { Int(result[at].gesture) == first_habit(friend) + at }
  claim every a in 0..habits_per_friend, b in 0..a {
    not result[a].meaning.is_like(result[b].meaning)
  }

  claim if friend == :ines { result[0].meaning == :holding_nothing }

  favorite = Handshape.all[rng.below(Handshape.all.size)]
  var meanings: [Meaning; habits_per_friend] = [
    :holding_nothing,
    :telling_truth,
    :making(favorite),
    :just_cold,
  ]

  // Ines's eyebrows come first, and are famous, so they always mean the same.
  first_shuffled = if friend == :ines { 1 } else { 0 }
  rng.shuffle(edit meanings[first_shuffled..])
  first = first_habit(friend)
  [
    Habit { gesture: Gesture.all[first], meaning: meanings[0] },
    Habit { gesture: Gesture.all[first + 1], meaning: meanings[1] },
    Habit { gesture: Gesture.all[first + 2], meaning: meanings[2] },
    Habit { gesture: Gesture.all[first + 3], meaning: meanings[3] },
  ]
}

// Where a friend's habits start, both in a full set and among the gestures.
fn first_habit(friend: Seat) -> Size { habits_per_friend * Int(friend) }

// Deals a friend's habits afresh, until at least two of them are of another kind than they were.
pub fn redeal(edit habits: List<Habit>, friend: Seat, edit rng: Rng) {
  require friend != :you
  proved require is_full_set(habits)
  claim is_full_set(habits) and has_new_habits(friend, old habits, habits)
  claim every at in 0..habit_count {
    habits[at].gesture.moults_with(friend) or habits[at] == (old habits)[at]
  }

  first = first_habit(friend)
  loop {
    fresh = deal_to(friend, edit rng)
    changes = fresh.count(habit => not habit.meaning.is_like(habits[Int(habit.gesture)].meaning))
    if changes >= 2 {
      for at, habit in fresh { habits[first + at] = habit }
      return
    }
  }
}

// Whether at least two of this friend's gestures have changed to another kind of habit. As a
// check on `redeal`, it counts out a friend's four habits with its own numbers.
pub spec fn has_new_habits(friend: Seat, before: [Habit], after: [Habit]) -> Bool {
  first = 4 * Int(friend)
  change_at(before, after, first)
      + change_at(before, after, first + 1)
      + change_at(before, after, first + 2)
      + change_at(before, after, first + 3)
    >= 2
}

spec fn change_at(before: [Habit], after: [Habit], at: Int) -> Int {
  if before.get(at) is some(was)
      and after.get(at) is some(now)
      and not now.meaning.is_like(was.meaning) {
    1
  } else {
    0
  }
}

// Whether the meanings are of the same kind, as any two telltale handshapes are.
pub fn Meaning.is_like(self, other: Meaning) -> Bool {
  self == other or (self is :making(_) and other is :making(_))
}

// Whether this friend's moult takes the gesture's meaning and its entry with it.
pub fn Gesture.moults_with(self, friend: Seat) -> Bool { @owner == friend and self != :eyebrows }

// The gestures that a friend can't help making with this sign.
pub fn gestures(habits: [Habit], signer: Seat, secret: Secret, edit rng: Rng) -> List<Gesture> {
  claim every gesture in result { gesture.owner == signer }

  var made = List<Gesture>()
  for habit in habits {
    if habit.gesture.owner != signer { continue }
    if rng.below(100) < chance(habit.meaning, habit.meaning.is_true_of(secret)) {
      made.push(habit.gesture)
    }
  }

  made
}
