// The friends' tells. Each friend always has the same four gestures, but what they mean is dealt
// afresh for each sitting, so there's always something to learn.
import random { Rng }
import ./cards { Hand, Seat }
import ./words { Handshape }

// Yours are the last two, and you choose between them.
pub table Gesture | owner: Seat | action: Str {
  eyebrows        | :ines       | "raises her eyebrows early"
  scarf           | :ines       | "straightens her scarf"
  stare           | :ines       | "holds your eye a beat too long"
  heel            | :ines       | "rocks back on one heel"
  cheeks          | :kofi       | "puffs out his cheeks"
  elbows          | :kofi       | "signs with a lot of elbow"
  road            | :kofi       | "glances up the road for the bus"
  hat             | :kofi       | "pulls his hat down"
  glasses         | :bea        | "peers over her glasses"
  mint            | :bea        | "shifts her mint to the other cheek"
  lamp            | :bea        | "edges out of the lamplight"
  smile           | :bea        | "smiles like a saint"
  deadpan         | :you        | "keeps a straight face"
  big             | :you        | "signs big"
}

pub type Meaning = holding_nothing | telling_truth | making(Handshape) | just_cold

pub const habit_count = 12

// A gesture can have any of seven meanings, except that Ines's eyebrows keep one to themselves.
pub const possible_habits = 75

pub data Habit { gesture: Gesture, meaning: Meaning }

// What a signer really has: their whole hand, and the card from it that's in the mitten.
pub data Secret { hand: Hand, card: Handshape, needed: Handshape }

pub fn Secret.is_bluff(self) -> Bool { @card != @needed }

pub fn Meaning.is_true_of(self, secret: Secret) -> Bool {
  match self {
    :holding_nothing => not secret.hand.has(secret.needed)
    :telling_truth => not secret.is_bluff()
    :making(handshape) => secret.card == handshape
    :just_cold => true
  }
}

// How often a gesture is made, in percent. The false alarms keep a known tell from being a
// certainty.
table chance(meaning: Meaning, is_true: Bool) -> Int {
  :just_cold     | _     => 35
  _              | false => 6
  :telling_truth | true  => 55
  _              | true  => 80
}

// Gives each friend one habit of each kind.
pub fn deal_habits(edit rng: Rng) -> List<Habit> {
  var habits = List<Habit>()
  for seat in cards.friend_seats {
    favorite = Handshape.all[rng.below(Handshape.all.size)]
    var meanings: [Meaning; 4] = [:holding_nothing, :telling_truth, :making(favorite), :just_cold]

    // Ines's eyebrows come first, and are famous, so they always mean the same.
    first_shuffled = if seat == :ines { 1 } else { 0 }
    rng.shuffle(edit meanings[first_shuffled..])
    for index, gesture in Gesture.all.filter(each => each.owner == seat) {
      habits.push(Habit { gesture, meaning: meanings[index] })
    }
  }

  habits
}

// The gestures that a friend can't help making with this sign.
pub fn gestures(habits: [Habit], signer: Seat, secret: Secret, edit rng: Rng) -> List<Gesture> {
  claim every gesture in result { gesture.owner == signer }

  var made = List<Gesture>()
  for habit in habits {
    if habit.gesture.owner != signer { continue }
    if rng.below(100) < chance(habit.meaning, habit.meaning.is_true_of(secret)) {
      made.push(habit.gesture)
    }
  }

  made
}
