// The friends' habits, and what the player has found out about them. It's only told about mittens
// that have come off.
import random { Rng }
import ./cards { Seat }
import ./guide { Guide }
import ./habits { Gesture, Habit, Secret }

pub type Fieldwork { pub readonly habits: List<Habit>, pub readonly guide: Guide = Guide.new() }
  // Whatever the guide has in ink is a habit that your friends have now.
  claim every habit in @guide.inked { @habits.has(habit) }

pub fn Fieldwork.new(edit rng: Rng) -> Fieldwork {
  Fieldwork { habits: habits.deal_habits(edit rng) }
}

// A sign whose mitten came off.
pub data Sighting { signer: Seat, gestures: List<Gesture>, secret: Secret, is_your_demand: Bool }

// Takes notes on a friend's sign, and returns the habits that it inks in.
pub fn Fieldwork.observe(edit self, seen: Sighting) -> List<Habit> {
  claim @habits == old @habits and @guide.inked == old @guide.inked + result

  var inked = List<Habit>()
  for habit in @habits {
    if seen.gestures.has(habit.gesture) and @guide.record(habit, seen.secret, seen.is_your_demand) {
      inked.push(habit)
    }
  }

  inked
}
