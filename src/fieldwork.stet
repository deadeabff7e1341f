// The friends' habits, and what the player has found out about them. It's only told about mittens
// that have come off.
import bytes { Bytes }
import random { Rng }
import ./cards { Seat, Tally }
import ./guide { Guide }
import ./habits { Gesture, Habit, Secret }

const reads_to_moult = 3

pub type Fieldwork {
  pub readonly habits: List<Habit>,
  pub readonly guide: Guide = Guide.new(),
  pub readonly reads: Tally = [0; cards.seat_count],
}
  // Whatever the guide has in ink is a habit that your friends have now.
  // allow(slow-guard): there are only 12 habits
  claim every habit in @guide.inked { @habits.has(habit) }

pub Fieldwork is Bytes

pub fn Fieldwork.new(edit rng: Rng) -> Fieldwork {
  Fieldwork { habits: habits.deal_habits(edit rng) }
}

// A sign whose mitten came off.
pub data Sighting { signer: Seat, gestures: List<Gesture>, secret: Secret, is_your_demand: Bool }

// Takes notes on a friend's sign, and returns the habits that it inks in.
pub fn Fieldwork.observe(edit self, seen: Sighting) -> List<Habit> {
  claim @habits == old @habits and @guide.inked == old @guide.inked + result
  claim (old @guide.life_list).is_prefix_of(@guide.life_list)
  claim every seat: Seat {
    @reads[Int(seat)] == old @reads[Int(seat)] + if (old self).is_read(seat, seen) { 1 } else { 0 }
  }

  // This comes first, so that the demand that inks a gesture in isn't also a read.
  is_known = @guide.inked.any(habit => seen.gestures.has(habit.gesture))
  if seen.is_your_demand and seen.secret.is_bluff() and is_known { @reads[Int(seen.signer)] += 1 }

  var inked = List<Habit>()
  for habit in @habits {
    if seen.gestures.has(habit.gesture) and @guide.record(habit, seen.secret, seen.is_your_demand) {
      inked.push(habit)
    }
  }

  inked
}

// Whether your own demand caught this friend's bluff, while they made a gesture that's in ink.
pub spec fn Fieldwork.is_read(self, friend: Seat, seen: Sighting) -> Bool {
  seen.signer == friend
    and seen.is_your_demand
    and seen.secret.card != seen.secret.needed
    and any habit in @guide.inked { seen.gestures.has(habit.gesture) }
}

// Gives new habits to each friend who has been read often enough, and returns those friends.
pub fn Fieldwork.moult(edit self, edit rng: Rng) -> List<Seat> {
  noticed = cards.friend_seats.filter(friend => @reads[Int(friend)] >= reads_to_moult)
  for friend in noticed {
    @reads[Int(friend)] = 0
    @guide.forget(friend)
    habits.redeal(edit @habits, friend, edit rng)
  }

  noticed
}
