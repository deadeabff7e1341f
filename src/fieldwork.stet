// The friends' habits, and what the player has found out about them. It's only told about mittens
// that have come off.
import bytes { Bytes }
import random { Rng }
import ./cards { Seat, Tally }
import ./guide { Guide }
import ./habits { Gesture, Habit, Secret }

const reads_to_moult = 3

pub type Fieldwork {
  pub readonly habits: List<Habit>,
  pub readonly guide: Guide = Guide.new(),
  pub readonly reads: Tally = [0; cards.seat_count],
}
  claim habits.is_full_set(@habits)

  // Whatever the guide has in ink is a habit that your friends have now.
  // allow(slow-guard): there are only 12 habits
  claim every habit in @guide.inked { @habits.has(habit) }

pub Fieldwork is Bytes

pub fn Fieldwork.new(edit rng: Rng) -> Fieldwork {
  Fieldwork { habits: habits.deal_habits(edit rng) }
}

// A sign whose mitten came off.
pub data Sighting { signer: Seat, gestures: List<Gesture>, secret: Secret, is_your_demand: Bool }

// The habits that one sighting inks in.
pub data NewEntries { borne_out: List<Habit>, by_elimination: Habit? }

// Takes notes on a friend's sign, and inks in what it settles.
pub fn Fieldwork.observe(edit self, seen: Sighting) -> NewEntries {
  spec sighted = old @guide.inked + result.borne_out
  claim @adds_to(old self)
  claim @guide.inked == if result.by_elimination is some(last) { sighted + [last] } else { sighted }

  // The fourth habit is worked out just when it can be, and nothing else goes in unless it was
  // seen.
  claim every habit in @habits {
    (result.by_elimination == habit) == @is_left_over(habit, sighted, seen)
  }

  claim every habit in result.borne_out {
    seen.gestures.has(habit.gesture) and habit.meaning.is_true_of(seen.secret)
  }

  claim every seat: Seat {
    @reads[Int(seat)] == old @reads[Int(seat)] + if (old self).is_read(seat, seen) { 1 } else { 0 }
  }

  // This comes first, so that the demand that inks a gesture in isn't also a read.
  is_known = @guide.inked.any(habit => seen.gestures.has(habit.gesture))
  if seen.is_your_demand and seen.secret.is_bluff() and is_known { @reads[Int(seen.signer)] += 1 }

  var borne_out = List<Habit>()
  for habit in @habits {
    if seen.gestures.has(habit.gesture) and @guide.record(habit, seen.secret, seen.is_your_demand) {
      borne_out.push(habit)
    }
  }

  by_elimination = @last_habit(seen)
  if by_elimination is some(habit) { @guide.ink(habit) }
  NewEntries { borne_out, by_elimination }
}

// The signer's fourth habit, if the other three are in ink and it can be worked out from them.
fn Fieldwork.last_habit(self, seen: Sighting) -> Habit? {
  left = @habits.filter(habit => habit.gesture.owner == seen.signer and not @guide.inked.has(habit))
  [last] = left else return none
  if last.meaning is not :making(_) { return last }

  // The entry names the handshape in the mitten, which on a false alarm would be the wrong one.
  if seen.gestures.has(last.gesture) and last.meaning.is_true_of(seen.secret) { last } else { none }
}

// Whether this is the signer's only habit that's missing from `ink`, and any handshape that it
// names has just been seen with its gesture.
spec fn Fieldwork.is_left_over(self, habit: Habit, ink: [Habit], seen: Sighting) -> Bool {
  habit.gesture.owner == seen.signer
    and (every other in @habits {
      if other.gesture.owner == seen.signer { ink.has(other) == (other != habit) }
    })
    and if habit.meaning is :making(handshape) {
      seen.gestures.has(habit.gesture) and seen.secret.card == handshape
    }
}

// Whether the habits are as they were, and the ink and the life list have only been added to.
pub spec fn Fieldwork.adds_to(self, before: Fieldwork) -> Bool {
  @habits == before.habits
    and before.guide.inked.is_prefix_of(@guide.inked)
    and before.guide.life_list.is_prefix_of(@guide.life_list)
}

// Whether your own demand caught this friend's bluff, while they made a gesture that's in ink.
pub spec fn Fieldwork.is_read(self, friend: Seat, seen: Sighting) -> Bool {
  seen.signer == friend
    and seen.is_your_demand
    and seen.secret.card != seen.secret.needed
    and any habit in @guide.inked { seen.gestures.has(habit.gesture) }
}

// Gives new habits to each friend who has been read often enough, and returns those friends.
pub fn Fieldwork.moult(edit self, edit rng: Rng) -> List<Seat> {
  spec before = old self
  claim @has_moulted_from(before)
  claim every seat: Seat { result.has(seat) == before.is_due(seat) }
  claim if result.is_empty() { identical(self, before) and identical(rng, old rng) }

  var noticed = List<Seat>()
  for friend in cards.friend_seats {
    if @moult_if_due(friend, edit rng) { noticed.push(friend) }
  }

  noticed
}

fn Fieldwork.moult_if_due(edit self, friend: Seat, edit rng: Rng) -> Bool {
  if @reads[Int(friend)] < reads_to_moult { return false }
  @reads[Int(friend)] = 0
  @guide.forget(friend)
  habits.redeal(edit @habits, friend, edit rng)
  true
}

pub spec fn Fieldwork.is_due(self, seat: Seat) -> Bool { seat != :you and @reads[Int(seat)] >= 3 }

// Whether this gesture loses its meaning and its entry when the night ends.
spec fn Fieldwork.is_doomed(self, gesture: Gesture) -> Bool {
  @is_due(gesture.owner) and gesture != :eyebrows
}

// Whether just the friends who were due have moulted, and all else is as it was before.
pub spec fn Fieldwork.has_moulted_from(self, before: Fieldwork) -> Bool {
  @guide.life_list == before.guide.life_list
    and (every seat: Seat {
      if before.is_due(seat) {
        @reads[Int(seat)] == 0 and habits.has_new_habits(seat, before.habits, @habits)
      } else {
        @reads[Int(seat)] == before.reads[Int(seat)]
      }
    })
    and (every at in 0..12 {
      before.is_doomed(before.habits[at].gesture) or @habits[at] == before.habits[at]
    })
    and (every habit: Habit {
      @guide.inked.has(habit)
        == (before.guide.inked.has(habit) and not before.is_doomed(habit.gesture))
    })
    and every gesture: Gesture {
      @guide.notes_on(gesture)
        == if before.is_doomed(gesture) { none } else { before.guide.notes_on(gesture) }
    }
}
