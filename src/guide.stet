// What's in the player's field guide, in ink and in pencil. It only learns from mittens that have
// come off.
import bytes { Bytes }
import ./cards { Seat }
import ./habits { Gesture, Habit, Meaning, Secret }

// A habit is inked in after this many glimpses. Your own demand gives you a better look, so it's
// worth both.
const glimpses_to_ink = 2

// What has been seen of one gesture. A glimpse is a sighting that bore out its real meaning.
pub data Notes { bluffs: Int = 0, truths: Int = 0, glimpses: Int = 0 }

// `life_list` has every entry that was ever inked in, oldest first.
pub type Guide {
  pub readonly inked: List<Habit> = [],
  pub readonly life_list: List<Habit> = [],
  notes: Map<Gesture, Notes> = Map(),
}
  // allow(slow-guard): there are only 75 entries
  claim every habit in @inked { @life_list.has(habit) }
  // allow(slow-guard): the same
  claim every habit in @life_list { @life_list.count(each => each == habit) == 1 }

pub Guide is Bytes

pub fn Guide.new() -> Guide { Guide {} }

// Notes that a friend made this habit's gesture, and then had their mitten off. Returns true if
// that earns a new entry.
pub fn Guide.record(edit self, habit: Habit, secret: Secret, is_your_demand: Bool) -> Bool {
  // Only this habit can be added, only once, and only when the sign bore it out.
  claim @inked == if result { old @inked + [habit] } else { old @inked }
  claim if result {
    habit.meaning.is_true_of(secret) and not (old @inked).has(habit)
  }

  spec is_first_time = result and not (old @life_list).has(habit)
  claim @life_list == if is_first_time { old @life_list + [habit] } else { old @life_list }

  edit notes = @notes.get_or_insert(habit.gesture, Notes {})
  if secret.is_bluff() { notes.bluffs += 1 } else { notes.truths += 1 }
  if not habit.meaning.is_true_of(secret) { return false }

  notes.glimpses += if is_your_demand { glimpses_to_ink } else { 1 }
  is_certain = if habit.meaning is :just_cold {
    notes.bluffs > 0 and notes.truths > 0
  } else {
    notes.glimpses >= glimpses_to_ink
  }

  if not is_certain or @inked.has(habit) { return false }
  @ink(habit)
  true
}

pub fn Guide.ink(edit self, habit: Habit) {
  @inked.push(habit)
  _ = @life_list.push_unique(habit)
}

// Takes out the entries, in ink and in pencil, that this friend's moult has put in doubt.
pub fn Guide.forget(edit self, friend: Seat) {
  claim @life_list == old @life_list
  claim every habit: Habit {
    @inked.has(habit) == ((old @inked).has(habit) and not habit.gesture.moults_with(friend))
  }

  claim every gesture: Gesture {
    @notes_on(gesture)
      == if gesture.moults_with(friend) { none } else { (old self).notes_on(gesture) }
  }

  @inked.retain(habit => not habit.gesture.moults_with(friend))
  @notes.retain((gesture, _) => not gesture.moults_with(friend))
}

pub fn Guide.is_blank(self) -> Bool { @inked.is_empty() and @notes.is_empty() }

pub fn Guide.notes_on(self, gesture: Gesture) -> Notes? { @notes.get(gesture) }

// What the guide says that a gesture means, if it's been inked in.
pub fn Guide.meaning_of(self, gesture: Gesture) -> Meaning? {
  @inked.first_where(habit => habit.gesture == gesture)?.meaning
}
