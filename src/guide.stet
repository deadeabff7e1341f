// The player's field guide. It only learns from mittens that have come off.
import bytes { Bytes }
import ./cards { Seat }
import ./habits { Gesture, Habit, Meaning, Secret }
import ./page { Page }

// A habit is inked in after this many glimpses. Your own demand gives you a better look, so it's
// worth both.
const glimpses_to_ink = 2

// What has been seen of one gesture. A glimpse is a sighting that bore out its real meaning.
pub data Notes { bluffs: Int = 0, truths: Int = 0, glimpses: Int = 0 }

// `life_list` has every entry that was ever inked in, oldest first.
pub type Guide {
  pub readonly inked: List<Habit> = [],
  pub readonly life_list: List<Habit> = [],
  notes: Map<Gesture, Notes> = Map(),
}
  // allow(slow-guard): there are only 75 entries
  claim every habit in @inked { @life_list.has(habit) }
  // allow(slow-guard): the same
  claim every habit in @life_list { @life_list.count(each => each == habit) == 1 }

pub Guide is Bytes

pub fn Guide.new() -> Guide { Guide {} }

// Notes that a friend made this habit's gesture, and then had their mitten off. Returns true if
// that earns a new entry.
pub fn Guide.record(edit self, habit: Habit, secret: Secret, is_your_demand: Bool) -> Bool {
  // Only this habit can be added, only once, and only when the sign bore it out.
  claim @inked == if result { old @inked + [habit] } else { old @inked }
  claim if result {
    habit.meaning.is_true_of(secret) and not (old @inked).has(habit)
  }

  spec is_first_time = result and not (old @life_list).has(habit)
  claim @life_list == if is_first_time { old @life_list + [habit] } else { old @life_list }

  edit notes = @notes.get_or_insert(habit.gesture, Notes {})
  if secret.is_bluff() { notes.bluffs += 1 } else { notes.truths += 1 }
  if not habit.meaning.is_true_of(secret) { return false }

  notes.glimpses += if is_your_demand { glimpses_to_ink } else { 1 }
  is_certain = if habit.meaning is :just_cold {
    notes.bluffs > 0 and notes.truths > 0
  } else {
    notes.glimpses >= glimpses_to_ink
  }

  if not is_certain or @inked.has(habit) { return false }
  @ink(habit)
  true
}

pub fn Guide.ink(edit self, habit: Habit) {
  @inked.push(habit)
  _ = @life_list.push_unique(habit)
}

// Takes out the entries, in ink and in pencil, that this friend's moult has put in doubt.
pub fn Guide.forget(edit self, friend: Seat) {
  claim @life_list == old @life_list
  claim every habit: Habit {
    @inked.has(habit) == ((old @inked).has(habit) and not habit.gesture.moults_with(friend))
  }

  claim every gesture: Gesture {
    @notes_on(gesture)
      == if gesture.moults_with(friend) { none } else { (old self).notes_on(gesture) }
  }

  @inked.retain(habit => not habit.gesture.moults_with(friend))
  @notes.retain((gesture, _) => not gesture.moults_with(friend))
}

pub spec fn Guide.notes_on(self, gesture: Gesture) -> Notes? { @notes.get(gesture) }

// What the guide says that a gesture means, if it's been inked in.
pub fn Guide.meaning_of(self, gesture: Gesture) -> Meaning? {
  @inked.first_where(habit => habit.gesture == gesture)?.meaning
}

pub fn occasion(meaning: Meaning) -> Text {
  match meaning {
    :holding_nothing => "when holding nothing"
    :telling_truth => "when telling the truth"
    :making(handshape) => "when there's a {handshape.name} in the mitten"
    :just_cold => "for no reason but the cold"
  }
}

table plumage(meaning: Meaning) -> Str {
  :holding_nothing => "winter plumage"
  :telling_truth   => "display posture"
  :making(_)       => "distinguishing marks"
  :just_cold       => "at roost"
}

fn as_sentence(gesture: Gesture) -> Text {
  "{gesture.action[..1].upper_ascii()}{gesture.action[1..]}"
}

pub fn entry(habit: Habit) -> Text {
  heading = "{habit.gesture.owner.title}, {plumage(habit.meaning)}"
  "{heading}. {as_sentence(habit.gesture)} {occasion(habit.meaning)}."
}

// What your friends write about you, once they're sure that this gesture goes with such a sign.
pub fn entry_on_you(gesture: Gesture, secret: Secret) -> Text {
  when = if secret.is_bluff() { "when lying" } else { "when telling the truth" }
  "You, juvenile. {as_sentence(gesture)} {when}."
}

pub fn Guide.show(self, edit page: Page) {
  page.gap()
  page.say("A FIELD GUIDE TO THE BUS STOP ({@inked.size} of {habits.habit_count} habits)")
  if @inked.is_empty() and @notes.is_empty() {
    page.item("  ", "Blank so far. It fills up as mittens come off.")
  }

  for gesture in Gesture.all {
    if @meaning_of(gesture) is some(meaning) {
      page.item("  + ", entry(Habit { gesture, meaning }))
    } else if @notes.get(gesture) is some(notes) {
      seen = "{notes.bluffs.with_noun("bluff", "bluffs")} and {notes.truths.with_noun("truth", "truths")}"
      page.item("  ? ", "{gesture.owner.title} {gesture.action}. In pencil: {seen}.")
    }
  }

  page.gap()
}

pub fn Guide.show_life_list(self, edit page: Page) {
  page.say("LIFE LIST ({@life_list.size} of {habits.possible_habits})")
  for habit in @life_list {
    page.item(if @inked.has(habit) { "  + " } else { "  - " }, entry(habit))
  }
}
