// How the field guide and the life list are worded and laid out.
import ./fieldwork { NewEntries }
import ./guide { Guide }
import ./habits { Gesture, Habit, Meaning }
import ./page { Page }

pub fn occasion(meaning: Meaning) -> Text {
  match meaning {
    :holding_nothing => "when holding nothing"
    :telling_truth => "when telling the truth"
    :making(handshape) => "when there's a {handshape.name} in the mitten"
    :just_cold => "for no reason but the cold"
  }
}

table plumage(meaning: Meaning) -> Str {
  :holding_nothing => "winter plumage"
  :telling_truth   => "display posture"
  :making(_)       => "distinguishing marks"
  :just_cold       => "at roost"
}

fn as_sentence(gesture: Gesture) -> Text {
  "{gesture.action[..1].upper_ascii()}{gesture.action[1..]}"
}

fn entry(habit: Habit) -> Text {
  heading = "{habit.gesture.owner.title}, {plumage(habit.meaning)}"
  "{heading}. {as_sentence(habit.gesture)} {occasion(habit.meaning)}."
}

pub fn show_guide(edit page: Page, known: Guide) {
  page.gap()
  page.say("A FIELD GUIDE TO THE BUS STOP ({known.inked.size} of {habits.habit_count} habits)")
  if known.is_blank() {
    page.item("  ", "Blank so far. It fills up as mittens come off.")
  }

  for gesture in Gesture.all {
    if known.meaning_of(gesture) is some(meaning) {
      page.item("  + ", entry(Habit { gesture, meaning }))
    } else if known.notes_on(gesture) is some(notes) {
      seen = "{notes.bluffs.with_noun("bluff", "bluffs")} and {notes.truths.with_noun("truth", "truths")}"
      page.item("  ? ", "{gesture.owner.title} {gesture.action}. In pencil: {seen}.")
    }
  }

  page.gap()
}

pub fn show_life_list(edit page: Page, known: Guide) {
  page.say("LIFE LIST ({known.life_list.size} of {habits.possible_habits})")
  for habit in known.life_list {
    page.item(if known.inked.has(habit) { "  + " } else { "  - " }, entry(habit))
  }
}

pub fn show_new_entries(edit page: Page, entries: NewEntries) {
  for habit in entries.borne_out { page.item("  + ", "New in your field guide: {entry(habit)}") }

  if entries.by_elimination is some(habit) { page.item("  + ", "By elimination: {entry(habit)}") }
}

// What your friends write about you, once they're sure what this gesture goes with.
pub fn show_entry_on_you(edit page: Page, gesture: Gesture, was_bluff: Bool) {
  when = if was_bluff { "when lying" } else { "when telling the truth" }
  written = "You, juvenile. {as_sentence(gesture)} {when}."
  page.item("  ! ", "Bea shows you a page of her own guide: {written}")
}
