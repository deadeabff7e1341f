// What's learned over a sitting. Reads and moults are in moulting.tests, and the fourth habit is in
// elimination.tests.
import ./game { Sitting }
import ./gossip { Gossip }
import ./page { Page }
import ./guide_pages
import ./habits { Meaning }
import ./night { Outcome }

pub fn blank_fieldwork(seed: Int) -> Fieldwork {
  var rng = random.new(seed)
  Fieldwork.new(edit rng)
}

// The first line of each entry in the guide, in ink or in pencil.
pub fn entries_in(work: Fieldwork) -> List<Text> {
  var page = Page.new()
  guide_pages.show_guide(edit page, work.guide)
  page.lines.filter(line => line.starts_with("  + ") or line.starts_with("  ? "))
}

// Fieldwork in which all of a friend's habits are in ink but the one of this kind, and that habit.
pub fn all_but(seed: Int, friend: Seat, kind: Meaning) -> (Fieldwork, Habit) {
  var work = blank_fieldwork(seed)
  theirs = work.habits.filter(habit => habit.gesture.owner == friend)
  last = theirs.first_where(habit => habit.meaning.is_like(kind)) else panic("a kind is missing")
  for habit in theirs {
    if habit != last { work.guide.ink(habit) }
  }

  (work, last)
}

test "the guide fills up with just the friends' real habits, if nobody is read" (seed: Int) {
  var sitting = Sitting(seed)
  dealt = sitting.fieldwork().habits
  for _ in 0..80 { _ = sitting.play_night("") }
  expect sitting.fieldwork().habits == dealt
    and Set.of(sitting.fieldwork().guide.inked) == Set.of(dealt)
}

test "nobody learns anything from a mitten that stays on" (seed: Int) {
  var sitting = Sitting(seed)
  for _ in 0..16 {
    before = (sitting.fieldwork().guide, sitting.gossip())
    _ = sitting.play_line("")
    if sitting.night().outcomes.last() == Outcome.let_go {
      expect (sitting.fieldwork().guide, sitting.gossip()) == before
    }
  }
}

test "the guide and the friends' memories last from one night to the next" (seed: Int) {
  var sitting = Sitting(seed)
  for _ in 0..3 {
    _ = sitting.play_joke("off")

    before = (sitting.fieldwork().habits, sitting.fieldwork().guide, sitting.gossip())
    expect sitting.fieldwork().guide != Guide.new() and sitting.gossip() != Gossip.new()
    _ = sitting.enter("yes")
    expect sitting.night().outcomes.is_empty()
      and (sitting.fieldwork().habits, sitting.fieldwork().guide, sitting.gossip()) == before
  }
}
