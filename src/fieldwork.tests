import ./habits { Meaning }
import ./page { Page }
import ./words { Handshape }

const bluff = Secret { hand: [:flat, :fist, :claw], card: :fist, needed: :beak }
const truth = Secret { hand: [:beak, :fist, :claw], card: :beak, needed: :beak }

fn start(seed: Int) -> Fieldwork {
  var rng = random.new(seed)
  Fieldwork.new(edit rng)
}

// Has a friend's mitten off while they make all four of their gestures.
fn Fieldwork.expose(edit self, signer: Seat, secret: Secret, is_your_demand: Bool = true) {
  gestures = Gesture.all.filter(gesture => gesture.owner == signer)
  _ = @observe(Sighting { signer, gestures, secret, is_your_demand })
}

test "a read takes your own demand, a bluff and earlier ink, and counts once a line" (seed: Int) {
  friend = each(cards.friend_seats)
  var work = start(seed)
  work.expose(friend, bluff)
  work.expose(friend, truth)
  work.expose(friend, bluff, is_your_demand: false)
  _ = work.observe(Sighting { signer: friend, gestures: [], secret: bluff, is_your_demand: true })
  expect work.guide.inked.size >= 3 and work.reads == [0, 0, 0, 0]

  work.expose(friend, bluff)
  expect work.reads[Int(friend)] == 1 and work.reads.sum() == 1
}

// Fieldwork in which every gesture has an entry, and each friend has been read this many times.
fn after_reads(seed: Int, reads: [Size; 3]) -> Fieldwork {
  var work = start(seed)
  for index, friend in cards.friend_seats {
    work.expose(friend, bluff)
    for _ in 0..reads[index] { work.expose(friend, bluff) }
  }

  work
}

fn Fieldwork.entries(self) -> List<Text> {
  var page = Page.new()
  @guide.show(edit page)
  page.lines.filter(line => line.starts_with("  + ") or line.starts_with("  ? "))
}

test "only friends with three or more reads moult, and the others' reads carry over" (seed: Int) {
  before = after_reads(seed, [2, 3, 5])
  var work = copy before, rng = random.new(seed)
  expect work.moult(edit rng) == [:kofi, :bea] and work.reads == [2, 0, 0, 0]
  expect work.habits[..4] == before.habits[..4] and work.entries() == before.entries()[..4]
  expect work.guide.life_list == before.guide.life_list
}

test "Ines's eyebrows keep their entry through a moult, and still count for reads" (seed: Int) {
  var work = after_reads(seed, [3, 3, 3]), rng = random.new(seed)
  expect work.moult(edit rng) == [:ines, :kofi, :bea]
  expect work.entries()
    == ["  + Ines, winter plumage. Raises her eyebrows early when holding nothing."]

  work.expose(:ines, bluff)
  work.expose(:kofi, bluff)
  expect work.reads == [1, 0, 0, 0]
}

test "Ines's eyebrows keep an entry that's only in pencil" (seed: Int) {
  var work = start(seed), rng = random.new(seed)
  work.expose(:ines, truth)
  gestures = work.guide.inked.map(habit => habit.gesture)  // A third would give the eyebrows away.
  for _ in 0..3 {
    _ = work.observe(Sighting { signer: :ines, gestures, secret: bluff, is_your_demand: true })
  }

  expect work.moult(edit rng) == [Seat.ines]
  expect work.entries() == ["  ? Ines raises her eyebrows early. In pencil: 0 bluffs and 1 truth."]
}

// Fieldwork in which all of a friend's habits are in ink but the one of this kind, and that habit.
fn all_but(seed: Int, friend: Seat, kind: Meaning) -> (Fieldwork, Habit) {
  var work = start(seed)
  theirs = work.habits.filter(habit => habit.gesture.owner == friend)
  last = theirs.first_where(habit => habit.meaning.is_like(kind)) else panic("a kind is missing")
  for habit in theirs {
    if habit != last { work.guide.ink(habit) }
  }

  (work, last)
}

const nothing_new = NewEntries { borne_out: [], by_elimination: none }

test "a fourth habit that needs no handshape is inked in unseen, and only once" (seed: Int) {
  (signer, is_your_demand) = (each(cards.friend_seats), each(true, false))
  (before, last) = all_but(seed, signer, each(Meaning.holding_nothing, :telling_truth, :just_cold))
  var work = copy before
  expect work.observe(Sighting { signer, gestures: [], secret: truth, is_your_demand })
    == NewEntries { borne_out: [], by_elimination: last }
  expect work.guide.meaning_of(last.gesture) == last.meaning and work.guide.life_list.last() == last

  for secret in [bluff, truth] {
    expect work.observe(Sighting { signer, gestures: [last.gesture], secret, is_your_demand: true })
      == nothing_new
  }
}

test "the handshape tell waits for one sighting, and a false alarm stays in pencil" (seed: Int) {
  signer = each(cards.friend_seats)
  (before, last) = all_but(seed, signer, :making(:beak))
  :making(telltale) = last.meaning else panic("that's another kind")
  var work = copy before
  for card in Handshape.all {
    secret = Secret { hand: [card; 3], card, needed: :beak }
    gestures = if card == telltale { List<Gesture>() } else { [last.gesture] }
    for is_your_demand in [true, false] {
      expect work.observe(Sighting { signer, gestures, secret, is_your_demand }) == nothing_new
    }
  }

  expect work.entries().count(entry => entry.starts_with("  ? ")) == 1
  secret = Secret { hand: [telltale; 3], card: telltale, needed: :beak }
  expect work.observe(Sighting { signer, gestures: [last.gesture], secret, is_your_demand: false })
    == NewEntries { borne_out: [], by_elimination: last }
}

test "a fourth habit that's borne out is inked in the usual way" (seed: Int) {
  (before, last) = all_but(seed, :bea, :telling_truth)
  var work = copy before
  seen = Sighting { signer: :bea, gestures: [last.gesture], secret: truth, is_your_demand: true }
  expect work.observe(seen) == NewEntries { borne_out: [last], by_elimination: none }
}

test "an entry by elimination counts for reads from the next line on" (seed: Int) {
  (before, last) = all_but(seed, :kofi, :just_cold)
  var work = copy before
  seen = Sighting { signer: :kofi, gestures: [last.gesture], secret: bluff, is_your_demand: true }
  expect work.observe(seen).by_elimination == last and work.reads == [0, 0, 0, 0]
  expect work.observe(seen) == nothing_new and work.reads == [0, 1, 0, 0]
}

test "a guide that has only Ines's unseen eyebrows isn't called blank" (seed: Int) {
  var work = all_but(seed, :ines, :holding_nothing).0, rng = random.new(seed), page = Page.new()
  for _ in 0..3 {
    _ = work.observe(Sighting {
      signer: :ines,
      gestures: [:scarf],
      secret: bluff,
      is_your_demand: true,
    })
  }

  expect work.moult(edit rng) == [Seat.ines]
  work.guide.show(edit page)
  expect page.lines == [
    "",
    "A FIELD GUIDE TO THE BUS STOP (1 of 12 habits)",
    "  + Ines, winter plumage. Raises her eyebrows early when holding nothing.",
    "",
  ]
}
