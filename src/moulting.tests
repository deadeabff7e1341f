// Reads, moults and the life list.
import random
import server/scenarios { run_command }
import ./cards { Seat }
import ./fieldwork { Fieldwork, Sighting, blank_fieldwork, entries_in }
import ./game { Sitting }
import ./guide { bluff, truth }
import ./habits { Gesture, Secret }
import ./main { goodbye, night_of_demands, printing, with_game }

// Has a friend's mitten off while they make all four of their gestures.
fn Fieldwork.expose(edit self, signer: Seat, secret: Secret, is_your_demand: Bool = true) {
  gestures = Gesture.all.filter(gesture => gesture.owner == signer)
  _ = @observe(Sighting { signer, gestures, secret, is_your_demand })
}

test "a read takes your own demand, a bluff and earlier ink, and counts once a line" (seed: Int) {
  friend = each(cards.friend_seats)
  var work = blank_fieldwork(seed)
  work.expose(friend, bluff)
  work.expose(friend, truth)
  work.expose(friend, bluff, is_your_demand: false)
  _ = work.observe(Sighting { signer: friend, gestures: [], secret: bluff, is_your_demand: true })
  expect work.guide.inked.size >= 3 and work.reads == [0, 0, 0, 0]

  work.expose(friend, bluff)
  expect work.reads[Int(friend)] == 1 and work.reads.sum() == 1
}

// Fieldwork in which every gesture has an entry, and each friend has been read this many times.
fn after_reads(seed: Int, reads: [Size; 3]) -> Fieldwork {
  var work = blank_fieldwork(seed)
  for index, friend in cards.friend_seats {
    work.expose(friend, bluff)
    for _ in 0..reads[index] { work.expose(friend, bluff) }
  }

  work
}

test "only friends with three or more reads moult, and the others' reads carry over" (seed: Int) {
  before = after_reads(seed, [2, 3, 5])
  var work = copy before, rng = random.new(seed)
  expect work.moult(edit rng) == [:kofi, :bea] and work.reads == [2, 0, 0, 0]
  expect work.habits[..4] == before.habits[..4] and entries_in(work) == entries_in(before)[..4]
  expect work.guide.life_list == before.guide.life_list
}

test "Ines's eyebrows keep their entry through a moult, and still count for reads" (seed: Int) {
  var work = after_reads(seed, [3, 3, 3]), rng = random.new(seed)
  expect work.moult(edit rng) == [:ines, :kofi, :bea]
  expect entries_in(work)
    == ["  + Ines, winter plumage. Raises her eyebrows early when holding nothing."]

  work.expose(:ines, bluff)
  work.expose(:kofi, bluff)
  expect work.reads == [1, 0, 0, 0]
}

test "Ines's eyebrows keep an entry that's only in pencil" (seed: Int) {
  var work = blank_fieldwork(seed), rng = random.new(seed)
  work.expose(:ines, truth)
  gestures = work.guide.inked.map(habit => habit.gesture)  // A third would give the eyebrows away.
  for _ in 0..3 {
    _ = work.observe(Sighting { signer: :ines, gestures, secret: bluff, is_your_demand: true })
  }

  expect work.moult(edit rng) == [Seat.ines]
  expect entries_in(work)
    == ["  ? Ines raises her eyebrows early. In pencil: 0 bluffs and 1 truth."]
}

const guide_after_moult = """
  A FIELD GUIDE TO THE BUS STOP (8 of 12 habits)
    + Ines, winter plumage. Raises her eyebrows early when holding nothing.
    + Ines, display posture. Straightens her scarf when telling the truth.
    + Ines, at roost. Holds your eye a beat too long for no reason but the cold.
    + Ines, distinguishing marks. Rocks back on one heel when there's a beak in
      the mitten.
    + Kofi, at roost. Puffs out his cheeks for no reason but the cold.
    + Kofi, display posture. Signs with a lot of elbow when telling the truth.
    + Kofi, winter plumage. Glances up the road for the bus when holding
      nothing.
    + Kofi, distinguishing marks. Pulls his hat down when there's a claw in the
      mitten.
  """

const winter_after_moult = """
  Heater nights: Ines 0, Kofi 0, Bea 0, You 1.
  Times read: Ines 1, Kofi 0, Bea 0.
  LIFE LIST (9 of 75)
    + Ines, winter plumage. Raises her eyebrows early when holding nothing.
    + Kofi, winter plumage. Glances up the road for the bus when holding
      nothing.
    - Bea, winter plumage. Peers over her glasses when holding nothing.
    + Ines, display posture. Straightens her scarf when telling the truth.
    + Kofi, distinguishing marks. Pulls his hat down when there's a claw in the
      mitten.
    + Ines, distinguishing marks. Rocks back on one heel when there's a beak in
      the mitten.
    + Ines, at roost. Holds your eye a beat too long for no reason but the cold.
    + Kofi, at roost. Puffs out his cheeks for no reason but the cold.
    + Kofi, display posture. Signs with a lot of elbow when telling the truth.
  """

test "Bea moults after the guide is shown, and only once if you come back" with scenarios {
  with_game(() => {
    first = run_command("--seed 54 --save bea.sav", input: "{night_of_demands}guide\nwinter\nno\n")
    expect first.exit_code == 0 and first.stdout.ends_with("""
      Warmth: Ines 38, Kofi 30, Bea -22, You 74.
      You get the seat over the heater.
      Heater nights: Ines 0, Kofi 0, Bea 0, You 1.

      A FIELD GUIDE TO THE BUS STOP (9 of 12 habits)
        + Ines, winter plumage. Raises her eyebrows early when holding nothing.
        + Ines, display posture. Straightens her scarf when telling the truth.
        + Ines, at roost. Holds your eye a beat too long for no reason but the cold.
        + Ines, distinguishing marks. Rocks back on one heel when there's a beak in
          the mitten.
        + Kofi, at roost. Puffs out his cheeks for no reason but the cold.
        + Kofi, display posture. Signs with a lot of elbow when telling the truth.
        + Kofi, winter plumage. Glances up the road for the bus when holding
          nothing.
        + Kofi, distinguishing marks. Pulls his hat down when there's a claw in the
          mitten.
        + Bea, winter plumage. Peers over her glasses when holding nothing.
        ? Bea edges out of the lamplight. In pencil: 4 bluffs and 0 truths.

      Bea has noticed you watching, and will have new habits tomorrow.
      Same stop tomorrow? (yes, or quit to walk home)

      {guide_after_moult}

      Same stop tomorrow? (yes, or quit to walk home)

      {winter_after_moult}

      Same stop tomorrow? (yes, or quit to walk home)
      Same stop tomorrow? (yes, or quit to walk home)
      {goodbye}

      """)
    expect run_command("--save bea.sav", input: "winter\nguide\nno\n") == printing("""
      Back at the stop. Night 1: The Interpreter.

      Same stop tomorrow? (yes, or quit to walk home)

      {winter_after_moult}

      Same stop tomorrow? (yes, or quit to walk home)

      {guide_after_moult}

      Same stop tomorrow? (yes, or quit to walk home)
      Same stop tomorrow? (yes, or quit to walk home)
      {goodbye}
      """)
  })
}

test "through many moults, the ink stays true and the life list only grows" (seed: Int) {
  var sitting = Sitting(seed)
  for _ in 0..40 * 17 {
    before = sitting.fieldwork().guide.life_list
    _ = sitting.play_line("yes")
    expect sitting.fieldwork().guide.inked.all(habit => sitting.fieldwork().habits.has(habit))
    expect sitting.fieldwork().guide.life_list.first_items(before.size) == before
  }

  expect sitting.fieldwork().guide.life_list.size > 12
}

test "the life list can be finished" {
  var sitting = Sitting(1)
  for _ in 0..600 { _ = sitting.play_night("off") }
  expect sitting.enter("winter").has("LIFE LIST (75 of 75)")
}

test "winter is shown between blank lines, and then the question is asked again" {
  var sitting = Sitting(11)
  _ = sitting.enter_all("\n\n\n1\noff\n")
  expect sitting.enter("winter") == [
    "",
    "Heater nights: Ines 0, Kofi 0, Bea 0, You 0.",
    "Times read: Ines 0, Kofi 0, Bea 0.",
    "LIFE LIST (1 of 75)",
    "  + Ines, winter plumage. Raises her eyebrows early when holding nothing.",
    "",
    "You hold fist, claw, beak. Mitten off? (off, or Enter to let it go)",
  ]
}
