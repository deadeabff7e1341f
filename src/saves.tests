// Stopping and coming back. What happens when the disk or the output fails is in saving.tests, and
// the files that aren't opened are in refusals.tests.
import random
import server/scenarios { run_command, write_file }
import ./game { Sitting }
import ./main { before_goodbye, goodbye, printing, with_game }

// A game after this many rounds of an answer for each question.
fn played(seed: Int, rounds: Int) -> Game {
  var sitting = Sitting(seed)
  _ = sitting.enter_all("off\n1\nyes\n".repeat(rounds))
  sitting.game
}

const answers: List<Text> = ["off", "off", "", "yes", "1", "2", "3 big", "guide", "winter", "joke"]

test "coming back after every command changes nothing" (seed: Int) {
  var unbroken = Sitting(seed), saved = encode(unbroken.game), whims = random.stream(seed, 1)
  for _ in 0..200 {
    line = answers[whims.below(answers.size)]
    var resumed = Sitting.resume(decode(saved))
    expect resumed.enter(line) == unbroken.enter(line)
    saved = encode(resumed.game)
  }
}

test "coming back shows the waiting line as it was first shown" (seed: Int) {
  var sitting = Sitting(seed), title = "", night = 0
  for line in "{"off\noff\noff\n1\n".repeat(4)}yes\n{"off\noff\n1\noff\n".repeat(4)}yes".lines() {
    shown = sitting.enter(line)
    start = shown.find_where(each => each.starts_with("--- ")) else shown.size - 1
    if line == "yes" or night == 0 {
      night += 1
      title = sitting.enter("joke")[1].trim().lower_ascii()
    }

    greeting = Sitting.resume(decode(encode(sitting.game))).opening
    expect greeting[0].lower_ascii() == "back at the stop. night {night}: {title}."
    expect greeting[1] == "" and greeting[2..] == shown[start..]
  }
}

pub const line_6 = """
  --- Line 6, for 6 warmth --- Ines 22, Kofi 30, Bea 33, You 35
      Upstairs, the din shakes the teeth out of a GRANDMOTHER.
  Kofi claims GRANDMOTHER: a fist, tapped twice on the chin.
  In mittens, it could just as well be sandwich, lawyer or walrus.
    ~ Kofi signs with a lot of elbow.
    ~ Kofi glances up the road for the bus.
  You hold fist, claw, beak. Mitten off? (off, or Enter to let it go)
  """

const line_8 = """
  --- Line 8, for 8 warmth --- Ines 22, Kofi 30, Bea 33, You 35
      The landlord shouts through the keyhole. She has a quiet SANDWICH.
  Your line. SANDWICH is a beak, tapped twice on the chin.
  In mittens, it could just as well be lawyer, grandmother or walrus.
    1  fist  a bluff: really GRANDMOTHER
    2  claw  a bluff: really WALRUS
    3  beak  the truth
  Your later lines need: beak, beak.
  Which card goes in the mitten? (1, 2 or 3, and add big to ham it up)
  """

test "quit and the end of the input keep your place, and then the seed is ignored" with scenarios {
  with_game(() => {
    first = run_command("--seed 11 --save stop.sav", input: "\n\n\n1\noff\nquit\n")
    expect first == run_command("--seed 11", input: "\n\n\n1\noff\nquit\n")
    expect first.stdout.ends_with("{line_6}\n{goodbye}\n")
    expect run_command("--save stop.sav", input: "winter\n\n\n") == printing("""
      Back at the stop. Night 1: The Quiet Tenant.

      {line_6}

      Heater nights: Ines 0, Kofi 0, Bea 0, You 0.
      Times read: Ines 0, Kofi 0, Bea 0.
      LIFE LIST (1 of 75)
        + Ines, winter plumage. Raises her eyebrows early when holding nothing.

      You hold fist, claw, beak. Mitten off? (off, or Enter to let it go)
      The mitten stays on.

      --- Line 7, for 7 warmth --- Ines 22, Kofi 30, Bea 33, You 35
          Next door, it takes the lid off a FUNERAL.
      Bea claims FUNERAL: a claw, circled on the forehead.
      In mittens, it could just as well be picnic, wedding or riot.
        ~ Bea smiles like a saint.
      You hold fist, claw, beak. Mitten off? (off, or Enter to let it go)
      The mitten stays on.

      {line_8}
      {goodbye}
      """)
    expect run_command("--seed 99 --save stop.sav", input: "1\nquit\n") == printing("""
      Back at the stop. Night 1: The Quiet Tenant.

      {line_8}
      You make a fist in your mitten, and claim SANDWICH with a straight face.
      The mitten stays on.

      Headlights! It's the gritter. You are all lightly salted.

      --- Line 9, for 9 warmth --- Ines 22, Kofi 30, Bea 33, You 35
          He tries shouting more slowly, and comes out in a RASH.
      Ines claims RASH: a claw, circled on the chin.
      In mittens, it could just as well be kiss, receipt or sausage.
        ~ Ines holds your eye a beat too long.
        ~ Ines rocks back on one heel.
      You hold claw, claw, beak. Mitten off? (off, or Enter to let it go)
      {goodbye}
      """)
  })
}

test "a sitting that's broken off anywhere plays as an unbroken one" (seed: u32, stops: [u8; 3])
    with scenarios {
  lines = "off\n1\nyes\n".repeat(40).lines().map(line => "{line}\n")
  ends = stops.map(stop => Int(stop) % lines.size).sorted() + [lines.size]
  with_game(() => {
    var printed = "", from = 0
    for index, to in ends {
      greeting = if index == 0 { "" } else { run_command("--save stop.sav").stdout }
      run = run_command("--seed {seed} --save stop.sav", input: lines[from..to].join(""))
      printed.add(run.stdout.trim_prefix(before_goodbye(greeting)).trim_suffix("{goodbye}\n"))
      from = to
    }

    expect printed == before_goodbye(run_command("--seed {seed}", input: lines.join("")).stdout)
  })
}

// The program wrote this before the guide could work a habit out, so don't make it again. It's from
// seed 54, as the second night begins, and Ines and Kofi each have three in ink.
pub const older_save: [u8] = embed "../test/before_elimination.sav"

const older_guide = """
  A FIELD GUIDE TO THE BUS STOP (6 of 12 habits)
    + Ines, winter plumage. Raises her eyebrows early when holding nothing.
    + Ines, display posture. Straightens her scarf when telling the truth.
    ? Ines holds your eye a beat too long. In pencil: 0 bluffs and 2 truths.
    + Ines, distinguishing marks. Rocks back on one heel when there's a beak in
      the mitten.
    + Kofi, at roost. Puffs out his cheeks for no reason but the cold.
    + Kofi, winter plumage. Glances up the road for the bus when holding
      nothing.
    + Kofi, distinguishing marks. Pulls his hat down when there's a claw in the
      mitten.
  """

const older_winter = """
  Heater nights: Ines 0, Kofi 0, Bea 0, You 1.
  Times read: Ines 1, Kofi 0, Bea 0.
  LIFE LIST (7 of 75)
    + Ines, winter plumage. Raises her eyebrows early when holding nothing.
    + Kofi, winter plumage. Glances up the road for the bus when holding
      nothing.
    - Bea, winter plumage. Peers over her glasses when holding nothing.
    + Ines, display posture. Straightens her scarf when telling the truth.
    + Kofi, distinguishing marks. Pulls his hat down when there's a claw in the
      mitten.
    + Ines, distinguishing marks. Rocks back on one heel when there's a beak in
      the mitten.
    + Kofi, at roost. Puffs out his cheeks for no reason but the cold.
  """

test "an older save opens at the same place, with the same guide" with scenarios {
  question = "You hold beak, claw, flat. Mitten off? (off, or Enter to let it go)"
  with_game(() => {
    write_file("old.sav", older_save)
    expect run_command("--save old.sav", input: "guide\nwinter\n") == printing("""
      Back at the stop. Night 2: The Landlord's Will.

      --- Line 1, for 1 warmth --- Ines 30, Kofi 30, Bea 30, You 30
          The LANDLORD is dying, and resents the expense.
      Kofi claims LANDLORD: a fist, tapped twice on the forehead.
      In mittens, it could just as well be goose, bishop or lobster.
        ~ Kofi puffs out his cheeks. (Guide: for no reason but the cold.)
      {question}

      {older_guide}

      {question}

      {older_winter}

      {question}
      {goodbye}
      """)
  })
}

test "a save with any bit flipped, cut short or added to is refused" {
  saved = encode(played(54, 5))
  for at in 0..saved.size {
    expect decode(saved[..at]) fails _
    for bit in 0..8 {
      var flipped = copy saved
      flipped[at] ^= 1 << bit
      expect decode(flipped) fails _
    }
  }

  expect decode(saved + [0]) fails :damaged
  expect decode("mints\nwool\n") fails :not_a_save
}

test "a save stays small" { expect encode(played(1, 10_000)).size < 4096 }
