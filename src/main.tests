// These tests run the real main on a simulated machine. So do some of each rule's own tests, with
// the helpers at the top.
import server/scenarios {
  CommandResult, becomes_true, read_file, run_command, start_command, write_file,
}
import ./game { Sitting }
import ./saves { older_save }
import ./transcripts { replay }

pub fn with_game(scene: fn()) { scenarios.run(main, autostart: false, scene) }

// For a test that gives main its own ports.
pub fn run_main() -> u8 { main() }

// On the first night, the player has every fourth line.
pub const whole_night = "off\n\n\n1\n".repeat(4)
pub const night_of_demands = "off\noff\noff\n1\n".repeat(4)

pub const goodbye = "The goodbyes take another forty minutes."

pub fn before_goodbye(printed: Str) -> Str { printed.trim_suffix("{goodbye}\n") }

pub fn printing(lines: Str) -> CommandResult { CommandResult { stdout: "{lines}\n" } }

pub type Typed = enter | off | card | big_card | yes | guide | typo

pub table text_of(typed: Typed) -> Str {
  :enter    => ""
  :off      => "off"
  :card     => "2"
  :big_card => "3 big"
  :yes      => "yes"
  :guide    => "guide"
  :typo     => "of"
}

test "a night is played to the end, and the same seed replays it" with scenarios {
  with_game(() => {
    run = run_command("--seed 1", input: "{whole_night}quit\n")
    expect run.exit_code == 0 and run.stderr == ""
    expect run.stdout.contains("THE PUNCHLINE, for 16 warmth")
    expect run.stdout.ends_with(
      "(yes, or quit to walk home)\nThe goodbyes take another forty minutes.\n"
    )
    expect run_command("--seed 1", input: "{whole_night}quit\n") == run
    expect run_command("--seed 2", input: "{whole_night}quit\n") != run
  })
}

test "each question is printed before its answer is read" with scenarios {
  with_game(() => {
    process = start_command("")
    expect becomes_true(1s, () => process.stdout().ends_with("Enter to let it go)\n"))
    process.type_text("\n\n\n")
    expect becomes_true(1s, () => process.stdout().contains("Which card"))
    process.close_input()
    expect process.wait_for_exit(1s) == 0
  })
}

test "a seed that isn't a number is refused" with scenarios {
  with_game(() => { expect run_command("--seed goose").exit_code == 2 })
}

// The other tests and the proofs are about Game, so main mustn't add, drop or restart anything.
test "the program prints just what one game says, and the end of the input is quit" (
  seed: u32,
  later: List<Typed>,
) with scenarios {
  lines = "{whole_night}yes\n{whole_night}".lines() + later.map(typed => text_of(typed))
  var sitting = Sitting(seed)
  answers = lines.flat_map(line => sitting.enter(line)) + sitting.enter("quit")
  said = sitting.opening + answers

  ending = each("\n", "\r\n")
  with_game(() => {
    run = run_command("--seed {seed}", input: "{lines.join(ending)}{ending}")
    expect run.exit_code == 0 and run.stderr == "" and run.stdout == "{said.join("\n")}\n"
  })
}

test "nothing is read after quit" with scenarios {
  with_game(() => {
    expect run_command("--seed 1", input: "quit\noff\n") == run_command("--seed 1", input: "")
  })
}

test "without a seed, each sitting is different" with scenarios {
  with_game(() => {
    expect run_command("", input: whole_night).stdout != run_command("", input: whole_night).stdout
  })
}

test "the game in README.md is played as it's shown" with scenarios {
  with_game(() => {
    expect run_command("--seed 11", input: "\n\n\n1\noff\n").stdout.contains("""
      --- Line 5, for 5 warmth --- Ines 27, Kofi 30, Bea 33, You 30
          She blows into it, as hard as she can, for a WEEK.
      Ines claims WEEK: a flat, tapped twice on the wrist.
      In mittens, it could just as well be minute, century or tantrum.
        ~ Ines raises her eyebrows early.
        ~ Ines rocks back on one heel.
      You hold fist, claw, beak. Mitten off? (off, or Enter to let it go)
      You demand the mitten off. It's a fist: CENTURY!
          She blows into it, as hard as she can, for a CENTURY.
      A bluff. Ines loses 5 warmth to you.
      'That's how we signed it at my school,' tries Ines. Bea taught there.
        + New in your field guide: Ines, winter plumage. Raises her eyebrows early
          when holding nothing.
      """)
  })
}

const guide_after_moult = """
  A FIELD GUIDE TO THE BUS STOP (8 of 12 habits)
    + Ines, winter plumage. Raises her eyebrows early when holding nothing.
    + Ines, display posture. Straightens her scarf when telling the truth.
    + Ines, at roost. Holds your eye a beat too long for no reason but the cold.
    + Ines, distinguishing marks. Rocks back on one heel when there's a beak in
      the mitten.
    + Kofi, at roost. Puffs out his cheeks for no reason but the cold.
    + Kofi, display posture. Signs with a lot of elbow when telling the truth.
    + Kofi, winter plumage. Glances up the road for the bus when holding
      nothing.
    + Kofi, distinguishing marks. Pulls his hat down when there's a claw in the
      mitten.
  """

const winter_after_moult = """
  Heater nights: Ines 0, Kofi 0, Bea 0, You 1.
  Times read: Ines 1, Kofi 0, Bea 0.
  LIFE LIST (9 of 75)
    + Ines, winter plumage. Raises her eyebrows early when holding nothing.
    + Kofi, winter plumage. Glances up the road for the bus when holding
      nothing.
    - Bea, winter plumage. Peers over her glasses when holding nothing.
    + Ines, display posture. Straightens her scarf when telling the truth.
    + Kofi, distinguishing marks. Pulls his hat down when there's a claw in the
      mitten.
    + Ines, distinguishing marks. Rocks back on one heel when there's a beak in
      the mitten.
    + Ines, at roost. Holds your eye a beat too long for no reason but the cold.
    + Kofi, at roost. Puffs out his cheeks for no reason but the cold.
    + Kofi, display posture. Signs with a lot of elbow when telling the truth.
  """

test "Bea moults after the guide is shown, and only once if you come back" with scenarios {
  with_game(() => {
    first = run_command("--seed 54 --save bea.sav", input: "{night_of_demands}guide\nwinter\nno\n")
    expect first.exit_code == 0 and first.stdout.ends_with("""
      Warmth: Ines 38, Kofi 30, Bea -22, You 74.
      You get the seat over the heater.
      Heater nights: Ines 0, Kofi 0, Bea 0, You 1.

      A FIELD GUIDE TO THE BUS STOP (9 of 12 habits)
        + Ines, winter plumage. Raises her eyebrows early when holding nothing.
        + Ines, display posture. Straightens her scarf when telling the truth.
        + Ines, at roost. Holds your eye a beat too long for no reason but the cold.
        + Ines, distinguishing marks. Rocks back on one heel when there's a beak in
          the mitten.
        + Kofi, at roost. Puffs out his cheeks for no reason but the cold.
        + Kofi, display posture. Signs with a lot of elbow when telling the truth.
        + Kofi, winter plumage. Glances up the road for the bus when holding
          nothing.
        + Kofi, distinguishing marks. Pulls his hat down when there's a claw in the
          mitten.
        + Bea, winter plumage. Peers over her glasses when holding nothing.
        ? Bea edges out of the lamplight. In pencil: 4 bluffs and 0 truths.

      Bea has noticed you watching, and will have new habits tomorrow.
      Same stop tomorrow? (yes, or quit to walk home)

      {guide_after_moult}

      Same stop tomorrow? (yes, or quit to walk home)

      {winter_after_moult}

      Same stop tomorrow? (yes, or quit to walk home)
      Same stop tomorrow? (yes, or quit to walk home)
      {goodbye}

      """)
    expect run_command("--save bea.sav", input: "winter\nguide\nno\n") == printing("""
      Back at the stop. Night 1: The Interpreter.

      Same stop tomorrow? (yes, or quit to walk home)

      {winter_after_moult}

      Same stop tomorrow? (yes, or quit to walk home)

      {guide_after_moult}

      Same stop tomorrow? (yes, or quit to walk home)
      Same stop tomorrow? (yes, or quit to walk home)
      {goodbye}
      """)
  })
}

// The entries in these lines that were announced as worked out.
fn worked_out(printed: Str) -> List<Text> {
  announcements = printed.replace("\n    ", " ").lines()
  announcements.filter_map(line => line.strip_prefix("  + By elimination: ").map(rest => "{rest}"))
}

test "the fourth habit can be Ines's eyebrows, or replace a pencil entry" with scenarios {
  with_game(() => {
    expect worked_out(replay("eyebrows_by_elimination.txt")) == [
      "Ines, winter plumage. Raises her eyebrows early when holding nothing.",
      "Bea, at roost. Shifts her mint to the other cheek for no reason but the cold.",
    ]
  })
}

test "a friend's demand can settle a gesture that's never been seen" with scenarios {
  with_game(() => {
    expect worked_out(replay("unseen_by_elimination.txt"))
      == ["Ines, display posture. Rocks back on one heel when telling the truth."]
  })
}

test "the handshape tell waits for its gesture, even across a save" with scenarios {
  with_game(() => {
    expect worked_out(replay("handshape_tell_waits.txt")).is_empty()
    expect worked_out(replay("handshape_tell_is_seen.txt")) == [
      "Kofi, distinguishing marks. Signs with a lot of elbow when there's a fist in the mitten.",
    ]
  })
}

test "an entry by elimination is shown by its gesture, and leaves in a moult" with scenarios {
  with_game(() => {
    expect worked_out(replay("elimination_then_moult.txt")) == [
      "Kofi, at roost. Glances up the road for the bus for no reason but the cold.",
      "Bea, display posture. Edges out of the lamplight when telling the truth.",
    ]
  })
}

// On line 10, Kofi has three in ink, and puffs out his cheeks over a claw that isn't their tell.
test "a false alarm doesn't ink in the wrong handshape" with scenarios {
  with_game(() => {
    printed = run_command("--seed 35", input: night_of_demands).stdout
    expect printed.count("\n  + Kofi, ") == 3 and not printed.contains("By elimination: Kofi")
    expect printed.contains("  ? Kofi puffs out his cheeks. In pencil: 0 bluffs and 1 truth.\n")
  })
}

test "an older save gets a friend's fourth habit when their mitten next comes off" with scenarios {
  with_game(() => {
    write_file("old.sav", older_save)
    kofis_line = run_command("--save old.sav", input: "off\n").stdout
    expect kofis_line.count("By elimination") == 1 and kofis_line.contains("""
      Kofi seems as surprised as anyone.
        + By elimination: Kofi, display posture. Signs with a lot of elbow when
          telling the truth.
      """)
    expect not run_command("--save old.sav", input: "off\n1\n").stdout.contains("By elimination")
    expect run_command("--save old.sav", input: "off\n").stdout.contains("""
      Ines inspects her own hand as though it belonged to a client.
        + By elimination: Ines, at roost. Holds your eye a beat too long for no
          reason but the cold.
      """)
  })
}

test "one no too many only brings the question again" with scenarios {
  (stray, arguments) = (each("n", "no", "pass"), each("--seed 11", "--seed 11 --save stop.sav"))
  with_game(() => {
    run = run_command(arguments, input: "{night_of_demands}{stray}\nwinter\n")
    expect run.stdout.contains("LIFE LIST (9 of 75)")
    expect run == run_command("--seed 11", input: "{night_of_demands}\nwinter\n")
  })
}

test "no, n and pass wait after the joke, and still let a friend's line go" with scenarios {
  with_game(() => {
    printed = replay("no_after_the_joke.txt")
    expect printed.contains("Same stop tomorrow? (yes, or quit to walk home)\n".repeat(4))
    expect printed.cut_text("=== Night 2: ").1?.contains("--- Line 5, ") == true
  })
}

test "on night 5 the first joke comes back, and you have other lines of it" with scenarios {
  with_game(() => {
    _ = replay("first_four_nights.txt")
    begun = replay("night_5_begins.txt")
    expect begun.contains("=== Night 5: The Quiet Tenant ===")
    expect begun.contains("Your line. LANDLORD")
    ended = replay("night_5_ends.txt")
    expect ended.contains("Ines claims TEAPOT") and ended.contains("Bea claims CROWN")
  })
}

// The program wrote this before the punchline skipped a seat, so don't make it again. It's from
// seed 11, at line 5 of night 5, which was then seated like night 1.
const save_in_night_5: [u8] = embed "../test/before_reseating.sav"

test "an older save finishes its night as it was seated, and then goes by the table"
    with scenarios {
  with_game(() => {
    write_file("old.sav", save_in_night_5)
    ended = replay("older_night_5_ends.txt")
    expect ended.contains("Your line. TEAPOT")
    next = run_command("--save old.sav", input: "yes\n{"\n1\n\n\n".repeat(4)}").stdout
    expect next.contains("=== Night 6: ") and next.contains("Kofi claims TRACTOR")
  })
}
