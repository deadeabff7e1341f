// These tests run the real main on a simulated machine.
import server/scenarios {
  CommandResult, becomes_true, read_file, run_command, start_command, write_file,
}
import system { FakeDisk, FakeEnv, FakeLog, FakeStdin }
import ./game { Sitting }
import ./transcripts { replay }

fn with_game(scene: fn()) { scenarios.run(main, autostart: false, scene) }

// On the first night, the player has every fourth line.
const whole_night = "off\n\n\n1\n".repeat(4)
const night_of_demands = "off\noff\noff\n1\n".repeat(4)

test "a night is played to the end, and the same seed replays it" with scenarios {
  with_game(() => {
    run = run_command("--seed 1", input: "{whole_night}quit\n")
    expect run.exit_code == 0 and run.stderr == ""
    expect run.stdout.contains("THE PUNCHLINE, for 16 warmth")
    expect run.stdout.ends_with(
      "(yes, or quit to walk home)\nThe goodbyes take another forty minutes.\n"
    )
    expect run_command("--seed 1", input: "{whole_night}quit\n") == run
    expect run_command("--seed 2", input: "{whole_night}quit\n") != run
  })
}

test "each question is printed before its answer is read" with scenarios {
  with_game(() => {
    process = start_command("")
    expect becomes_true(1s, () => process.stdout().ends_with("Enter to let it go)\n"))
    process.type_text("\n\n\n")
    expect becomes_true(1s, () => process.stdout().contains("Which card"))
    process.close_input()
    expect process.wait_for_exit(1s) == 0
  })
}

test "a seed that isn't a number is refused" with scenarios {
  with_game(() => { expect run_command("--seed goose").exit_code == 2 })
}

type Typed = enter | off | card | big_card | yes | guide | typo

table text_of(typed: Typed) -> Str {
  :enter    => ""
  :off      => "off"
  :card     => "2"
  :big_card => "3 big"
  :yes      => "yes"
  :guide    => "guide"
  :typo     => "of"
}

// The other tests and the proofs are about Game, so main mustn't add, drop or restart anything.
test "the program prints just what one game says, and the end of the input is quit" (
  seed: u32,
  later: List<Typed>,
) with scenarios {
  lines = "{whole_night}yes\n{whole_night}".lines() + later.map(typed => text_of(typed))
  var sitting = Sitting(seed)
  answers = lines.flat_map(line => sitting.enter(line)) + sitting.enter("quit")
  said = sitting.opening + answers

  ending = each("\n", "\r\n")
  with_game(() => {
    run = run_command("--seed {seed}", input: "{lines.join(ending)}{ending}")
    expect run.exit_code == 0 and run.stderr == "" and run.stdout == "{said.join("\n")}\n"
  })
}

test "nothing is read after quit" with scenarios {
  with_game(() => {
    expect run_command("--seed 1", input: "quit\noff\n") == run_command("--seed 1", input: "")
  })
}

test "without a seed, each sitting is different" with scenarios {
  with_game(() => {
    expect run_command("", input: whole_night).stdout != run_command("", input: whole_night).stdout
  })
}

test "the game in README.md is played as it's shown" with scenarios {
  with_game(() => {
    expect run_command("--seed 11", input: "\n\n\n1\noff\n").stdout.contains("""
      --- Line 5, for 5 warmth --- Ines 27, Kofi 30, Bea 33, You 30
          She blows into it, as hard as she can, for a WEEK.
      Ines claims WEEK: a flat, tapped twice on the wrist.
      In mittens, it could just as well be minute, century or tantrum.
        ~ Ines raises her eyebrows early.
        ~ Ines rocks back on one heel.
      You hold fist, claw, beak. Mitten off? (off, or Enter to let it go)
      You demand the mitten off. It's a fist: CENTURY!
          She blows into it, as hard as she can, for a CENTURY.
      A bluff. Ines loses 5 warmth to you.
      'That's how we signed it at my school,' tries Ines. Bea taught there.
        + New in your field guide: Ines, winter plumage. Raises her eyebrows early
          when holding nothing.
      """)
  })
}

const goodbye = "The goodbyes take another forty minutes."

fn printing(lines: Str) -> CommandResult { CommandResult { stdout: "{lines}\n" } }

const line_6 = """
  --- Line 6, for 6 warmth --- Ines 22, Kofi 30, Bea 33, You 35
      Upstairs, the din shakes the teeth out of a GRANDMOTHER.
  Kofi claims GRANDMOTHER: a fist, tapped twice on the chin.
  In mittens, it could just as well be sandwich, lawyer or walrus.
    ~ Kofi signs with a lot of elbow.
    ~ Kofi glances up the road for the bus.
  You hold fist, claw, beak. Mitten off? (off, or Enter to let it go)
  """

const line_8 = """
  --- Line 8, for 8 warmth --- Ines 22, Kofi 30, Bea 33, You 35
      The landlord shouts through the keyhole. She has a quiet SANDWICH.
  Your line. SANDWICH is a beak, tapped twice on the chin.
  In mittens, it could just as well be lawyer, grandmother or walrus.
    1  fist  a bluff: really GRANDMOTHER
    2  claw  a bluff: really WALRUS
    3  beak  the truth
  Your later lines need: beak, beak.
  Which card goes in the mitten? (1, 2 or 3, and add big to ham it up)
  """

test "quit and the end of the input keep your place, and then the seed is ignored" with scenarios {
  with_game(() => {
    first = run_command("--seed 11 --save stop.sav", input: "\n\n\n1\noff\nquit\n")
    expect first == run_command("--seed 11", input: "\n\n\n1\noff\nquit\n")
    expect first.stdout.ends_with("{line_6}\n{goodbye}\n")
    expect run_command("--save stop.sav", input: "winter\n\n\n") == printing("""
      Back at the stop. Night 1: The Quiet Tenant.

      {line_6}

      Heater nights: Ines 0, Kofi 0, Bea 0, You 0.
      Times read: Ines 0, Kofi 0, Bea 0.
      LIFE LIST (1 of 75)
        + Ines, winter plumage. Raises her eyebrows early when holding nothing.

      You hold fist, claw, beak. Mitten off? (off, or Enter to let it go)
      The mitten stays on.

      --- Line 7, for 7 warmth --- Ines 22, Kofi 30, Bea 33, You 35
          Next door, it takes the lid off a FUNERAL.
      Bea claims FUNERAL: a claw, circled on the forehead.
      In mittens, it could just as well be picnic, wedding or riot.
        ~ Bea smiles like a saint.
      You hold fist, claw, beak. Mitten off? (off, or Enter to let it go)
      The mitten stays on.

      {line_8}
      {goodbye}
      """)
    expect run_command("--seed 99 --save stop.sav", input: "1\nquit\n") == printing("""
      Back at the stop. Night 1: The Quiet Tenant.

      {line_8}
      You make a fist in your mitten, and claim SANDWICH with a straight face.
      The mitten stays on.

      Headlights! It's the gritter. You are all lightly salted.

      --- Line 9, for 9 warmth --- Ines 22, Kofi 30, Bea 33, You 35
          He tries shouting more slowly, and comes out in a RASH.
      Ines claims RASH: a claw, circled on the chin.
      In mittens, it could just as well be kiss, receipt or sausage.
        ~ Ines holds your eye a beat too long.
        ~ Ines rocks back on one heel.
      You hold claw, claw, beak. Mitten off? (off, or Enter to let it go)
      {goodbye}
      """)
  })
}

const guide_after_moult = """
  A FIELD GUIDE TO THE BUS STOP (8 of 12 habits)
    + Ines, winter plumage. Raises her eyebrows early when holding nothing.
    + Ines, display posture. Straightens her scarf when telling the truth.
    + Ines, at roost. Holds your eye a beat too long for no reason but the cold.
    + Ines, distinguishing marks. Rocks back on one heel when there's a beak in
      the mitten.
    + Kofi, at roost. Puffs out his cheeks for no reason but the cold.
    + Kofi, display posture. Signs with a lot of elbow when telling the truth.
    + Kofi, winter plumage. Glances up the road for the bus when holding
      nothing.
    + Kofi, distinguishing marks. Pulls his hat down when there's a claw in the
      mitten.
  """

const winter_after_moult = """
  Heater nights: Ines 0, Kofi 0, Bea 0, You 1.
  Times read: Ines 1, Kofi 0, Bea 0.
  LIFE LIST (9 of 75)
    + Ines, winter plumage. Raises her eyebrows early when holding nothing.
    + Kofi, winter plumage. Glances up the road for the bus when holding
      nothing.
    - Bea, winter plumage. Peers over her glasses when holding nothing.
    + Ines, display posture. Straightens her scarf when telling the truth.
    + Kofi, distinguishing marks. Pulls his hat down when there's a claw in the
      mitten.
    + Ines, distinguishing marks. Rocks back on one heel when there's a beak in
      the mitten.
    + Ines, at roost. Holds your eye a beat too long for no reason but the cold.
    + Kofi, at roost. Puffs out his cheeks for no reason but the cold.
    + Kofi, display posture. Signs with a lot of elbow when telling the truth.
  """

test "Bea moults after the guide is shown, and only once if you come back" with scenarios {
  with_game(() => {
    first = run_command("--seed 54 --save bea.sav", input: "{night_of_demands}guide\nwinter\nno\n")
    expect first.exit_code == 0 and first.stdout.ends_with("""
      Warmth: Ines 38, Kofi 30, Bea -22, You 74.
      You get the seat over the heater.
      Heater nights: Ines 0, Kofi 0, Bea 0, You 1.

      A FIELD GUIDE TO THE BUS STOP (9 of 12 habits)
        + Ines, winter plumage. Raises her eyebrows early when holding nothing.
        + Ines, display posture. Straightens her scarf when telling the truth.
        + Ines, at roost. Holds your eye a beat too long for no reason but the cold.
        + Ines, distinguishing marks. Rocks back on one heel when there's a beak in
          the mitten.
        + Kofi, at roost. Puffs out his cheeks for no reason but the cold.
        + Kofi, display posture. Signs with a lot of elbow when telling the truth.
        + Kofi, winter plumage. Glances up the road for the bus when holding
          nothing.
        + Kofi, distinguishing marks. Pulls his hat down when there's a claw in the
          mitten.
        + Bea, winter plumage. Peers over her glasses when holding nothing.
        ? Bea edges out of the lamplight. In pencil: 4 bluffs and 0 truths.

      Bea has noticed you watching, and will have new habits tomorrow.
      Same stop tomorrow? (yes, or quit to walk home)

      {guide_after_moult}

      Same stop tomorrow? (yes, or quit to walk home)

      {winter_after_moult}

      Same stop tomorrow? (yes, or quit to walk home)
      Same stop tomorrow? (yes, or quit to walk home)
      {goodbye}

      """)
    expect run_command("--save bea.sav", input: "winter\nguide\nno\n") == printing("""
      Back at the stop. Night 1: The Interpreter.

      Same stop tomorrow? (yes, or quit to walk home)

      {winter_after_moult}

      Same stop tomorrow? (yes, or quit to walk home)

      {guide_after_moult}

      Same stop tomorrow? (yes, or quit to walk home)
      Same stop tomorrow? (yes, or quit to walk home)
      {goodbye}
      """)
  })
}

// Checks that the run printed nothing, named the file and exited with 2.
fn expect_refusal(run: CommandResult, name: Str) {
  expect run.exit_code == 2 and run.stdout == "" and run.stderr.contains(name)
}

test "a file that isn't a save is refused, and left as it was" with scenarios {
  contents = each("mints\nwool\n", "", "Mittens Off save\nmints", "wool".repeat(20_000))
  with_game(() => {
    write_file("shopping.txt", contents)
    expect_refusal(run_command("--save shopping.txt", input: "off\n"), "shopping.txt")
    inside = run_command("--seed 11 --save shopping.txt/stop.sav", input: "off\n")
    expect_refusal(inside, "stop.sav")
    expect read_file("shopping.txt") == contents
  })
}

test "a sitting that's broken off anywhere plays as an unbroken one" (seed: u32, stops: [u8; 3])
    with scenarios {
  lines = "off\n1\nyes\n".repeat(40).lines().map(line => "{line}\n")
  ends = stops.map(stop => Int(stop) % lines.size).sorted() + [lines.size]
  with_game(() => {
    var printed = "", from = 0
    for index, to in ends {
      greeting = if index == 0 { "" } else { run_command("--save stop.sav").stdout }
      run = run_command("--seed {seed} --save stop.sav", input: lines[from..to].join(""))
      printed.add(run.stdout.trim_prefix(before_goodbye(greeting)).trim_suffix("{goodbye}\n"))
      from = to
    }

    expect printed == before_goodbye(run_command("--seed {seed}", input: lines.join("")).stdout)
  })
}

fn before_goodbye(printed: Str) -> Str { printed.trim_suffix("{goodbye}\n") }

// Leaves a save that's waiting for the player's card, where a second `1` would change nothing.
fn save_at_your_line() {
  expect run_command("--seed 11 --save stop.sav", input: "\n\n\n").exit_code == 0
}

test "a kill, a power cut or a failing disk leaves the save before or after a move" with scenarios {
  with_game(() => {
    save_at_your_line()
    scenarios.check_all_or_nothing("--save stop.sav", input: "1\n", reads: ["--save stop.sav"])
  })
}

test "a first save that's interrupted is whole or isn't there" with scenarios {
  with_game(() => scenarios.check_all_or_nothing("--seed 11 --save stop.sav"))
}

test "two runs at once never lose or repeat a move" with scenarios {
  has_save = each(true, false)
  with_game(() => {
    if has_save { _ = run_command("--seed 11 --save stop.sav") }
    scenarios.check_concurrent(
      "--seed 11 --save stop.sav",
      "--seed 11 --save stop.sav",
      busy: ["another run"],
      first_input: "off\noff\n",
      second_input: "\n",
    )
  })
}

test "a save that's in use is refused, and is free again after a kill" with scenarios {
  with_game(() => {
    process = start_command("--seed 11 --save stop.sav")
    process.type_text("\n\n\n1\noff\n")
    expect becomes_true(1s, () => process.stdout().ends_with("{line_6}\n"))
    before = scenarios.read_file_bytes("stop.sav")
    expect_refusal(run_command("--save stop.sav", input: "off\n"), "stop.sav")
    expect scenarios.read_file_bytes("stop.sav") == before

    process.signal(:kill)
    _ = process.wait_for_exit(1s)
    expect run_command("--save stop.sav").stdout.ends_with("{line_6}\n{goodbye}\n")
  })
}

test "on a full disk, a look still works, but a move's result isn't shown" with scenarios {
  with_game(() => {
    save_at_your_line()
    before = scenarios.read_file_bytes("stop.sav")
    scenarios.main_host().edit_disk(disk => { disk.free_bytes = 0 })
    looked = run_command("--save stop.sav", input: "winter\n")
    moved = run_command("--save stop.sav", input: "winter\n1\nguide\n")
    expect looked.exit_code == 0 and moved.exit_code == 2 and moved.stderr.contains("stop.sav")
    expect moved.stdout == before_goodbye(looked.stdout)
    expect scenarios.read_file_bytes("stop.sav") == before

    expect_refusal(run_command("--save new.sav"), "new.sav")
    expect read_file("new.sav") is none
  })
}

// The entries in these lines that were announced as worked out.
fn worked_out(printed: Str) -> List<Text> {
  announcements = printed.replace("\n    ", " ").lines()
  announcements.filter_map(line => line.strip_prefix("  + By elimination: ").map(rest => "{rest}"))
}

test "the fourth habit can be Ines's eyebrows, or replace a pencil entry" with scenarios {
  with_game(() => {
    expect worked_out(replay("eyebrows_by_elimination.txt")) == [
      "Ines, winter plumage. Raises her eyebrows early when holding nothing.",
      "Bea, at roost. Shifts her mint to the other cheek for no reason but the cold.",
    ]
  })
}

test "a friend's demand can settle a gesture that's never been seen" with scenarios {
  with_game(() => {
    expect worked_out(replay("unseen_by_elimination.txt"))
      == ["Ines, display posture. Rocks back on one heel when telling the truth."]
  })
}

test "the handshape tell waits for its gesture, even across a save" with scenarios {
  with_game(() => {
    expect worked_out(replay("handshape_tell_waits.txt")).is_empty()
    expect worked_out(replay("handshape_tell_is_seen.txt")) == [
      "Kofi, distinguishing marks. Signs with a lot of elbow when there's a fist in the mitten.",
    ]
  })
}

test "an entry by elimination is shown by its gesture, and leaves in a moult" with scenarios {
  with_game(() => {
    expect worked_out(replay("elimination_then_moult.txt")) == [
      "Kofi, at roost. Glances up the road for the bus for no reason but the cold.",
      "Bea, display posture. Edges out of the lamplight when telling the truth.",
    ]
  })
}

// On line 10, Kofi has three in ink, and puffs out his cheeks over a claw that isn't their tell.
test "a false alarm doesn't ink in the wrong handshape" with scenarios {
  with_game(() => {
    printed = run_command("--seed 35", input: night_of_demands).stdout
    expect printed.count("\n  + Kofi, ") == 3 and not printed.contains("By elimination: Kofi")
    expect printed.contains("  ? Kofi puffs out his cheeks. In pencil: 0 bluffs and 1 truth.\n")
  })
}

// The program wrote this before the guide could work a habit out, so don't make it again. It's from
// seed 54, as the second night begins, and Ines and Kofi each have three in ink.
const older_save: [u8] = embed "../test/before_elimination.sav"

const older_guide = """
  A FIELD GUIDE TO THE BUS STOP (6 of 12 habits)
    + Ines, winter plumage. Raises her eyebrows early when holding nothing.
    + Ines, display posture. Straightens her scarf when telling the truth.
    ? Ines holds your eye a beat too long. In pencil: 0 bluffs and 2 truths.
    + Ines, distinguishing marks. Rocks back on one heel when there's a beak in
      the mitten.
    + Kofi, at roost. Puffs out his cheeks for no reason but the cold.
    + Kofi, winter plumage. Glances up the road for the bus when holding
      nothing.
    + Kofi, distinguishing marks. Pulls his hat down when there's a claw in the
      mitten.
  """

const older_winter = """
  Heater nights: Ines 0, Kofi 0, Bea 0, You 1.
  Times read: Ines 1, Kofi 0, Bea 0.
  LIFE LIST (7 of 75)
    + Ines, winter plumage. Raises her eyebrows early when holding nothing.
    + Kofi, winter plumage. Glances up the road for the bus when holding
      nothing.
    - Bea, winter plumage. Peers over her glasses when holding nothing.
    + Ines, display posture. Straightens her scarf when telling the truth.
    + Kofi, distinguishing marks. Pulls his hat down when there's a claw in the
      mitten.
    + Ines, distinguishing marks. Rocks back on one heel when there's a beak in
      the mitten.
    + Kofi, at roost. Puffs out his cheeks for no reason but the cold.
  """

test "an older save opens at the same place, with the same guide" with scenarios {
  question = "You hold beak, claw, flat. Mitten off? (off, or Enter to let it go)"
  with_game(() => {
    write_file("old.sav", older_save)
    expect run_command("--save old.sav", input: "guide\nwinter\n") == printing("""
      Back at the stop. Night 2: The Landlord's Will.

      --- Line 1, for 1 warmth --- Ines 30, Kofi 30, Bea 30, You 30
          The LANDLORD is dying, and resents the expense.
      Kofi claims LANDLORD: a fist, tapped twice on the forehead.
      In mittens, it could just as well be goose, bishop or lobster.
        ~ Kofi puffs out his cheeks. (Guide: for no reason but the cold.)
      {question}

      {older_guide}

      {question}

      {older_winter}

      {question}
      {goodbye}
      """)
  })
}

test "an older save gets a friend's fourth habit when their mitten next comes off" with scenarios {
  with_game(() => {
    write_file("old.sav", older_save)
    kofis_line = run_command("--save old.sav", input: "off\n").stdout
    expect kofis_line.count("By elimination") == 1 and kofis_line.contains("""
      Kofi seems as surprised as anyone.
        + By elimination: Kofi, display posture. Signs with a lot of elbow when
          telling the truth.
      """)
    expect not run_command("--save old.sav", input: "off\n1\n").stdout.contains("By elimination")
    expect run_command("--save old.sav", input: "off\n").stdout.contains("""
      Ines inspects her own hand as though it belonged to a client.
        + By elimination: Ines, at roost. Holds your eye a beat too long for no
          reason but the cold.
      """)
  })
}

test "one no too many only brings the question again" with scenarios {
  (stray, arguments) = (each("n", "no", "pass"), each("--seed 11", "--seed 11 --save stop.sav"))
  with_game(() => {
    run = run_command(arguments, input: "{night_of_demands}{stray}\nwinter\n")
    expect run.stdout.contains("LIFE LIST (9 of 75)")
    expect run == run_command("--seed 11", input: "{night_of_demands}\nwinter\n")
  })
}

test "no, n and pass wait after the joke, and still let a friend's line go" with scenarios {
  with_game(() => {
    printed = replay("no_after_the_joke.txt")
    expect printed.contains("Same stop tomorrow? (yes, or quit to walk home)\n".repeat(4))
    expect printed.cut_text("=== Night 2: ").1?.contains("--- Line 5, ") == true
  })
}

// Output that takes this many lines, and loses the rest. As with the real one, only a flush says
// so.
shared type CrampedOutput { room: Int }

CrampedOutput is Console {
  fn print(edit self, _line: Str) { @room -= 1 }
  fn line(edit self, _line: LogLine) { panic("the game only prints") }
}

CrampedOutput is Stdout {
  fn flush(edit self) -> Stdout.flush {
    if @room < 0 { :failed(:full) } else { :done }
  }

  fn write(edit self, _data: [u8]) { panic("the game only prints") }
  fn write_unbuffered(edit self, _data: [u8], _more_ms: Int) -> Stdout.write_unbuffered {
    panic("the game only prints")
  }
}

// Runs main on this disk, and returns its exit code and what it says on standard error.
fn run_cramped(arguments: Str, lines: [Str], room: Int) -> (u8, List<Text>) {
  with Env = FakeEnv { arguments: arguments.words().map(word => "{word}"), trusts_arguments: true },
      Stdin = FakeStdin.new(lines.map(line => "{line}\n").join("")),
      Stdout, Console = CrampedOutput { room },
      Log = FakeLog.new() {
    (main(), Log.lines)
  }
}

test "wherever output is lost, the save goes no further than the command that it answered" (
  seed: u32,
  later: List<Typed>,
  cut: u16,
) with Fs, Disk, FileInfo, FileControl = FakeDisk.new() {
  lines = whole_night.lines() + later.map(typed => text_of(typed))

  // For each line that's printed, the save that goes with it. The goodbye keeps the last one.
  var sitting = Sitting(seed), saved = List.filled(sitting.opening.size, saves.encode(sitting.game))
  for line in lines {
    printed = sitting.enter(line)
    saved.grow_by(printed.size, saves.encode(sitting.game))
  }

  saved.push(saves.encode(sitting.game))
  room = each(0, Int(cut) % saved.size, saved.size - 1)
  (exit_code, errors) = run_cramped("--seed {seed} --save stop.sav", lines, room)
  expect io.read("stop.sav") == saved[room]
  expect exit_code == 101 and errors.size == 1 and errors[0].contains("output")
}

test "without a save, the game reads on when its output is lost"
    with Fs, Disk, FileInfo, FileControl = FakeDisk.new() {
  // It's the runtime that turns this 0 into 101.
  expect run_cramped("--seed 11", whole_night.lines(), 0) == (0, [])
}

test "on night 5 the first joke comes back, and you have other lines of it" with scenarios {
  with_game(() => {
    _ = replay("first_four_nights.txt")
    begun = replay("night_5_begins.txt")
    expect begun.contains("=== Night 5: The Quiet Tenant ===")
    expect begun.contains("Your line. LANDLORD")
    ended = replay("night_5_ends.txt")
    expect ended.contains("Ines claims TEAPOT") and ended.contains("Bea claims CROWN")
  })
}

// The program wrote this before the punchline skipped a seat, so don't make it again. It's from
// seed 11, at line 5 of night 5, which was then seated like night 1.
const save_in_night_5: [u8] = embed "../test/before_reseating.sav"

test "an older save finishes its night as it was seated, and then goes by the table"
    with scenarios {
  with_game(() => {
    write_file("old.sav", save_in_night_5)
    ended = replay("older_night_5_ends.txt")
    expect ended.contains("Your line. TEAPOT")
    next = run_command("--save old.sav", input: "yes\n{"\n1\n\n\n".repeat(4)}").stdout
    expect next.contains("=== Night 6: ") and next.contains("Kofi claims TRACTOR")
  })
}

test "a file that's named as a folder is refused for not being one" with scenarios {
  name = each("stop.sav", "shopping.txt")
  with_game(() => {
    save_at_your_line()
    write_file("shopping.txt", "mints\nwool\n")
    before = scenarios.read_file_bytes(name)
    expect run_command("--save {name}/", input: "off\n")
      == CommandResult { exit_code: 2, stderr: "mittens-off: \"{name}/\": it isn't a folder\n" }
    expect scenarios.read_file_bytes(name) == before
  })
}
