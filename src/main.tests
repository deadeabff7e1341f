// These tests run the real main on a simulated machine. So do some of each rule's own tests, with
// the helpers at the top.
import server/scenarios { CommandResult, becomes_true, run_command, start_command }
import ./game { Sitting }
import ./transcripts { with_typing }

pub fn with_game(scene: fn()) { scenarios.run(main, autostart: false, scene) }

// For a test that gives main its own ports.
pub fn run_main() -> u8 { main() }

// On the first night, the player has every fourth line.
pub const whole_night = "off\n\n\n1\n".repeat(4)
pub const night_of_demands = "off\noff\noff\n1\n".repeat(4)

pub const goodbye = "The goodbyes take another forty minutes."

pub fn before_goodbye(printed: Str) -> Str { printed.trim_suffix("{goodbye}\n") }

pub fn printing(lines: Str) -> CommandResult { CommandResult { stdout: "{lines}\n" } }

pub type Typed = enter | off | card | big_card | yes | guide | typo

pub table text_of(typed: Typed) -> Str {
  :enter    => ""
  :off      => "off"
  :card     => "2"
  :big_card => "3 big"
  :yes      => "yes"
  :guide    => "guide"
  :typo     => "of"
}

test "a night is played to the end, and the same seed replays it" with scenarios {
  with_game(() => {
    run = run_command("--seed 1", input: "{whole_night}quit\n")
    expect run.exit_code == 0 and run.stderr == ""
    expect run.stdout.contains("THE PUNCHLINE, for 16 warmth")
    expect run.stdout.ends_with(
      "(yes, or quit to walk home)\nThe goodbyes take another forty minutes.\n"
    )
    expect run_command("--seed 1", input: "{whole_night}quit\n") == run
    expect run_command("--seed 2", input: "{whole_night}quit\n") != run
  })
}

test "each question is printed before its answer is read" with scenarios {
  with_game(() => {
    process = start_command("")
    expect becomes_true(1s, () => process.stdout().ends_with("Enter to let it go)\n"))
    process.type_text("\n\n\n")
    expect becomes_true(1s, () => process.stdout().contains("Which card"))
    process.close_input()
    expect process.wait_for_exit(1s) == 0
  })
}

test "a seed that isn't a number is refused" with scenarios {
  with_game(() => {
    run = run_command("--seed goose", input: "off\n")
    expect run.exit_code == 2 and run.stdout == "" and run.stderr.contains("--seed")
  })
}

// The other tests and the proofs are about Game, so main mustn't add, drop or restart anything.
test "the program prints just what one game says, and the end of the input is quit" (
  seed: u32,
  later: List<Typed>,
) with scenarios {
  lines = "{whole_night}yes\n{whole_night}".lines() + later.map(typed => text_of(typed))
  var sitting = Sitting(seed)
  answers = lines.flat_map(line => sitting.enter(line)) + sitting.enter("quit")
  said = sitting.opening + answers

  ending = each("\n", "\r\n")
  with_game(() => {
    run = run_command("--seed {seed}", input: "{lines.join(ending)}{ending}")
    expect run.exit_code == 0 and run.stderr == "" and run.stdout == "{said.join("\n")}\n"
  })
}

test "nothing is read after quit" with scenarios {
  with_game(() => {
    expect run_command("--seed 1", input: "quit\noff\n") == run_command("--seed 1", input: "")
  })
}

test "without a seed, each sitting is different" with scenarios {
  with_game(() => {
    expect run_command("", input: whole_night).stdout != run_command("", input: whole_night).stdout
  })
}

const readme: [u8] = embed "../README.md"

// Checks that README.md has these lines, as a whole indented block.
fn expect_in_readme(example: Str) {
  rows = example.lines().map(line => if line.is_empty() { "" } else { "    {line}" })
  (_, some(rest)) = readme.utf8_lossy().cut_text("\n\n{rows[0]}\n") else panic("no such example")
  expect rest.lines().first_items(rows.size).join("\n") == (rows[1..] + [""]).join("\n")
}

test "the examples in README.md run as they're shown" with scenarios {
  (first, second) = ("--seed 42 --save stop.sav", "--save stop.sav")
  with_game(() => {
    played = with_typing(run_command(first, input: "off\nquit\n").stdout, ["off", "quit"])
    (_, after_introduction) = played.cut_text("help at any time.\n\n")
    expect_in_readme("$ tmp/main {first}")
    expect_in_readme(after_introduction else panic("there's no introduction"))
    expect_in_readme("$ tmp/main {second}\n{before_goodbye(run_command(second).stdout)}")
  })
}
