// These tests run the real main on a simulated machine.
import server/scenarios { becomes_true, run_command, start_command }

fn with_game(scene: fn()) { scenarios.run(main, autostart: false, scene) }

// On the first night, the player has every fourth line.
const whole_night = "off\n\n\n1\n".repeat(4)

test "a night is played to the end, and the same seed replays it" with scenarios {
  with_game(() => {
    run = run_command("--seed 1", input: "{whole_night}no\n")
    expect run.exit_code == 0 and run.stderr == ""
    expect run.stdout.contains("THE PUNCHLINE, for 16 warmth")
    expect run.stdout.ends_with("(yes or no)\nThe goodbyes take another forty minutes.\n")
    expect run_command("--seed 1", input: "{whole_night}no\n") == run
    expect run_command("--seed 2", input: "{whole_night}no\n") != run
  })
}

test "each question is printed before its answer is read" with scenarios {
  with_game(() => {
    process = start_command("")
    expect becomes_true(1s, () => process.stdout().ends_with("Enter to let it go)\n"))
    process.type_text("\n\n\n")
    expect becomes_true(1s, () => process.stdout().contains("Which card"))
    process.close_input()
    expect process.wait_for_exit(1s) == 0
  })
}

test "a seed that isn't a number is refused" with scenarios {
  with_game(() => { expect run_command("--seed goose").exit_code == 2 })
}

type Typed = enter | off | card | big_card | yes | guide | typo

table text_of(typed: Typed) -> Str {
  :enter    => ""
  :off      => "off"
  :card     => "2"
  :big_card => "3 big"
  :yes      => "yes"
  :guide    => "guide"
  :typo     => "of"
}

// The other tests and the proofs are about Game, so main mustn't add, drop or restart anything.
test "the program prints just what one game says, and the end of the input is quit" (
  seed: u32,
  later: List<Typed>,
) with scenarios {
  lines = "{whole_night}yes\n{whole_night}".lines() + later.map(typed => text_of(typed))
  var page = Page.new(), game = Game.new(seed, edit page)
  for line in lines { game.respond(commands.parse(line), edit page) }
  game.respond(:quit, edit page)

  ending = each("\n", "\r\n")
  with_game(() => {
    run = run_command("--seed {seed}", input: "{lines.join(ending)}{ending}")
    expect run.exit_code == 0 and run.stderr == "" and run.stdout == "{page.lines.join("\n")}\n"
  })
}

test "nothing is read after quit" with scenarios {
  with_game(() => {
    expect run_command("--seed 1", input: "quit\noff\n") == run_command("--seed 1", input: "")
  })
}

test "without a seed, each sitting is different" with scenarios {
  with_game(() => {
    expect run_command("", input: whole_night).stdout != run_command("", input: whole_night).stdout
  })
}

test "the game in README.md is played as it's shown" with scenarios {
  with_game(() => {
    expect run_command("--seed 11", input: "\n\n\n1\noff\n").stdout.contains("""
      --- Line 5, for 5 warmth --- Ines 27, Kofi 30, Bea 33, You 30
          She blows into it, as hard as she can, for a WEEK.
      Ines claims WEEK: a flat, tapped twice on the wrist.
      In mittens, it could just as well be minute, century or tantrum.
        ~ Ines raises her eyebrows early.
        ~ Ines rocks back on one heel.
      You hold fist, claw, beak. Mitten off? (off, or Enter to let it go)
      You demand the mitten off. It's a fist: CENTURY!
          She blows into it, as hard as she can, for a CENTURY.
      A bluff. Ines loses 5 warmth to you.
      'That's how we signed it at my school,' tries Ines. Bea taught there.
        + New in your field guide: Ines, winter plumage. Raises her eyebrows early
          when holding nothing.
      """)
  })
}
