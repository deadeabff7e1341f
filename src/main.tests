// These tests run the real main on a simulated machine.
import server/scenarios { becomes_true, run_command, start_command }

fn with_game(scene: fn()) { scenarios.run(main, autostart: false, scene) }

// On the first night, the player has every fourth line.
const whole_night = "off\n\n\n1\n".repeat(4)

test "a night is played to the end, and the same seed replays it" with scenarios {
  with_game(() => {
    run = run_command("--seed 1", input: "{whole_night}no\n")
    expect run.exit_code == 0 and run.stderr == ""
    expect run.stdout.contains("THE PUNCHLINE, for 16 warmth")
    expect run.stdout.ends_with("(yes or no)\nThe goodbyes take another forty minutes.\n")
    expect run_command("--seed 1", input: "{whole_night}no\n") == run
    expect run_command("--seed 2", input: "{whole_night}no\n") != run
  })
}

test "each question is printed before its answer is read" with scenarios {
  with_game(() => {
    process = start_command("")
    expect becomes_true(1s, () => process.stdout().ends_with("Enter to let it go)\n"))
    process.type_text("\n\n\n")
    expect becomes_true(1s, () => process.stdout().contains("Which card"))
    process.close_input()
    expect process.wait_for_exit(1s) == 0
  })
}

test "a seed that isn't a number is refused" with scenarios {
  with_game(() => { expect run_command("--seed goose").exit_code == 2 })
}
