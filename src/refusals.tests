// A save that can't be used is refused for the real reason, and left as it was.
import server/scenarios {
  CommandResult, becomes_true, read_file, run_command, start_command, write_file,
}
import ./main { goodbye, with_game }
import ./saves { line_6 }
import ./saving { save_at_your_line }

// Checks that the run printed nothing, named the file and exited with 2.
pub fn expect_refusal(run: CommandResult, name: Str) {
  expect run.exit_code == 2 and run.stdout == "" and run.stderr.contains(name)
}

test "a file that isn't a save is refused, and left as it was" with scenarios {
  contents = each("mints\nwool\n", "", "Mittens Off save\nmints", "wool".repeat(20_000))
  with_game(() => {
    write_file("shopping.txt", contents)
    expect_refusal(run_command("--save shopping.txt", input: "off\n"), "shopping.txt")
    inside = run_command("--seed 11 --save shopping.txt/stop.sav", input: "off\n")
    expect_refusal(inside, "stop.sav")
    expect read_file("shopping.txt") == contents
  })
}

// How a run ends if it refuses the save with this name.
fn refused(name: Str, reason: Str) -> CommandResult {
  CommandResult { exit_code: 2, stderr: "mittens-off: \"{name}\": {reason}\n" }
}

test "an empty file isn't a save, and one with only the right heading is damaged" with scenarios {
  (contents, reason) =
    each(("", "this isn't a save"), ("Mittens Off save\nmints and wool\n", "this save is damaged"))
  with_game(() => {
    write_file("stop.sav", contents)
    expect run_command("--save stop.sav", input: "off\n") == refused("stop.sav", reason)
    expect read_file("stop.sav") == contents
  })
}

test "a folder is refused for being one, and left as it was" with scenarios {
  with_game(() => {
    write_file("winter/list.txt", "mints\n")
    expect run_command("--save winter", input: "off\n") == refused("winter", "it's a folder")
    expect read_file("winter/list.txt") == "mints\n"
    scenarios.main_host().edit_disk(disk => { expect disk.files.keys().size == 1 })
  })
}

test "a file that's named as a folder is refused for not being one" with scenarios {
  name = each("stop.sav", "shopping.txt")
  with_game(() => {
    save_at_your_line()
    write_file("shopping.txt", "mints\nwool\n")
    before = scenarios.read_file_bytes(name)
    expect run_command("--save {name}/", input: "off\n") == refused("{name}/", "it isn't a folder")
    expect scenarios.read_file_bytes(name) == before
  })
}

test "a save that's in use is refused, and is free again after a kill" with scenarios {
  with_game(() => {
    process = start_command("--seed 11 --save stop.sav")
    process.type_text("\n\n\n1\noff\n")
    expect becomes_true(1s, () => process.stdout().ends_with("{line_6}\n"))
    before = scenarios.read_file_bytes("stop.sav")
    expect_refusal(run_command("--save stop.sav", input: "off\n"), "stop.sav")
    expect scenarios.read_file_bytes("stop.sav") == before

    process.signal(:kill)
    _ = process.wait_for_exit(1s)
    expect run_command("--save stop.sav").stdout.ends_with("{line_6}\n{goodbye}\n")
  })
}
