// A save that can't be used is refused for the real reason, and left as it was.
import server/scenarios {
  CommandResult, becomes_true, read_file, run_command, start_command, write_file,
}
import system { FakeDisk }
import ./held_file { HeldFile, holding }
import ./main { goodbye, with_game }
import ./saves { line_6 }
import ./saving { save_at_your_line }

// Checks that the run printed nothing, named the file and exited with 2.
pub fn expect_refusal(run: CommandResult, name: Str) {
  expect run.exit_code == 2 and run.stdout == "" and run.stderr.contains(name)
}

test "a file that isn't a save is refused, and left as it was" with scenarios {
  contents = each("mints\nwool\n", "", "Mittens Off save\nmints", "wool".repeat(20_000))
  with_game(() => {
    write_file("shopping.txt", contents)
    expect_refusal(run_command("--save shopping.txt", input: "off\n"), "shopping.txt")
    inside = run_command("--seed 11 --save shopping.txt/stop.sav", input: "off\n")
    expect_refusal(inside, "stop.sav")
    expect read_file("shopping.txt") == contents
  })
}

// How a run ends if it refuses the save with this name.
fn refused(name: Str, reason: Str) -> CommandResult {
  CommandResult { exit_code: 2, stderr: "mittens-off: \"{name}\": {reason}\n" }
}

test "an empty file isn't a save, and one with only the right heading is damaged" with scenarios {
  (contents, reason) =
    each(("", "this isn't a save"), ("Mittens Off save\nmints and wool\n", "this save is damaged"))
  with_game(() => {
    write_file("stop.sav", contents)
    expect run_command("--save stop.sav", input: "off\n") == refused("stop.sav", reason)
    expect read_file("stop.sav") == contents
  })
}

test "a folder is refused for being one, and left as it was" with scenarios {
  with_game(() => {
    write_file("winter/list.txt", "mints\n")
    expect run_command("--save winter", input: "off\n") == refused("winter", "it's a folder")
    expect read_file("winter/list.txt") == "mints\n"
    scenarios.main_host().edit_disk(disk => { expect disk.files.keys().size == 1 })
  })
}

test "a file that's named as a folder is refused for not being one" with scenarios {
  name = each("stop.sav", "shopping.txt")
  with_game(() => {
    save_at_your_line()
    write_file("shopping.txt", "mints\nwool\n")
    before = scenarios.read_file_bytes(name)
    expect run_command("--save {name}/", input: "off\n") == refused("{name}/", "it isn't a folder")
    expect scenarios.read_file_bytes(name) == before
  })
}

test "a save that's in use is refused, and is free again after a kill" with scenarios {
  with_game(() => {
    process = start_command("--seed 11 --save stop.sav")
    process.type_text("\n\n\n1\noff\n")
    expect becomes_true(1s, () => process.stdout().ends_with("{line_6}\n"))
    before = scenarios.read_file_bytes("stop.sav")
    expect_refusal(run_command("--save stop.sav", input: "off\n"), "stop.sav")
    expect scenarios.read_file_bytes("stop.sav") == before

    process.signal(:kill)
    _ = process.wait_for_exit(1s)
    expect run_command("--save stop.sav").stdout.ends_with("{line_6}\n{goodbye}\n")
  })
}

// A name for this path: itself, a link to it, or a link to that link.
fn any_name_for(path: Path) -> Path {
  links = each(0..=2)
  if links == 0 { return path }
  file_details.make_symlink(path, "link.sav")
  if links == 1 { return "link.sav" }
  file_details.make_symlink("link.sav", "chain.sav")
  "chain.sav"
}

type Thing = nothing | file | folder

fn put(thing: Thing, path: Path) {
  match thing {
    :nothing => {}
    :file => io.save(path, "mints")
    :folder => io.make_folders(path)
  }
}

// The reason that's given if this work on the named save fails.
fn reason_for(name: Path, work: fn() fails io.Error) -> FsError? {
  work() catch e { return real_reason(name, e) }
  none
}

test "a link into a folder that has moved leads to no such file"
    with Fs, Disk, FileInfo, FileControl = FakeDisk.new() {
  io.make_folders("winter")
  file_details.make_symlink("winter/stop.sav", "link.sav")
  var file = holding("link.sav", "one")
  io.rename("winter", "spring")
  expect reason_for("link.sav", () => file.write("two")) == FsError.missing
  expect io.read("spring/stop.sav") == "one".bytes
}

// Nobody else is running and nothing is forbidden, so neither can be the reason.
test "however a path is spelled or linked, a refusal says what's really in the way"
    with Fs, Disk, FileInfo, FileControl = FakeDisk.new() {
  thing = each(Thing.all)
  put(thing, "winter")
  paths: List<Path> = [
    "winter/", "winter//", "winter/.", "winter/a/", "winter/a/b", "winter/a/../a/b",
  ]
  at = each(0..paths.size)
  expected: FsError = match thing {
    :nothing => :missing
    :file => :not_folder
    :folder => if at < 3 { :is_folder } else { :missing }
  }

  name = any_name_for(paths[at])
  expect reason_for(name, () => { _ = holding(name, "one") }) == expected
}

test "whatever takes the place of a held file's folder, a link to it changes no answer"
    with Fs, Disk, FileInfo, FileControl = FakeDisk.new() {
  io.make_folders("years/winter")
  name = any_name_for("years/winter/stop.sav")
  var file = holding(name, "one")
  folders: List<Path> = ["years/winter", "years"]
  (at, thing) = (each(0..2), each(Thing.all))
  io.rename(folders[at], "moved")
  put(thing, folders[at])
  expected: FsError? = match thing {
    :nothing => :missing
    :file => :not_folder
    :folder => if at == 0 { none } else { :missing }
  }

  expect reason_for(name, () => file.write("two")) == expected
  expect io.read(if at == 0 { "moved/stop.sav" } else { "moved/winter/stop.sav" }) == "one".bytes
}

test "a folder that really is forbidden is still denied"
    with Fs, Disk, FileInfo, FileControl = FakeDisk.new() {
  io.make_folders("winter")
  name = any_name_for("winter/stop.sav")
  var file = HeldFile.open(name, 100)
  if each(true, false) { file.write("one") }
  file_details.chmod("winter", each(0o500, 0o000))
  expect reason_for(name, () => file.write("two")) == FsError.denied
}
