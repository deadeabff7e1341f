import system { FakeDisk }

with Fs, Disk, FileInfo, FileControl = FakeDisk.new()

fn holding(path: Path, contents: Str) -> HeldFile {
  var file = HeldFile.open(path, 100)
  file.write(contents)
  file
}

test "a file is held from one version to the next, until it's dropped" {
  var file = holding("stop.sav", "one")
  expect HeldFile.open("stop.sav", 100) fails io.Error { reason: :busy, .. }
  file.write("two")
  expect HeldFile.open("stop.sav", 100) fails io.Error { reason: :busy, .. }
  _ = take file
  expect HeldFile.open("stop.sav", 100).contents() == "two".bytes
}

test "a link is followed, and shares its file's lock" {
  file_details.make_symlink("stop.sav", "link.sav")
  _file = holding("link.sav", "one")
  expect io.read("stop.sav") == "one".bytes
  expect HeldFile.open("stop.sav", 100) fails io.Error { reason: :busy, .. }
}

test "a hard link is left behind, like a copy" {
  var file = holding("stop.sav", "one")
  file_details.make_hard_link("stop.sav", "hard.sav")
  file.write("two")
  expect io.read("stop.sav") == "two".bytes and io.read("hard.sav") == "one".bytes
}

test "of two runs that find no file, only the first makes it" {
  var late = HeldFile.open("stop.sav", 100)
  _early = holding("stop.sav", "one")
  expect late.write("two") fails io.Error { reason: :exists, .. }
  expect io.read("stop.sav") == "one".bytes
}

test "a file that was removed is made again" {
  var file = holding("stop.sav", "one")
  io.remove("stop.sav")
  file.write("two")
  expect io.read("stop.sav") == "two".bytes
}

test "a file that something else has replaced or edited isn't written over" {
  var file = holding("stop.sav", "one")
  if each(true, false) {
    io.save("stop.sav", "mints")
  } else {
    io.open_to_write("stop.sav").write_at(0, "mints")
  }

  expect file.write("two") fails io.Error { reason: :changed, .. }
  expect io.read("stop.sav") == "mints".bytes
}

// `Fs.files` won't do, since it also lists files that have lost their names.
fn folder_contents() -> List<(Text, List<u8>)> {
  io.list_names(".").map(name => (name, io.read("./{name}")))
}

test "whichever step of a write fails, the folder is left as it was" {
  var file = HeldFile.open("stop.sav", 100)
  if each(true, false) { file.write("one") }
  before = folder_contents()
  earlier_steps = Fs.changes_tried
  Fs.failing_changes = [each(0..10)]
  file.write("two") catch _ {
    expect folder_contents() == before
    return
  }

  // It does without a step that only copies permissions. There's no step that wasn't tried.
  expect io.read("stop.sav") == "two".bytes and Fs.changes_tried - earlier_steps < 10
}

test "what was written survives a power cut" {
  var file = holding("stop.sav", "one")
  file.write("two")
  Disk.restart(each(0..10))
  expect io.read("stop.sav") == "two".bytes
}

test "a link into a folder that has moved leads to no such file" {
  io.make_folders("winter")
  file_details.make_symlink("winter/stop.sav", "link.sav")
  var file = holding("link.sav", "one")
  io.rename("winter", "spring")
  expect file.write("two") fails io.Error { reason: :missing, .. }
  expect io.read("spring/stop.sav") == "one".bytes
}

// A name for this path: itself, a link to it, or a link to that link.
fn any_name_for(path: Path) -> Path {
  links = each(0..=2)
  if links == 0 { return path }
  file_details.make_symlink(path, "link.sav")
  if links == 1 { return "link.sav" }
  file_details.make_symlink("link.sav", "chain.sav")
  "chain.sav"
}

type Thing = nothing | file | folder

fn put(thing: Thing, path: Path) {
  match thing {
    :nothing => {}
    :file => io.save(path, "mints")
    :folder => io.make_folders(path)
  }
}

// Why the work fails, if it does.
fn reason_for(work: fn() fails io.Error) -> system.FsError? {
  work() catch e { return e.reason }
  none
}

// Nobody else is running and nothing is forbidden, so neither can be the reason.
test "however a path is spelled or linked, a refusal says what's really in the way" {
  thing = each(Thing.all)
  put(thing, "winter")
  paths: List<Path> = [
    "winter/", "winter//", "winter/.", "winter/a/", "winter/a/b", "winter/a/../a/b",
  ]
  at = each(0..paths.size)
  expected: system.FsError = match thing {
    :nothing => :missing
    :file => :not_folder
    :folder => if at < 3 { :is_folder } else { :missing }
  }

  name = any_name_for(paths[at])
  expect reason_for(() => { _ = holding(name, "one") }) == expected
}

test "whatever takes the place of a held file's folder, a link to it changes no answer" {
  io.make_folders("years/winter")
  var file = holding(any_name_for("years/winter/stop.sav"), "one")
  folders: List<Path> = ["years/winter", "years"]
  (at, thing) = (each(0..2), each(Thing.all))
  io.rename(folders[at], "moved")
  put(thing, folders[at])
  expected: system.FsError? = match thing {
    :nothing => :missing
    :file => :not_folder
    :folder => if at == 0 { none } else { :missing }
  }

  expect reason_for(() => file.write("two")) == expected
  expect io.read(if at == 0 { "moved/stop.sav" } else { "moved/winter/stop.sav" }) == "one".bytes
}

test "a folder that really is forbidden is still denied" {
  io.make_folders("winter")
  name = any_name_for("winter/stop.sav")
  var file = HeldFile.open(name, 100)
  if each(true, false) { file.write("one") }
  file_details.chmod("winter", each(0o500, 0o000))
  expect reason_for(() => file.write("two")) == system.FsError.denied
}
