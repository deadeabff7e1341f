import system { FakeDisk }

with Fs, Disk, FileInfo, FileControl = FakeDisk.new()

pub fn holding(path: Path, contents: Str) -> HeldFile {
  var file = HeldFile.open(path, 100)
  file.write(contents)
  file
}

test "a file is held from one version to the next, until it's dropped" {
  var file = holding("stop.sav", "one")
  expect HeldFile.open("stop.sav", 100) fails io.Error { reason: :busy, .. }
  file.write("two")
  expect HeldFile.open("stop.sav", 100) fails io.Error { reason: :busy, .. }
  _ = take file
  expect HeldFile.open("stop.sav", 100).contents() == "two".bytes
}

test "a link is followed, and shares its file's lock" {
  file_details.make_symlink("stop.sav", "link.sav")
  _file = holding("link.sav", "one")
  expect io.read("stop.sav") == "one".bytes
  expect HeldFile.open("stop.sav", 100) fails io.Error { reason: :busy, .. }
}

test "a hard link is left behind, like a copy" {
  var file = holding("stop.sav", "one")
  file_details.make_hard_link("stop.sav", "hard.sav")
  file.write("two")
  expect io.read("stop.sav") == "two".bytes and io.read("hard.sav") == "one".bytes
}

test "of two runs that find no file, only the first makes it" {
  var late = HeldFile.open("stop.sav", 100)
  _early = holding("stop.sav", "one")
  expect late.write("two") fails io.Error { reason: :exists, .. }
  expect io.read("stop.sav") == "one".bytes
}

test "a file that was removed is made again" {
  var file = holding("stop.sav", "one")
  io.remove("stop.sav")
  file.write("two")
  expect io.read("stop.sav") == "two".bytes
}

test "a file that something else has replaced or edited isn't written over" {
  var file = holding("stop.sav", "one")
  if each(true, false) {
    io.save("stop.sav", "mints")
  } else {
    io.open_to_write("stop.sav").write_at(0, "mints")
  }

  expect file.write("two") fails io.Error { reason: :changed, .. }
  expect io.read("stop.sav") == "mints".bytes
}

// `Fs.files` won't do, since it also lists files that have lost their names.
fn folder_contents() -> List<(Text, List<u8>)> {
  io.list_names(".").map(name => (name, io.read("./{name}")))
}

test "whichever step of a write fails, the folder is left as it was" {
  var file = HeldFile.open("stop.sav", 100)
  if each(true, false) { file.write("one") }
  before = folder_contents()
  earlier_steps = Fs.changes_tried
  Fs.failing_changes = [each(0..10)]
  file.write("two") catch _ {
    expect folder_contents() == before
    return
  }

  // It does without a step that only copies permissions. There's no step that wasn't tried.
  expect io.read("stop.sav") == "two".bytes and Fs.changes_tried - earlier_steps < 10
}

test "what was written survives a power cut" {
  var file = holding("stop.sav", "one")
  file.write("two")
  Disk.restart(each(0..10))
  expect io.read("stop.sav") == "two".bytes
}
