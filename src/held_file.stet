// A file that one run keeps to itself, and replaces whole.
//
// The lock is on the file itself, so that it holds under any of the file's names and leaves nothing
// beside it. `io.save` would put an unlocked file at the name, for another run to take. So each new
// version is locked before it gets the name, and the old one is only let go afterward.
import file_details
import io
import system

// The locked file that has the name, and what's in it.
type Version { file: io.File, contents: List<u8> }

// `held` is none until the file exists.
pub type HeldFile { pub readonly path: Path, held: Version? }

// Takes the file if there is one. Fails with :busy if another run has it.
pub fn HeldFile.open(path: Path, max_bytes: Size) -> HeldFile {
  // A pipe or a device is never opened, since even that can disturb whatever is using it.
  if io.stat(path) is some(found) and found.kind is not :file | :folder {
    fail io.error(path, :not_file)
  }

  file = io.open_to_write(path, create: false) catch io.Error { reason: :missing, .. } {
    return HeldFile { path, held: none }
  }

  lock(file)

  // Its holder may have replaced it, and let go of this version, since it was opened.
  if not has_name(file, path) { fail io.error(path, :busy) }
  contents = file.read_all(max_bytes)

  // The last run may have been killed before it made the name durable.
  io.sync_parent(file_details.resolve_link(path))
  HeldFile { path, held: Version { file, contents } }
}

pub fn HeldFile.contents(self) -> [u8]? { @held?.contents[..] }

// Durably replaces the contents, or else fails and leaves the file as it was.
pub fn HeldFile.write(edit self, contents: [u8]) {
  if @contents() == contents { return }
  before = @held.map(version => copy version.contents)
  target = file_details.resolve_link(@path)
  @replace(target, contents)
  io.sync_parent(target) catch e {
    // The new version has the name, but may not last. The failure to report is this first one.
    if before is some(earlier) {
      @replace(target, earlier) catch _ {}
    } else {
      io.remove(target) catch _ {}
    }

    fail e
  }
}

fn HeldFile.replace(edit self, target: Path, contents: [u8]) {
  // A file that has been removed is made again, but nobody else's work is written over.
  exists = io.exists(target)
  if exists { @check_untouched() }

  file = file_details.with_parent(target, (folder, name) => {
    overwrite: system.Overwrite = if exists { :writable } else { :nothing }
    draft = match Disk.draft(folder.handle, system.raw_name_bytes(name), overwrite, none) {
      :ok(handle) => io.File.of(handle, @path.display())
      :failed(reason) => fail io.error(@path, reason)
    }

    publish(draft, contents) catch e {
      _ = Disk.unlink(draft.handle)
      fail e
    }

    draft
  })

  @held = Version { file, contents }
}

fn HeldFile.check_untouched(self) {
  version = @held else fail io.error(@path, :exists)
  if not has_name(version.file, @path) or version.file.read_all() != version.contents {
    fail io.error(@path, :changed)
  }
}

// Fills a draft, and gives it its name.
fn publish(draft: io.File, contents: [u8]) {
  lock(draft)
  draft.write_at(0, contents)
  draft.sync()
  match Disk.publish(draft.handle, even_if_canceled: true, stays_open: true) {
    :done => {}
    :failed(reason) => fail draft.error(reason)
    else => fail draft.error(:other)
  }
}

fn lock(file: io.File) {
  if Disk.lock(file.handle, 0, 1, :exclusive) is :failed(reason) { fail file.error(reason) }
}

fn has_name(file: io.File, path: Path) -> Bool {
  io.stat(path) is some(named) and named.is_same_file(file.stat())
}
