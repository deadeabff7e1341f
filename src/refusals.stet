// What the player is told when a save can't be used. Each refusal names the save as the player did,
// whichever link or folder the failure came from.
import error
import file_details
import io
import system { FsError }
import ./saves { Unreadable }

pub fn of_contents(path: Path, why: Unreadable) -> error.Error {
  error.other("{path}: {why.message}")
}

pub fn of_file(path: Path, failure: io.Error) -> error.Error {
  match real_reason(path, failure) {
    // Another run has the lock, or made the file after this one found none.
    :busy | :exists => error.other("{path}: another run is using it")
    reason => error.other("{io.error(path, reason)}")
  }
}

// `resolve_link` says "denied" even of a link that only leads into a missing folder.
// `FileInfo.stat` says what's really in the way, where `io.stat` would only find nothing.
fn real_reason(path: Path, failure: io.Error) -> FsError {
  if failure.reason is not :denied { return failure.reason }
  :failed(obstacle) = FileInfo.stat(:path(path), follow: true) else return :denied

  // A save that can't be made in a forbidden folder is missing too, but its path does resolve.
  if obstacle is :denied or can_be_resolved(path) { :denied } else { obstacle }
}

fn can_be_resolved(path: Path) -> Bool {
  _ = file_details.resolve_link(path) catch _ { return false }
  true
}
