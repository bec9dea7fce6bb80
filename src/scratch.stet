// A temporary folder for a student's command, which is removed whatever modes the command set.
import file_details
import io
import tasks

pub fn with_folder<R: Owned, E>(work: fn(Path) -> R fails E | io.Error) -> R {
  io.with_temp_folder(folder => {
    outcome = work(folder) catch e {
      remove(folder)
      fail e
    }

    remove(folder)
    outcome
  })
}

// This has no time limit, since a runaway command's files can take minutes to remove.
fn remove(folder: Path) {
  tasks.uncanceled(forever, () => {
    io.remove_tree(folder, durable: false) catch io.Error { reason: :denied, .. } {
      unlock_tree(folder)
      io.remove_tree(folder, durable: false)
    }
  }) catch _ {}  // `with_temp_folder` tries once more, and logs what's left.
}

// Neither call follows a link, so nothing outside the folder is changed.
fn unlock_tree(top: Path) {
  var pending: List<Path> = [top]
  while pending.pop() is some(folder) {
    file_details.chmod(folder, 0o700)
    for entry in io.list(folder) {
      if entry.stat.kind is :folder { pending.push("{folder}/{entry.name}") }
    }
  }
}
