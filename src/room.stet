// Tells a lack of room to save from any other fault of the disk.
import io

// Returns false if the work on this folder met a full disk, a quota or a limit on a file's size.
pub inline fn finds_room<E>(folder: io.Folder, work: fn() fails E | io.Error) -> Bool {
  work() catch io.Error(error) {
    if is_lack_of_room(error, folder) { return false }
    fail error
  }

  true
}

pub fn is_lack_of_room(error: io.Error, folder: io.Folder) -> Bool {
  // If a file's name can't be synced, std says `other` whatever the cause. Another sync gives that.
  if error.reason is :other {
    folder.sync() catch cause { return cause.reason is :full | :too_large }
  }

  error.reason is :full | :too_large
}
