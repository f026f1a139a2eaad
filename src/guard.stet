// Guards a store's folder. A run may use the files in it only while it holds the folder's lock, and
// only if no other store shares them.
import file_details
import io
import ./journal
import ./page_file

pub table FolderProblem | message: LogLine {
  no_store              | "there's no store in that folder"
  not_empty             | "a new store needs an empty folder"
  in_use                | "another run is using the store"
  moved                 | "the store's folder was moved or replaced"
  hard_link             | "one of the store's files has a second hard link"
}

// A folder that has passed its checks. The guard may let go of its lock, and get it again later.
pub type Guard {
  path: Path,
  pub readonly folder: read io.Folder,
  wait: Duration,  // how long to wait for the lock
  lock: io.Lock?,
}

pub fn open_folder(path: Path) -> io.Folder {
  io.Folder.open_to_edit(path) catch io.Error { reason: :missing, .. } {
    fail FolderProblem.no_store
  }
}

// Waits for the lock of `folder`, which was opened at `path`.
pub fn Guard.hold(take path: Path, folder: io.Folder, wait: Duration) -> Guard {
  claim before refuse_hard_links(_) { lock_folder returned _ }
  claim if succeeds { result.is_held() and refuse_hard_links returned _ }

  lock = lock_folder(folder, wait)
  refuse_hard_links(folder)
  Guard { path, folder, wait, lock }
}

pub fn Guard.is_held(self) -> Bool { @lock is not none }

pub fn Guard.let_go(edit self) {
  claim not @is_held()

  @lock = none
}

pub fn Guard.hold_again(edit self) {
  proved require not @is_held()
  claim @is_held() == succeeds

  // No file is touched without the lock, so a run that finds the store in use changes nothing.
  claim never uses files except [io.Folder.lock, leads_to, refuse_hard_links]
  claim before leads_to(_, _) { io.Folder.lock returned _ }
  claim before refuse_hard_links(_) { io.Folder.lock returned _ }

  // The folder is only used if, after the wait for its lock, it still had the store's name and
  // shared no file.
  claim if succeeds {
    io.Folder.lock returned _ and leads_to returned true and refuse_hard_links returned _
  }

  lock = lock_folder(@folder, @wait) catch FolderProblem.no_store { fail FolderProblem.moved }
  if not leads_to(@path, @folder) { fail FolderProblem.moved }
  refuse_hard_links(@folder)
  @lock = lock
}

fn lock_folder(folder: io.Folder, wait: Duration) -> io.Lock {
  folder.lock(wait) catch e {
    match e.reason {
      :missing => fail FolderProblem.no_store
      :busy => fail FolderProblem.in_use
      else => fail e
    }
  }
}

const file_names = journal.file_names + [page_file.file_name]

// Files are changed in place and only their folder is locked, so two stores can't share one.
fn refuse_hard_links(folder: io.Folder) {
  claim never uses files except [files.read]

  for name in file_names {
    found = file_details.metadata_in(folder, name) else continue
    if found.kind is :file and found.links > 1 { fail FolderProblem.hard_link }
  }
}

// Whether the path leads to this open folder.
fn leads_to(path: Path, folder: io.Folder) -> Bool {
  // These come of a link that now leads out of the program's limits, or round in a loop.
  found = io.stat(path) catch io.Error { reason: :denied | :invalid, .. } { none }
  found is some(there) and folder.stat() is some(own) and there.is_same_file(own)
}
