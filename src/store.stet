// A store that a run has open, and what becomes of a search that has no room to save.
//
// An engine can't be used after a failure. So work takes the engine out, and gives it back only
// once it has committed. A store may let go of its folder's lock, and then does no work until it
// has taken that back.
import file_details
import io
import ./catalog
import ./counts { Counts }
import ./engine { Engine, Settings }
import ./journal { FolderProblem }
import ./listing { Listing, Query }
import ./snapshot { Snapshot }

// Opening an engine may have to clear up an unfinished commit, so with no room there may be none.
pub type Store {
  path: Path,
  pub readonly folder: read io.Folder,
  settings: Settings,
  wait: Duration,  // how long to wait for the lock
  lock: io.Lock? = none,
  pub readonly engine: Engine? = none,
}
  claim if @engine is some(open) { open.is_sound() }

// Returns false if the work on this folder met a full disk, a quota or a limit on a file's size.
pub inline fn finds_room<E>(folder: io.Folder, work: fn() fails E | io.Error) -> Bool {
  work() catch io.Error(error) {
    if is_lack_of_room(error, folder) { return false }
    fail error
  }

  true
}

fn is_lack_of_room(error: io.Error, folder: io.Folder) -> Bool {
  // If a file's name can't be synced, std says `other` whatever the cause. Another sync gives that.
  if error.reason is :other {
    folder.sync() catch cause { return cause.reason is :full | :too_large }
  }

  error.reason is :full | :too_large
}

pub fn lock_folder(folder: io.Folder, wait: Duration) -> io.Lock {
  folder.lock(wait) catch e {
    match e.reason {
      :missing => fail FolderProblem.no_store
      :busy => fail FolderProblem.in_use
      else => fail e
    }
  }
}

const file_names: List<Text> = ["head", "journal.a", "journal.b", "pages"]

// Files are changed in place and only their folder is locked, so two stores can't share one.
pub fn refuse_hard_links(folder: io.Folder) {
  claim never uses files except [files.read]

  for name in file_names {
    found = file_details.metadata_in(folder, name) else continue
    if found.kind is :file and found.links > 1 { fail FolderProblem.hard_link }
  }
}

// Whether the path leads to this open folder.
fn leads_to(path: Path, folder: io.Folder) -> Bool {
  // These come of a link that now leads out of the program's limits, or round in a loop.
  found = io.stat(path) catch io.Error { reason: :denied | :invalid, .. } { none }
  found is some(there) and folder.stat() is some(own) and there.is_same_file(own)
}

// `folder` was opened at `path`, and `lock` is the folder's.
pub fn Store.open(
  take path: Path,
  folder: io.Folder,
  take lock: io.Lock,
  settings: Settings,
  wait: Duration,
) -> Store {
  claim if succeeds { result.is_held() }

  var store = Store { path, folder, settings, wait, lock }
  store.reopen()
  store
}

pub fn Store.is_held(self) -> Bool { @lock is not none }

// Lets other runs have the store. The engine is kept for its cache.
pub fn Store.let_go(edit self) {
  claim not @is_held()

  @lock = none
}

// Waits for the store if it was let go, and catches up with what other runs have done to it.
pub fn Store.take_back(edit self) {
  claim if succeeds { @is_held() }

  // No file is touched without the lock, so a run that finds the store in use changes nothing.
  claim before Engine.resume(_, _) { io.Folder.lock returned _ }
  claim before Engine.open(_, _) { io.Folder.lock returned _ }
  claim never uses files except [
    io.Folder.lock,
    leads_to,
    refuse_hard_links,
    Engine.resume,
    Engine.open,
    is_lack_of_room,
  ]

  // The folder is only used if, after the wait for its lock, it still had the store's name and
  // shared no file.
  claim before leads_to(_, _) { io.Folder.lock returned _ }
  claim before refuse_hard_links(_) { io.Folder.lock returned _ }
  claim before Engine.resume(_, _) { leads_to returned true and refuse_hard_links returned _ }
  claim before Engine.open(_, _) { leads_to returned true and refuse_hard_links returned _ }
  claim if @is_held() and not (old self).is_held() {
    leads_to returned true and refuse_hard_links returned _
  }

  // The old engine is only kept if it was found to be up to date.
  claim if succeeds and not (old self).is_held() and @engine is not none {
    Engine.resume returned true or Engine.open returned _
  }

  if @is_held() { return }
  lock = lock_folder(@folder, @wait) catch FolderProblem.no_store { fail FolderProblem.moved }
  if not leads_to(@path, @folder) { fail FolderProblem.moved }
  refuse_hard_links(@folder)
  @lock = lock
  if @engine.take() is some(kept) {
    var engine = kept, is_current = false
    _ = finds_room(@folder, () => { is_current = engine.resume(@folder) })
    if is_current { @give_back(engine) }
  }

  @reopen()
}

// Opens an engine if there's none, which cuts off the pages that unfinished work added to the file.
pub fn Store.reopen(edit self) {
  proved require @is_held()

  folder = @folder
  _ = finds_room(folder, () => @give_back(@take_engine()))
}

pub fn Store.take_engine(edit self) -> Engine {
  proved require @is_held()
  claim if succeeds { result.is_sound() }

  @engine.take() else Engine.open(@folder, @settings)
}

pub fn Store.give_back(edit self, take engine: Engine) {
  proved require engine.is_sound()

  @engine = engine
}

// If a search had no room to save, `work` has only its page reads.
pub data Searched { work: Counts, had_room: Bool }

// Visits every listing that matches, once and in order, and saves the merges if there's room.
pub fn Store.search<E>(edit self, query: Query, visit: fn(Listing) fails E) -> Searched {
  proved require @is_held()

  var visited = 0, is_answered = false, page_reads = 0
  @reopen()
  if @engine.take() is some(opened) {
    var engine = opened
    start = engine.counts()
    had_room = finds_room(@folder, () => {
      catalog.search(edit engine, query, listing => {
        visit(listing)
        visited += 1
      })

      is_answered = true
      engine.commit()
    })

    work = engine.counts().since(start)
    if had_room {
      @give_back(engine)
      return Searched { work, had_room }
    }

    page_reads = work.page_reads
  }

  // A merge changes no answer, so the snapshot's begins with the listings that have been visited.
  if not is_answered {
    var snapshot = Snapshot.open(@folder)
    catalog.search_snapshot(edit snapshot, query, listing => {
      if visited > 0 { visited -= 1 } else { visit(listing) }
    })

    page_reads += snapshot.page_reads
  }

  @reopen()
  Searched { work: Counts { page_reads }, had_room: false }
}
