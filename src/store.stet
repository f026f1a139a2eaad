// A store that a run has open, and what becomes of a search that has no room to save.
//
// An engine can't be used after a failure. So work takes the engine out, and gives it back only
// once it has committed. A store may let go of its folder's lock, and then does no work until it
// has taken that back.
import io
import ./catalog
import ./counts { Counts }
import ./engine { Engine, Settings }
import ./guard { Guard }
import ./listing { Listing, Query }
import ./snapshot { Snapshot }

// Opening an engine may have to clear up an unfinished commit, so with no room there may be none.
pub type Store {
  pub readonly guard: Guard,
  settings: Settings,
  pub readonly engine: Engine? = none,
}
  claim if @engine is some(open) { open.is_sound() }

// Returns false if the work on this folder met a full disk, a quota or a limit on a file's size.
pub inline fn finds_room<E>(folder: io.Folder, work: fn() fails E | io.Error) -> Bool {
  work() catch io.Error(error) {
    if is_lack_of_room(error, folder) { return false }
    fail error
  }

  true
}

fn is_lack_of_room(error: io.Error, folder: io.Folder) -> Bool {
  // If a file's name can't be synced, std says `other` whatever the cause. Another sync gives that.
  if error.reason is :other {
    folder.sync() catch cause { return cause.reason is :full | :too_large }
  }

  error.reason is :full | :too_large
}

pub fn Store.open(take guard: Guard, settings: Settings) -> Store {
  proved require guard.is_held()
  claim if succeeds { result.is_held() }

  var store = Store { guard, settings }
  store.open_engine_if_missing()
  store
}

pub fn Store.is_held(self) -> Bool { @guard.is_held() }

// Lets other runs have the store. The engine is kept for its cache.
pub fn Store.let_go(edit self) {
  claim not @is_held()

  @guard.let_go()
}

// Waits for the store if it was let go, and catches up with what other runs have done to it.
pub fn Store.hold_again(edit self) {
  claim if succeeds { @is_held() }

  // No file is touched until the guard has the lock, and has checked the folder.
  claim before Engine.resume(_, _) { Guard.hold_again returned _ }
  claim before Engine.open(_, _) { Guard.hold_again returned _ }
  claim never uses files except [Guard.hold_again, Engine.resume, Engine.open, is_lack_of_room]
  claim if @is_held() and not (old self).is_held() { Guard.hold_again returned _ }

  // The old engine is only kept if it was found to be up to date.
  claim if succeeds and not (old self).is_held() and @engine is not none {
    Engine.resume returned true or Engine.open returned _
  }

  if @is_held() { return }
  @guard.hold_again()
  if @engine.take() is some(kept) {
    var engine = kept, is_current = false
    _ = finds_room(@guard.folder, () => { is_current = engine.resume(@guard.folder) })
    if is_current { @return_engine(engine) }
  }

  @open_engine_if_missing()
}

// Opens an engine if there's none, which cuts off the pages that unfinished work added to the file.
pub fn Store.open_engine_if_missing(edit self) {
  proved require @is_held()

  folder = @guard.folder
  _ = finds_room(folder, () => @return_engine(@take_engine()))
}

pub fn Store.take_engine(edit self) -> Engine {
  proved require @is_held()
  claim if succeeds { result.is_sound() }

  @engine.take() else Engine.open(@guard.folder, @settings)
}

pub fn Store.return_engine(edit self, take engine: Engine) {
  proved require engine.is_sound()

  @engine = engine
}

// If a search had no room to save, `work` has only its page reads.
pub data Searched { work: Counts, had_room: Bool }

// Visits every listing that matches, once and in order, and saves the merges if there's room.
pub fn Store.search<E>(edit self, query: Query, visit: fn(Listing) fails E) -> Searched {
  proved require @is_held()

  var visited = 0, is_answered = false, page_reads = 0
  @open_engine_if_missing()
  if @engine.take() is some(opened) {
    var engine = opened
    start = engine.counts()
    had_room = finds_room(@guard.folder, () => {
      catalog.search(edit engine, query, listing => {
        visit(listing)
        visited += 1
      })

      is_answered = true
      engine.commit()
    })

    work = engine.counts().since(start)
    if had_room {
      @return_engine(engine)
      return Searched { work, had_room }
    }

    page_reads = work.page_reads
  }

  // A merge changes no answer, so the snapshot's begins with the listings that have been visited.
  if not is_answered {
    var snapshot = Snapshot.open(@guard.folder)
    catalog.search_snapshot(edit snapshot, query, listing => {
      if visited > 0 { visited -= 1 } else { visit(listing) }
    })

    page_reads += snapshot.page_reads
  }

  @open_engine_if_missing()
  Searched { work: Counts { page_reads }, had_room: false }
}
