// A store that a run has open. It keeps the engine from one command to the next.
//
// An engine can't be used after a failure. So work takes the engine out, and returns it only once
// it has committed. A store may let go of its folder's lock, and then does no work until it holds
// that again.
import ./engine { Engine, Settings }
import ./guard { Guard }
import ./room { finds_room, is_lack_of_room }

// Opening an engine may have to clear up an unfinished commit, so with no room there may be none.
pub type Store {
  pub readonly guard: Guard,
  settings: Settings,
  pub readonly engine: Engine? = none,
}
  claim if @engine is some(open) { open.is_sound() }

pub fn Store.open(take guard: Guard, settings: Settings) -> Store {
  proved require guard.is_held()
  claim if succeeds { result.is_held() }

  var store = Store { guard, settings }
  store.open_engine_if_missing()
  store
}

pub fn Store.is_held(self) -> Bool { @guard.is_held() }

// Lets other runs have the store. The engine is kept for its cache.
pub fn Store.let_go(edit self) {
  claim not @is_held()

  @guard.let_go()
}

// Waits for the store if it was let go, and catches up with what other runs have done to it.
pub fn Store.hold_again(edit self) {
  claim if succeeds { @is_held() }

  // No file is touched until the guard has the lock, and has checked the folder.
  claim before Engine.resume(_, _) { Guard.hold_again returned _ }
  claim before Engine.open(_, _) { Guard.hold_again returned _ }
  claim never uses files except [Guard.hold_again, Engine.resume, Engine.open, is_lack_of_room]
  claim if @is_held() and not (old self).is_held() { Guard.hold_again returned _ }

  // The old engine is only kept if it was found to be up to date.
  claim if succeeds and not (old self).is_held() and @engine is not none {
    Engine.resume returned true or Engine.open returned _
  }

  if @is_held() { return }
  @guard.hold_again()
  if @engine.take() is some(kept) {
    var engine = kept, is_current = false
    _ = finds_room(@guard.folder, () => { is_current = engine.resume(@guard.folder) })
    if is_current { @return_engine(engine) }
  }

  @open_engine_if_missing()
}

// Opening an engine cuts off the pages that unfinished work added to the file. If that finds no
// room, the engine stays missing.
pub fn Store.open_engine_if_missing(edit self) {
  proved require @is_held()

  folder = @guard.folder
  _ = finds_room(folder, () => @return_engine(@take_engine()))
}

pub fn Store.take_engine(edit self) -> Engine {
  proved require @is_held()
  claim if succeeds { result.is_sound() }

  @engine.take() else Engine.open(@guard.folder, @settings)
}

// Returns none if there's no engine, and no room to open one.
pub fn Store.take_engine_if_room(edit self) -> Engine? {
  proved require @is_held()
  claim if succeeds and result is some(engine) { engine.is_sound() }

  @open_engine_if_missing()
  @engine.take()
}

pub fn Store.return_engine(edit self, take engine: Engine) {
  proved require engine.is_sound()

  @engine = engine
}
