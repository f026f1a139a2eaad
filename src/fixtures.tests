// What the tests of single modules start from. Each test file provides its own fake disk.
import io
import ./engine { Engine, Settings }
import ./journal

// The folder called store, which is empty at first.
pub fn store_folder() -> io.Folder { io.Folder.open_or_create("store") }

// That folder, once it has a journal. A new one has no records.
pub fn folder_with_journal() -> io.Folder {
  folder = store_folder()
  journal.create(folder)
  folder
}

// Does some work in an engine of its own, and commits it. None of its pages stays in memory.
pub fn commit_work(folder: io.Folder, settings: Settings, work: fn(edit Engine)) {
  var engine = Engine.open(folder, settings)
  work(edit engine)
  engine.commit()
}
