import random
import system { FakeDisk }
import ./fixtures { commit_work, folder_with_journal }

with Fs, Disk, FileInfo, FileControl = FakeDisk.new()

// Rows are long, so that a few dozen of them take several pages.
fn row_of(key: u8) -> page.Row { List.filled(120 + Int(key) % 5 * 100, key) }

fn Engine.keys_between(edit self, from: u8, until: u8) -> List<u8> {
  var keys = List<u8>()
  @scan(RowRange { index: :by_price, from: [from], until: [until] }, row => {
    expect row == row_of(row[0])
    keys.push(row[0])
  })

  keys
}

// Inserts the key if the model lacks it, and otherwise removes it.
fn Engine.toggle(edit self, edit model: Set<u8>, key: u8) {
  if model.swap_remove(key) {
    @change(:by_price, :remove(row_of(key)))
  } else {
    _ = model.add(key)
    @change(:by_price, :insert(row_of(key)))
  }
}

type SmallCache = Int where 1 <= it <= 4

test "the engine agrees with a plain set" (seed: u32, cache_pages: SmallCache, max_waiting: u8) {
  settings = Settings { cache_pages, max_waiting }
  folder = folder_with_journal()
  var engine = Engine.open(folder, settings), rng = random.new(seed)
  var model = Set<u8>(), committed = Set<u8>()
  for _ in 0..300 {
    key = u8(rng.below(100))
    match rng.below(30) {
      0 => {
        engine = Engine.open(folder, settings)
        model = committed
      }
      1..=3 => {
        engine.commit()
        committed = model
      }
      4 | 5 => {
        expected = model.keys().filter(other => key <= other < key + 20).sorted()
        expect engine.keys_between(key, key + 20) == expected
      }
      6 => for other in key..key + 20 {
        if model.has(other) { engine.toggle(edit model, other) }
      }
      7 => engine.drain(key % 3)
      else => engine.toggle(edit model, key)
    }

    expect engine.waiting_changes() <= max_waiting
  }

  expect engine.keys_between(0, 255) == model.keys().sorted()
}

test "emptied pages are given back" {
  folder = folder_with_journal()
  var engine = Engine.open(folder, Settings { cache_pages: 2, max_waiting: 1000 })
  var model = Set<u8>()
  for key in 0..100 { engine.toggle(edit model, u8(key)) }
  engine.commit()
  expect engine.directory.page_count(:by_price) > 8

  for key in 0..100 { engine.toggle(edit model, u8(key)) }
  expect engine.keys_between(0, 255).is_empty()  // This merges the removals that are waiting.
  engine.commit()
  expect engine.directory.page_count(:by_price) == 1
}

test "rewriting a page doesn't grow the files" {
  folder = folder_with_journal()
  var engine = Engine.open(folder, Settings { cache_pages: 2, max_waiting: 1000 })
  var model = Set<u8>()
  for _ in 0..50 {
    engine.toggle(edit model, 1)
    engine.commit()
  }

  expect io.read("store/pages").size <= 4 * page.page_size
  expect io.read("store/journal.a").size + io.read("store/journal.b").size < 500
}

// Commits a page with these keys, and opens the store again so that nothing is in memory.
fn cold_engine_with(folder: io.Folder, keys: [u8], settings: Settings) -> Engine {
  commit_work(folder, settings, (edit engine) => {
    for key in keys { engine.change(:by_price, :insert(row_of(key))) }
  })

  Engine.open(folder, settings)
}

test "a change waits durably, without a read, until its page is read" {
  settings = Settings { cache_pages: 4, max_waiting: 1000 }
  folder = folder_with_journal()
  var engine = cold_engine_with(folder, [1, 2], settings)
  pages_before = io.read("store/pages")
  engine.change(:by_price, :insert(row_of(3)))
  engine.change(:by_price, :remove(row_of(1)))
  engine.commit()
  expect engine.cache.size() == 0 and io.read("store/pages") == pages_before

  engine = Engine.open(folder, settings)
  expect engine.directory.buffer.change_count == 2
  expect engine.keys_between(0, 9) == [2, 3]
  engine.commit()

  engine = Engine.open(folder, settings)
  expect engine.directory.buffer.change_count == 0
  expect engine.keys_between(0, 9) == [2, 3]
}

test "a change that could split its page isn't deferred" {
  // Each of these rows takes 522 bytes, so a page holds seven.
  folder = folder_with_journal()
  var engine =
    cold_engine_with(folder, [4, 9, 14, 19, 24, 29], Settings { cache_pages: 4, max_waiting: 1000 })
  engine.change(:by_price, :insert(row_of(34)))
  expect engine.directory.buffer.change_count == 1 and engine.directory.page_count(:by_price) == 1

  engine.change(:by_price, :insert(row_of(39)))
  expect engine.directory.buffer.change_count == 0 and engine.directory.page_count(:by_price) == 2
  expect engine.keys_between(0, 99) == [4, 9, 14, 19, 24, 29, 34, 39]
}

test "a row that's removed after a merge isn't revived by the insert in the journal" {
  settings = Settings { cache_pages: 4, max_waiting: 1000 }
  folder = folder_with_journal()
  var engine = cold_engine_with(folder, List.filled_by(60, key => u8(key + 10)), settings)
  engine.change(:by_price, :insert(row_of(5)))
  engine.commit()
  expect engine.directory.buffer.change_count == 1

  expect engine.keys_between(0, 9) == [5]
  engine.change(:by_price, :remove(row_of(5)))
  engine.commit()

  engine = Engine.open(folder, settings)
  expect engine.keys_between(0, 9).is_empty()
}

test "a drain or a full buffer merges the largest backlog" {
  settings = Settings { cache_pages: 4, max_waiting: 3 }
  folder = folder_with_journal()
  var engine = cold_engine_with(folder, List.filled_by(60, key => u8(key)), settings)
  for key in [u8(0), 58, 59] { engine.change(:by_price, :remove(row_of(key))) }
  expect engine.waiting_changes() == 3 and engine.waiting_pages() == 2

  if each(true, false) {
    engine.drain(1)
    expect engine.waiting_changes() == 1 and engine.waiting_pages() == 1
  } else {
    engine.change(:by_price, :remove(row_of(30)))
    expect engine.waiting_changes() == 2 and engine.waiting_pages() == 2
  }
}

// The rows are only inserted. An emptied page is dropped later if its removals waited, and the two
// engines' pages then differ.
test "the reads avoided are those that an engine with no buffer really makes" (
  seed: u32,
  cache_pages: SmallCache,
  max_waiting: u8,
) {
  counts = [Size(max_waiting), 0].map(limit => {
    io.remove_tree("store")
    folder = folder_with_journal()
    var engine = Engine.open(folder, Settings { cache_pages, max_waiting: limit })
    var rng = random.new(seed)
    var keys = List.filled_by(150, key => u8(key))
    rng.shuffle(edit keys)
    for key in keys {
      engine.change(:by_price, :insert(row_of(key)))
      if key % 16 == 0 { _ = engine.keys_between(key, key + 9) }
    }

    engine.counts()
  })

  (buffered, unbuffered) = (counts[0], counts[1])
  expect buffered.reads_avoided == unbuffered.page_reads - buffered.page_reads
  expect unbuffered.deferred == 0 and unbuffered.reads_avoided == 0
}

test "a page whose entry in the free-space map is wrong is reported" {
  folder = folder_with_journal()
  var engine = cold_engine_with(folder, [1, 2], Settings { cache_pages: 4, max_waiting: 1000 })
  id = engine.directory.locate(:by_price, [1])
  leaf = engine.directory.leaf(id)
  place = leaf.place else panic("it was committed")
  engine.directory.set_written(id, place, leaf.free_units + 1)
  expect engine.keys_between(0, 9) fails Damaged.journal
}

test "an engine resumes just when no other has committed, and agrees with a plain set" (
  seed: u32,
  cache_pages: SmallCache,
  max_waiting: u8,
) {
  settings = Settings { cache_pages, max_waiting }
  folder = folder_with_journal()
  var engine = Engine.open(folder, settings), rng = random.new(seed), model = Set<u8>()
  for _ in 0..12 {
    for _ in 0..rng.below(20) { engine.toggle(edit model, u8(rng.below(100))) }
    engine.commit()

    // With so small a cache, the other engine writes to free slots even if it never commits.
    var other = Engine.open(folder, settings), others_model = model
    for _ in 0..=rng.below(20) { other.toggle(edit others_model, u8(rng.below(100))) }
    is_committed = rng.below(2) == 0
    if is_committed {
      other.commit()
      model = others_model
    }

    expect engine.resume(folder) == not is_committed
    if is_committed { engine = Engine.open(folder, settings) }
    expect engine.keys_between(0, 255) == model.keys().sorted()
  }
}

test "an engine that resumes keeps its cache, and writes to the files that are there now" {
  settings = Settings { cache_pages: 4, max_waiting: 1000 }
  folder = folder_with_journal()
  var engine = cold_engine_with(folder, [1, 2], settings)
  expect engine.keys_between(0, 9) == [1, 2]

  // A restore puts new files under the old names.
  for name in folder.list_names() { folder.save(name, folder.read(name)) }
  expect engine.resume(folder)
  engine.change(:by_price, :insert(row_of(3)))
  engine.commit()
  expect engine.counts().page_reads == 1

  engine = Engine.open(folder, settings)
  expect engine.keys_between(0, 9) == [1, 2, 3]
}

test "an engine doesn't resume with pages that it wrote and never committed" {
  settings = Settings { cache_pages: 1, max_waiting: 1000 }
  folder = folder_with_journal()
  var engine = Engine.open(folder, settings)
  expect io.read("store/pages").size > 0

  _ = Engine.open(folder, Settings { ..settings, cache_pages: 4 })
  expect io.read("store/pages").is_empty() and not engine.resume(folder)
}
