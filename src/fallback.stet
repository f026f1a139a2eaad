// A search that gives its whole answer even if the store has no room to save. It starts in the
// engine, and if that runs out of room it goes on in a snapshot, which writes nothing.
import io
import ./catalog
import ./counts { Counts }
import ./listing { Listing, Query }
import ./room { finds_room }
import ./snapshot { Snapshot }
import ./store { Store }

// If a search had no room to save, `work` has only its page reads.
pub data Searched { work: Counts, had_room: Bool }

// Visits every listing that matches, once and in order, and saves the merges if there's room.
pub fn search<E>(edit store: Store, query: Query, visit: fn(Listing) fails E) -> Searched {
  proved require store.is_held()

  var visited_count = 0, is_answered = false, page_reads = 0
  if store.take_engine_if_room() is some(opened) {
    var engine = opened
    start = engine.counts()
    had_room = finds_room(store.guard.folder, () => {
      catalog.search(edit engine, query, listing => {
        visit(listing)
        visited_count += 1
      })

      is_answered = true
      engine.commit()
    })

    work = engine.counts().since(start)
    if had_room {
      store.return_engine(engine)
      return Searched { work, had_room }
    }

    page_reads = work.page_reads
  }

  if not is_answered {
    page_reads += finish_in_snapshot(store.guard.folder, query, visited_count, visit)
  }

  store.open_engine_if_missing()
  Searched { work: Counts { page_reads }, had_room: false }
}

// Visits the listings after the first `visited_count`, and returns how many pages it read. A merge
// changes no answer, so the snapshot's answer begins with the listings that the engine gave.
fn finish_in_snapshot<E>(
  folder: io.Folder,
  query: Query,
  visited_count: Int,
  visit: fn(Listing) fails E,
) -> Int {
  var snapshot = Snapshot.open(folder), found_count = 0
  catalog.search_snapshot(edit snapshot, query, listing => {
    found_count += 1
    if found_count > visited_count { visit(listing) }
  })

  snapshot.page_reads
}
