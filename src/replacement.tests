import system { FakeDisk }
import ./engine { Settings }
import ./fixtures { folder_with_journal }
import ./listing { Listing }

with Fs, Disk, FileInfo, FileControl = FakeDisk.new()

fn ids_of(edit engine: Engine, seller: Name) -> List<Name> {
  var ids = List<Name>()
  catalog.search(edit engine, :seller(seller), listing => ids.push(listing.id))
  ids
}

test "the listings that no row names are removed, unless they're past the limit" {
  // The halves are written out, so that they don't share a slip with the code.
  (old_count, half) = each((0, 0), (1, 1), (2, 1), (3, 2), (4, 2), (5, 3))
  named_count = each(0..=old_count)
  max_removed: Limit? = each(none, 0, 1, 4, Int.max_value())

  folder = folder_with_journal()
  var engine = Engine.open(folder, Settings { cache_pages: 1, max_waiting: 100 })
  ids: List<Name> = List.filled_by(old_count, number => "a{number}")
  for id in ids {
    _ = catalog.apply(edit engine, :set(Listing { id, seller: "Ana", price: 1 }))
  }

  _ = catalog.apply(edit engine, :set(Listing { id: "b", seller: "Ana B", price: 1 }))

  // Neither a new id nor one that's named twice changes what's left to remove.
  var replacement = Replacement.start(edit engine, "Ana")
  replacement.note_row(:set(Listing { id: "new", seller: "Ana", price: 1 }))
  for at, id in ids[..named_count] {
    if at != 0 { replacement.note_row(:delete(id)) }
    if at != 1 {
      replacement.note_row(:set(Listing { id, seller: "Ana", price: 1 }))
    }
  }

  (unnamed_count, limit) = (old_count - named_count, max_removed else half)
  if unnamed_count <= limit {
    expect replacement.finish(edit engine, max_removed) == unnamed_count
    expect ids_of(edit engine, "Ana") == ids[..named_count]
  } else {
    expect replacement.finish(edit engine, max_removed) fails TooManyRemoved(refusal)
      and refusal == TooManyRemoved { unnamed_count, old_count, limit }
    expect ids_of(edit engine, "Ana") == ids
  }

  expect ids_of(edit engine, "Ana B") == ["b"]
}
