// Replaces a seller's catalog, by removing those of their listings that a feed doesn't name.
import ./catalog { Action, Trespass }
import ./engine { Engine }
import ./listing { Name }

pub type Limit = Int where it >= 0

pub data TooManyRemoved { unnamed_count: Size, old_count: Size, limit: Limit }

// `unnamed` has the ids that the seller had before the feed, and that no row has named so far.
pub type Replacement { seller: Name, old_count: Size, unnamed: Set<Name> }

// This comes before the feed's first row is applied.
pub fn Replacement.start(edit engine: Engine, seller: Name) -> Replacement {
  proved require engine.is_sound()
  claim if succeeds { engine.is_sound() }

  var unnamed = Set<Name>()
  catalog.search(edit engine, :seller(seller), listing => { _ = unnamed.add(listing.id) })
  Replacement { seller, old_count: unnamed.size, unnamed }
}

pub fn Replacement.note_row(edit self, action: Action) {
  match action {
    :set(listing) => _ = @unnamed.swap_remove(listing.id)
    :delete(id) => _ = @unnamed.swap_remove(id)
  }
}

// Removes the listings that no row named, and returns how many there were. There's a limit, since
// a feed that's cut just after a line break looks whole.
pub fn Replacement.finish(self, edit engine: Engine, max_removed: Limit?) -> Size {
  proved require engine.is_sound()
  claim if succeeds { engine.is_sound() }

  limit = max_removed else @old_count.ceil_div(2)
  if @unnamed.size > limit {
    fail TooManyRemoved { unnamed_count: @unnamed.size, old_count: @old_count, limit }
  }

  // In order, so that each page of the index by id is read once.
  for id in @unnamed.keys().sorted() {
    _ = catalog.apply(edit engine, :delete(id), @seller) catch Trespass(_) {
      panic("the indexes agree on whose a listing is")
    }
  }

  @unnamed.size
}
