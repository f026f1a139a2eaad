// Replaces a seller's catalog, by removing those of their listings that a feed doesn't name.
import ./catalog { Action, Trespass }
import ./engine { Engine }
import ./listing { Name }

pub type Limit = Int where it >= 0

pub data TooManyRemoved { unnamed_count: Size, old_count: Size, limit: Limit }

// `is_named` has each id that the seller had before the feed, and whether a row has named it. They
// stay in order, so that removing them reads each page of the index by id once.
pub type Replacement { seller: Name, is_named: Map<Name, Bool> }

// This comes before the feed's first row is applied.
pub fn Replacement.start(edit engine: Engine, seller: Name) -> Replacement {
  proved require engine.is_sound()
  claim if succeeds { engine.is_sound() }

  var is_named = Map<Name, Bool>()
  catalog.search(edit engine, :seller(seller), listing => { is_named[listing.id] = false })
  Replacement { seller, is_named }
}

pub fn Replacement.note_row(edit self, action: Action) {
  claim @seller == old @seller and @is_named.size == old @is_named.size
  claim every id: Name {
    @is_named.get(id) == (old @is_named).get(id).map(was_named => was_named or id == action.id())
  }

  if edit @is_named.get(action.id()) is some(is_named) { is_named = true }
}

// Removes the listings that no row named, and returns how many there were. There's a limit, since
// a feed that's cut just after a line break looks whole.
pub fn Replacement.finish(self, edit engine: Engine, max_removed: Limit?) -> Size {
  proved require engine.is_sound()
  claim if succeeds { engine.is_sound() }

  // It deletes just the seller's old ids that no row named, and all of them.
  claim before catalog.apply(_, action, for_seller) {
    for_seller == @seller and action is :delete(id) and @is_named.get(id) == false
  }

  claim if succeeds {
    every id, is_named in @is_named {
      is_named or any catalog.apply(_, action, _) returned _ { action == :delete(id) }
    }
  }

  claim if succeeds { result == catalog.apply.calls.size }

  // However short the feed is, the shop keeps half of its listings unless the operator says so.
  claim if max_removed is some(limit) {
    catalog.apply.calls.size <= limit
  } else {
    2 * catalog.apply.calls.size <= @is_named.size + 1
  }

  (old_count, unnamed_count) = (@is_named.size, @is_named.count((_, is_named) => not is_named))
  limit = max_removed else old_count.ceil_div(2)
  if unnamed_count > limit { fail TooManyRemoved { unnamed_count, old_count, limit } }
  for id, is_named in @is_named {
    invariant catalog.apply.calls.size + _rest.entry_list().count(entry => not entry.value)
      == unnamed_count

    if is_named { continue }
    _ = catalog.apply(edit engine, :delete(id), @seller) catch Trespass(_) {
      panic("the indexes agree on whose a listing is")
    }
  }

  unnamed_count
}
