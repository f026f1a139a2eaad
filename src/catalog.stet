// Listings, kept in step across the engine's three indexes.
import ./directory { Index }
import ./engine { Engine }
import ./listing { Listing, Name, Query }
import ./snapshot { Snapshot }
import ./walk { RowRange }

pub type Action = set(Listing) | delete(Name)

pub fn Action.id(self) -> read Name {
  match self {
    :set(listing) => listing.id
    :delete(id) => id
  }
}

// Why an action can't be taken on a seller's behalf.
pub table Trespass   | message: Str {
  names_another      | "the row names another seller"
  belongs_to_another | "the listing belongs to another seller"
}

// Returns false if the catalog was already as the action asks. An action that's taken for a seller
// is kept to their own listings, and any other is trusted with them all.
pub fn apply(edit engine: Engine, action: Action, for_seller: Name? = none) -> Bool {
  proved require engine.is_sound()
  claim if succeeds { engine.is_sound() }

  // A seller only changes an id that the lookup found to be free or theirs.
  claim before Engine.change(_, _, _) {
    if for_seller is some(seller) {
      last find(_, id) returned found
        and id == action.id()
        and (found?.seller else seller) == seller
    }
  }

  // No row that a seller inserts or removes, in any index, is that of another seller's listing.
  claim before Engine.change(_, index, change) {
    if for_seller is some(seller) {
      every other: Listing { other.seller == seller or change.row() != other.row(index) }
    }
  }

  (before, after): (Listing?, Listing?) = match action {
    :set(listing) => (find(edit engine, listing.id), listing)
    :delete(id) => (find(edit engine, id), none)
  }

  if for_seller is some(seller) and trespass(seller, before, after) is some(reason) { fail reason }
  if before == after { return false }
  for index in Index.all {
    if before is some(listing) { engine.change(index, :remove(listing.row(index))) }
    if after is some(listing) { engine.change(index, :insert(listing.row(index))) }
  }

  true
}

fn trespass(seller: Name, before: Listing?, after: Listing?) -> Trespass? {
  claim (result is none) == ((before?.seller else seller) == seller == (after?.seller else seller))

  if after is some(listing) and listing.seller != seller { return :names_another }
  if before is some(listing) and listing.seller != seller { return :belongs_to_another }
  none
}

pub fn search<E>(edit engine: Engine, query: Query, visit: fn(Listing) fails E) {
  proved require engine.is_sound()
  claim if succeeds { engine.is_sound() }

  search_with(query, visit, (range, visit_row) => engine.scan(range, visit_row))
}

pub fn search_snapshot<E>(edit snapshot: Snapshot, query: Query, visit: fn(Listing) fails E) {
  search_with(query, visit, (range, visit_row) => snapshot.scan(range, visit_row))
}

// Visits the listings that match, by price and then id for a range of prices, and otherwise by id.
// It's inline so that `search` can prove what its `scan` does to the engine.
inline fn search_with<E>(
  query: Query,
  visit: fn(Listing) fails E,
  scan: fn(RowRange, fn([u8]) fails E) fails E,
) {
  range = query.rows()
  scan(range, row => visit(listing_in(range.index, row)))
}

fn listing_in(index: Index, row: [u8]) -> Listing {
  Listing.from_row(index, row) else panic("an index holds only listings")
}

fn find(edit engine: Engine, id: Name) -> Listing? {
  proved require engine.is_sound()
  claim if succeeds { engine.is_sound() }

  var found: Listing? = none
  search(edit engine, :listing(id), listing => { found = listing })
  found
}
