import io
import random
import system { FakeDisk }
import ./engine { Settings }
import ./fixtures { folder_with_journal }
import ./listing { Price }

with Fs, Disk, FileInfo, FileControl = FakeDisk.new()

// Names are long, so that a few dozen listings take many pages.
fn name_of(number: Int) -> Name { "{number}".pad_end(100 + number % 4 * 50, '-') }

fn price_of(number: Int) -> Price {
  listing.parse_price("{number}.90") else panic("it's a price")
}

fn found(edit engine: Engine, query: Query) -> List<Listing> {
  var listings = List<Listing>()
  search(edit engine, query, listing => listings.push(listing))
  listings
}

fn found_in_snapshot(folder: io.Folder, query: Query) -> List<Listing> {
  var snapshot = Snapshot.open(folder), listings = List<Listing>()
  search_snapshot(edit snapshot, query, listing => listings.push(listing))
  listings
}

fn found_in_model(model: Map<Text, Listing>, query: Query) -> List<Listing> {
  by_id = model.values().sorted_by(listing => listing.id[..])
  match query {
    :listing(id) => by_id.filter(listing => listing.id == id)
    :seller(seller) => by_id.filter(listing => listing.seller == seller)
    :prices(low, high) => {
      by_id.filter(listing => low <= listing.price <= high).sorted_by(listing => listing.price)
    }
  }
}

fn expect_all_searches_agree(edit engine: Engine, model: Map<Text, Listing>) {
  expect found(edit engine, :prices(0, 99)) == found_in_model(model, :prices(0, 99))
  for number in 0..8 {
    query = Query.seller(name_of(number))
    expect found(edit engine, query) == found_in_model(model, query)
  }
}

type SmallCache = Int where 1 <= it <= 8

test "searches agree with a plain map of listings" (
  seed: u32,
  cache_pages: SmallCache,
  max_waiting: u8,
) {
  folder = folder_with_journal()
  settings = Settings { cache_pages, max_waiting }
  var engine = Engine.open(folder, settings), rng = random.new(seed)
  var model = Map<Text, Listing>(), committed = Map<Text, Listing>()
  for step in 0..350 {
    // Deleting most of the catalog empties pages in every index, whose keys are then used again.
    if step == 250 {
      expect_all_searches_agree(edit engine, model)
      for listing in found_in_model(model, :prices(0, 26)) {
        expect apply(edit engine, :delete(listing.id))
        _ = model.swap_remove(listing.id)
      }
    }

    (id, seller, price) = (name_of(rng.below(70)), name_of(rng.below(8)), price_of(rng.below(30)))
    match rng.below(40) {
      0 => {
        engine = Engine.open(folder, settings)
        model = committed
      }
      1..=5 => {
        engine.commit()
        committed = model
      }
      6..=9 => {
        queries: List<Query> = [:listing(id), :seller(seller), :prices(price, price + 3)]
        query = queries[rng.below(3)]
        expect found_in_snapshot(folder, query) == found_in_model(committed, query)
        expect found(edit engine, query) == found_in_model(model, query)
      }
      10..=16 => expect apply(edit engine, :delete(id)) == (model.swap_remove(id) is not none)
      17 => engine.drain(2)
      else => {
        listing = Listing { id, seller, price }
        expect apply(edit engine, :set(listing)) == (model.get(id) != listing)
        model[id] = listing
      }
    }
  }

  expect_all_searches_agree(edit engine, model)
}

test "an action for a seller is kept to their own listings, and one that's refused changes nothing" {
  (owner, named): (Name?, Name?) = (each(none, "Ana", "Ana B", "ana"), each(none, "Ana", "Ana B"))
  price: Price = each(1, 2)
  folder = folder_with_journal()
  var engine = Engine.open(folder, Settings { cache_pages: 1, max_waiting: 100 })
  before = owner.map(seller => Listing { id: "a", seller, price: 1 })
  if before is some(listing) { expect apply(edit engine, :set(listing)) }
  after = named.map(seller => Listing { id: "a", seller, price })
  action: Action = if after is some(listing) { :set(listing) } else { :delete("a") }

  var left = before
  if named == "Ana B" {
    expect apply(edit engine, action, for_seller: "Ana") fails Trespass.names_another
  } else if owner is some(seller) and seller != "Ana" {
    expect apply(edit engine, action, for_seller: "Ana") fails Trespass.belongs_to_another
  } else {
    expect apply(edit engine, action, for_seller: "Ana") == (before != after)
    left = after
  }

  expected: List<Listing> = if left is some(listing) { [listing] } else { [] }
  queries: List<Query> = [:listing("a"), :prices(0, 99), :seller(left?.seller else "Ana")]
  for query in queries { expect found(edit engine, query) == expected }
}
