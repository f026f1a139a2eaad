test parse_price {
  "19.90"                => 19.90
  "19,9"                 => 19.90
  "0"                    => 0
  "92233720368547758.07" => 92233720368547758.07
  "92233720368547758.08" => none
  "1.500"                => none
  "1.500,00"             => none
  "-1"                   => none
  "1e3"                  => none
  "1.e3"                 => none
  "19."                  => none
  ""                     => none
}

test "a row reads back as its listing" (listing: Listing, index: Index) {
  expect Listing.from_row(index, listing.row(index)) == listing
}

test "the longest listing fits in a row" {
  name = "x".repeat(255)
  listing = Listing { id: name, seller: name, price: 92233720368547758.07 }
  index = each(Index.all)
  expect Listing.from_row(index, listing.row(index)) == listing
  expect Name.of("{name}x") is none
}

fn Query.covers(self, listing: Listing) -> Bool {
  range = @rows()
  range.from <= listing.row(range.index) < range.until
}

test "a query's range has exactly the rows that match" (listing: Listing, low: Price, high: Price) {
  expect Query.prices(low, high).covers(listing) == (low <= listing.price <= high)
  expect Query.prices(listing.price, listing.price).covers(listing)
}

test "a name doesn't match one that it starts with" {
  stored: Name = each("a", "ab", "ab ", "ab c", "abc")
  listing = Listing { id: stored, seller: stored, price: 1 }
  name: Name = each("a", "ab", "ab ", "abc", "b")
  expect Query.listing(name).covers(listing) == (name == stored)
  expect Query.seller(name).covers(listing) == (name == stored)
}

test "a name has no ASCII control character" {
  byte = u8(each(0..128))
  expect (Name.of("a{Char(byte)}b") is none) == (byte < 0x20 or byte == 0x7f)
}

test "a seller's feed is only for a name that a set row could store, with no spaces around it" {
  good: Name = each("Ana", "Ana B", "São João", "=1+1", "\u{a0}Ana", "x".repeat(255))
  expect parse_seller(good) == good

  bad: Text = each("", " ", " Ana", "Ana ", "Ana\t", "A\nna", "An\u{9b}a", "x".repeat(256))
  expect parse_seller(bad) is none and parse_seller(['J', 'o', 0xe3, 'o']) is none
}
