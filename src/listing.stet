// A listing, and the row that stands for it in each index.
import ./directory { Index }
import ./page { Row }
import ./walk { RowRange }

const max_name_size = 255  // so that a page always holds several rows

pub const name_rule = "must be 1 to 255 bytes, with no control characters"

pub const seller_rule =
  "must be 1 to 255 bytes of UTF-8, with no control characters and no spaces around it"

pub const price_rule = "must be an amount such as 19.90 or 19,90"

// A listing's id or a seller's name. It has no zero byte, so one can end it in a row.
pub type Name = Text
  where 1 <= it.size <= max_name_size and it.bytes.all(byte => byte >= ' ' and byte != 0x7f),
    "must be 1 to 255 bytes, with no control characters"

// A Name may have the control characters that are past ASCII, since some stores already have such
// listings, which can still be found and deleted. A feed lets no more in, and drops the spaces
// around a name.
pub fn can_be_set(name: Str) -> Bool {
  name == name.trim() and not name.chars.any(char => char is '\u{80}'..='\u{9f}')
}

// Reads the name of a seller whose feed is to be loaded.
pub fn parse_seller(written: [u8]) -> Name? {
  name = try Name.of(try written.utf8())
  if can_be_set(name) { name } else { none }
}

pub type Reais = Decimal(2)
pub type Price = Reais where it >= 0

pub data Listing { id: Name, seller: Name, price: Price }

// Reads 19.90 or 19,90. A third decimal is refused even if it's zero, since 1.500 may mean 1500.
pub fn parse_price(text: Str) -> Price? {
  plain = text.replace(",", ".")
  (whole, fraction) = plain.cut('.')
  if whole.parse_digits(10) is none { return none }
  if fraction is some(digits) and (digits.size > 2 or digits.parse_digits(10) is none) {
    return none
  }

  Price.of(try Reais.read(plain))
}

// Every row has the whole listing, so a search reads only one index. Rows sort by their first
// field, and then by the listing's id.
pub fn Listing.row(self, index: Index) -> Row {
  price = u64(@price.units).be_bytes()
  match index {
    :by_listing => concat([@id, [0], @seller, [0], price])
    :by_seller => concat([@seller, [0], @id, [0], price])
    :by_price => concat([price, @id, [0], @seller])
  }
}

pub fn Listing.from_row(index: Index, row: [u8]) -> Listing? {
  (price_bytes, names) = match index {
    :by_listing | :by_seller => (row.last_items(8), try row.slice(0, row.size - 9))
    :by_price => (row.first_items(8), try row.slice(8, row.size))
  }

  price = try Price.of(Reais.units(try Int.of(try price_bytes.be64(0))))
  (first, some(second)) = (try names.utf8()).cut(0) else return none
  (id, seller) = if index is :by_seller { (second, first) } else { (first, second) }
  Listing { id: try Name.of(id), seller: try Name.of(seller), price }
}

// A range of prices includes both of its ends.
pub type Query = listing(Name) | seller(Name) | prices(low: Price, high: Price)

pub spec fn Query.matches(self, listing: Listing) -> Bool {
  match self {
    :listing(id) => listing.id == id
    :seller(seller) => listing.seller == seller
    :prices(low, high) => low <= listing.price <= high
  }
}

pub fn Query.rows(self) -> RowRange {
  match self {
    :listing(id) => starting_with(:by_listing, id)
    :seller(seller) => starting_with(:by_seller, seller)
    :prices(low, high) => RowRange {
      index: :by_price,
      from: copy u64(low.units).be_bytes()[..],
      until: copy (u64(high.units) + 1).be_bytes()[..],
    }
  }
}

fn starting_with(index: Index, name: Name) -> RowRange {
  RowRange { index, from: concat([name, [0]]), until: concat([name, [1]]) }
}

// A search's range has the row of every listing that matches it, and of no other.
pub proof fn range_is_exact(query: Query, listing: Listing) {
  range = query.rows()
  row = listing.row(range.index)
  claim (range.from <= row < range.until) == query.matches(listing)

  if query is :listing(id) { name_decides(id, listing.id, row) }
  if query is :seller(seller) { name_decides(seller, listing.seller, row) }
  if query is :prices(_, _) {
    price_decides(range.from, row)
    price_decides(range.until, row)
  }
}

proof fn name_decides(wanted: [u8], name: [u8], row: [u8]) {
  require wanted.size <= max_name_size, name.size <= max_name_size, (name + [0]).is_prefix_of(row)
  require every byte in wanted { byte >= ' ' }, every byte in name { byte >= ' ' }
  claim (wanted + [0] <= row < wanted + [1]) == (name == wanted)

  size = wanted.common_prefix(name).size
  less_past(row, wanted + [0], size)
  less_past(row, wanted + [1], size)
  if name == wanted { less_past(row, wanted + [0], size + 1) }
}

proof fn price_decides(limit: [u8], row: [u8]) {
  require limit.size == 8, row.size >= 8
  claim (row < limit) == (big_endian(row[..8]) < big_endian(limit))
}
