import random

fn parse(text: Str, kind: Kind = :trusted) -> List<Action> {
  var unread = text.lines().map(line => copy line.bytes).reversed()
  var parser = Parser.new(kind, () => unread.pop())
  actions = unread.reversed().filter_map(line => parser.add_line(line))
  parser.finish()
  actions
}

fn problem_in(text: Str) -> Text { problem_as(:trusted, text) }

fn problem_as(kind: Kind, text: Str) -> Text {
  _ = parse(text, kind) catch e { return "{e.number}: {e.problem}" }
  "none"
}

test "a feed may be written as a program or a Brazilian spreadsheet writes it" {
  text = each(
    "action,listing,seller,price\nset,MLB1,São João,19.90\ndelete,MLB2,,\n",
    "price;note;seller;listing;action\r\n19,9;a, b;São João;MLB1;set\r\n\r\n;;;MLB2;delete",
    "action,listing,seller,price\nset, MLB1 ,\"São João\",\"19,90\"\ndelete,MLB2,Ana,5\n",
  )

  listing = Listing { id: "MLB1", seller: "São João", price: 19.90 }
  expect parse(text) == [Action.set(listing), :delete("MLB2")]
}

const header = "action,listing,seller,price\n"

test problem_in {
  header                           => "none"
  ""                               => "1: the header has no column named action"
  "action,listing,price"           => "1: the header has no column named seller"
  "action;listing;price;a,b"       => "1: the header has no column named seller"
  "action,listing,price,a;b"       => "1: the header has no column named seller"
  "price ,{header}"                => "1: the header has two columns named price"
  "\"{header}set,a,b,1"            => "1: a quote isn't closed"
  "\"a\nb\",{header},set,a,b,"     => "3: the price must be an amount such as 19.90 or 19,90"
  "{header}\nput,a,b,1"            => "3: the action must be set or delete"
  "{header}set,a,b,"               => "2: the price must be an amount such as 19.90 or 19,90"
  "{header}set,a,b,1.500"          => "2: the price must be an amount such as 19.90 or 19,90"
  "{header}set,a,,1"               => "2: the seller must be 1 to 255 bytes, with no control characters"
  "{header}delete,a\u{0}b,,"       => "2: the listing must be 1 to 255 bytes, with no control characters"
  "{header}set,a,\"b,1\nset,c,d,1" => "2: a quote isn't closed"
}

test "a decimal comma that isn't quoted can't pass for a whole price" {
  expect parse("{header}set,a,b,19,90") fails BadLine { number: 2, .. }
}

test "spaces around a cell and the names of other columns don't get a feed refused" {
  text = each(
    "action, listing, seller, price\nset, a, Ana, 1\n",
    "{header}set, a, \"Ana\" , 1\n",
    "action,listing,seller,price,obs; interna\nset,a,Ana,1,x\n",
    "action,listing,seller,price,\"obs\ninterna\"\nset,a,Ana,1,x\n",
    "action;listing;seller;price;foto;foto\nset;a;Ana;1;x;y\n",
  )

  expect parse(text) == [Action.set(Listing { id: "a", seller: "Ana", price: 1 })]
}

// Writes a row as a spreadsheet or a person might, with quotes and spaces that it may not need.
fn write_row(edit rng: random.Rng, cells: [Text], separator: Str) -> Text {
  written = cells.map(cell => {
    is_quoted = [separator, "\"", "\n"].any(special => cell.contains(special)) or rng.below(3) == 0
    text = if is_quoted { "\"{cell.replace("\"", "\"\"")}\"" } else { copy cell }
    " ".repeat(rng.below(2)) + text + " ".repeat(rng.below(2))
  })

  written.join(separator) + "\n"
}

const other_cells: List<Text> = ["", "foto", "a,b,c,d,e,f,g", "a;b;c;d;e;f;g", "32\"", "a\n\nb"]

test "a feed's rows don't depend on how it's laid out" (listing: Listing, seed: u32) {
  var rng = random.new(seed)
  (id, seller) = (listing.id.trim(), listing.seller.trim())
  var pairs: List<(Text, Text)> = [
    ("action", "set"),
    ("listing", id),
    ("seller", seller),
    ("price", listing.price.text()),
  ]
  for _ in 0..rng.below(4) {
    pairs.push((other_cells[rng.below(other_cells.size)], other_cells[rng.below(other_cells.size)]))
  }

  rng.shuffle(edit pairs)
  separator = each(",", ";")
  text = write_row(edit rng, pairs.map(pair => pair.0), separator)
    + write_row(edit rng, pairs.map(pair => pair.1), separator)
  has_control = (id + seller).chars.any(char => 0x80 <= Int(char) <= 0x9f)
  if id.is_empty() or seller.is_empty() or has_control {
    expect problem_in(text).contains("must be 1 to 255 bytes")
  } else {
    expect parse(text) == [Action.set(Listing { id, seller, price: listing.price })]
  }
}

// The limit is written out here, so that a change to the code's fails the test.
test "a row or a header may be as long as 1 MiB, not counting its line break" {
  (size, line_break) = (each(5000, 1_048_576, 1_048_577), each("\n", "\r\n"))
  long_line = each(1, 2)
  var lines: List<Text> = ["action,listing,seller,price,description", "set,a,Ana,1,"]
  lines[long_line - 1] = lines[long_line - 1].pad_end(size, 'x')
  text = lines.join(line_break) + line_break
  if size <= 1_048_576 {
    expect parse(text) == [Action.set(Listing { id: "a", seller: "Ana", price: 1 })]
  } else {
    expect problem_in(text) == "{long_line}: a row is too long"
  }
}

test "a listing is set with any character in its names but a control character" {
  (column, place) = (each("listing", "seller"), each("a_b", "_b", "a_"))
  for code in 0..0x2100 {
    written = place.replace("_", "{Char.of(u32(code)) else panic("it isn't a surrogate")}")
    cell = "\"{written.replace("\"", "\"\"")}\""
    text = header + if column == "listing" { "set,{cell},x,1\n" } else { "set,x,{cell},1\n" }
    name = written.trim()  // Spaces around a cell are dropped, and so are tabs and line breaks.
    if (code < 0x20 or 0x7f <= code <= 0x9f) and name.size > 1 {
      expect problem_in(text)
        == "2: the {column} must be 1 to 255 bytes, with no control characters"
    } else {
      expect parse(text) is [:set(added)]
        and name == if column == "listing" { added.id } else { added.seller }
    }
  }
}

test "a seller's feed may leave out the seller, whose name a delete row may get wrong" {
  text = each(
    "action,listing,price\nset,a,1\ndelete,b,\n",
    "price;listing;action;a,b,c,d\n1,00;a;set;\n;b;delete;\n",
    "{header}set,a,,1\ndelete,b,Bia,\n",
    "{header}set,a,\" \",1\ndelete,b,\u{1},\n",
    "{header}set,a, Ana ,1\ndelete,b,,\n",
  )

  expect parse(text, :updates("Ana"))
    == [Action.set(Listing { id: "a", seller: "Ana", price: 1 }), :delete("b")]
}

fn problem_in_updates(text: Str) -> Text { problem_as(:updates("Ana"), text) }

test problem_in_updates {
  "listing,seller,price"   => "1: the header has no column named action"
  "action,seller,price"    => "1: the header has no column named listing"
  "action,listing,seller"  => "1: the header has no column named price"
  "seller,{header}"        => "1: the header has two columns named seller"
  "{header}set,a,\u{9b},1" => "2: the seller must be 1 to 255 bytes, with no control characters"
}

test "a whole catalog may leave out the action too, and every row is then a set" {
  text = each("listing,price\na,1\n", "listing;price\r\na;1,00\r\n", "{header}set,a,,1\n")
  expect parse(text, :whole_catalog("Ana"))
    == [Action.set(Listing { id: "a", seller: "Ana", price: 1 })]
}

fn problem_in_catalog(text: Str) -> Text { problem_as(:whole_catalog("Ana"), text) }

test problem_in_catalog {
  "listing,price"     => "none"
  ""                  => "1: the header has no column named listing"
  "listing,seller"    => "1: the header has no column named price"
  "action,{header}"   => "1: the header has two columns named action"
  "{header},a,Ana,1"  => "2: the action must be set or delete"
  "listing,price\na," => "2: the price must be an amount such as 19.90 or 19,90"
}
