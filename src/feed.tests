import random

fn parse(text: Str, kind: Kind = :trusted) -> List<Action> {
  var unread = text.lines().map(line => copy line.bytes).reversed()
  var parser = Parser.new(kind, () => unread.pop())
  actions = unread.reversed().filter_map(line => parser.add_line(line))
  parser.finish()
  actions
}

fn problem_in(text: Str) -> Text { problem_as(:trusted, text) }

fn problem_as(kind: Kind, text: Str) -> Text {
  _ = parse(text, kind) catch e { return "{e.number}: {e.problem}" }
  "none"
}

test "a feed may be written as a program or a Brazilian spreadsheet writes it" {
  text = each(
    "action,listing,seller,price\nset,MLB1,São João,19.90\ndelete,MLB2,,\n",
    "price;note;seller;listing;action\r\n19,9;a, b;São João;MLB1;set\r\n\r\n;;;MLB2;delete",
    "action,listing,seller,price\nset, MLB1 ,\"São João\",\"19,90\"\ndelete,MLB2,Ana,5\n",
  )

  listing = Listing { id: "MLB1", seller: "São João", price: 19.90 }
  expect parse(text) == [Action.set(listing), :delete("MLB2")]
}

const header = "action,listing,seller,price\n"

test problem_in {
  header                           => "none"
  ""                               => "1: the header has no column named action"
  "action,listing,price"           => "1: the header has no column named seller"
  "action;listing;price;a,b"       => "1: the header has no column named seller"
  "action,listing,price,a;b"       => "1: the header has no column named seller"
  "price ,{header}"                => "1: the header has two columns named price"
  "\"{header}set,a,b,1"            => "1: a quote isn't closed"
  "\"a\nb\",{header},set,a,b,"     => "3: the price must be an amount such as 19.90 or 19,90"
  "{header}\nput,a,b,1"            => "3: the action must be set or delete"
  "{header}set,a,b,"               => "2: the price must be an amount such as 19.90 or 19,90"
  "{header}set,a,b,1.500"          => "2: the price must be an amount such as 19.90 or 19,90"
  "{header}set,a,,1"               => "2: the seller must be 1 to 255 bytes, with no control characters"
  "{header}delete,a\u{0}b,,"       => "2: the listing must be 1 to 255 bytes, with no control characters"
  "{header}set,a,\"b,1\nset,c,d,1" => "2: a quote isn't closed"
}

test "a decimal comma that isn't quoted can't pass for a whole price" {
  expect parse("{header}set,a,b,19,90") fails BadLine { number: 2, .. }
}

test "spaces around a cell and the names of other columns don't get a feed refused" {
  text = each(
    "action, listing, seller, price\nset, a, Ana, 1\n",
    "{header}set, a, \"Ana\" , 1\n",
    "action,listing,seller,price,obs; interna\nset,a,Ana,1,x\n",
    "action,listing,seller,price,\"obs\ninterna\"\nset,a,Ana,1,x\n",
    "action;listing;seller;price;foto;foto\nset;a;Ana;1;x;y\n",
  )

  expect parse(text) == [Action.set(Listing { id: "a", seller: "Ana", price: 1 })]
}

// Writes a row as a spreadsheet or a person might, with quotes and spaces that it may not need.
fn write_row(edit rng: random.Rng, cells: [Text], separator: Str) -> Text {
  written = cells.map(cell => {
    is_quoted = [separator, "\"", "\n"].any(special => cell.contains(special)) or rng.below(3) == 0
    text = if is_quoted { "\"{cell.replace("\"", "\"\"")}\"" } else { copy cell }
    " ".repeat(rng.below(2)) + text + " ".repeat(rng.below(2))
  })

  written.join(separator) + "\n"
}

const other_cells: List<Text> = ["", "foto", "a,b,c,d,e,f,g", "a;b;c;d;e;f;g", "32\"", "a\n\nb"]

test "a feed's rows don't depend on how it's laid out" (listing: Listing, seed: u32) {
  var rng = random.new(seed)
  (id, seller) = (listing.id.trim(), listing.seller.trim())
  var pairs: List<(Text, Text)> = [
    ("action", "set"),
    ("listing", id),
    ("seller", seller),
    ("price", listing.price.text()),
  ]
  for _ in 0..rng.below(4) {
    pairs.push((other_cells[rng.below(other_cells.size)], other_cells[rng.below(other_cells.size)]))
  }

  rng.shuffle(edit pairs)
  separator = each(",", ";")
  text = write_row(edit rng, pairs.map(pair => pair.0), separator)
    + write_row(edit rng, pairs.map(pair => pair.1), separator)
  has_control = (id + seller).chars.any(char => 0x80 <= Int(char) <= 0x9f)
  if id.is_empty() or seller.is_empty() or has_control {
    expect problem_in(text).contains("must be 1 to 255 bytes")
  } else {
    expect parse(text) == [Action.set(Listing { id, seller, price: listing.price })]
  }
}

// The limit is written out here, so that a change to the code's fails the test.
test "a row or a header may be as long as 1 MiB, not counting its line break" {
  (size, line_break) = (each(5000, 1_048_576, 1_048_577), each("\n", "\r\n"))
  long_line = each(1, 2)
  var lines: List<Text> = ["action,listing,seller,price,description", "set,a,Ana,1,"]
  lines[long_line - 1] = lines[long_line - 1].pad_end(size, 'x')
  text = lines.join(line_break) + line_break
  if size <= 1_048_576 {
    expect parse(text) == [Action.set(Listing { id: "a", seller: "Ana", price: 1 })]
  } else {
    expect problem_in(text) == "{long_line}: a row is too long"
  }
}

test "a listing is set with any character in its names but a control character" {
  (column, place) = (each("listing", "seller"), each("a_b", "_b", "a_"))
  for code in 0..0x2100 {
    written = place.replace("_", "{Char.of(u32(code)) else panic("it isn't a surrogate")}")
    cell = "\"{written.replace("\"", "\"\"")}\""
    text = header + if column == "listing" { "set,{cell},x,1\n" } else { "set,x,{cell},1\n" }
    name = written.trim()  // Spaces around a cell are dropped, and so are tabs and line breaks.
    if (code < 0x20 or 0x7f <= code <= 0x9f) and name.size > 1 {
      expect problem_in(text)
        == "2: the {column} must be 1 to 255 bytes, with no control characters"
    } else {
      expect parse(text) is [:set(added)]
        and name == if column == "listing" { added.id } else { added.seller }
    }
  }
}

test "a seller's feed may leave out the seller, whose name a delete row may get wrong" {
  text = each(
    "action,listing,price\nset,a,1\ndelete,b,\n",
    "price;listing;action;a,b,c,d\n1,00;a;set;\n;b;delete;\n",
    "{header}set,a,,1\ndelete,b,Bia,\n",
    "{header}set,a,\" \",1\ndelete,b,\u{1},\n",
    "{header}set,a, Ana ,1\ndelete,b,,\n",
  )

  expect parse(text, :updates("Ana"))
    == [Action.set(Listing { id: "a", seller: "Ana", price: 1 }), :delete("b")]
}

fn problem_in_updates(text: Str) -> Text { problem_as(:updates("Ana"), text) }

test problem_in_updates {
  "listing,seller,price"   => "1: the header has no column named action"
  "action,seller,price"    => "1: the header has no column named listing"
  "action,listing,seller"  => "1: the header has no column named price"
  "seller,{header}"        => "1: the header has two columns named seller"
  "{header}set,a,\u{9b},1" => "2: the seller must be 1 to 255 bytes, with no control characters"
}

test "a whole catalog may leave out the action too, and every row is then a set" {
  text = each("listing,price\na,1\n", "listing;price\r\na;1,00\r\n", "{header}set,a,,1\n")
  expect parse(text, :whole_catalog("Ana"))
    == [Action.set(Listing { id: "a", seller: "Ana", price: 1 })]
}

fn problem_in_catalog(text: Str) -> Text { problem_as(:whole_catalog("Ana"), text) }

test problem_in_catalog {
  "listing,price"     => "none"
  ""                  => "1: the header has no column named listing"
  "listing,seller"    => "1: the header has no column named price"
  "action,{header}"   => "1: the header has two columns named action"
  "{header},a,Ana,1"  => "2: the action must be set or delete"
  "listing,price\na," => "2: the price must be an amount such as 19.90 or 19,90"
}

// The name with any of its letters in capitals, and any spaces and no-break spaces around it, which
// may be inside or outside quotes.
fn respell(edit rng: random.Rng, name: Str) -> Text {
  spaces: List<Text> = ["", "", " ", "\t", "\u{a0}", " \u{a0}", "\u{a0} \u{a0}"]
  letters = name.char_list().map(char => "{char}")
  var written = letters
    .map(letter => if rng.below(3) == 0 { letter.upper_ascii() } else { copy letter })
    .join("")
  for quote in ["", if rng.below(3) == 0 { "\"" } else { "" }] {
    (left, right) = (spaces[rng.below(spaces.size)], spaces[rng.below(spaces.size)])
    written = "{left}{quote}{written}{quote}{right}"
  }

  written
}

test "a feed gives the same rows or the same refusal, however its columns' names are written" (
  seed: u32,
) {
  kind: Kind = each(:trusted, :updates("Ana"), :whole_catalog("Ana"))
  separator = each(",", ";")
  var rng = random.new(seed)

  // Each name comes with its cells in two rows, and may be left out or repeated.
  var columns = List<[Str; 3]>()
  for column in [
    ["action", "delete", "set"],
    ["listing", "a", "A"],
    ["seller", "", "Bia"],
    ["price", "1", "2"],
    ["list ing", "x", "x"],
    ["prices", "x", "x"],
  ] {
    columns.grow_by([0, 1, 1, 1, 1, 1, 1, 1, 1, 2][rng.below(10)], column)
  }

  rng.shuffle(edit columns)
  lines = [0, 1, 2].map(at => columns.map(column => column[at]).join(separator) + "\n")
  respelled = columns.map(column => respell(edit rng, column[0])).join(separator) + "\n"
  (plain_feed, respelled_feed) = (lines.join(""), respelled + lines[1..].join(""))
  expect problem_as(kind, respelled_feed) == problem_as(kind, plain_feed)
  if problem_as(kind, plain_feed) == "none" {
    expect parse(respelled_feed, kind) == parse(plain_feed, kind)
  }
}

test "below the header, capitals and no-break spaces count" {
  expect problem_in("{header}Set,a,Ana,1") == "2: the action must be set or delete"
  expect problem_in("{header}set\u{a0},a,Ana,1") == "2: the action must be set or delete"
  expect parse("{header}set,\u{a0}A,Ana\u{a0},1")
    == [Action.set(Listing { id: "\u{a0}A", seller: "Ana\u{a0}", price: 1 })]
}
