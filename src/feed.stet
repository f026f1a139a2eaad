// Reads a price feed, a line at a time. It's CSV with a header, separated by commas or semicolons.
import csv
import ./catalog { Action }
import ./listing { Listing, Name }

pub data BadLine { number: Int, problem: Text }

// A feed for a seller needn't name them, and their whole catalog needn't say that a row is a set.
pub type Kind = trusted | updates(seller: Name) | whole_catalog(seller: Name)

pub fn Kind.seller(self) -> Name? {
  match self {
    :trusted => none
    :updates(seller) | :whole_catalog(seller) => seller
  }
}

type Column = action | listing | seller | price

table is_required(column: Column, kind: Kind) -> Bool {
  :action | :whole_catalog(_)                => false
  :seller | :updates(_) or :whole_catalog(_) => false
  _       | _                                => true
}

const max_row_bytes = 1 << 20

// `positions` says where each Column is in a row, unless the feed leaves it out.
pub unique type Parser { kind: Kind, rows: csv.LineReader, positions: List<Int?> }

// Takes just the header's lines from `next_line`.
pub fn Parser.new<E>(kind: Kind, next_line: fn() -> List<u8>? fails E | BadLine) -> Parser {
  header = read_header(next_line)

  // The other columns' names may have either separator in them, so both are tried. If neither
  // works, the mistake that's reported is the likelier one's.
  (likelier, other) = separators_for(header)
  Parser.separated_by(likelier, kind, header) catch mistake {
    Parser.separated_by(other, kind, header) catch _ { fail mistake }
  }
}

// A header has more than one line if a quoted name has a line break in it.
fn read_header<E>(next_line: fn() -> List<u8>? fails E | BadLine) -> List<List<u8>> {
  var header = List<List<u8>>(), size = 0, is_in_quotes = false
  while size <= max_row_bytes and next_line() is some(line) {
    size += line.size + 1
    if count_of('"', [line]) % 2 == 1 { is_in_quotes = not is_in_quotes }
    header.push(line)
    if not is_in_quotes { break }
  }

  header
}

// Both separators, with the likelier one first.
fn separators_for(header: [List<u8>]) -> (csv.Separator, csv.Separator) {
  if count_of(';', header) > count_of(',', header) { (';', ',') } else { (',', ';') }
}

fn count_of(wanted: u8, lines: [List<u8>]) -> Int {
  lines.sum(line => line.count(byte => byte == wanted))
}

fn Parser.separated_by(separator: csv.Separator, kind: Kind, header: [List<u8>]) -> Parser {
  var rows = csv.named_line_reader_with(csv.Options {
    separator,
    leniency: csv.Leniency { trim_around_quotes: true },
    header_rules: csv.HeaderRules { duplicate_names: :first },
    max_row_bytes,
  })

  named = read_columns(edit rows, header)
  positions = Column.all.map(column => position_of(column, kind, named))
  Parser { kind, rows, positions }
}

// Gives `rows` its header, and returns the Column that each cell of it names, if any. A name
// matches whatever its ASCII capitals, and whatever spaces or no-break spaces surround it.
fn read_columns(edit rows: csv.LineReader, header: [List<u8>]) -> List<Column?> {
  for line in header {
    // A no-break space may be outside a name's quotes, so it's replaced before the line is parsed.
    // It takes two bytes, so the line keeps its size.
    plain = line.replace("\u{a0}", "  ")
    if rows.add_line(plain) is :invalid(error) { fail bad_header("{error.message()}") }
  }

  if rows.is_mid_row() and rows.end() is :invalid(error) { fail bad_header("{error.message()}") }
  rows.names.map(cell => {
    name = cell.trim()
    Column.all.first_where(column => name.equals_no_case_ascii(column.name))
  })
}

fn position_of(column: Column, kind: Kind, named: [Column?]) -> Int? {
  if named.count(other => other == column) > 1 {
    fail bad_header("the header has two columns named {column.name}")
  }

  position = named.find(column)
  if position is none and is_required(column, kind) {
    fail bad_header("the header has no column named {column.name}")
  }

  position
}

fn bad_header(problem: Str) -> BadLine { BadLine { number: 1, problem } }

// Returns none if the line doesn't end a row, as when it's blank.
pub fn Parser.add_line(edit self, line: [u8]) -> Action? {
  match @rows.add_line(line) {
    :row => @action()
    :need_input => none
    :invalid(kind) => fail @bad_syntax(kind)
  }
}

pub fn Parser.finish(edit self) {
  if @rows.end() is :invalid(kind) { fail @bad_syntax(kind) }
}

fn Parser.action(self) -> Action {
  word = if @positions[Int(Column.action)] is none { "set" } else { @cell(:action) }
  match word {
    "set" => :set(Listing { id: @new_name(:listing), seller: @seller(), price: @price() })
    "delete" => :delete(@name(:listing))
    else => fail @bad_row("the action must be set or delete")
  }
}

// A column that's left out has empty cells.
fn Parser.cell(self, column: Column) -> Str {
  if @positions[Int(column)] is some(position) { @rows.row[position].trim() } else { "" }
}

fn Parser.seller(self) -> Name {
  if @cell(:seller).is_empty() and @kind.seller() is some(seller) { return seller }
  @new_name(:seller)
}

fn Parser.name(self, column: Column) -> Name { Name.of(@cell(column)) else fail @bad_name(column) }

fn Parser.new_name(self, column: Column) -> Name {
  name = @name(column)
  if not listing.can_be_set(name) { fail @bad_name(column) }
  name
}

fn Parser.price(self) -> listing.Price {
  listing.parse_price(@cell(:price)) else fail @bad_row("the price {listing.price_rule}")
}

fn Parser.bad_name(self, column: Column) -> BadLine {
  @bad_row("the {column.name} {listing.name_rule}")
}

// A mistake in the row that was read last.
pub fn Parser.bad_row(self, problem: Str) -> BadLine { BadLine { number: @rows.line, problem } }

fn Parser.bad_syntax(self, kind: csv.ErrorKind) -> BadLine {
  BadLine { number: @rows.error_line(), problem: "{kind.message()}" }
}
