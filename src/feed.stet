// Reads a price feed, a line at a time. It's CSV with a header, separated by commas or semicolons.
import csv
import ./catalog { Action }
import ./listing { Listing, Name }

pub data BadLine { number: Int, problem: Text }

const columns: List<Text> = ["action", "listing", "seller", "price"]

pub unique type Parser { rows: csv.LineReader }

pub fn Parser.new(header: [u8]) -> Parser {
  var rows = csv.named_line_reader(if header.has(';') { ';' } else { ',' })
  if rows.add_line(header) is :invalid(kind) {
    fail BadLine { number: 1, problem: "{kind.message()}" }
  }

  if columns.first_where(column => not rows.names.has(column)) is some(missing) {
    fail BadLine { number: 1, problem: "the header has no column named {missing}" }
  }

  Parser { rows }
}

// Returns none if the line doesn't end a row, as when it's blank.
pub fn Parser.add_line(edit self, line: [u8]) -> Action? {
  match @rows.add_line(line) {
    :row => @action()
    :need_input => none
    :invalid(kind) => fail @bad_syntax(kind)
  }
}

pub fn Parser.finish(edit self) {
  if @rows.end() is :invalid(kind) { fail @bad_syntax(kind) }
}

fn Parser.action(self) -> Action {
  match @cell("action") {
    "set" => :set(Listing { id: @name("listing"), seller: @name("seller"), price: @price() })
    "delete" => :delete(@name("listing"))
    else => fail @bad_row("the action must be set or delete")
  }
}

fn Parser.cell(self, column: Str) -> Str {
  (@rows.get(column) else panic("the header has been checked")).trim()
}

fn Parser.name(self, column: Str) -> Name {
  Name.of(@cell(column)) else fail @bad_row("the {column} {listing.name_rule}")
}

fn Parser.price(self) -> listing.Price {
  listing.parse_price(@cell("price")) else fail @bad_row("the price {listing.price_rule}")
}

fn Parser.bad_row(self, problem: Str) -> BadLine { BadLine { number: @rows.line, problem } }

fn Parser.bad_syntax(self, kind: csv.ErrorKind) -> BadLine {
  BadLine { number: @rows.error_line(), problem: "{kind.message()}" }
}
