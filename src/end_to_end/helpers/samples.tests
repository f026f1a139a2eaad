// The feeds and stores that tests start from, and the answers that those should give.
import server/scenarios { power_loss, write_file }
import ./running { feed_header, output_of, pages_waiting_in, result_header }

pub fn load_sample() {
  write_file(
    "sample",
    "{feed_header}set,MLB2,Ana,19.90\nset,MLB1,Ana,250\nset,MLB3,\"Zé, Ltda\",\"19,9\"\n",
  )

  expect output_of("s load sample").starts_with("sample: loaded 3 rows, 3 changed")
}

pub fn load_bia() {
  write_file("b.csv", "{feed_header}set,B1,Bia,7\n")
  _ = output_of("s load b.csv")
}

// What a search prints after `load_bia`.
pub const bia = "{result_header}B1,Bia,7.00\n"

// The listings that `load_two_shops` leaves, by price.
pub const two_shops = "A1,Ana,10.00\nB1,Ana B,15.00\nA2,Ana,20.00\nA3,Ana,30.00\nA4,Ana,40.00\n"

pub fn load_two_shops() {
  rows = "set,A1,Ana,10\nset,A2,Ana,20\nset,A3,Ana,30\nset,A4,Ana,40\nset,B1,Ana B,15\n"
  write_file("all.csv", feed_header + rows)
  expect output_of("s load all.csv")
    == "all.csv: loaded 5 rows, 5 changed; deferred 10, merged 0, page reads 1, reads avoided 2\n"
}

// Names are long, so that a few listings take several pages.
pub fn long_name(name: Str) -> Text { name.pad_end(200, '-') }

// Rows that set these listings for Ana, each at `price` plus its number.
pub fn set_rows(numbers: [Int], price: Int) -> Text {
  numbers
    .map(number => "set,{long_name("{number}")},{long_name("Ana")},{price + number}\n")
    .join("")
}

pub fn delete_row(number: Int) -> Text { "delete,{long_name("{number}")},,\n" }

// The lines that a search prints for rows from `set_rows`.
pub fn as_results(rows: Str) -> Text { rows.replace("set,", "").replace("\n", ".00\n") }

// What a search of every price prints. `prices` has what `set_rows` was given for each number.
pub fn answer_for(prices: Map<Int, Int>) -> Text {
  rows = prices.map((number, price) => (price + number, set_rows([number], price))).sorted()
  result_header + as_results(rows.map(row => row.1).join(""))
}

// Two searches that each show every listing from `set_rows`, by different indexes.
pub fn whole_catalog() -> List<Text> { ["s price 0 9999", "s seller {long_name("Ana")}"] }

// Leaves changes waiting that would do harm if they were replayed or applied out of order: listing
// 20 is inserted and then deleted, 3 is deleted, and 5 changes its price and then changes it back.
pub fn load_backlogs(store: Str = "s") {
  write_file("first", feed_header + set_rows(List.filled_by(14, number => number), 100))
  write_file("second", feed_header + set_rows([20], 80) + set_rows([5], 0) + delete_row(3))
  write_file("third", feed_header + delete_row(20) + set_rows([5], 100))
  for command in ["load first", "drain", "load second", "load third"] {
    _ = output_of("{store} {command}")
  }

  expect output_of("{store} stats").contains("changes waiting: 14\n")
}

// The listings that `load_backlogs` leaves. Each has a price of 100 plus its number.
pub const backlog_numbers: List<Int> = [0, 1, 2, 4, 5, 6, 7, 8, 9, 10, 11, 12, 13]

pub data Search { command: Text, answer: Text }

// A search of each kind, and its answer after `load_backlogs`.
pub fn searches_of_backlogs() -> List<Search> {
  by_id = backlog_numbers.sorted_by(number => long_name("{number}"))
  searches: List<(Text, List<Int>)> = [
    ("price 0 999", backlog_numbers),
    ("seller {long_name("Ana")}", by_id),
    ("listing {long_name("5")}", [5]),
  ]

  searches.map(((command, found)) => {
    Search { command, answer: result_header + as_results(set_rows(found, 100)) }
  })
}

// After `load_backlogs`, this keeps six listings, changes one, adds one and so removes six.
pub fn write_next_catalog() -> Text {
  rows = set_rows([0, 2, 4, 8, 10, 12], 100) + set_rows([1, 21], 200)
  write_file("next", feed_header + rows)
  result_header + as_results(rows)
}

// Leaves removals waiting for 198 pages, which is over three batches of idle work.
pub fn load_many_backlogs() {
  numbers = List.filled_by(400, number => 1000 + number)
  write_file("all", feed_header + set_rows(numbers, 0))
  write_file("some", feed_header + numbers.chunks(4).map(group => delete_row(group[0])).join(""))
  for command in ["--max-waiting 0 load all", "load some"] { _ = output_of("s {command}") }
  expect pages_waiting_in(output_of("s stats")) == [198]
}

// Finishes what's left of a merge. The catalog must then have just these listings, and each change
// that was ever deferred must have been merged once.
pub fn expect_merged_once(numbers: [Int], price: Int, change_count: Int) {
  _ = output_of("s drain")
  power_loss()
  counts = "changes deferred: {change_count}\nchanges merged: {change_count}\nchanges waiting: 0\n"
  expect output_of("s stats").contains(counts)

  expected = as_results(set_rows(numbers, price)).lines().sorted()
  for search in whole_catalog() { expect output_of(search).lines()[1..].sorted() == expected }
}

pub fn expect_backlogs_merged_once(extra_changes: Int = 0) {
  expect_merged_once(backlog_numbers, 100, change_count: 32 + extra_changes)
}
