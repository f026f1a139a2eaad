// `replace`, which takes a feed as a seller's whole catalog.
import server/scenarios { CommandResult, run_command, write_file }
import /src/listing { Listing }
import /src/main { with_store }
import ./helpers/faults {
  Shortage, expect_whole_or_nothing, give_back_room, interrupt_each_file_operation, take_away_room,
}
import ./helpers/running { cut_short_message, feed_header, output_of, result_header }
import ./helpers/samples {
  load_backlogs, load_two_shops, long_name, searches_of_backlogs, two_shops, whole_catalog,
  write_next_catalog,
}

test "replace applies a catalog's rows and removes the rest, unless that's over half"
    with scenarios {
  with_store(() => {
    load_two_shops()
    write_file("new.csv", "action,listing,price\nset,A5,50\n")
    _ = output_of("s load --seller Ana new.csv")
    write_file("short.csv", "{feed_header}set,A1,Ana,11\n")
    expect run_command("s replace Ana short.csv") == CommandResult {
      exit_code: 1,
      stderr: "vitrine: short.csv: it would remove 4 of the seller's 5 listings, and the limit is 3\n",
    }

    // The seller's page is read and merged, so it's only the index by price whose changes wait.
    write_file("full.csv", "listing;price\r\nA1;10,00\r\nA2;19,90\r\nA6;60\r\n")
    expect run_command("s replace Ana full.csv") == CommandResult {
      stdout: "full.csv: loaded 3 rows, 2 changed, 3 removed\n",
      stderr: "deferred 6, merged 6, page reads 2, reads avoided 1\n",
    }

    expect output_of("s stats").contains("changes deferred: 18\nchanges merged: 6\n")
    expect output_of("s stats").ends_with("reads avoided: 5\n")
    expect run_command("s replace Ana full.csv") == CommandResult {
      stdout: "full.csv: loaded 3 rows, 0 changed, 0 removed\n",
      stderr: "deferred 0, merged 0, page reads 2, reads avoided 0\n",
    }

    write_file("drop.csv", "{feed_header}delete,A1,,\ndelete,B1,Ana,\n")
    write_file("other.csv", "{feed_header}set,C1,Caio,5\n")
    refused = "load --seller Ana drop.csv\nload --seller Ana other.csv\nreplace 'Ana B' full.csv\n"
    input = "{refused}load full.csv\nreplace Ana full.csv\nprice 0 100\nlisting A5\n"
    session = run_command("s shell", input: input)
    expect session.exit_code == 1
    expect session.stdout
      == "./full.csv: loaded 3 rows, 0 changed, 0 removed\n"
        + "{result_header}A1,Ana,10.00\nB1,Ana B,15.00\nA2,Ana,19.90\nA6,Ana,60.00\n{result_header}"
    expect session.stderr.lines()[..4] == [
      "vitrine: ./drop.csv: line 3: the listing belongs to another seller",
      "vitrine: ./other.csv: line 2: the row names another seller",
      "vitrine: ./full.csv: line 2: the listing belongs to another seller",
      "vitrine: ./full.csv: line 1: the header has no column named action",
    ]
  })
}

test "a catalog can be emptied and put back, and delete rows aren't counted as removed"
    with scenarios {
  with_store(() => {
    load_two_shops()
    write_file("empty.csv", "listing,price\n")
    write_file("saved.csv", "{result_header}A1,Ana,10.00\nA2,Ana,19.90\nA6,Ana,60.00\n")
    rows = "set,A7,,70\ndelete,A7,,\ndelete,A1,Caio,\ndelete,A2,,\nset,A2,Ana,21\n"
    write_file("mixed.csv", feed_header + rows)
    _ = output_of("s replace Ana saved.csv")
    input = "replace --max-removed 3 Ana empty.csv\nseller Ana\nreplace Ana saved.csv\n"
      + "replace --max-removed 1 Ana mixed.csv\nprice 0 100\n"
    session = run_command("s shell", input: input)
    expect session.exit_code == 0
    expect session.stdout
      == "./empty.csv: loaded 0 rows, 0 changed, 3 removed\n{result_header}"
        + "./saved.csv: loaded 3 rows, 3 changed, 0 removed\n"
        + "./mixed.csv: loaded 5 rows, 5 changed, 1 removed\n"
        + "{result_header}B1,Ana B,15.00\nA2,Ana,21.00\n"
  })
}

test "a saved answer of seller puts that catalog back, whatever is in its names" (listing: Listing)
    with scenarios {
  id = "a{listing.id.first_bytes(200)};\",z".replace("\"", "\"\"")
  seller = "Zé; \"Ltda\", SP"
  with_store(() => {
    write_file("feed", "listing,price\n\"{id}\",{listing.price.text()}\n")
    write_file("empty", "listing,price\n")
    has_control = id.chars.any(char => 0x80 <= Int(char) <= 0x9f)
    expect run_command("s replace '{seller}' feed").exit_code == if has_control { 1 } else { 0 }
    if has_control { return }

    saved = output_of("s seller '{seller}'")
    write_file("saved", saved)
    expect output_of("s replace '{seller}' empty") == "empty: loaded 0 rows, 0 changed, 1 removed\n"
    expect output_of("s replace '{seller}' saved") == "saved: loaded 1 row, 1 changed, 0 removed\n"
    expect output_of("s seller '{seller}'") == saved
  })
}

test "a catalog that changes a listing twice does so each time it's sent" with scenarios {
  with_store(() => {
    write_file("twice", "listing,price\nA1,10\nA1,20\n")
    _ = output_of("s replace Ana twice")
    again = run_command("s replace Ana twice")
    expect again.stdout == "twice: loaded 2 rows, 2 changed, 0 removed\n"
    expect again.stderr.starts_with("deferred 4,")
    expect output_of("s price 0 99") == "{result_header}A1,Ana,20.00\n"
  })
}

test "replace prints plain digits, and reads no page that has only other sellers' listings"
    with scenarios {
  with_store(() => {
    write_file("big", "listing,price\n" + List.filled_by(2002, number => "Z{number},1\n").join(""))
    write_file("empty", "listing,price\n")
    expect output_of("s replace Zé big") == "big: loaded 2002 rows, 2002 changed, 0 removed\n"

    write_file("small", "listing,price\nA1,1\n")
    expect run_command("s replace Ana small").stderr.contains("page reads 2,")

    expect run_command("s replace Zé empty").stderr
      == "vitrine: empty: it would remove 2002 of the seller's 2002 listings, and the limit is 1001\n"
    expect output_of("s replace --max-removed 9223372036854775807 Zé empty")
      == "empty: loaded 0 rows, 0 changed, 2002 removed\n"
    expect output_of("s price 1") == "{result_header}A1,Ana,1.00\n"
  })
}

test "a shell's replace may remove half of the listings, rounded up, and no more" with scenarios {
  (had, limit) = each((5, 3), (2002, 1001))
  rows = List.filled_by(had, number => "A{number},1\n")
  with_store(() => {
    write_file("all", "listing,price\n" + rows.join(""))
    write_file("short", "listing,price\n" + rows[limit + 1..].join(""))
    write_file("half", "listing,price\n" + rows[limit..].join(""))
    _ = output_of("s replace Ana all")
    session = run_command("s shell", input: "replace Ana short\nreplace Ana half\n")
    expect session.exit_code == 1
    expect session.stdout == "./half: loaded {had - limit} rows, 0 changed, {limit} removed\n"

    share = "{limit + 1} of the seller's {had} listings"
    expect session.stderr.lines()[0]
      == "vitrine: ./short: it would remove {share}, and the limit is {limit}"
  })
}

test "a replace with a wrong limit, or with its words missing, changes nothing" with scenarios {
  words =
    each("--max-removed -1 Ana 3", "--max-removed x Ana 3", "--max-removed 3", "Ana", "Ana 3 3")
  with_store(() => {
    write_file("3", "listing,price\na,1\n")
    expect run_command("s replace {words}").exit_code == 2
    session = run_command("s shell", input: "replace {words}\nprice 0 9\n")
    expect session.exit_code == 1 and session.stdout == result_header
    expect session.stderr.starts_with("vitrine: expected load [--seller NAME] FEED, replace [")
  })
}

test "a catalog that's cut within a line is refused for that, and not for what it would remove"
    with scenarios {
  with_store(() => {
    load_two_shops()
    write_file("cut", "listing,price\nA1,1")
    expect run_command("s replace Ana cut")
      == CommandResult { exit_code: 1, stderr: cut_short_message("cut", 2) }
    expect run_command("s replace Ana gone")
      == CommandResult { exit_code: 1, stderr: "vitrine: gone: no such file or folder\n" }
    expect output_of("s price 0 100") == result_header + two_shops
  })
}

test "whatever fails, a replace leaves the whole old catalog or the whole new one" with scenarios {
  set_time_limit(120s)
  options = each("", "--cache-pages 1 --max-waiting 2")
  with_store(() => {
    load_backlogs()
    _ = write_next_catalog()
    expect_whole_or_nothing(
      "s {options} replace {long_name("Ana")} next",
      searches: whole_catalog() + ["s listing {long_name("5")}"],
    )
  })
}

test "whenever a replace runs out of room, it leaves the whole old catalog or the whole new one"
    with scenarios {
  set_time_limit(120s)
  (shortage, options) = (each(Shortage.all), each("", "--cache-pages 1"))
  command = "s {options} replace {long_name("Ana")} next"
  with_store(() => {
    load_backlogs()
    (old_catalog, new_catalog) = (searches_of_backlogs()[0].answer, write_next_catalog())
    (result, running_out) =
      interrupt_each_file_operation(100, () => run_command(command), _ => take_away_room(shortage))

    answers = whole_catalog().map(search => output_of(search))
    expect answers[0].lines().sorted() == answers[1].lines().sorted()
    if result.exit_code == 0 {
      expect answers[0] == new_catalog
    } else {
      expect result.exit_code == 3 and result.stdout == "" and running_out.has_happened
      expect answers[0] == old_catalog or answers[0] == new_catalog
    }

    give_back_room()
    _ = output_of(command)
    expect output_of("s price 0 999") == new_catalog
  })
}
