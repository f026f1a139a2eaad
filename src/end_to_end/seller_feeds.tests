// A feed that's loaded on one seller's behalf.
import server/scenarios { CommandResult, run_command, write_file }
import /src/main { with_store }
import ./helpers/running { feed_header, output_of, result_header }
import ./helpers/samples {
  delete_row, load_backlogs, load_two_shops, long_name, set_rows, two_shops,
}

test "a seller's feed may take a free id, and can't take another seller's" with scenarios {
  with_store(() => {
    load_two_shops()
    write_file("new.csv", "action,listing,price\nset,A5,50\ndelete,Z9,\n")
    write_file("take.csv", "{feed_header}set,A1,Ana,1\nset,B1,,2\n")
    expect run_command("s load --seller Ana new.csv take.csv") == CommandResult {
      exit_code: 1,
      stdout: "new.csv: loaded 2 rows, 1 changed; deferred 2, merged 0, page reads 1, reads avoided 2\n",
      stderr: "vitrine: take.csv: line 3: the listing belongs to another seller\n",
    }

    expect output_of("s price 0 100") == "{result_header}{two_shops}A5,Ana,50.00\n"
    expect run_command("s load new.csv").stderr
      == "vitrine: new.csv: line 1: the header has no column named seller\n"
  })
}

test "a row that isn't the seller's own refuses the feed, and a shell goes on" with scenarios {
  (row, problem): (Str, Str) = each(
    ("set,C1,Caio,5", "the row names another seller"),
    ("set,A2,Ana B,5", "the row names another seller"),
    ("set,B1,Ana B,15", "the row names another seller"),
    ("set,B1,Ana,15", "the listing belongs to another seller"),
    ("delete,B1,Ana,", "the listing belongs to another seller"),
    ("delete,B1,Ana B,", "the listing belongs to another seller"),
    ("set,B1,Caio,x", "the price must be an amount such as 19.90 or 19,90"),
  )

  command = each("load --seller Ana feed", "replace --max-removed 0 Ana feed")
  with_store(() => {
    load_two_shops()
    stats = output_of("s stats")
    write_file("feed", "{feed_header}delete,A1,,\n\n{row}\nset,A9,,9\n")
    expect run_command("s --cache-pages 1 {command}")
      == CommandResult { exit_code: 1, stderr: "vitrine: feed: line 4: {problem}\n" }

    session = run_command("s shell", input: "{command}\nstats\nprice 0 100\n")
    expect session.exit_code == 1 and session.stdout == stats + result_header + two_shops
    expect session.stderr.starts_with("vitrine: ./feed: line 4: {problem}\n")
  })
}

test "a seller's feed that passes prints what a plain load would, counts included" with scenarios {
  options = each("", "--cache-pages 1", "--cache-pages 2 --max-waiting 3")
  with_store(() => {
    load_backlogs()
    expect run_command("t init").exit_code == 0
    load_backlogs("t")

    rows = set_rows([13, 0, 30], 100) + delete_row(7) + delete_row(3) + set_rows([7, 1, 31], 200)
    write_file("next", feed_header + rows)
    expect output_of("s {options} load --seller {long_name("Ana")} next")
      == output_of("t {options} load next")
    expect output_of("s stats") == output_of("t stats")
  })
}

test "a seller's name that no set row could store is a wrong command" with scenarios {
  name: Text = each("", "Ana ", " Ana", "An\u{9b}a", "A\tna", "x".repeat(256))
  command = "{each("load --seller", "replace", "replace --max-removed 0")} '{name}' feed"
  with_store(() => {
    write_file("feed", "action,listing,price\nset,a,1\n")
    expect run_command("s {command}").exit_code == 2
    session = run_command("s shell", input: "{command}\nprice 0 9\n")
    expect session.exit_code == 1 and session.stdout == result_header
    expect session.stderr.starts_with("vitrine: a seller's name must be 1 to 255 bytes")
  })
}
