// Loading a feed: its rows, its mistakes, and a load that's cut short or stopped.
import io
import server/scenarios {
  CommandResult, run_command, set_disk_fault, start_command, wait, write_file,
}
import /src/catalog
import /src/engine { Settings }
import /src/fixtures { commit_work }
import /src/listing { Listing, Name }
import /src/main { with_store }
import ./helpers/faults {
  expect_whole_or_nothing, give_back_room, interrupt_each_file_operation, kill_or_fill_disk,
}
import ./helpers/running { cut_short_message, feed_header, output_of, result_header }
import ./helpers/samples {
  as_results, bia, delete_row, load_backlogs, load_bia, load_sample, long_name, set_rows,
  whole_catalog,
}

test "a later row replaces, moves or deletes a listing" with scenarios {
  with_store(() => {
    load_sample()
    rows = "set,MLB1,Bia,5\ndelete,MLB3,,\ndelete,MLB9,,\nset,MLB2,Ana,19.9\nset,MLB1,Bia,6\n"
    write_file("next", feed_header + rows)
    expect output_of("s load next").starts_with("next: loaded 5 rows, 3 changed")
    expect output_of("s price 0 999") == "{result_header}MLB1,Bia,6.00\nMLB2,Ana,19.90\n"
    expect output_of("s seller Ana") == "{result_header}MLB2,Ana,19.90\n"
  })
}

test "a feed with a mistake changes nothing, and stops the feeds after it" with scenarios {
  with_store(() => {
    write_file("good", "{feed_header}set,a,Ana,1\n")
    write_file("bad", "{feed_header}delete,a,,\nset,b,Ana,grátis\n")
    write_file("later", "{feed_header}set,c,Ana,1\n")
    result = run_command("s --cache-pages 1 load good bad later")
    expect result.exit_code == 1 and result.stdout.lines().size == 1
    expect result.stderr
      == "vitrine: bad: line 3: the price must be an amount such as 19.90 or 19,90\n"
    expect output_of("s seller Ana") == "{result_header}a,Ana,1.00\n"
  })
}

test "a name that a terminal may obey is refused, and other names are kept as they are"
    with scenarios {
  with_store(() => {
    write_file("control", "{feed_header}set,MLB3,Ana,1\nset,MLB4,An\u{9b}a,2\n")
    expect run_command("s load control") == CommandResult {
      exit_code: 1,
      stderr: "vitrine: control: line 3: the seller must be 1 to 255 bytes, with no control characters\n",
    }

    rows = "set,MLB5,SÃO JOÃO — Ltda,19.90,{"Fone azul.".repeat(500)}\r\nset,MLB6,=1+1,5,\r\n"
    write_file("long", "action,listing,seller,price,description\r\n{rows}")
    expect output_of("s load long")
      == "long: loaded 2 rows, 2 changed; deferred 4, merged 0, page reads 1, reads avoided 2\n"
    expect output_of("s price 0 1000")
      == "{result_header}MLB6,=1+1,5.00\nMLB5,SÃO JOÃO — Ltda,19.90\n"
  })
}

test "a listing that's already stored with such a name is found, and can be deleted"
    with scenarios {
  (id, seller): (Name, Name) = ("MLB\u{85}", "An\u{9b}a")
  with_store(() => {
    // No feed can add it now, so this does what an older build's load did.
    folder = io.Folder.open_to_edit("s")
    commit_work(folder, Settings { cache_pages: 4, max_waiting: 100 }, (edit engine) => {
      expect catalog.apply(edit engine, :set(Listing { id, seller, price: 2 }))
    })

    searches: List<Text> = ["price 2", "seller {seller}", "listing {id}"]
    for search in searches {
      expect output_of("s {search}") == "{result_header}{id},{seller},2.00\n"
      expect run_command("s shell", input: search).stdout == "{result_header}{id},{seller},2.00\n"
    }

    write_file("next", "{feed_header}delete,{id},{seller},\n")
    expect output_of("s load next").starts_with("next: loaded 1 row, 1 changed")
    for search in searches { expect output_of("s {search}") == result_header }
  })
}

test "capitals and no-break spaces in a header don't change what a feed does" with scenarios {
  with_store(() => {
    write_file("first.csv", "listing,price\nA1,10\nA2,20\nA3,30\na3,40\n")
    write_file("upper.csv", "LISTING; Price\nA1;10\nA2;20\nA3;30\na3;40\n")
    write_file("caps.csv", "Action,listing,price\ndelete,A1,1\nset,A2,20\nset,A3,30\nset,a3,40\n")
    write_file(
      "pasted.csv",
      "action\u{a0},\u{a0} listing,price\ndelete,A2,20\nset,A3,30\nset,a3,40\n",
    )
    _ = output_of("s replace Ana first.csv")
    expect output_of("s replace Ana caps.csv") == "caps.csv: loaded 4 rows, 1 changed, 0 removed\n"
    expect output_of("s listing A1") == result_header

    input = "replace Ana upper.csv\nreplace Ana caps.csv\nreplace Ana pasted.csv\n"
    expect run_command("s shell", input: input).stdout.lines() == [
      "./upper.csv: loaded 4 rows, 1 changed, 0 removed",
      "./caps.csv: loaded 4 rows, 1 changed, 0 removed",
      "./pasted.csv: loaded 3 rows, 1 changed, 0 removed",
    ]

    write_file("other.csv", "listing,Seller,price\nA3,Ana,31\nB9,Bia,4\n")
    expect run_command("s replace Ana other.csv") == CommandResult {
      exit_code: 1,
      stderr: "vitrine: other.csv: line 3: the row names another seller\n",
    }

    write_file("two.csv", "action,listing,seller,price,Price\nset,C1,Caio,5,6\n")
    expect run_command("s load two.csv") == CommandResult {
      exit_code: 1,
      stderr: "vitrine: two.csv: line 1: the header has two columns named price\n",
    }

    expect output_of("s price 0 100") == "{result_header}A3,Ana,30.00\na3,Ana,40.00\n"
  })
}

test "a feed that's cut short doesn't set a wrong price, or delete a listing" with scenarios {
  with_store(() => {
    write_file("whole", "{feed_header}set,MLB1,Ana,927.63\n")
    write_file("cut", "{feed_header}set,MLB2,Ana,10\nset,MLB1,Ana,9")
    expect run_command("s load whole cut") == CommandResult {
      exit_code: 1,
      stdout: "whole: loaded 1 row, 1 changed; deferred 2, merged 0, page reads 1, reads avoided 2\n",
      stderr: cut_short_message("cut", 3),
    }

    write_file("id", "price;seller;action;listing\r\n;;delete;MLB1")
    session = run_command("s shell", input: "load id\nseller Ana\n")
    expect session.exit_code == 1 and session.stdout == "{result_header}MLB1,Ana,927.63\n"
    expect session.stderr.starts_with(cut_short_message("./id", 2))

    write_file("header", feed_header.trim())
    expect run_command("s load header")
      == CommandResult { exit_code: 1, stderr: cut_short_message("header", 1) }
  })
}

// Each line comes with the catalog that it leaves, or with none if its row goes on in the next.
const lines_to_cut: List<(Text, Text?)> = [
  ("\u{feff}\"a", none),
  ("b\",action,listing,seller,price", ""),
  (",set,a,Zé,927.63", "a,Zé,927.63\n"),
  ("", "a,Zé,927.63\n"),
  ("\"c", none),
  ("d\",set,a,Bia,\"1,50\"", "a,Bia,1.50\n"),
]

test "wherever a feed is cut, it loads only if that's just after a whole row" with scenarios {
  (line_break, at) = (each("\n", "\r\n"), each(0..lines_to_cut.size))
  (line, left) = lines_to_cut[at]
  earlier = lines_to_cut[..at].map(pair => pair.0 + line_break).join("")
  whole_line = line + line_break
  kept = each(1..=whole_line.size)
  with_store(() => {
    write_file("feed", concat([earlier, whole_line.bytes[..kept]]))
    result = run_command("s load feed")
    if kept == whole_line.size and left is some(listings) {
      expect result.exit_code == 0 and output_of("s price 0 999") == result_header + listings
    } else {
      expect result.exit_code == 1 and output_of("s price 0 999") == result_header
      if kept < whole_line.size { expect result.stderr == cut_short_message("feed", at + 1) }
    }
  })
}

test "a feed that's still being uploaded doesn't give a price that's cut short" with scenarios {
  (so_far, message): (Str, Text) = each(
    ("set,b,Ana,5\nset,a,Ana,9", cut_short_message("./upload", 3)),
    ("set,b,Ana,5\n", "vitrine: ./upload: it changed while it was read\n"),
  )

  with_store(() => {
    write_file("upload", feed_header + so_far)
    shell = start_command("s shell")
    wait(100ms)

    // The rest arrives while the load is reading the page for its first row.
    set_disk_fault(:stalled("s/pages"))
    shell.type_text("load upload\n")
    wait(100ms)
    write_file("upload", "{feed_header}set,b,Ana,5\nset,a,Ana,927.63\n")
    set_disk_fault(:ok)

    shell.close_input()
    exit_code = shell.wait_for_exit(1s)
    expect output_of("s seller Ana") == result_header
    expect exit_code == 1 and shell.stderr() == message
  })
}

table Rewrite | listing_count: Int {
  same_size   | 20
  longer      | 25
  shorter     | 15
}

test "a feed that's rewritten during its load is refused, or one version is loaded" with scenarios {
  rewrite = each(Rewrite.all)
  command = each("load", "replace {long_name("Ana")}")
  first = set_rows(List.filled_by(20, number => 10 + number), 100)
  second = set_rows(List.filled_by(rewrite.listing_count, number => 10 + number), 200)
  with_store(() => {
    write_file("feed", feed_header + first)
    wait(1s)
    (result, rewriting) = interrupt_each_file_operation(
      60,
      () => run_command("s {command} feed"),
      _ => write_file("feed", feed_header + second),
    )

    found = output_of("s price 0 999")
    if result.exit_code == 0 {
      expect [first, second].any(rows => found == result_header + as_results(rows))
    } else {
      expect result.exit_code == 1 and found == result_header and rewriting.has_happened
    }
  })
}

test "whatever fails, a feed is loaded whole or not at all" with scenarios {
  set_time_limit(120s)
  options = each("", "--cache-pages 1 --max-waiting 2")
  with_store(() => {
    load_backlogs()
    write_file("next", feed_header + delete_row(7) + set_rows([1, 21], 200))
    expect_whole_or_nothing("s {options} load next", searches: whole_catalog())
  })
}

test "a load that's stopped leaves a whole catalog, even if its price completes a checksum"
    with scenarios {
  with_store(() => {
    load_bia()
    write_file("a.csv", "action,listing,price\nset,A1,19723087.55\n")
    (result, _) = interrupt_each_file_operation(
      100,
      () => run_command("s load --seller Ana a.csv"),
      kill_or_fill_disk,
    )

    give_back_room()
    found = output_of("s price 0 99999999")
    expect found == "{bia}A1,Ana,19723087.55\n" or (result.exit_code != 0 and found == bia)
  })
}
