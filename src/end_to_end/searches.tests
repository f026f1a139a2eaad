// What a search prints, and the counts of the reads that were made and avoided.
import server/scenarios { run_command, write_file }
import /src/main { with_store }
import ./helpers/running { feed_header, output_of, result_header }
import ./helpers/samples { load_sample }

test "listings are found by price, seller and id" with scenarios {
  with_store(() => {
    load_sample()
    expect output_of("s price 19,90") == "{result_header}MLB2,Ana,19.90\nMLB3,\"Zé, Ltda\",19.90\n"
    expect output_of("s price 19.91 250") == "{result_header}MLB1,Ana,250.00\n"
    expect output_of("s seller Ana") == "{result_header}MLB1,Ana,250.00\nMLB2,Ana,19.90\n"
    expect output_of("s listing MLB2") == "{result_header}MLB2,Ana,19.90\n"
    expect output_of("s seller An") == result_header
    expect output_of("s price 250 19") == result_header
  })
}

test "each command reports the reads avoided, and stats adds them up" with scenarios {
  with_store(() => {
    load_sample()
    write_file("next", "{feed_header}set,MLB1,Ana,5\n")
    expect output_of("s load next")
      == "next: loaded 1 row, 1 changed; deferred 4, merged 0, page reads 1, reads avoided 2\n"
    expect run_command("s price 5").stderr
      == "deferred 0, merged 5, page reads 1, reads avoided 0\n"
    expect output_of("s stats").lines() == [
      "pages by listing: 1",
      "pages by price: 1",
      "pages by seller: 1",
      "changes deferred: 10",
      "changes merged: 5",
      "changes waiting: 5",
      "pages with changes waiting: 1",
      "reads avoided: 4",
    ]

    _ = output_of("s drain")
    expect output_of("s stats").ends_with("reads avoided: 3\n")
  })
}

test "the reads that a shell's searches avoid are still counted after it ends" with scenarios {
  with_store(() => {
    load_sample()
    session = run_command("s shell", input: "drain\nprice 0 999\nseller Ana\nstats\n")
    expect session.stdout.ends_with("reads avoided: 2\n")
    expect output_of("s stats").ends_with("reads avoided: 2\n")
  })
}
