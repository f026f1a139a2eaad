// These tests run the real main on a simulated machine. Those of the command line and of `init` are
// here, and each other subject has a file in end_to_end/.
import server/scenarios { CommandResult, power_loss, run_command, write_file }
import ./end_to_end/helpers/running { bytes_of, feed_header, files_in, output_of, result_header }
import ./end_to_end/helpers/samples { load_bia, load_sample }

pub fn with_no_store(scene: fn()) { scenarios.run(main, autostart: false, scene) }

// Runs a test on a machine that has an empty store called s.
pub fn with_store(scene: fn()) {
  with_no_store(() => {
    expect run_command("s init") == CommandResult {}
    scene()
  })
}

test "a store goes through each command, from init to a damaged head" with scenarios {
  with_store(() => {
    rows = "set,MLB2,Ana,19.90\nset,MLB1,Ana,250\nset,MLB3,\"Zé, Ltda\",\"19,9\"\nset,MLB1,Bia,5\n"
    write_file("feed.csv", feed_header + rows)
    write_file("bad.csv", "{feed_header}delete,MLB2,,\nset,MLB4,Ana,1.500\n")
    expect run_command("s load feed.csv bad.csv") == CommandResult {
      exit_code: 1,
      stdout: "feed.csv: loaded 4 rows, 4 changed; deferred 10, merged 0, page reads 1, reads avoided 2\n",
      stderr: "vitrine: bad.csv: line 3: the price must be an amount such as 19.90 or 19,90\n",
    }

    expect output_of("s drain 1") == "merged 5 changes into 1 page, 5 still waiting\n"
    expect output_of("s stats")
      == "pages by listing: 1\npages by price: 1\npages by seller: 1\n"
        + "changes deferred: 10\nchanges merged: 5\nchanges waiting: 5\n"
        + "pages with changes waiting: 1\nreads avoided: 1\n"

    write_file("next.csv", "{feed_header}set,MLB1,Bia,19.90\n")
    expect output_of("--max-waiting 0 s load next.csv")
      == "next.csv: loaded 1 row, 1 changed; deferred 0, merged 5, page reads 3, reads avoided 0\n"

    input = "load ../next.csv\nprice 19,9\nprice 250 19\nseller Ana\nlisting MLB3\ndrain\n"
    session = run_command("s shell", input: input)
    expect session.exit_code == 1
    expect session.stderr.starts_with("vitrine: a feed must be inside the folder of feeds\n")
    expect session.stdout
      == "{result_header}MLB1,Bia,19.90\nMLB2,Ana,19.90\nMLB3,\"Zé, Ltda\",19.90\n"
        + result_header
        + "{result_header}MLB2,Ana,19.90\n"
        + "{result_header}MLB3,\"Zé, Ltda\",19.90\n"
        + "merged 0 changes into 0 pages, 0 still waiting\n"

    write_file("s/head", "not a head\n")
    expect run_command("s seller Ana") == CommandResult {
      exit_code: 4,
      stderr: "vitrine: the store is damaged: the head isn't what was written\n",
    }
  })
}

test "init leaves an existing store as it is" with scenarios {
  with_store(() => {
    load_sample()
    expect run_command("s init") == CommandResult {}
    expect output_of("s listing MLB2") == "{result_header}MLB2,Ana,19.90\n"
  })
}

test "init refuses a folder that has other files, and adds none to it" with scenarios {
  with_no_store(() => {
    write_file("photos/cat.txt", "a cat\n")
    expect run_command("photos init")
      == CommandResult { exit_code: 3, stderr: "vitrine: a new store needs an empty folder\n" }
    expect io.list_names("photos") == ["cat.txt"]
  })
}

test "whatever fails, a store is made or can be made again" with scenarios {
  with_no_store(() => {
    first = simulate(() => run_command("s init"))
    if first.exit_code != 0 { _ = output_of("s init") }
    power_loss()
    load_sample()
    expect output_of("s listing MLB2") == "{result_header}MLB2,Ana,19.90\n"
  })
}

test "each kind of failure has its exit code" with scenarios {
  with_store(() => {
    expect run_command("s load gone")
      == CommandResult { exit_code: 1, stderr: "vitrine: gone: no such file or folder\n" }
    expect run_command("s price 1.500").exit_code == 2
    expect run_command("s --cache-pages 0 price 1").exit_code == 2
    expect run_command("t price 1")
      == CommandResult { exit_code: 3, stderr: "vitrine: there's no store in that folder\n" }
    write_file("photos/cat", "")
    expect run_command("photos init")
      == CommandResult { exit_code: 3, stderr: "vitrine: a new store needs an empty folder\n" }

    write_file("s/pages", bytes_of("s/pages").map(byte => byte ^ 1))
    expect run_command("s price 1").exit_code == 4
  })
}

test "the cache and the buffer have the sizes that README.md gives" with scenarios {
  with_store(() => {
    help = output_of("s --help")
    expect help.contains("in memory (at least 1) (1024 by default)")
    expect help.contains("deferred (at least 0) (100000 by default)")
  })
}

test "an option that's given twice is a wrong command line, and changes nothing" with scenarios {
  command = each(
    "s load --seller Ana ana.csv --seller Bia bia.csv",
    "s load --seller Bia --seller=Bia bia.csv",
    "s replace --max-removed 0 --max-removed 9 Bia empty.csv",
    "s --cache-pages 1 --cache-pages 1 seller Bia",
    "--max-waiting 0 s load --seller Bia bia.csv --max-waiting 5",
    "--wait 1s s --wait=1s drain",
    "s shell --feeds . --feeds in",
    "s shell --share --share",
  )

  with_store(() => {
    load_bia()
    write_file("ana.csv", "action,listing,price\nset,A9,5\ndelete,B1,\n")
    write_file("bia.csv", "action,listing,price\nset,B2,8\n")
    write_file("empty.csv", "listing,price\n")
    files = files_in("s")
    result = run_command(command, input: "drain\n")
    expect result.exit_code == 2 and result.stdout == "" and files_in("s") == files
    expect result.stderr.contains("was given twice")
  })
}

test "only a shell takes --share" with scenarios {
  command =
    each("init", "load a", "replace Ana a", "price 1", "seller a", "listing a", "drain", "stats")
  with_store(() => {
    result = run_command("s {command} --share")
    expect result.exit_code == 2 and result.stdout == ""
  })
}
