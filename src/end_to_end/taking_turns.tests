// Several runs that want the store at the same time.
import server/scenarios {
  CommandResult, check_concurrent, run_command, start_command, wait, write_file,
}
import /src/main { with_store }
import ./helpers/running { feed_header, in_use, output_of, result_header }
import ./helpers/samples { load_sample }

test "another run gives up on a store that a shell holds" with scenarios {
  with_store(() => {
    _ = start_command("s shell")
    wait(1s)
    expect run_command("s --wait 1s stats") == CommandResult { exit_code: 3, stderr: in_use }
  })
}

test "another run waits 30 s for the store, unless it's told otherwise" with scenarios {
  with_store(() => {
    _ = start_command("s shell")
    wait(1s)
    other = start_command("s stats")
    expect other.wait_for_exit(29s) is none and other.wait_for_exit(2s) == 3
  })
}

table Concurrent | arguments: Str {
  load_one       | "s load one"
  load_other     | "s load other"
  drain          | "s drain"
  search         | "s price 0 999"
  load_for_bia   | "s load --seller Bia claim"
  replace_ana    | "s replace --max-removed 2 Ana claim"
}

test "two commands at once act as if one ran after the other" (
  first: Concurrent,
  second: Concurrent,
) with scenarios {
  with_store(() => {
    load_sample()
    write_file("one", "{feed_header}set,MLB1,Ana,1\ndelete,MLB2,,\n")
    write_file("other", "{feed_header}set,MLB2,Ana,2\n")
    write_file("claim", "action,listing,price\nset,MLB7,7\n")  // Only one seller can have this id.
    check_concurrent(
      first.arguments,
      second.arguments,
      reads: ["s price 0 999", "s seller Ana"],
      busy: ["another run is using the store"],
    )
  })
}

test "if shared shells and another run all want one free id at once, just one gets it"
    with scenarios {
  delays = [each(0ms, 10ms), each(0ms, 10ms, 225ms)]
  with_store(() => {
    write_file("claim", "action,listing,price\nset,MLB7,7\n")
    shells = [start_command("s shell --share"), start_command("s shell --share")]
    for shell in shells { shell.type_text("listing MLB7\n") }  // Each now has that page cached.
    wait(2s)

    shells[0].type_text("load --seller Seller0 claim\n")
    wait(delays[0])
    shells[1].type_text("load --seller Seller1 claim\n")
    wait(delays[1])
    other = start_command("s load --seller Seller2 claim")
    wait(2s)
    for shell in shells { shell.close_input() }
    exit_codes = [shells[0], shells[1], other].map(process => process.wait_for_exit(1s))
    expect exit_codes.count(code => code == 1) == 2

    winner = exit_codes.find(0) else panic("one load is accepted")
    expect output_of("s price 7") == "{result_header}MLB7,Seller{winner},7.00\n"
  })
}
