// `shell --share`, which lets go of the store while it's quiet.
import io
import random
import sim
import server/scenarios {
  CommandResult, HostProcess, power_loss, run_command, start_command, wait, write_file,
}
import /src/main { with_no_store, with_store }
import ./helpers/faults {
  Shortage, give_back_room, interrupt_each_file_operation, kill_or_fill_disk,
  leave_unfinished_commit_in, take_away_room,
}
import ./helpers/running {
  answer_to, ask_pages_waiting, expect_drain_merges_all_deferred, feed_header, files_in, in_use,
  is_store_free, journal_in_use, output_of, pages_waiting_in, result_header,
}
import ./helpers/samples {
  answer_for, as_results, delete_row, expect_backlogs_merged_once, load_backlogs,
  load_many_backlogs, load_sample, long_name, searches_of_backlogs, set_rows, whole_catalog,
  write_next_catalog,
}

test "a shared shell starts as any shell does, and prints what any would" with scenarios {
  with_no_store(() => {
    expect run_command("s shell --share", input: "stats\n")
      == CommandResult { exit_code: 3, stderr: "vitrine: there's no store in that folder\n" }
    expect run_command("s init") == CommandResult {}

    write_file("ana.csv", "listing,price\nA1,10\nA2,20\nA3,30\nA4,40\nA5,50\n")
    ana = "{result_header}A1,Ana,10.00\nA2,Ana,20.00\nA3,Ana,30.00\nA4,Ana,40.00\nA5,Ana,50.00\n"
    first = run_command("s shell --share", input: "replace Ana ana.csv\n\nseller Ana\nseller Ana\n")
    expect first.exit_code == 0 and first.stderr.contains("page reads 0")
    expect first.stdout == "./ana.csv: loaded 5 rows, 5 changed, 0 removed\n{ana}{ana}"

    write_file("short.csv", "listing,price\nA1,11\n")
    second = run_command("s shell --share", input: "replace Ana short.csv\nseller Ana\n")
    expect second.exit_code == 1 and second.stdout == ana
    expect second.stderr.contains(
      "short.csv: it would remove 4 of the seller's 5 listings, and the limit is 3"
    )

    write_file("in/bia.csv", "listing;price\nB1;15\nB1;25,50\n")
    input = "replace Bia bia.csv\nreplace Bia bia.csv\nprice 15 30\n"
    third = run_command("--wait 1s s shell --feeds in --share", input: input)
    expect third.exit_code == 0
    expect third.stdout
      == "in/bia.csv: loaded 2 rows, 2 changed, 0 removed\n".repeat(2)
        + "{result_header}A2,Ana,20.00\nB1,Bia,25.50\nA3,Ana,30.00\n"
    expect run_command("s shell --share", input: each("\n", " \u{c}\n")) == CommandResult {}

    _ = start_command("s shell")
    wait(1s)
    expect run_command("s --wait 1s shell --share")
      == CommandResult { exit_code: 3, stderr: in_use }
  })
}

test "a shared shell lets go once it has had 200 ms without input" with scenarios {
  sim.set_max_delay(0ms)
  with_store(() => {
    shell = start_command("s shell --share")
    for line in ["stats\n", "\n", "sta"] {
      wait(180ms)
      expect not is_store_free()
      shell.type_text(line)
    }

    // Half a line isn't a command yet.
    wait(220ms)
    expect is_store_free()
    shell.type_text("ts\n")
    wait(180ms)
    expect pages_waiting_in(shell.stdout()) == [0, 0] and not is_store_free()

    wait(60ms)
    expect is_store_free()
  })
}

test "a shared shell lets go as soon as it has drained every batch, and not before" with scenarios {
  with_store(() => {
    load_many_backlogs()
    _ = start_command("s shell --share")
    wait(100ms)
    other = start_command("s stats")
    expect other.wait_for_exit(350ms) == 0 and pages_waiting_in(other.stdout()) == [0]
  })
}

test "a shared shell sees what other runs saved, and drains that only after a command"
    with scenarios {
  with_store(() => {
    load_sample()
    shell = start_command("s shell --share")
    expect answer_to(shell, "seller Ana") == "{result_header}MLB1,Ana,250.00\nMLB2,Ana,19.90\n"

    write_file("next", "{feed_header}delete,MLB1,,\nset,MLB2,Bia,7\n")
    _ = output_of("s load next")
    shell.type_text("\n")
    wait(1m)
    expect pages_waiting_in(output_of("s --wait 0s stats")) == [2]

    write_file("mine", "listing,price\nMLB2,8\n")
    expect answer_to(shell, "seller Ana") == result_header
    expect answer_to(shell, "replace Ana mine") == ""
    expect shell.stderr().ends_with("line 2: the listing belongs to another seller\n")
    wait(1s)
    expect pages_waiting_in(output_of("s --wait 0s stats")) == [0]
  })
}

test "a shared shell keeps its cache while no other run saves anything" with scenarios {
  others: List<Text> =
    each([], ["stats", "seller Ana", "drain", "init", "--cache-pages 1 load bad"])
  with_store(() => {
    load_sample()
    write_file("bad", feed_header + set_rows(List.filled_by(40, number => number), 0) + "set\n")
    _ = output_of("s drain")
    shell = start_command("s shell --share")
    answer = answer_to(shell, "seller Ana")
    wait(1s)
    for command in others {
      expect run_command("s --wait 0s {command}").exit_code
        == if command.contains("bad") { 1 } else { 0 }
    }

    expect answer_to(shell, "seller Ana") == answer
    expect shell.stderr().lines() == [
      "deferred 0, merged 0, page reads 1, reads avoided 0",
      "deferred 0, merged 0, page reads 0, reads avoided 0",
    ]
  })
}

test "a command that can't get the store is refused and changes nothing, and the shell goes on"
    with scenarios {
  command = each("load next", "replace Ana next", "seller Ana", "drain", "stats", "help")
  with_store(() => {
    shell = start_command("s --wait 2s shell --share")
    wait(1s)
    load_sample()
    write_file("next", "{feed_header}delete,MLB1,,\n")
    files = files_in("s")
    folder = io.Folder.open_to_edit("s")
    lock = folder.lock()
    shell.type_text("{command}\n")
    wait(1900ms)
    expect shell.stderr() == ""
    wait(200ms)
    expect shell.stderr() == in_use and shell.stdout() == ""

    // That command didn't get the store, so it doesn't start the draining either.
    _ = take lock
    wait(1m)
    expect files_in("s") == files

    expect answer_to(shell, "listing MLB1") == "{result_header}MLB1,Ana,250.00\n"
    shell.close_input()
    expect shell.wait_for_exit(1s) == 1
  })
}

test "a shared shell waits for the store, but not for a blank line or the end of its input"
    with scenarios {
  with_store(() => {
    shell = start_command("s shell --share")
    wait(1s)
    first = start_command("s shell")
    wait(1s)
    shell.type_text("listing a\n")
    wait(29s)
    expect shell.stdout() == ""
    first.close_input()
    wait(1s)
    expect shell.stdout() == result_header

    _ = start_command("s shell")
    wait(1s)
    shell.type_text("\n \t\r\n")
    shell.close_input()
    expect shell.wait_for_exit(100ms) == 0 and not is_store_free()
  })
}

test "a shared shell that has no room lets go all the same, and still answers searches"
    with scenarios {
  (shortage, is_commit_cut_off) = (each(Shortage.all), each(false, true))
  with_store(() => {
    load_backlogs()
    take_away_room(shortage)
    shell = start_command("s shell --share")
    wait(1s)
    expect output_of("s --wait 0s stats").contains("changes waiting: 14\n")
    if is_commit_cut_off {
      give_back_room()
      leave_unfinished_commit_in(journal_in_use())
      take_away_room(shortage)
    }

    for search in searches_of_backlogs() {
      expect answer_to(shell, search.command) == search.answer
      wait(1s)
      expect is_store_free()
    }

    give_back_room()
    _ = ask_pages_waiting(shell)
    wait(1s)
    expect pages_waiting_in(output_of("s --wait 0s stats")) == [0]
    expect_backlogs_merged_once()
  })
}

test "a shared shell with a backlog left doesn't drain it while another run has the store"
    with scenarios {
  with_store(() => {
    load_backlogs()
    take_away_room(:full_disk)
    shell = start_command("s --wait 0s shell --share")
    wait(1s)
    give_back_room()
    _lock = io.Folder.open_to_edit("s").lock()
    files = files_in("s")
    shell.type_text("stats\n")
    wait(1m)
    expect shell.stderr() == in_use and files_in("s") == files
  })
}

// Starts a shared shell that has searched each index, and waits until it has let go.
fn warm_shared_shell() -> HostProcess {
  shell = start_command("s shell --share")
  wait(1s)
  for search in searches_of_backlogs() { expect answer_to(shell, search.command) == search.answer }
  wait(1s)
  shell
}

test "a shared shell goes on from whatever a run has left that was killed or out of room"
    with scenarios {
  set_time_limit(120s)
  options = each("", "--cache-pages 1")
  with_store(() => {
    load_backlogs()
    shell = warm_shared_shell()
    (old_catalog, new_catalog) = (searches_of_backlogs()[0].answer, write_next_catalog())
    (result, _) = interrupt_each_file_operation(
      100,
      () => run_command("s {options} replace {long_name("Ana")} next"),
      kill_or_fill_disk,
    )

    // The shell's own commit goes where the other's unfinished one was.
    give_back_room()
    write_file("mine", feed_header + set_rows([50], 900))
    shell.type_text("load mine\n")
    wait(1s)
    found = answer_to(shell, "price 0 999")
    added = as_results(set_rows([50], 900))
    expect found == new_catalog + added or (result.exit_code != 0 and found == old_catalog + added)

    power_loss()
    for search in whole_catalog() {
      expect output_of(search).lines().sorted() == found.lines().sorted()
    }
  })
}

test "whatever fails as a shared shell takes the store back, no change is lost or repeated"
    with scenarios {
  set_time_limit(120s)
  has_other_saved = each(false, true)
  with_store(() => {
    load_backlogs()
    write_file("delete", feed_header + delete_row(7))
    write_file("set", feed_header + set_rows([7], 100))
    shell = warm_shared_shell()
    if has_other_saved { _ = output_of("s load delete set") }
    simulate(() => {
      shell.type_text("drain\n")
      wait(20m)
    })

    give_back_room()
    if shell.exit_code() is none {
      expect shell.stdout().ends_with(", 0 still waiting\n") and is_store_free()
    }

    shell.close_input()
    expect shell.wait_for_exit(1m) is some(0 | 3 | 137 | 143)
    expect_backlogs_merged_once(extra_changes: if has_other_saved { 4 } else { 0 })
  })
}

// Changes a few of 30 listings in `prices`, and returns the feed that does the same.
fn draw_feed(edit rng: random.Rng, edit prices: Map<Int, Int>) -> Text {
  var feed: Text = feed_header
  for _ in 0..rng.below(10) {
    (number, price) = (rng.below(30), rng.below(100))
    if rng.below(4) == 0 {
      feed.add(delete_row(number))
      _ = prices.swap_remove(number)
    } else {
      feed.add(set_rows([number], price * 30))
      prices[number] = price * 30
    }
  }

  feed
}

test "a shared shell prints just what another shell does, counts included" (seed: u32)
    with scenarios {
  set_time_limit(120s)
  var rng = random.new(seed), prices = Map<Int, Int>()
  options = "--cache-pages {1 + rng.below(20)} --max-waiting {rng.below(80)}"
  commands: List<Text> = [
    "load next",
    "load next",
    "load next",
    "load bad",
    "replace {long_name("Ana")} next",
    "price 0 999",
    "seller {long_name("Ana")}",
    "listing {long_name("5")}",
    "stats",
    "drain",
    "help",
    "",
  ]

  with_store(() => {
    expect run_command("t init") == CommandResult {}
    shells = [start_command("s {options} shell --share"), start_command("t {options} shell")]
    for _ in 0..20 {
      feed = draw_feed(edit rng, edit prices)
      write_file("next", feed)
      write_file("bad", "{feed}set\n")
      command = commands[rng.below(commands.size)]
      for shell in shells { shell.type_text("{command}\nstats\n") }
      wait(2s)
      expect is_store_free()
      expect shells[0].stdout() == shells[1].stdout() and shells[0].stderr() == shells[1].stderr()
    }
  })
}

test "two shared shells and other runs agree with a plain map" (seed: u32) with scenarios {
  set_time_limit(120s)
  var rng = random.new(seed), prices = Map<Int, Int>()
  options = "--cache-pages {1 + rng.below(20)} --max-waiting {rng.below(80)}"
  with_store(() => {
    shells = [start_command("s {options} shell --share"), start_command("s shell --share")]
    wait(1s)  // Each has the store until its first quiet spell.
    for _ in 0..30 {
      (command, expected): (Str, Text?) = match rng.below(5) {
        0 | 1 => {
          write_file("next", draw_feed(edit rng, edit prices))
          ("load next", none)
        }
        2 => ("drain 1", none)
        else => ("price 0 9999", answer_for(prices))
      }

      output = if shells.get(rng.below(3)) is some(shell) {
        answer_to(shell, command, 2s)
      } else {
        output_of("s --wait 0s {options} {command}")
      }

      if expected is some(answer) { expect output == answer }
    }

    for shell in shells { shell.close_input() }
    for shell in shells { expect shell.wait_for_exit(1s) == 0 }
    power_loss()
    expect output_of("s price 0 9999") == answer_for(prices)
    expect_drain_merges_all_deferred()
  })
}
