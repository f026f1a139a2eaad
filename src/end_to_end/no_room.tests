// A store that has no room to save. Searches and shells go on, and other commands fail cleanly.
import server/scenarios {
  main_host, power_loss, run_command, set_disk_fault, start_command, wait, write_file,
}
import /src/main { with_store }
import ./helpers/faults {
  Shortage, finish_after_faults, give_back_room, idle_shell, interrupt_each_file_operation,
  leave_unfinished_commit_in, take_away_room,
}
import ./helpers/running {
  answer_to, ask_pages_waiting, expect_drain_merges_all_deferred, feed_header, journal_in_use,
  output_of, pages_waiting_in,
}
import ./helpers/samples {
  answer_for, backlog_numbers, delete_row, expect_backlogs_merged_once, load_backlogs, load_sample,
  long_name, searches_of_backlogs, set_rows,
}

fn warning_count(stderr: Str) -> Int { stderr.lines().count(line => line.contains("no room")) }

test "searches with no room to save print their whole answers, and a warning each" with scenarios {
  (shortage, options) = (each(Shortage.all), each("", "--cache-pages 1"))
  with_store(() => {
    load_backlogs()
    take_away_room(shortage)
    for search in searches_of_backlogs() {
      result = run_command("s {options} {search.command}")
      expect result.exit_code == 0 and result.stdout == search.answer

      // Nothing waits for the index by id, so `listing` has nothing to save.
      expect warning_count(result.stderr)
        == if search.command.starts_with("listing") { 0 } else { 1 }
      expect run_command("s {options} shell", input: search.command) == result
    }

    expect output_of("s stats").contains("changes waiting: 14\n")
    give_back_room()
    expect_backlogs_merged_once()
  })
}

test "whenever the room runs out, every search is whole and each change is merged once"
    with scenarios {
  set_time_limit(120s)
  (shortage, options) = (each(Shortage.all), each("", "--cache-pages 1"))
  is_checkpoint = each(false, true)
  searches = searches_of_backlogs()
  with_store(() => {
    load_backlogs()
    if not is_checkpoint { _ = output_of("s drain 1") }  // This takes the checkpoint that is due.
    (stats_before, journal_before) = (output_of("s stats"), journal_in_use())
    (first, running_out) = interrupt_each_file_operation(
      100,
      () => run_command("s {options} {searches[0].command}"),
      _ => take_away_room(shortage),
    )

    expect first.exit_code == 0 and first.stdout == searches[0].answer
    is_saved = output_of("s stats") != stats_before
    expect warning_count(first.stderr) == 1 or (is_saved and warning_count(first.stderr) == 0)

    // So both kinds of commit were tried.
    if not running_out.has_happened {
      expect warning_count(first.stderr) == 0
      expect is_checkpoint == (journal_in_use() != journal_before)
    }

    // These start from whatever the first left unfinished.
    for search in searches {
      expect output_of("s {options} {search.command}") == search.answer
    }

    give_back_room()
    expect_backlogs_merged_once()
  })
}

test "a search exits with 3 on a disk that's failing and not full" with scenarios {
  with_store(() => {
    load_sample()
    set_disk_fault(:error)
    result = run_command("s seller Ana")
    expect result.exit_code == 3 and warning_count(result.stderr) == 0
  })
}

test "a feed and a drain exit with 3 when they have no room, even after a search that went on"
    with scenarios {
  (shortage, ana) = (each(Shortage.all), long_name("Ana"))
  command =
    each("load next", "load --seller {ana} next", "replace --max-removed 12 {ana} next", "drain")
  with_store(() => {
    load_backlogs()
    write_file("next", feed_header + delete_row(7))
    take_away_room(shortage)
    result = run_command("s {command}")
    expect result.exit_code == 3 and result.stdout == ""

    search = searches_of_backlogs()[0]
    session = run_command("s shell", input: "{search.command}\n{command}\nstats\n")
    expect session.exit_code == 3 and session.stdout == search.answer
    give_back_room()
    expect_backlogs_merged_once()
  })
}

test "a shell starts with no room to clear up a commit, and works once there is" with scenarios {
  with_store(() => {
    load_backlogs()
    leave_unfinished_commit_in(journal_in_use())
    take_away_room(:size_limit)

    shell = start_command("s shell")
    wait(1s)
    for search in searches_of_backlogs() {
      expect answer_to(shell, search.command) == search.answer
    }

    expect warning_count(shell.stderr()) == 3
    expect answer_to(shell, "stats").contains("changes waiting: 14\n")

    give_back_room()
    wait(1s)
    expect ask_pages_waiting(shell) == 0
    shell.close_input()
    expect shell.wait_for_exit(1s) == 0
    expect_backlogs_merged_once()
  })
}

test "a shell whose idle draining finds no room stays open, and tries again after a command"
    with scenarios {
  (shortage, options) = (each(Shortage.all), each("", "--cache-pages 1"))
  with_store(() => {
    load_backlogs()
    pages_waiting = pages_waiting_in(output_of("s stats"))
    take_away_room(shortage)
    shell = start_command("s {options} shell")
    expect shell.wait_for_exit(1s) is none

    // There's room now, but neither a wait nor a blank line is a command.
    give_back_room()
    wait(1m)
    shell.type_text("\n")
    wait(1m)
    expect [ask_pages_waiting(shell)] == pages_waiting

    wait(1s)
    expect ask_pages_waiting(shell) == 0
    shell.close_input()
    expect shell.wait_for_exit(1s) == 0 and shell.stderr() == ""
    expect_backlogs_merged_once()
  })
}

test "whatever else fails in an idle shell that's short of room, each change is merged once"
    with scenarios {
  set_time_limit(120s)
  (free_bytes, options) = (each(0, 6000), each("", "--cache-pages 1"))
  with_store(() => {
    load_backlogs()
    main_host().edit_disk(disk => disk.free_bytes = free_bytes)
    finish_after_faults(simulate(() => idle_shell(options)))
    expect_backlogs_merged_once()
  })
}

// A simulation only tries some pairs of faults, and this tries each.
test "whenever an idle merge runs out of room, any later file call may fail too" with scenarios {
  set_time_limit(120s)
  calls_between = each(0..=30)
  with_store(() => {
    load_backlogs()
    shell = start_command("s shell")
    shell.type_text("drain")
    wait(100ms)
    (_, running_out) = interrupt_each_file_operation(
      40,
      () => wait(1s),
      _ => {
        take_away_room(:full_disk)
        main_host().edit_disk(disk => disk.failing_calls = [calls_between])
      },
    )

    var has_failed = false
    main_host().edit_disk(disk => {
      has_failed = running_out.has_happened and disk.failing_calls.is_empty()
      disk.failing_calls = []
    })

    // So no pair was left out.
    if calls_between == 30 { expect not has_failed }
    if calls_between == 0 and running_out.operation <= 10 { expect has_failed }

    if not has_failed { expect shell.exit_code() is none }
    finish_after_faults(shell)
    expect_backlogs_merged_once()
  })
}

type Number = Int where 0 <= it < 12

type ShellStep =
  | set(Number, price: u8)
  | delete(Number)
  | search
  | idle
  | leave_room(Shortage, bytes: u16)
  | restart(is_power_cut: Bool)

type ShellSteps = List<ShellStep> where it.size <= 20

test "a shell agrees with a plain map as the room comes and goes" (
  steps: ShellSteps,
  is_cache_small: Bool,
) with scenarios {
  command = if is_cache_small { "s --cache-pages 1 shell" } else { "s shell" }
  with_store(() => {
    load_backlogs()
    var prices = Map.of(backlog_numbers, number => (number, 100))
    var shell = start_command(command)
    for step in steps + [:search] {
      match step {
        :set(number, price) => {
          give_back_room()
          write_file("next", feed_header + set_rows([number], price))
          expect answer_to(shell, "load next").contains("loaded 1 row")
          prices[number] = price
        }
        :delete(number) => {
          give_back_room()
          write_file("next", feed_header + delete_row(number))
          expect answer_to(shell, "load next").contains("loaded 1 row")
          _ = prices.swap_remove(number)
        }
        :search => expect answer_to(shell, "price 0 999") == answer_for(prices)
        :idle => wait(1s)
        :leave_room(shortage, bytes) => main_host().edit_disk(disk => match shortage {
          :full_disk => disk.free_bytes = bytes
          :size_limit => disk.max_file_size = bytes
        })
        :restart(is_power_cut) => {
          expect shell.exit_code() is none
          if is_power_cut { power_loss() } else { shell.signal(:kill) }
          shell = start_command(command)
        }
      }
    }

    shell.close_input()
    expect shell.wait_for_exit(1s) == 0
    give_back_room()
    expect_drain_merges_all_deferred()
  })
}
