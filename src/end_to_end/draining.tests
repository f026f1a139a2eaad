// Merging what's waiting, by `drain` or in a shell's idle time.
import sim
import server/scenarios { power_loss, run_command, set_disk_fault, start_command, wait, write_file }
import /src/main { with_store }
import ./helpers/faults { finish_after_faults, idle_shell }
import ./helpers/running {
  ask_pages_waiting, feed_header, output_of, pages_waiting_in, result_header,
}
import ./helpers/samples {
  expect_backlogs_merged_once, expect_merged_once, load_backlogs, load_many_backlogs, load_sample,
}

test "drain says what it merged, and changes no answer" with scenarios {
  with_store(() => {
    load_sample()
    write_file("next", "{feed_header}set,MLB1,Ana,5\n")
    _ = output_of("s load next")
    expect output_of("s listing MLB1") == "{result_header}MLB1,Ana,5.00\n"
    expect output_of("s drain 1") == "merged 5 changes into 1 page, 5 still waiting\n"
    expect output_of("s drain") == "merged 5 changes into 1 page, 0 still waiting\n"
    expect output_of("s drain") == "merged 0 changes into 0 pages, 0 still waiting\n"
    expect output_of("s seller Ana") == "{result_header}MLB1,Ana,5.00\nMLB2,Ana,19.90\n"
  })
}

test "whatever fails during a merge, no change is lost or repeated" with scenarios {
  command = each("drain", "--cache-pages 1 drain", "price 0 999")
  with_store(() => {
    load_backlogs()
    _ = simulate(() => run_command("s {command}"))
    expect_backlogs_merged_once()
  })
}

test "a shell drains while it's idle, and saves that work" with scenarios {
  with_store(() => {
    load_sample()
    shell = start_command("s shell")
    shell.type_text("stats\n")
    wait(50ms)
    expect shell.stdout().contains("changes waiting: 6\n")

    // Half a line arrives before the idle time, and the rest after it.
    shell.type_text("sta")
    wait(1s)
    shell.type_text("ts\n")
    wait(50ms)
    expect shell.stdout().contains("changes waiting: 0\n")

    shell.signal(:kill)
    expect output_of("s stats").contains("changes merged: 6\nchanges waiting: 0\n")
  })
}

test "a shell drains even a single change" with scenarios {
  with_store(() => {
    write_file("one", "{feed_header}set,a,Ana,1\n")
    expect output_of("s --max-waiting 1 load one").contains("deferred 2, merged 1,")
    shell = start_command("s shell")
    wait(1s)
    expect ask_pages_waiting(shell) == 0
  })
}

test "a shell drains only once it has had 200 ms without input" with scenarios {
  with_store(() => {
    load_sample()
    shell = start_command("s shell")
    for _ in 0..3 {
      wait(190ms)
      shell.type_text("stats\n")
    }

    wait(210ms)
    _ = ask_pages_waiting(shell)
    expect pages_waiting_in(shell.stdout()) == [2, 2, 2, 0]
  })
}

test "one quiet spell drains every batch, with no long pause between them" with scenarios {
  with_store(() => {
    load_many_backlogs()
    shell = start_command("s shell")
    wait(400ms)  // A commit takes about 25 ms on the simulated disk.
    shell.signal(:kill)
    power_loss()
    expect pages_waiting_in(output_of("s stats")) == [0]
  })
}

test "a command that arrives during a drain waits for just one batch of 64 pages" with scenarios {
  // Otherwise a simulated read takes 2 ms even when input is ready, and the shell looks for 1 ms.
  sim.set_max_delay(0ms)
  with_store(() => {
    load_many_backlogs()
    shell = start_command("s shell")
    expect ask_pages_waiting(shell) == 198

    // A batch now takes seconds to commit, so each question arrives in the middle of one.
    set_disk_fault(:slow(1s))
    for expected in [134, 70, 6, 0] {
      wait(500ms)
      expect ask_pages_waiting(shell) == expected
    }
  })
}

test "no later run relies on what an idle merge failed to sync" with scenarios {
  next_commands: List<Text> = each([], ["shell"], ["drain"], ["shell", "drain 1"])
  with_store(() => {
    load_backlogs()
    shell = start_command("s shell")
    wait(100ms)

    // The simulator's own check would object to lost bytes in free slots, which nothing reads.
    set_disk_fault(:error_after(each(0..4)), checks_next_run: false)
    expect shell.wait_for_exit(1s) == 3

    set_disk_fault(:ok)
    for command in next_commands { _ = output_of("s {command}") }
    power_loss()
    expect_backlogs_merged_once()
  })
}

// The shell must drain everything, unless a failing disk, SIGKILL or SIGTERM stops it.
fn idle_with_room(options: Str) {
  shell = simulate(except: [:disk_full, :cut_short], () => {
    started = idle_shell(options)
    started.close_input()
    started
  })

  exit_code = shell.wait_for_exit(1m)
  expect exit_code is some(0 | 3 | 137 | 143)
  if exit_code == 0 {
    expect shell.stdout() == "merged 0 changes into 0 pages, 0 still waiting\n"
  }
}

// The shell must stay open unless it's killed, and its command must then drain the rest.
fn idle_without_room(options: Str) {
  shell = simulate(only: [:disk_full, :cut_short, :crash, :power_loss], () => idle_shell(options))
  shell.close_input()
  exit_code = shell.wait_for_exit(1m)
  expect exit_code is some(0 | 137 | 143)
  if exit_code == 0 { expect shell.stdout().ends_with(", 0 still waiting\n") }
}

type IdleFaults = with_room | without_room | any_together

fn idle_under_faults(options: Str) {
  match each(IdleFaults.all) {
    :with_room => idle_with_room(options)
    :without_room => idle_without_room(options)
    :any_together => finish_after_faults(simulate(() => idle_shell(options)))
  }
}

test "whatever fails during a shell's idle merges, no change is lost or repeated" with scenarios {
  set_time_limit(120s)
  options = each("", "--cache-pages 1")
  with_store(() => {
    load_backlogs()
    idle_under_faults(options)
    expect_backlogs_merged_once()
  })
}

test "whatever fails, an idle drain stops between two batches and can be finished" with scenarios {
  set_time_limit(120s)
  with_store(() => {
    load_many_backlogs()
    idle_under_faults("")
    expect pages_waiting_in(output_of("s stats")) is [198 | 134 | 70 | 6 | 0]

    numbers = List.filled_by(400, number => 1000 + number).filter(number => number % 4 != 0)
    expect_merged_once(numbers, 0, change_count: 200)
  })
}
