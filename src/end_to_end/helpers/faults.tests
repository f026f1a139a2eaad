// Ways to interrupt a run, or to leave a store as an interrupted one would.
import sim
import server/scenarios {
  HostProcess, check_all_or_nothing, main_host, start_command, wait, write_file,
}
import ./running { bytes_of }

pub type Shortage = full_disk | size_limit

// A disk that's filling takes half of the next write, and nothing after that.
pub fn take_away_room(shortage: Shortage) {
  main_host().edit_disk(disk => match shortage {
    :full_disk => disk.fullness = :filling
    :size_limit => disk.max_file_size = 0
  })
}

pub fn give_back_room() {
  main_host().edit_disk(disk => {
    (disk.fullness, disk.free_bytes, disk.max_file_size) = (:not_full, 1 << 30, 1 << 30)
  })
}

// Adds bytes that no commit covers, as a run that was killed may. The next run has to cut them off.
pub fn leave_unfinished_commit_in(path: Str) { write_file(path, bytes_of(path) + [1, 2, 3]) }

pub data Interruption { operation: Int, has_happened: Bool }

// Tries the test once for each of the first `limit` file operations of `work`, and calls
// `interrupt` just before that one. The work has to take fewer, so that none is left out.
pub fn interrupt_each_file_operation<T>(
  limit: Int,
  work: concurrent fn() -> T,
  interrupt: concurrent fn(Int),
) -> (T, Interruption) {
  operation = each(1..=limit)
  (result, interrupted) = sim.pause_at_file_operation(operation, 1m, work, interrupt)
  if operation == limit { expect interrupted is none }
  (result, Interruption { operation, has_happened: interrupted is not none })
}

pub fn kill_or_fill_disk(process: Int) {
  if each(true, false) { sim.kill(process) } else { take_away_room(:full_disk) }
}

// Whatever fails during the command, the searches all show the old catalog or all show the new one.
pub fn expect_whole_or_nothing(command: Str, searches: [Text]) {
  // A search may commit a checkpoint, so which journal ends up in use depends on the faults.
  journals: List<Text> = ["s/journal.a", "s/journal.b"]
  check_all_or_nothing(command, reads: searches, ignored_files: journals)
}

// Leaves a shell idle for longer than any fault lasts.
pub fn idle_shell(options: Str) -> HostProcess {
  shell = start_command("s {options} shell")

  // This line isn't ended until the input is. After a failed sync the simulator runs the shell
  // again with the same input, and expects it to write again what was lost.
  shell.type_text("drain")
  wait(20m)
  shell
}

// Ends a shell that may have met both a lack of room and another fault. Only that other fault can
// have stopped it, and if it's still open then its command must drain the rest.
pub fn finish_after_faults(shell: HostProcess) {
  give_back_room()
  shell.close_input()
  exit_code = shell.wait_for_exit(1m)
  expect exit_code is some(0 | 3 | 137 | 143)
  if exit_code == 0 { expect shell.stdout().ends_with(", 0 still waiting\n") }
  if exit_code == 3 {
    expect shell.stderr().contains("the system reported an error")
  }
}
