// Runs commands on the simulated machine, and reads what they print and leave in their files.
import io
import server/scenarios { CommandResult, HostProcess, read_file_bytes, run_command, wait }

pub const feed_header = "action,listing,seller,price\n"
pub const result_header = "listing,seller,price\n"

pub const in_use = "vitrine: another run is using the store\n"

pub fn cut_short_message(feed: Str, line: Int) -> Text {
  "vitrine: {feed}: line {line}: the last line has no line break, so the feed may be cut short\n"
}

pub fn output_of(command: Str) -> Text {
  result = run_command(command)
  expect result.exit_code == 0
  result.stdout
}

// Types a line, and returns what the shell prints in that time. By default it can't be idle yet.
pub fn answer_to(shell: HostProcess, line: Str, time: Duration = 150ms) -> Text {
  printed = shell.stdout().size
  shell.type_text("{line}\n")
  wait(time)
  copy shell.stdout()[printed..]
}

// What each `stats` in this output said.
pub fn pages_waiting_in(output: Str) -> List<Int> {
  output.lines().filter_map(line => line.strip_prefix("pages with changes waiting: ")?.to_int())
}

pub fn ask_pages_waiting(shell: HostProcess) -> Int {
  answer_count = pages_waiting_in(shell.stdout()).size
  shell.type_text("stats\n")

  // This looks often, so that it returns before the shell can be idle again.
  for _ in 0..1000 {
    wait(50ms)
    if pages_waiting_in(shell.stdout()).get(answer_count) is some(pages) { return pages }
  }

  panic("the shell didn't answer")
}

pub fn is_store_free() -> Bool {
  result = run_command("s --wait 0s stats")
  if result.exit_code != 0 {
    expect result == CommandResult { exit_code: 3, stderr: in_use }
  }

  result.exit_code == 0
}

pub fn expect_drain_merges_all_deferred() {
  _ = output_of("s drain")
  counts = output_of("s stats").lines().map(line => copy line.cut_last(' ').1)
  (deferred, merged) = (counts[3], counts[4])
  expect deferred == merged
}

pub fn bytes_of(path: Str) -> List<u8> { read_file_bytes(path) else panic("the file is missing") }

// Every file in the folder, with its name. There are none if the path doesn't lead to a folder.
pub fn files_in(folder: Path) -> List<(Text, List<u8>)> {
  names = io.list_names(folder) catch io.Error { reason: :missing | :not_folder | :invalid, .. } {
    return []
  }

  names.map(name => (copy name, io.read("{folder}/{name}")))
}

pub table StoreFile | path: Str {
  head              | "s/head"
  journal_a         | "s/journal.a"
  journal_b         | "s/journal.b"
  pages             | "s/pages"
}

// The other journal has only a seal.
pub fn journal_in_use() -> Text {
  is_a = bytes_of("s/journal.a").size > bytes_of("s/journal.b").size
  if is_a { "s/journal.a" } else { "s/journal.b" }
}
