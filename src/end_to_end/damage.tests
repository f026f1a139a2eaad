// A file of the store that's changed, cut short, older or missing.
import server/scenarios { CommandResult, read_file_bytes, remove_file, run_command, write_file }
import /src/main { with_store }
import ./helpers/running { StoreFile, bytes_of, feed_header, output_of, result_header }
import ./helpers/samples { load_backlogs, load_sample, whole_catalog }

type Harm = flip_byte | cut_short | older_copy | removed

test "a damaged file is reported, or else the answers are right" (
  file: StoreFile,
  harm: Harm,
  position: u16,
) with scenarios {
  with_store(() => {
    older = read_file_bytes(file.path) else []
    load_backlogs()
    answers = whole_catalog().map(search => output_of(search))

    var contents = bytes_of(file.path)
    at = Int(position) * 7919 % contents.size
    match harm {
      :removed => {}
      :flip_byte => contents[at] ^= 0x10
      :cut_short => contents.truncate(at)
      :older_copy => contents = older
    }

    if harm is :removed { remove_file(file.path) } else { write_file(file.path, contents) }
    for number, search in whole_catalog() {
      result = run_command(search)
      if result.exit_code == 0 {
        expect result.stdout == answers[number]
      } else {
        expect result.exit_code == 4 and result.stderr.starts_with("vitrine: the store is damaged")
        expect answers[number].starts_with(result.stdout)
      }
    }
  })
}

test "an older head doesn't revive a listing, or destroy the commits after it" with scenarios {
  with_store(() => {
    load_sample()
    older = bytes_of("s/head")
    write_file("next", "{feed_header}delete,MLB1,,\n")
    _ = output_of("s load next")
    latest = bytes_of("s/head")

    write_file("s/head", older)
    expect run_command("s listing MLB1") == CommandResult {
      exit_code: 4,
      stderr: "vitrine: the store is damaged: the head isn't what was written\n",
    }

    write_file("s/head", latest)
    expect output_of("s seller Ana") == "{result_header}MLB2,Ana,19.90\n"
  })
}

test "a store that has lost its head is damaged, and not missing" with scenarios {
  with_store(() => {
    load_sample()
    remove_file("s/head")
    expect run_command("s stats").exit_code == 4
  })
}
