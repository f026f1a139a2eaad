// A store whose folder is moved, restored or copied by links.
import file_details
import io
import server/scenarios { CommandResult, run_command, start_command, wait, write_file }
import /src/main { with_store }
import ./helpers/faults { leave_unfinished_commit_in }
import ./helpers/running {
  StoreFile, answer_to, feed_header, files_in, in_use, output_of, result_header,
}
import ./helpers/samples { bia, load_bia, load_sample }

test "a shell doesn't harm a store that has taken its folder's name" with scenarios {
  with_store(() => {
    load_sample()
    expect run_command("backup init").exit_code == 0
    write_file("next", "{feed_header}set,MLB9,Bia,9\n")
    shell = start_command("s shell")
    wait(100ms)

    io.rename("s", "moved")
    io.rename("backup", "s")
    shell.type_text("load next\n")
    shell.close_input()
    expect shell.wait_for_exit(1s) == 0
    expect output_of("s price 0 999") == result_header
    expect output_of("moved seller Bia") == "{result_header}MLB9,Bia,9.00\n"
  })
}

test "a shared shell follows a restore of the whole store, and reports an older head alone"
    with scenarios {
  is_whole = each(true, false)
  with_store(() => {
    load_sample()
    backup = files_in("s")
    write_file("next", "{feed_header}delete,MLB1,,\n")
    shell = start_command("s shell --share")
    _ = answer_to(shell, "load next")
    expect answer_to(shell, "listing MLB1") == result_header
    wait(1s)
    for (name, contents) in backup {
      if is_whole or name == "head" { write_file("s/{name}", contents) }
    }

    answer = answer_to(shell, "listing MLB1")
    shell.close_input()
    if is_whole {
      expect shell.wait_for_exit(1s) == 0 and answer == "{result_header}MLB1,Ana,250.00\n"
    } else {
      expect shell.wait_for_exit(1s) == 4 and answer == ""
    }
  })
}

const moved = "vitrine: the store's folder was moved or replaced\n"

test "a shared shell doesn't load into a folder that a restore has moved aside" with scenarios {
  with_store(() => {
    expect run_command("backup init") == CommandResult {}
    write_file("b.csv", "{feed_header}set,B1,Bia,7\n")
    shell = start_command("s shell --share")
    wait(1s)
    io.rename("s", "s.old")
    io.rename("backup", "s")
    expect answer_to(shell, "load b.csv") == ""
    expect shell.wait_for_exit(1s) == 3 and shell.stderr() == moved
    expect output_of("s seller Bia") == result_header
    expect output_of("s.old seller Bia") == result_header
  })
}

test "a shared shell waits for the folder that it opened, and takes no other that has its name"
    with scenarios {
  with_store(() => {
    write_file("next", "{feed_header}set,MLB9,Bia,9\n")
    shell = start_command("s --wait 1s shell --share")
    wait(1s)
    io.rename("s", "moved")
    expect run_command("s init") == CommandResult {}
    holder = start_command("moved shell")
    wait(1s)
    shell.type_text("load next\n")
    wait(2s)
    expect shell.stderr() == in_use

    holder.close_input()
    shell.type_text("load next\n")
    expect shell.wait_for_exit(1s) == 3 and shell.stderr() == in_use + moved
    expect output_of("s price 0 999") == result_header
    expect output_of("moved price 0 999") == result_header
  })
}

fn copy_store(from: Path, to: Path) {
  io.make_folders(to)
  for name in io.list_names(from) { io.copy_file("{from}/{name}", "{to}/{name}") }
}

// What can become of a store's path, top/s. It ends up leading to the same folder only in the last
// two.
type Move =
  | moved_away
  | swapped_for_copy
  | swapped_for_file
  | swapped_for_link
  | swapped_for_loop
  | parent_swapped
  | removed
  | removed_and_restored
  | moved_back
  | files_restored

// Whatever is left of the store's folder is then at top/s, aside/s or top/aside.
fn make_move(move: Move) {
  copy_store("top/s", "top/copy")
  match move {
    :parent_swapped => {
      io.rename("top", "aside")
      copy_store("aside/copy", "top/s")
    }
    :removed | :removed_and_restored => io.remove_tree("top/s")
    :files_restored => copy_store("top/copy", "top/s")
    else => io.rename("top/s", "top/aside")
  }

  match move {
    :swapped_for_copy | :removed_and_restored => copy_store("top/copy", "top/s")
    :swapped_for_file => write_file("top/s", "")
    :swapped_for_link => file_details.make_symlink("copy", "top/s")
    :swapped_for_loop => file_details.make_symlink("s", "top/s")
    :moved_back => io.rename("top/aside", "top/s")
    else => {}
  }
}

test "a shared shell goes on just if the store's path still leads to its folder" with scenarios {
  (move, is_waiting_for_lock) = (each(Move.all), each(false, true))
  command = each("load next", "replace Bia next", "seller Bia", "drain", "stats", "help")
  with_store(() => {
    copy_store("s", "top/s")
    shell = start_command("top/s shell --share")
    wait(1s)

    // Changes are waiting and a commit is unfinished, so even a search would write.
    write_file("next", "{feed_header}set,B1,Bia,7\n")
    _ = output_of("top/s load next")
    write_file("next", "{feed_header}set,B1,Bia,8\n")
    leave_unfinished_commit_in("top/s/pages")

    folder = io.Folder.open_to_edit("top/s")
    lock = folder.lock()
    if is_waiting_for_lock { shell.type_text("{command}\n") }
    wait(1s)
    make_move(move)
    places: List<Path> = ["top/s", "top/aside", "top/copy", "aside/s"]
    files = places.map(place => files_in(place))
    _ = take lock
    if not is_waiting_for_lock { shell.type_text("{command}\n") }
    shell.type_text("load next\n")
    shell.close_input()

    exit_code = shell.wait_for_exit(5s)
    if move is :moved_back | :files_restored {
      expect exit_code == if command == "help" { 1 } else { 0 }
      expect output_of("top/s price 8") == "{result_header}B1,Bia,8.00\n"
    } else {
      expect exit_code == 3 and shell.stdout() == "" and shell.stderr() == moved
      expect places.map(place => files_in(place)) == files
    }
  })
}

const hard_link = "vitrine: one of the store's files has a second hard link\n"

test "a backup that's made of hard links is refused, and so is the store until that's gone"
    with scenarios {
  with_store(() => {
    load_bia()
    io.make_folders("backup")
    for name in io.list_names("s") { file_details.make_hard_link("s/{name}", "backup/{name}") }
    results = ["backup seller Bia", "s seller Bia", "s load b.csv"].map(line => run_command(line))

    io.remove_tree("backup")
    expect output_of("s seller Bia") == bia
    expect results.all(result => result == CommandResult { exit_code: 3, stderr: hard_link })
  })
}

// Leaves work for any run to do: changes are waiting, and a commit is unfinished.
fn leave_work_in_store() {
  load_bia()
  leave_unfinished_commit_in("s/pages")
  write_file("next", "{feed_header}set,B1,Bia,8\n")
}

test "using a copy never changes the original, whichever files are linked and however" (
  ways: [u8; 4],
) with scenarios {
  command = each("init", "load next", "replace Bia next", "price 0 9", "drain", "stats", "shell")
  with_store(() => {
    leave_work_in_store()
    io.make_folders("copy")
    for at, name in io.list_names("s") {
      match ways[at] % 4 {
        0 => io.copy_file("s/{name}", "copy/{name}")
        1 => file_details.make_symlink_below(
          io.Folder.open_to_edit("."),
          "copy/{name}",
          "../s/{name}",
        )
        else => file_details.make_hard_link("s/{name}", "copy/{name}")
      }
    }

    original = files_in("s")
    _ = run_command("copy {command}", input: "load next\n")
    expect files_in("s") == original
  })
}

test "while any one of its files has a second link, no run changes a store" with scenarios {
  command = each(
    "init",
    "load next",
    "replace Bia next",
    "price 7",
    "seller Bia",
    "listing B1",
    "drain",
    "stats",
    "shell",
    "shell --share",
  )

  with_store(() => {
    leave_work_in_store()
    files = files_in("s")
    for name in io.list_names("s") {
      file_details.make_hard_link("s/{name}", "link")
      expect run_command("s {command}") == CommandResult { exit_code: 3, stderr: hard_link }
      expect files_in("s") == files
      io.remove("link")
    }

    // A file that's only kept in the folder isn't the store's.
    file_details.make_hard_link("next", "s/next")
    expect run_command("s {command}").exit_code == 0
  })
}

test "a shared shell doesn't take back a store that has been given a second link" with scenarios {
  (file, has_other_saved) = (each(StoreFile.all), each(false, true))
  (command, is_waiting_for_lock) = (each("load next", "seller Bia", "help"), each(false, true))
  with_store(() => {
    leave_work_in_store()
    shell = start_command("s shell --share")
    wait(1s)
    if has_other_saved { _ = output_of("s load next") }
    leave_unfinished_commit_in("s/pages")
    files = files_in("s")

    lock = io.Folder.open_to_edit("s").lock()
    if is_waiting_for_lock { shell.type_text("{command}\n") }
    wait(1s)
    file_details.make_hard_link("s/{file.path.trim_prefix("s/")}", "link")
    _ = take lock
    if not is_waiting_for_lock { shell.type_text("{command}\n") }
    expect shell.wait_for_exit(5s) == 3 and shell.stdout() == "" and shell.stderr() == hard_link
    expect files_in("s") == files
  })
}
