// The commands that a shell reads, and those that it refuses.
import server/scenarios { run_command, write_file }
import /src/main { with_store }
import ./helpers/running { feed_header, result_header }
import ./helpers/samples { load_sample }

test "a shell's commands print what the command line's do" with scenarios {
  command =
    each("price 19,9", "price 1 300", "seller Ana", "listing MLB1", "drain", "drain 1", "stats")
  with_store(() => {
    load_sample()
    expect run_command("t init").exit_code == 0 and run_command("t load sample").exit_code == 0
    expect run_command("s shell", input: command) == run_command("t {command}")
  })
}

test "a shell goes on after a bad command or feed, and keeps none of that feed" with scenarios {
  with_store(() => {
    write_file("in/good", "{feed_header}set,a,Ana Bia,1\n")
    write_file("in/bad", "{feed_header}delete,a,,\nset,b,Ana Bia,2\nset,c\n")
    write_file("in/more", "{feed_header}set,d,Ana Bia,3\n")
    input = "load good\nload bad\n\nload ../x\nprice x\nhelp\nload more\nseller 'Ana Bia'\n"
    result = run_command("s shell --feeds in", input: input)
    expect result.exit_code == 1
    expect result.stdout.ends_with("{result_header}a,Ana Bia,1.00\nd,Ana Bia,3.00\n")
    expect result.stderr.lines().count(line => line.starts_with("vitrine: ")) == 4
  })
}

test "a shell refuses a command that has an option twice" with scenarios {
  command = each(
    "load --seller Ana 9 --seller Bia 9",
    "replace --max-removed 0 --max-removed 9 Bia 9",
    "replace --max-removed 0 --max-removed 9",
  )

  with_store(() => {
    write_file("9", "action,listing,price\nset,B2,8\n")
    session = run_command("s shell", input: "{command}\nprice 0 9\n")
    expect session.exit_code == 1 and session.stdout == result_header
  })
}
