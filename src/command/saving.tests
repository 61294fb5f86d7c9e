// Saving the header never leaves half of one, or overwrites an input.
import server/scenarios {
  check_all_or_nothing, check_concurrent, read_file, run_command, write_file,
}
import ../main { expect_refusal, four_seeds, six_messages, three_messages, whole_bus, with_list }

test "a run that fails changes no file" with scenarios {
  with_list(three_messages, () => {
    write_file("t.h", "old")
    expect run_command("list.csv -o t.h --slots 3 --seeds 3").exit_code == 1
    expect run_command("list.csv -o t.h --prefix 2nd").exit_code == 2
    expect run_command("list.csv -o missing/t.h").exit_code == 3
    expect_refusal("list.csv -o ./list.csv", "--out would overwrite the message list")
    expect read_file("t.h") == "old" and read_file("list.csv") == three_messages
  })
}

test "whatever fails, the header is the old one or the new one" with scenarios {
  with_list(three_messages, () => {
    write_file("t.h", "old")
    check_all_or_nothing("list.csv -o t.h --slots 3 --seeds 4")
  })
}

test "two runs that write one header act as if one ran after the other" with scenarios {
  with_list(
    three_messages,
    () => check_concurrent("list.csv -o t.h --slots 3 --seeds 4", "list.csv -o t.h --seeds 4"),
  )
}

test "neither input is overwritten" with scenarios {
  with_list(six_messages, () => {
    command = "{four_seeds} --others bus.csv"
    expect_refusal("{command} -o ./bus.csv", "--out would overwrite the bus's traffic, bus.csv")
    expect_refusal("{command} -o ./list.csv", "--out would overwrite the message list")
    expect read_file("bus.csv") == whole_bus and read_file("list.csv") == six_messages
  })
}

test "a second --others is refused, and the first one's file is kept" with scenarios {
  with_list(six_messages, () => {
    write_file("body.csv", "id,frequency\n0x5E0,0.25\n")
    expect_refusal(
      "{four_seeds} --others bus.csv --others body.csv -o bus.csv",
      "--others was given twice (see --help)",
    )
    expect read_file("bus.csv") == whole_bus
  })
}

type Role = operand | others | out
type Roles = List<(Role, Bool)> where it.size <= 4

test "no command line gets a file overwritten that it names as an input" (roles: Roles)
    with scenarios {
  with_list(six_messages, () => {
    // Either of these files will do as the list or as the traffic.
    for file in ["a.csv", "b.csv"] { write_file(file, six_messages) }
    var command = "list.csv --seeds 4", inputs: List<Text> = ["list.csv"]
    for (role, is_first) in roles {
      file = if is_first { "a.csv" } else { "b.csv" }
      command += match role {
        :operand => " {file}"
        :others => " --others {file}"
        :out => " -o ./{file}"
      }

      if role is not :out { inputs.push(file) }
    }

    _ = run_command(command)
    for file in inputs { expect read_file(file) == six_messages }
  })
}
