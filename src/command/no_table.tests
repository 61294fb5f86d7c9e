// What the command says when there's no table.
import server/scenarios { CommandResult, read_file, run_command, write_file }
import ../main { auto, four_seeds, six_messages, three_messages, with_list }
import ../messages { Message, Rate, id_text }
import ../model { draw_messages }
import ../probing { Hashing }

test "a failure names a group and its slots" with scenarios {
  stderr = """
    No table of 3 slots meets every probe limit (tried only seed 2).
    With seed 2, these 3 messages compete for 2 slots:

    name      id  limit  slots within the limit
    Brake  0x0A0      1  1
    Wheel  0x1A0      2  1 0
    Door   0x470      2  0 1

    Try more --seeds, more --slots, or higher limits for these messages.

    """
  with_list(three_messages, () => {
    expect run_command("list.csv --slots 3 --seeds 1 --first-seed 2")
      == CommandResult { exit_code: 1, stderr }
    expect run_command("list.csv --slots 2") == CommandResult {
      exit_code: 1,
      stderr: "All 3 messages compete for 2 slots, whatever the seed. Try more --slots.\n",
    }
  })
}

fn write_list(messages: [Message]) {
  lines = messages.map(
    message => "{message.name},{message.id},{Rate.units(message.weight)},{message.max_probes}\n"
  )
  write_file("list.csv", "name,id,frequency,max_probes\n{lines.join("")}")
}

// The words of each line of a report's table, below its heading.
fn table_lines(text: Str) -> List<List<Text>> {
  lines = text.split_text("\n\n").get(1) else panic("a table follows the summary")
  lines.lines()[1..].map(line => line.words().map(word => Text(word)))
}

// Expects a failure to list a group that has too few slots, and returns its members.
fn printed_group(failure: Str, messages: [Message], hashing: Hashing) -> List<Message> {
  var group = List<Message>(), slots = Set<Text>()
  for line in table_lines(failure) {
    message = messages.first_where(listed => listed.name == line[0]) else panic("it's listed")
    choices = List.filled_by(message.max_probes, at => "{hashing.slot_at(message.id, at + 1)}")
    expect line[1..] == [id_text(message.id), "{message.max_probes}"] + choices
    group.push_unique(message)
    slots.extend(choices)
  }

  expect slots.size < group.size
  expect failure.contains("these {group.size} messages compete for {slots.size} slot")
  group
}

test "a printed group, whatever its size, has fewer slots than members" with scenarios {
  with_list(three_messages, () => {
    var largest = 0
    for seed in 0..12 {
      messages = draw_messages(u64(seed), 30, [1, 2, 2, 2, 2, 2, 2, 3])
      write_list(messages)
      outcome = run_command("list.csv --slots 31 --seeds 1 --first-seed {seed}")
      expect outcome.exit_code == 1
      group = printed_group(outcome.stderr, messages, Hashing { size: 31, seed: u32(seed) })
      largest = max(largest, group.size)
    }

    expect largest > 10
  })
}

test "a printed group shows every slot within a high limit" with scenarios {
  messages = draw_messages(1, 127, [3, 4, 4, 4, 5, 12])
  with_list(three_messages, () => {
    write_list(messages)
    outcome = run_command("list.csv --slots 127 --seeds 1 --first-seed 1")
    expect outcome.exit_code == 1
    expect printed_group(outcome.stderr, messages, Hashing { size: 127, seed: 1 })
      .any(message => message.max_probes == 12)
  })
}

test "a failure shows the limits in force, and suggests a higher one" with scenarios {
  stderr = """
    No table of 8 slots meets every probe limit (tried seeds 23 to 26).
    With seed 26, these 2 messages compete for 1 slot:

    name         id  limit  slots within the limit
    Wheels    0x1A0      1  3
    Odometer  0x520      1  3

    Try more --seeds, more --slots, a higher --max-rejection, or higher limits for these messages.

    """
  with_list(six_messages, () => {
    expect run_command("{four_seeds} --max-rejection 1") == CommandResult { exit_code: 1, stderr }
  })
}

test "a higher rejection limit isn't suggested where it can't help" with scenarios {
  // Only Horn's limit is lowered, and it isn't in the group.
  list = "name,id,frequency,max_probes\nA,1,1,1\nB,2,1,1\nC,3,1,1\nHorn,4,0,9\n"
  with_list(list, () => {
    for command in ["list.csv --slots 4 --seeds 1 --first-seed 1", "list.csv --slots 2"] {
      plain = run_command(command)
      expect plain.exit_code == 1 and run_command("{command} --max-rejection 1") == plain
    }
  })
}

test "if no limit has a table, auto fails as it would with none" with scenarios {
  with_list(three_messages, () => {
    for command in ["list.csv --slots 3 --seeds 3", "list.csv --slots 2"] {
      plain = run_command(command)
      expect plain.exit_code == 1 and run_command("{command} {auto} -o t.h") == plain
      expect read_file("t.h") is none
    }
  })
}

test "--short-ids doesn't change the failure when there's no table" with scenarios {
  with_list(six_messages, () => {
    for list in [six_messages, "{six_messages}\nFuel,0x10000,1,1"] {
      write_file("list.csv", list)
      for command in ["{four_seeds} --max-rejection 1", "list.csv --slots 2"] {
        plain = run_command(command)
        expect plain.exit_code == 1 and run_command("{command} --short-ids") == plain
      }
    }
  })
}
