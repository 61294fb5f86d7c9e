// These tests run the real main on a simulated machine.
import server/scenarios {
  CommandResult, check_all_or_nothing, check_concurrent, read_file, run_command, start_command,
  write_file,
}
import ./messages { Rate, id_text }
import ./model { draw_messages }
import ./probing { Hashing }

pub const three_messages = """
  name,id,frequency,max_probes
  Brake,0xA0,1,1
  Wheel,0x1A0,100,2
  Door,0x470,2.5,2
  """

pub const six_messages = """
  name,id,frequency,max_probes
  Brake,0x0A0,200,1
  Steering,0x0C2,100,2
  Wheels,0x1A0,47,3
  Gear,0x2C0,19,4
  Door,0x470,2.3,5
  Odometer,0x520,0.5,5
  """

pub const whole_bus = """
  Name;ID;Frequency;Sender
  Brake;0x0A0;150;ESP
  Engine speed;0x0B4;100;ECM
  Torque;0x120;100;ECM
  Battery;0x2F1;50;BMS
  Door;1136;2;BCM
  Radio;0x5E0;0.25;HU
  Fuel;0x98FEF200;10;ECM
  """

pub const four_seeds = "list.csv --slots 8 --first-seed 23 --seeds 4"

// The machine starts with this list in list.csv, and with `whole_bus` in bus.csv.
pub fn with_list(list: [u8], scene: fn()) {
  scenarios.run(main, autostart: false, files: [("list.csv", list), ("bus.csv", whole_bus)], scene)
}

test "an urgent message goes before a frequent one, and the report gives the costs" with scenarios {
  stdout = """
    Table:            3 messages in 3 slots
    Seed:             3 (tried seeds 0 to 3)
    Weighted cost:    203.5 (1.966 probes per arrival)
    Worst rejection:  2 probes, as for 0x000

    name      id  slot  probes  limit  frequency  cost
    Brake  0x0A0     0       1      1          1     1
    Wheel  0x1A0     2       2      2        100   200
    Door   0x470     1       1      2        2.5   2.5

    """
  with_list(three_messages, () => {
    expect run_command("list.csv --slots 3 --seeds 4") == CommandResult { stdout }
  })
}

const chassis: [u8] = embed "../examples/chassis.csv"

test "by default, the README's example gets the best of a thousand seeds" with scenarios {
  with_list(chassis, () => {
    expect run_command("list.csv --slots 16").stdout
      .contains("358 (tried seeds 0 to 999)\nWeighted cost:    609.6 (1.010 probes per arrival)\n")
  })
}

test "a failure names a group and its slots" with scenarios {
  stderr = """
    No table of 3 slots meets every probe limit (tried only seed 2).
    With seed 2, these 3 messages compete for 2 slots:

    name      id  limit  slots within the limit
    Brake  0x0A0      1  1
    Wheel  0x1A0      2  1 0
    Door   0x470      2  0 1

    Try more --seeds, more --slots, or higher limits for these messages.

    """
  with_list(three_messages, () => {
    expect run_command("list.csv --slots 3 --seeds 1 --first-seed 2")
      == CommandResult { exit_code: 1, stderr }
    expect run_command("list.csv --slots 2") == CommandResult {
      exit_code: 1,
      stderr: "All 3 messages compete for 2 slots, whatever the seed. Try more --slots.\n",
    }
  })
}

fn write_list(messages: [Message]) {
  lines = messages.map(
    message => "{message.name},{message.id},{Rate.units(message.weight)},{message.limit}\n"
  )
  write_file("list.csv", "name,id,frequency,max_probes\n{lines.join("")}")
}

// The words of each line of a report's table, below its heading.
fn table_lines(text: Str) -> List<List<Text>> {
  lines = text.split_text("\n\n").get(1) else panic("a table follows the summary")
  lines.lines()[1..].map(line => line.words().map(word => Text(word)))
}

// Expects a failure to list a group that has too few slots, and returns its members.
fn printed_group(failure: Str, messages: [Message], hashing: Hashing) -> List<Message> {
  var group = List<Message>(), slots = Set<Text>()
  for line in table_lines(failure) {
    message = messages.first_where(listed => listed.name == line[0]) else panic("it's listed")
    choices = List.filled_by(message.limit, at => "{hashing.slot_at(message.id, at + 1)}")
    expect line[1..] == [id_text(message.id), "{message.limit}"] + choices
    group.push_unique(message)
    slots.extend(choices)
  }

  expect slots.size < group.size
  expect failure.contains("these {group.size} messages compete for {slots.size} slot")
  group
}

test "a printed group, whatever its size, has fewer slots than members" with scenarios {
  with_list(three_messages, () => {
    var largest = 0
    for seed in 0..12 {
      messages = draw_messages(u64(seed), 30, [1, 2, 2, 2, 2, 2, 2, 3])
      write_list(messages)
      outcome = run_command("list.csv --slots 31 --seeds 1 --first-seed {seed}")
      expect outcome.exit_code == 1
      group = printed_group(outcome.stderr, messages, Hashing { size: 31, seed: u32(seed) })
      largest = max(largest, group.size)
    }

    expect largest > 10
  })
}

test "a printed group shows every slot within a high limit" with scenarios {
  messages = draw_messages(1, 127, [3, 4, 4, 4, 5, 12])
  with_list(three_messages, () => {
    write_list(messages)
    outcome = run_command("list.csv --slots 127 --seeds 1 --first-seed 1")
    expect outcome.exit_code == 1
    expect printed_group(outcome.stderr, messages, Hashing { size: 127, seed: 1 })
      .any(message => message.limit == 12)
  })
}

test "messages that never arrive have no mean cost" with scenarios {
  with_list("name,id,frequency,max_probes\nCrash,0,0,1", () => {
    expect run_command("list.csv").stdout
      .contains("cost:    0\nWorst rejection:  1 probe, as for 0x001\n")
  })
}

test "the mean is rounded to the nearest thousandth, and a half goes up" with scenarios {
  with_list(three_messages, () => {
    // Only Wheel takes a second probe, so the mean is 1 + 1 / (frequency + 1).
    for (frequency, mean) in [(1999, "1.001"), (2000, "1.000")] {
      write_file(
        "list.csv",
        "name,id,frequency,max_probes\nBrake,0xA0,{frequency},1\nWheel,0x1A0,1,2",
      )
      expect run_command("list.csv --slots 3 --seeds 1 --first-seed 3").stdout
        .contains("cost:    {frequency + 2} ({mean} probes per arrival)\n")
    }
  })
}

pub fn expect_refusal(command: Str, message: Str) {
  expect run_command(command) == CommandResult { exit_code: 2, stderr: "slotplan: {message}\n" }
}

test "bad options are refused" with scenarios {
  with_list(three_messages, () => {
    for size in [0, 12, 2_097_152] {
      expect_refusal(
        "list.csv --slots {size}",
        "--slots: must be a power of two or a prime, up to 1048576 (see --help)",
      )
    }

    expect_refusal("list.csv --seeds 0", "--seeds must be 1 to 4294967296 (see --help)")
    expect_refusal(
      "list.csv --first-seed 4294967295 --seeds 2",
      "--first-seed and --seeds go past the last seed, 4294967295 (see --help)",
    )
  })
}

test "a reader that goes away ends the tool with 141" with scenarios {
  with_list(three_messages, () => {
    process = start_command("list.csv")
    process.close_output()
    expect process.wait_for_exit(1m) == 141
  })
}

const three_messages_header: [u8] = embed "golden/three_messages.h"

// This notices a change to the C on a machine that can't compile it. Before you replace the file,
// run test/c_lookup.py on one that can.
test "the header is the one that's known to work" with scenarios {
  with_list(three_messages, () => {
    expect run_command("list.csv -o t.h --slots 5 --first-seed 1 --seeds 1").exit_code == 0
    expect read_file("t.h") == three_messages_header.utf8_lossy()
  })
}

test "the header's own options repeat it" with scenarios {
  with_list(three_messages, () => {
    expect run_command("list.csv -o a.h --slots 3 --prefix can0").exit_code == 0
    header = read_file("a.h") else panic("it was written")
    options = "--slots 3 --first-seed 4 --seeds 1 --prefix can0"
    expect header.contains(options) and header.contains("#define can0_ROW_Door 2\n")
    expect run_command("list.csv --out b.h {options}").exit_code == 0
    expect read_file("b.h") == header
  })
}

// The include guard's value changes with anything else in the header.
fn without_fingerprint(header: Str) -> Text {
  fingerprint = header.lines()[3].words().get(2) else panic("the guard has a value")
  header.replace(fingerprint, "")
}

test "a prefix changes every name in the header, and nothing else" with scenarios {
  with_list(three_messages, () => {
    expect run_command("list.csv -o a.h --seeds 4").exit_code == 0
    expect run_command("list.csv -o b.h --seeds 4 --prefix can0").exit_code == 0
    expect read_file("b.h").map(header => without_fingerprint(header))
      == read_file("a.h").map(header => without_fingerprint(header).replace("msg", "can0"))
  })
}

test "a run that fails changes no file" with scenarios {
  with_list(three_messages, () => {
    write_file("t.h", "old")
    expect run_command("list.csv -o t.h --slots 3 --seeds 3").exit_code == 1
    expect run_command("list.csv -o t.h --prefix 2nd").exit_code == 2
    expect run_command("list.csv -o missing/t.h").exit_code == 3
    expect_refusal("list.csv -o ./list.csv", "--out would overwrite the message list")
    expect read_file("t.h") == "old" and read_file("list.csv") == three_messages
  })
}

test "whatever fails, the header is the old one or the new one" with scenarios {
  with_list(three_messages, () => {
    write_file("t.h", "old")
    check_all_or_nothing("list.csv -o t.h --slots 3 --seeds 4")
  })
}

test "two runs that write one header act as if one ran after the other" with scenarios {
  with_list(
    three_messages,
    () => check_concurrent("list.csv -o t.h --slots 3 --seeds 4", "list.csv -o t.h --seeds 4"),
  )
}

test "the seed with the lowest total wins, and the report gives the rejection cost" with scenarios {
  stdout = """
    Table:            6 messages in 8 slots
    Seed:             25 (tried seeds 23 to 26)
    Weighted cost:    406.8 (1.103 probes per arrival)
    Other traffic:    5 identifiers, 2 skipped
    Rejection cost:   580.75 (2.232 probes per arrival)
    Total cost:       987.55
    Worst rejection:  3 probes, as for 0x000

    name         id  slot  probes  limit  frequency  cost
    Brake     0x0A0     2       1      1        200   200
    Steering  0x0C2     0       1      2        100   100
    Wheels    0x1A0     7       1      3         47    47
    Gear      0x2C0     1       3      4         19    57
    Door      0x470     6       1      5        2.3   2.3
    Odometer  0x520     3       1      5        0.5   0.5

    """
  with_list(six_messages, () => {
    expect run_command("{four_seeds} --others bus.csv") == CommandResult { stdout }
  })
}

test "traffic that costs nothing only adds its lines to the report" with scenarios {
  with_list(six_messages, () => {
    plain = run_command(four_seeds).stdout
    for (bus, count) in [
      ("id,frequency\n", "0 identifiers, 0 skipped"),
      ("id,frequency\n0x120,0\n0x0A0,7\n", "1 identifier, 1 skipped"),
      (six_messages, "0 identifiers, 6 skipped"),
    ] {
      write_file("bus.csv", bus)
      lines = "Other traffic:    {count}\nRejection cost:   0\nTotal cost:       370.3\n"
      expect run_command("{four_seeds} --others bus.csv")
        == CommandResult { stdout: plain.replace("Worst", "{lines}Worst") }
    }
  })
}

test "neither input is overwritten" with scenarios {
  with_list(six_messages, () => {
    command = "{four_seeds} --others bus.csv"
    expect_refusal("{command} -o ./bus.csv", "--out would overwrite the bus's traffic, bus.csv")
    expect_refusal("{command} -o ./list.csv", "--out would overwrite the message list")
    expect read_file("bus.csv") == whole_bus and read_file("list.csv") == six_messages
  })
}

test "a rejection limit lowers the higher limits, and needs no traffic" with scenarios {
  stdout = """
    Table:            6 messages in 8 slots
    Seed:             23 (tried seeds 23 to 26)
    Weighted cost:    388.3 (1.053 probes per arrival)
    Rejection limit:  2 probes
    Worst rejection:  2 probes, as for 0x001

    name         id  slot  probes  limit  frequency  cost
    Brake     0x0A0     4       1      1        200   200
    Steering  0x0C2     2       1      2        100   100
    Wheels    0x1A0     5       1      2         47    47
    Gear      0x2C0     7       2      2         19    38
    Door      0x470     0       1      2        2.3   2.3
    Odometer  0x520     3       2      2        0.5     1

    """
  with_list(six_messages, () => {
    expect run_command("{four_seeds} --max-rejection 2") == CommandResult { stdout }
    expect run_command("list.csv --max-rejection 1").stdout
      .contains("\nRejection limit:  1 probe\nWorst rejection:  1 probe, ")
  })
}

test "a rejection limit that lowers nothing is still reported" with scenarios {
  stdout = """
    Table:            6 messages in 8 slots
    Seed:             26 (tried seeds 23 to 26)
    Weighted cost:    370.3 (1.004 probes per arrival)
    Other traffic:    0 identifiers, 0 skipped
    Rejection cost:   0
    Total cost:       370.3
    Rejection limit:  9 probes
    Worst rejection:  4 probes, as for 0x000

    name         id  slot  probes  limit  frequency  cost
    Brake     0x0A0     7       1      1        200   200
    Steering  0x0C2     6       1      2        100   100
    Wheels    0x1A0     3       1      3         47    47
    Gear      0x2C0     5       1      4         19    19
    Door      0x470     1       1      5        2.3   2.3
    Odometer  0x520     4       4      5        0.5     2

    """
  with_list(six_messages, () => {
    write_file("bus.csv", "id,frequency\n")
    expect run_command("{four_seeds} --others bus.csv --max-rejection 9")
      == CommandResult { stdout }
  })
}

test "a failure shows the limits in force, and suggests a higher one" with scenarios {
  stderr = """
    No table of 8 slots meets every probe limit (tried seeds 23 to 26).
    With seed 26, these 2 messages compete for 1 slot:

    name         id  limit  slots within the limit
    Wheels    0x1A0      1  3
    Odometer  0x520      1  3

    Try more --seeds, more --slots, a higher --max-rejection, or higher limits for these messages.

    """
  with_list(six_messages, () => {
    expect run_command("{four_seeds} --max-rejection 1") == CommandResult { exit_code: 1, stderr }
  })
}

test "a higher rejection limit isn't suggested where it can't help" with scenarios {
  // Only Horn's limit is lowered, and it isn't in the group.
  list = "name,id,frequency,max_probes\nA,1,1,1\nB,2,1,1\nC,3,1,1\nHorn,4,0,9\n"
  with_list(list, () => {
    for command in ["list.csv --slots 4 --seeds 1 --first-seed 1", "list.csv --slots 2"] {
      plain = run_command(command)
      expect plain.exit_code == 1 and run_command("{command} --max-rejection 1") == plain
    }
  })
}

test "a rejection limit is a whole number from 1, or auto" with scenarios {
  with_list(three_messages, () => {
    for limit in ["0", "-1", "1.5", "none", "99999999999999999999"] {
      expect_refusal(
        "list.csv --max-rejection {limit}",
        "--max-rejection must be a whole number from 1, or auto (see --help)",
      )
    }

    expect_refusal(
      "list.csv --max-rejection auto",
      "--max-rejection auto needs --others (see --help)",
    )
  })
}

// Expects the header's options to give it again from the list alone, and returns them.
fn expect_repeatable(command: Str) -> Text {
  expect run_command("{command} -o a.h").exit_code == 0
  header = read_file("a.h") else panic("it was written")
  options = header.lines()[1].trim_prefix("   To repeat it: ").trim_suffix(" */")
  expect run_command("list.csv -o b.h {options}").exit_code == 0
  expect read_file("b.h") == header
  options
}

test "the header's options end with the limit, and repeat it without the traffic" with scenarios {
  with_list(six_messages, () => {
    for (options, seed, ending) in [
      ("--others bus.csv", 25, ""),
      ("--max-rejection 2", 23, " --max-rejection 2"),
      ("--others bus.csv --max-rejection 2", 24, " --max-rejection 2"),
      ("--others bus.csv --max-rejection auto", 24, " --max-rejection 2"),
      ("--max-rejection 5000", 26, " --max-rejection 5000"),
      ("--short-ids", 26, " --short-ids"),
      ("--others bus.csv --max-rejection auto --short-ids", 24, " --short-ids --max-rejection 2"),
    ] {
      expect expect_repeatable("{four_seeds} {options}")
        == "--slots 8 --first-seed {seed} --seeds 1 --prefix msg{ending}"
    }
  })
}

pub const auto = "--others bus.csv --max-rejection auto"

test "auto lists each limit, and chooses the one with the lowest total" with scenarios {
  stdout = """
    Table:            6 messages in 8 slots
    Seed:             24 (tried seeds 23 to 26)
    Weighted cost:    435.3 (1.180 probes per arrival)
    Other traffic:    5 identifiers, 2 skipped
    Rejection cost:   370.5 (1.424 probes per arrival)
    Total cost:       805.8
    Rejection limit:  2 probes
    Worst rejection:  2 probes, as for 0x000

    max_rejection  seed  weighted  rejection   total
    1                 -         -          -       -
    2                24     435.3      370.5   805.8
    3                23     388.3     520.25  908.55
    4                25     406.8     580.75  987.55
    none             25     406.8     580.75  987.55

    name         id  slot  probes  limit  frequency  cost
    Brake     0x0A0     3       1      1        200   200
    Steering  0x0C2     6       1      2        100   100
    Wheels    0x1A0     1       2      2         47    94
    Gear      0x2C0     2       2      2         19    38
    Door      0x470     7       1      2        2.3   2.3
    Odometer  0x520     0       2      2        0.5     1

    """
  with_list(six_messages, () => {
    expect run_command("{four_seeds} {auto}") == CommandResult { stdout }
  })
}

// Expects auto to give the header and the report that these options do, with its list of limits.
fn expect_auto_gives(command: Str, limit_option: Str) {
  [summary, _, costs] = run_command("{command} {auto} -o a.h").stdout.split_text("\n\n").list()
    else panic("the report has three parts")
  expect run_command("{command} --others bus.csv -o b.h {limit_option}")
    == CommandResult { stdout: "{summary}\n\n{costs}" }
  expect read_file("a.h") == read_file("b.h")
}

test "auto gives what its limit would, and a tie goes to the lowest limit" with scenarios {
  with_list(six_messages, () => {
    expect_auto_gives(four_seeds, "--max-rejection 2")

    // Among this many seeds, some find every message at once, so every limit has the same total.
    expect_auto_gives("list.csv --slots 8 --seeds 200", "--max-rejection 1")
  })
}

test "auto may choose no limit" with scenarios {
  with_list(three_messages, () => { expect_auto_gives("list.csv --slots 3 --seeds 4", "") })
}

test "if auto chooses no limit, the summary has no line for it" with scenarios {
  stdout = """
    Table:            6 messages in 8 slots
    Seed:             26 (tried seeds 23 to 26)
    Weighted cost:    370.3 (1.004 probes per arrival)
    Other traffic:    1 identifier, 0 skipped
    Rejection cost:   0.5 (2.000 probes per arrival)
    Total cost:       370.8
    Worst rejection:  4 probes, as for 0x000

    max_rejection  seed  weighted  rejection   total
    1                 -         -          -       -
    2                23     388.3       0.25  388.55
    3                26     372.1        0.5   372.6
    none             26     370.3        0.5   370.8

    name         id  slot  probes  limit  frequency  cost
    Brake     0x0A0     7       1      1        200   200
    Steering  0x0C2     6       1      2        100   100
    Wheels    0x1A0     3       1      3         47    47
    Gear      0x2C0     5       1      4         19    19
    Door      0x470     1       1      4        2.3   2.3
    Odometer  0x520     4       4      4        0.5     2

    """
  with_list(six_messages.replace(",5", ",4"), () => {
    write_file("bus.csv", "id,frequency\n0x5E0,0.25\n")
    expect run_command("{four_seeds} {auto}") == CommandResult { stdout }
  })
}

test "if no limit has a table, auto fails as it would with none" with scenarios {
  with_list(three_messages, () => {
    for command in ["list.csv --slots 3 --seeds 3", "list.csv --slots 2"] {
      plain = run_command(command)
      expect plain.exit_code == 1 and run_command("{command} {auto} -o t.h") == plain
      expect read_file("t.h") is none
    }
  })
}

test "--short-ids changes only the header's identifiers, and how to repeat it" with scenarios {
  header = without_fingerprint(three_messages_header.utf8_lossy())
    .replace("--prefix msg", "--prefix msg --short-ids")
    .replace("uint32_t msg_ids", "uint16_t msg_ids")
    .replace("    0x0000", "    0x")
  with_list(three_messages, () => {
    expect run_command("list.csv -o t.h --slots 5 --first-seed 1 --seeds 1 --short-ids").exit_code
      == 0
    expect read_file("t.h").map(written => without_fingerprint(written)) == header
  })
}

test "--short-ids refuses a listed identifier that needs more than 16 bits" with scenarios {
  with_list(three_messages, () => {
    write_file("t.h", "old")
    for id in ["0x10000", "0x800000A0", "0xFFFFFFFF"] {
      write_file("list.csv", "{three_messages}\nFits,0xFFFF,1,4\nFuel,{id},0,4\nLater,0x20000,1,4")
      refusal = "list.csv: Fuel has the id {id}, but --short-ids allows at most 0xFFFF"
      expect_refusal("list.csv --seeds 4 --short-ids", refusal)
      expect_refusal("list.csv --seeds 4 --short-ids -o t.h", refusal)
      expect read_file("t.h") == "old"
      expect run_command("list.csv --seeds 4").exit_code == 0
    }
  })
}

test "--short-ids doesn't change the failure when there's no table" with scenarios {
  with_list(six_messages, () => {
    for list in [six_messages, "{six_messages}\nFuel,0x10000,1,1"] {
      write_file("list.csv", list)
      for command in ["{four_seeds} --max-rejection 1", "list.csv --slots 2"] {
        plain = run_command(command)
        expect plain.exit_code == 1 and run_command("{command} --short-ids") == plain
      }
    }
  })
}

test "--short-ids reports the table's memory, with or without a header" with scenarios {
  stdout = """
    Table:            6 messages in 8 slots
    Table memory:     24 bytes
    Seed:             26 (tried seeds 23 to 26)
    Weighted cost:    370.3 (1.004 probes per arrival)
    Worst rejection:  4 probes, as for 0x000

    name         id  slot  probes  limit  frequency  cost
    Brake     0x0A0     7       1      1        200   200
    Steering  0x0C2     6       1      2        100   100
    Wheels    0x1A0     3       1      3         47    47
    Gear      0x2C0     5       1      4         19    19
    Door      0x470     1       1      5        2.3   2.3
    Odometer  0x520     4       4      5        0.5     2

    """
  with_list(six_messages, () => {
    expect run_command("{four_seeds} -o table.h --short-ids") == CommandResult { stdout }
    expect run_command("{four_seeds} --short-ids") == CommandResult { stdout }
  })
}

test "--short-ids takes the lowest and the highest 16-bit identifiers" with scenarios {
  stdout = """
    Table:            2 messages in 509 slots
    Table memory:     1,527 bytes
    Seed:             0 (tried seeds 0 to 2)
    Weighted cost:    12.5 (1.000 probes per arrival)
    Worst rejection:  1 probe, as for 0x001

    name         id  slot  probes  limit  frequency  cost
    Lowest    0x000     0       1      1         10    10
    Highest  0xFFFF   322       1      1        2.5   2.5

    """
  with_list("name,id,frequency,max_probes\nLowest,0x000,10,1\nHighest,0xFFFF,2.5,1\n", () => {
    expect run_command("list.csv --slots 509 --seeds 3 -o table.h --short-ids")
      == CommandResult { stdout }
  })
}

// Expects --short-ids to add this memory to the report, and to leave the rest of it as it was.
fn expect_memory(command: Str, bytes: Str) {
  stdout =
    run_command(command).stdout.replace("\nSeed:", "\nTable memory:     {bytes} bytes\nSeed:")
  expect run_command("{command} --short-ids") == CommandResult { stdout }
}

test "--short-ids has no effect on the plan, even if other traffic needs 32 bits" with scenarios {
  short_bus = "id,frequency\n0x0A0,150\n0x0B4,100\n0x120,100\n0x2F1,50\n0x5E0,0.25\n"
  with_list(six_messages, () => {
    expect_memory("list.csv --seeds 4", "24")
    expect_memory("{four_seeds} --max-rejection 2", "24")
    for bus in [short_bus, whole_bus] {
      write_file("bus.csv", bus)
      expect_memory("{four_seeds} --others bus.csv", "24")
      expect_memory("{four_seeds} {auto}", "24")
    }
  })
}

test "a row takes a second byte from 129 messages" with scenarios {
  with_list(three_messages, () => {
    for (count, bytes) in [(128, "24,576"), (129, "32,768")] {
      lines = List.filled_by(count, row => "M{row},{0x100 + row},1,1\n")
      write_file("list.csv", "name,id,frequency,max_probes\n{lines.join("")}")
      expect_memory("list.csv --slots 8192 --seeds 20", bytes)
    }
  })
}

test "a second --others is refused, and the first one's file is kept" with scenarios {
  with_list(six_messages, () => {
    write_file("body.csv", "id,frequency\n0x5E0,0.25\n")
    expect_refusal(
      "{four_seeds} --others bus.csv --others body.csv -o bus.csv",
      "--others was given twice (see --help)",
    )
    expect read_file("bus.csv") == whole_bus
  })
}

test "a second --short-ids is ignored" with scenarios {
  with_list(six_messages, () => {
    stdout = run_command("{four_seeds} --short-ids").stdout
    expect run_command("{four_seeds} --short-ids --short-ids") == CommandResult { stdout }
  })
}

// Each option that takes a value, by all of its names, with two values that it accepts.
const valued_options: List<(List<Text>, List<Text>)> = [
  (["-o", "--out"], ["a.h", "b.h"]),
  (["--prefix"], ["msg", "can0"]),
  (["--slots"], ["8", "16"]),
  (["--seeds"], ["4", "5"]),
  (["--first-seed"], ["0", "23"]),
  (["--others"], ["bus.csv", "list.csv"]),
  (["--max-rejection"], ["3", "4"]),
]

test "no option's value is dropped: each that --help lists is refused if it's given twice"
    with scenarios {
  with_list(six_messages, () => {
    listed = run_command("--help").stdout.words().filter(word => word.starts_with("--"))
    expect listed.join(" ")
      == "{valued_options.map(((names, _)) => names[names.size - 1]).join(" ")} --short-ids --help"

    for (names, values) in valued_options {
      for first in names {
        for second in names {
          for value in values {
            outcome = run_command("{first} {values[0]} list.csv {second} {value}")
            expect outcome.exit_code == 2 and outcome.stdout == ""
            expect names.any(name => outcome.stderr.contains("{name} was given twice"))
          }
        }
      }
    }

    expect read_file("a.h") is none and read_file("b.h") is none
  })
}

type Role = operand | others | out
type Roles = List<(Role, Bool)> where it.size <= 4

test "no command line gets a file overwritten that it names as an input" (roles: Roles)
    with scenarios {
  with_list(six_messages, () => {
    // Either of these files will do as the list or as the traffic.
    for file in ["a.csv", "b.csv"] { write_file(file, six_messages) }
    var command = "list.csv --seeds 4", inputs: List<Text> = ["list.csv"]
    for (role, is_first) in roles {
      file = if is_first { "a.csv" } else { "b.csv" }
      command += match role {
        :operand => " {file}"
        :others => " --others {file}"
        :out => " -o ./{file}"
      }

      if role is not :out { inputs.push(file) }
    }

    _ = run_command(command)
    for file in inputs { expect read_file(file) == six_messages }
  })
}
