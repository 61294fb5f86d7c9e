// These tests run the real main on a simulated machine.
import server/scenarios {
  CommandResult, check_all_or_nothing, check_concurrent, read_file, run_command, start_command,
  write_file,
}

pub const three_messages = """
  name,id,frequency,max_probes
  Brake,0xA0,1,1
  Wheel,0x1A0,100,2
  Door,0x470,2.5,2
  """

pub const six_messages = """
  name,id,frequency,max_probes
  Brake,0x0A0,200,1
  Steering,0x0C2,100,2
  Wheels,0x1A0,47,3
  Gear,0x2C0,19,4
  Door,0x470,2.3,5
  Odometer,0x520,0.5,5
  """

pub const whole_bus = """
  Name;ID;Frequency;Sender
  Brake;0x0A0;150;ESP
  Engine speed;0x0B4;100;ECM
  Torque;0x120;100;ECM
  Battery;0x2F1;50;BMS
  Door;1136;2;BCM
  Radio;0x5E0;0.25;HU
  Fuel;0x98FEF200;10;ECM
  """

pub const four_seeds = "list.csv --slots 8 --first-seed 23 --seeds 4"

// The machine starts with this list in list.csv, and with `whole_bus` in bus.csv.
pub fn with_list(list: [u8], scene: fn()) {
  scenarios.run(main, autostart: false, files: [("list.csv", list), ("bus.csv", whole_bus)], scene)
}

pub fn expect_refusal(command: Str, message: Str) {
  expect run_command(command) == CommandResult { exit_code: 2, stderr: "slotplan: {message}\n" }
}

test "the seed with the lowest total wins, and the report gives the rejection cost" with scenarios {
  stdout = """
    Table:            6 messages in 8 slots
    Seed:             25 (tried seeds 23 to 26)
    Weighted cost:    406.8 (1.103 probes per arrival)
    Other traffic:    5 identifiers, 2 skipped
    Rejection cost:   580.75 (2.232 probes per arrival)
    Total cost:       987.55
    Worst rejection:  3 probes, as for 0x000

    name         id  slot  probes  limit  frequency  cost
    Brake     0x0A0     2       1      1        200   200
    Steering  0x0C2     0       1      2        100   100
    Wheels    0x1A0     7       1      3         47    47
    Gear      0x2C0     1       3      4         19    57
    Door      0x470     6       1      5        2.3   2.3
    Odometer  0x520     3       1      5        0.5   0.5

    """
  with_list(six_messages, () => {
    expect run_command("{four_seeds} --others bus.csv") == CommandResult { stdout }
  })
}

test "traffic that costs nothing only adds its lines to the report" with scenarios {
  with_list(six_messages, () => {
    plain = run_command(four_seeds).stdout
    for (bus, count) in [
      ("id,frequency\n", "0 identifiers, 0 skipped"),
      ("id,frequency\n0x120,0\n0x0A0,7\n", "1 identifier, 1 skipped"),
      (six_messages, "0 identifiers, 6 skipped"),
    ] {
      write_file("bus.csv", bus)
      lines = "Other traffic:    {count}\nRejection cost:   0\nTotal cost:       370.3\n"
      expect run_command("{four_seeds} --others bus.csv")
        == CommandResult { stdout: plain.replace("Worst", "{lines}Worst") }
    }
  })
}

test "a rejection limit lowers the higher limits, and needs no traffic" with scenarios {
  stdout = """
    Table:            6 messages in 8 slots
    Seed:             23 (tried seeds 23 to 26)
    Weighted cost:    388.3 (1.053 probes per arrival)
    Rejection limit:  2 probes
    Worst rejection:  2 probes, as for 0x001

    name         id  slot  probes  limit  frequency  cost
    Brake     0x0A0     4       1      1        200   200
    Steering  0x0C2     2       1      2        100   100
    Wheels    0x1A0     5       1      2         47    47
    Gear      0x2C0     7       2      2         19    38
    Door      0x470     0       1      2        2.3   2.3
    Odometer  0x520     3       2      2        0.5     1

    """
  with_list(six_messages, () => {
    expect run_command("{four_seeds} --max-rejection 2") == CommandResult { stdout }
    expect run_command("list.csv --max-rejection 1").stdout
      .contains("\nRejection limit:  1 probe\nWorst rejection:  1 probe, ")
  })
}

test "a rejection limit that lowers nothing is still reported" with scenarios {
  stdout = """
    Table:            6 messages in 8 slots
    Seed:             26 (tried seeds 23 to 26)
    Weighted cost:    370.3 (1.004 probes per arrival)
    Other traffic:    0 identifiers, 0 skipped
    Rejection cost:   0
    Total cost:       370.3
    Rejection limit:  9 probes
    Worst rejection:  4 probes, as for 0x000

    name         id  slot  probes  limit  frequency  cost
    Brake     0x0A0     7       1      1        200   200
    Steering  0x0C2     6       1      2        100   100
    Wheels    0x1A0     3       1      3         47    47
    Gear      0x2C0     5       1      4         19    19
    Door      0x470     1       1      5        2.3   2.3
    Odometer  0x520     4       4      5        0.5     2

    """
  with_list(six_messages, () => {
    write_file("bus.csv", "id,frequency\n")
    expect run_command("{four_seeds} --others bus.csv --max-rejection 9")
      == CommandResult { stdout }
  })
}

pub const auto = "--others bus.csv --max-rejection auto"

test "auto lists each limit, and chooses the one with the lowest total" with scenarios {
  stdout = """
    Table:            6 messages in 8 slots
    Seed:             24 (tried seeds 23 to 26)
    Weighted cost:    435.3 (1.180 probes per arrival)
    Other traffic:    5 identifiers, 2 skipped
    Rejection cost:   370.5 (1.424 probes per arrival)
    Total cost:       805.8
    Rejection limit:  2 probes
    Worst rejection:  2 probes, as for 0x000

    max_rejection  seed  weighted  rejection   total
    1                 -         -          -       -
    2                24     435.3      370.5   805.8
    3                23     388.3     520.25  908.55
    4                25     406.8     580.75  987.55
    none             25     406.8     580.75  987.55

    name         id  slot  probes  limit  frequency  cost
    Brake     0x0A0     3       1      1        200   200
    Steering  0x0C2     6       1      2        100   100
    Wheels    0x1A0     1       2      2         47    94
    Gear      0x2C0     2       2      2         19    38
    Door      0x470     7       1      2        2.3   2.3
    Odometer  0x520     0       2      2        0.5     1

    """
  with_list(six_messages, () => {
    expect run_command("{four_seeds} {auto}") == CommandResult { stdout }
  })
}

// Expects auto to give the header and the report that these options do, with its list of limits.
fn expect_auto_gives(command: Str, limit_option: Str) {
  [summary, _, costs] = run_command("{command} {auto} -o a.h").stdout.split_text("\n\n").list()
    else panic("the report has three parts")
  expect run_command("{command} --others bus.csv -o b.h {limit_option}")
    == CommandResult { stdout: "{summary}\n\n{costs}" }
  expect read_file("a.h") == read_file("b.h")
}

test "auto gives what its limit would, and a tie goes to the lowest limit" with scenarios {
  with_list(six_messages, () => {
    expect_auto_gives(four_seeds, "--max-rejection 2")

    // Among this many seeds, some find every message at once, so every limit has the same total.
    expect_auto_gives("list.csv --slots 8 --seeds 200", "--max-rejection 1")
  })
}

test "auto may choose no limit" with scenarios {
  with_list(three_messages, () => { expect_auto_gives("list.csv --slots 3 --seeds 4", "") })
}

test "if auto chooses no limit, the summary has no line for it" with scenarios {
  stdout = """
    Table:            6 messages in 8 slots
    Seed:             26 (tried seeds 23 to 26)
    Weighted cost:    370.3 (1.004 probes per arrival)
    Other traffic:    1 identifier, 0 skipped
    Rejection cost:   0.5 (2.000 probes per arrival)
    Total cost:       370.8
    Worst rejection:  4 probes, as for 0x000

    max_rejection  seed  weighted  rejection   total
    1                 -         -          -       -
    2                23     388.3       0.25  388.55
    3                26     372.1        0.5   372.6
    none             26     370.3        0.5   370.8

    name         id  slot  probes  limit  frequency  cost
    Brake     0x0A0     7       1      1        200   200
    Steering  0x0C2     6       1      2        100   100
    Wheels    0x1A0     3       1      3         47    47
    Gear      0x2C0     5       1      4         19    19
    Door      0x470     1       1      4        2.3   2.3
    Odometer  0x520     4       4      4        0.5     2

    """
  with_list(six_messages.replace(",5", ",4"), () => {
    write_file("bus.csv", "id,frequency\n0x5E0,0.25\n")
    expect run_command("{four_seeds} {auto}") == CommandResult { stdout }
  })
}

test "--short-ids refuses a listed identifier that needs more than 16 bits" with scenarios {
  with_list(three_messages, () => {
    write_file("t.h", "old")
    for id in ["0x10000", "0x800000A0", "0xFFFFFFFF"] {
      write_file("list.csv", "{three_messages}\nFits,0xFFFF,1,4\nFuel,{id},0,4\nLater,0x20000,1,4")
      refusal = "list.csv: Fuel has the id {id}, but --short-ids allows at most 0xFFFF"
      expect_refusal("list.csv --seeds 4 --short-ids", refusal)
      expect_refusal("list.csv --seeds 4 --short-ids -o t.h", refusal)
      expect read_file("t.h") == "old"
      expect run_command("list.csv --seeds 4").exit_code == 0
    }
  })
}

test "--short-ids reports the table's memory, with or without a header" with scenarios {
  stdout = """
    Table:            6 messages in 8 slots
    Table memory:     24 bytes
    Seed:             26 (tried seeds 23 to 26)
    Weighted cost:    370.3 (1.004 probes per arrival)
    Worst rejection:  4 probes, as for 0x000

    name         id  slot  probes  limit  frequency  cost
    Brake     0x0A0     7       1      1        200   200
    Steering  0x0C2     6       1      2        100   100
    Wheels    0x1A0     3       1      3         47    47
    Gear      0x2C0     5       1      4         19    19
    Door      0x470     1       1      5        2.3   2.3
    Odometer  0x520     4       4      5        0.5     2

    """
  with_list(six_messages, () => {
    expect run_command("{four_seeds} -o table.h --short-ids") == CommandResult { stdout }
    expect run_command("{four_seeds} --short-ids") == CommandResult { stdout }
  })
}

test "--short-ids takes the lowest and the highest 16-bit identifiers" with scenarios {
  stdout = """
    Table:            2 messages in 509 slots
    Table memory:     1,527 bytes
    Seed:             0 (tried seeds 0 to 2)
    Weighted cost:    12.5 (1.000 probes per arrival)
    Worst rejection:  1 probe, as for 0x001

    name         id  slot  probes  limit  frequency  cost
    Lowest    0x000     0       1      1         10    10
    Highest  0xFFFF   322       1      1        2.5   2.5

    """
  with_list("name,id,frequency,max_probes\nLowest,0x000,10,1\nHighest,0xFFFF,2.5,1\n", () => {
    expect run_command("list.csv --slots 509 --seeds 3 -o table.h --short-ids")
      == CommandResult { stdout }
  })
}

// Expects --short-ids to add this memory to the report, and to leave the rest of it as it was.
fn expect_memory(command: Str, bytes: Str) {
  stdout =
    run_command(command).stdout.replace("\nSeed:", "\nTable memory:     {bytes} bytes\nSeed:")
  expect run_command("{command} --short-ids") == CommandResult { stdout }
}

test "--short-ids has no effect on the plan, even if other traffic needs 32 bits" with scenarios {
  short_bus = "id,frequency\n0x0A0,150\n0x0B4,100\n0x120,100\n0x2F1,50\n0x5E0,0.25\n"
  with_list(six_messages, () => {
    expect_memory("list.csv --seeds 4", "24")
    expect_memory("{four_seeds} --max-rejection 2", "24")
    for bus in [short_bus, whole_bus] {
      write_file("bus.csv", bus)
      expect_memory("{four_seeds} --others bus.csv", "24")
      expect_memory("{four_seeds} {auto}", "24")
    }
  })
}

test "a row takes a second byte from 129 messages" with scenarios {
  with_list(three_messages, () => {
    for (count, bytes) in [(128, "24,576"), (129, "32,768")] {
      lines = List.filled_by(count, row => "M{row},{0x100 + row},1,1\n")
      write_file("list.csv", "name,id,frequency,max_probes\n{lines.join("")}")
      expect_memory("list.csv --slots 8192 --seeds 20", bytes)
    }
  })
}
