// Which lists --short-ids takes, and the memory that it reports.
import server/scenarios { CommandResult, read_file, run_command, write_file }
import ../main {
  auto, expect_refusal, four_seeds, six_messages, three_messages, whole_bus, with_list,
}

test "--short-ids refuses a listed identifier that needs more than 16 bits" with scenarios {
  with_list(three_messages, () => {
    write_file("t.h", "old")
    for id in ["0x10000", "0x800000A0", "0xFFFFFFFF"] {
      write_file("list.csv", "{three_messages}\nFits,0xFFFF,1,4\nFuel,{id},0,4\nLater,0x20000,1,4")
      refusal = "list.csv: Fuel has the id {id}, but --short-ids allows at most 0xFFFF"
      expect_refusal("list.csv --seeds 4 --short-ids", refusal)
      expect_refusal("list.csv --seeds 4 --short-ids -o t.h", refusal)
      expect read_file("t.h") == "old"
      expect run_command("list.csv --seeds 4").exit_code == 0
    }
  })
}

test "a list that has no table isn't refused for its identifiers" with scenarios {
  list = "name,id,frequency,max_probes\nFits,0xFFFF,1,4\nFuel,0x10000,1,4\nLater,0x20000,1,4\n"
  refusal = "list.csv: Fuel has the id 0x10000, but --short-ids allows at most 0xFFFF"
  stderr = "All 3 messages compete for 2 slots, whatever the seed. Try more --slots.\n"
  with_list(list, () => {
    expect_refusal("list.csv --short-ids", refusal)
    expect run_command("list.csv --short-ids --slots 2") == CommandResult { exit_code: 1, stderr }
  })
}

test "--short-ids takes the lowest and the highest 16-bit identifiers" with scenarios {
  stdout = """
    Table:            2 messages in 509 slots
    Table memory:     1,527 bytes
    Seed:             0 (tried seeds 0 to 2)
    Weighted cost:    12.5 (1.000 probes per arrival)
    Worst rejection:  1 probe, as for 0x001

    name         id  slot  probes  limit  frequency  cost
    Lowest    0x000     0       1      1         10    10
    Highest  0xFFFF   322       1      1        2.5   2.5

    """
  with_list("name,id,frequency,max_probes\nLowest,0x000,10,1\nHighest,0xFFFF,2.5,1\n", () => {
    expect run_command("list.csv --slots 509 --seeds 3 -o table.h --short-ids")
      == CommandResult { stdout }
  })
}

test "--short-ids reports the table's memory, with or without a header" with scenarios {
  stdout = """
    Table:            6 messages in 8 slots
    Table memory:     24 bytes
    Seed:             26 (tried seeds 23 to 26)
    Weighted cost:    370.3 (1.004 probes per arrival)
    Worst rejection:  4 probes, as for 0x000

    name         id  slot  probes  limit  frequency  cost
    Brake     0x0A0     7       1      1        200   200
    Steering  0x0C2     6       1      2        100   100
    Wheels    0x1A0     3       1      3         47    47
    Gear      0x2C0     5       1      4         19    19
    Door      0x470     1       1      5        2.3   2.3
    Odometer  0x520     4       4      5        0.5     2

    """
  with_list(six_messages, () => {
    expect run_command("{four_seeds} -o table.h --short-ids") == CommandResult { stdout }
    expect run_command("{four_seeds} --short-ids") == CommandResult { stdout }
  })
}

// Expects --short-ids to add this memory to the report, and to leave the rest of it as it was.
fn expect_memory(command: Str, bytes: Str) {
  stdout =
    run_command(command).stdout.replace("\nSeed:", "\nTable memory:     {bytes} bytes\nSeed:")
  expect run_command("{command} --short-ids") == CommandResult { stdout }
}

test "--short-ids has no effect on the plan, even if other traffic needs 32 bits" with scenarios {
  short_bus = "id,frequency\n0x0A0,150\n0x0B4,100\n0x120,100\n0x2F1,50\n0x5E0,0.25\n"
  with_list(six_messages, () => {
    expect_memory("list.csv --seeds 4", "24")
    expect_memory("{four_seeds} --max-rejection 2", "24")
    for bus in [short_bus, whole_bus] {
      write_file("bus.csv", bus)
      expect_memory("{four_seeds} --others bus.csv", "24")
      expect_memory("{four_seeds} {auto}", "24")
    }
  })
}

test "a frame that differs from a message only above 16 bits is other traffic" with scenarios {
  stdout = """
    Table:            2 messages in 4 slots
    Table memory:     12 bytes
    Seed:             2 (tried seeds 0 to 7)
    Weighted cost:    202 (1.000 probes per arrival)
    Other traffic:    2 identifiers, 1 skipped
    Rejection cost:   62.5 (1.000 probes per arrival)
    Total cost:       264.5
    Worst rejection:  1 probe, as for 0x000

    max_rejection  seed  weighted  rejection  total
    none              2       202       62.5  264.5

    name      id  slot  probes  limit  frequency  cost
    Brake  0x0A0     2       1      1        200   200
    Door   0x470     0       1      1          2     2

    """
  with_list("name,id,frequency,max_probes\nBrake,0x0A0,200,1\nDoor,0x470,2,1\n", () => {
    write_file("bus.csv", "id,frequency\n0x100A0,50\n0x0A0,200\n0x120,12.5\n")
    expect run_command("list.csv --seeds 8 {auto} --short-ids --short-ids")
      == CommandResult { stdout }
  })
}

test "a row takes a second byte from 129 messages" with scenarios {
  with_list(three_messages, () => {
    for (count, bytes) in [(128, "24,576"), (129, "32,768")] {
      lines = List.filled_by(count, row => "M{row},{0x100 + row},1,1\n")
      write_file("list.csv", "name,id,frequency,max_probes\n{lines.join("")}")
      expect_memory("list.csv --slots 8192 --seeds 20", bytes)
    }
  })
}
