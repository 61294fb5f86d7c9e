// Planning for the frames that are rejected, with --others and --max-rejection.
import server/scenarios { CommandResult, read_file, run_command, write_file }
import ../main { auto, four_seeds, six_messages, three_messages, with_list }

test "the seed with the lowest total wins, and the report gives the rejection cost" with scenarios {
  stdout = """
    Table:            6 messages in 8 slots
    Seed:             25 (tried seeds 23 to 26)
    Weighted cost:    406.8 (1.103 probes per arrival)
    Other traffic:    5 identifiers, 2 skipped
    Rejection cost:   580.75 (2.232 probes per arrival)
    Total cost:       987.55
    Worst rejection:  3 probes, as for 0x000

    name         id  slot  probes  limit  frequency  cost
    Brake     0x0A0     2       1      1        200   200
    Steering  0x0C2     0       1      2        100   100
    Wheels    0x1A0     7       1      3         47    47
    Gear      0x2C0     1       3      4         19    57
    Door      0x470     6       1      5        2.3   2.3
    Odometer  0x520     3       1      5        0.5   0.5

    """
  with_list(six_messages, () => {
    expect run_command("{four_seeds} --others bus.csv") == CommandResult { stdout }
  })
}

test "traffic that costs nothing only adds its lines to the report" with scenarios {
  with_list(six_messages, () => {
    plain = run_command(four_seeds).stdout
    for (bus, count) in [
      ("id,frequency\n", "0 identifiers, 0 skipped"),
      ("id,frequency\n0x120,0\n0x0A0,7\n", "1 identifier, 1 skipped"),
      (six_messages, "0 identifiers, 6 skipped"),
    ] {
      write_file("bus.csv", bus)
      lines = "Other traffic:    {count}\nRejection cost:   0\nTotal cost:       370.3\n"
      expect run_command("{four_seeds} --others bus.csv")
        == CommandResult { stdout: plain.replace("Worst", "{lines}Worst") }
    }
  })
}

test "a rejection limit lowers the higher limits, and needs no traffic" with scenarios {
  stdout = """
    Table:            6 messages in 8 slots
    Seed:             23 (tried seeds 23 to 26)
    Weighted cost:    388.3 (1.053 probes per arrival)
    Rejection limit:  2 probes
    Worst rejection:  2 probes, as for 0x001

    name         id  slot  probes  limit  frequency  cost
    Brake     0x0A0     4       1      1        200   200
    Steering  0x0C2     2       1      2        100   100
    Wheels    0x1A0     5       1      2         47    47
    Gear      0x2C0     7       2      2         19    38
    Door      0x470     0       1      2        2.3   2.3
    Odometer  0x520     3       2      2        0.5     1

    """
  with_list(six_messages, () => {
    expect run_command("{four_seeds} --max-rejection 2") == CommandResult { stdout }
    expect run_command("list.csv --max-rejection 1").stdout
      .contains("\nRejection limit:  1 probe\nWorst rejection:  1 probe, ")
  })
}

test "a rejection limit that lowers nothing is still reported" with scenarios {
  stdout = """
    Table:            6 messages in 8 slots
    Seed:             26 (tried seeds 23 to 26)
    Weighted cost:    370.3 (1.004 probes per arrival)
    Other traffic:    0 identifiers, 0 skipped
    Rejection cost:   0
    Total cost:       370.3
    Rejection limit:  9 probes
    Worst rejection:  4 probes, as for 0x000

    name         id  slot  probes  limit  frequency  cost
    Brake     0x0A0     7       1      1        200   200
    Steering  0x0C2     6       1      2        100   100
    Wheels    0x1A0     3       1      3         47    47
    Gear      0x2C0     5       1      4         19    19
    Door      0x470     1       1      5        2.3   2.3
    Odometer  0x520     4       4      5        0.5     2

    """
  with_list(six_messages, () => {
    write_file("bus.csv", "id,frequency\n")
    expect run_command("{four_seeds} --others bus.csv --max-rejection 9")
      == CommandResult { stdout }
  })
}

test "auto lists each limit, and chooses the one with the lowest total" with scenarios {
  stdout = """
    Table:            6 messages in 8 slots
    Seed:             24 (tried seeds 23 to 26)
    Weighted cost:    435.3 (1.180 probes per arrival)
    Other traffic:    5 identifiers, 2 skipped
    Rejection cost:   370.5 (1.424 probes per arrival)
    Total cost:       805.8
    Rejection limit:  2 probes
    Worst rejection:  2 probes, as for 0x000

    max_rejection  seed  weighted  rejection   total
    1                 -         -          -       -
    2                24     435.3      370.5   805.8
    3                23     388.3     520.25  908.55
    4                25     406.8     580.75  987.55
    none             25     406.8     580.75  987.55

    name         id  slot  probes  limit  frequency  cost
    Brake     0x0A0     3       1      1        200   200
    Steering  0x0C2     6       1      2        100   100
    Wheels    0x1A0     1       2      2         47    94
    Gear      0x2C0     2       2      2         19    38
    Door      0x470     7       1      2        2.3   2.3
    Odometer  0x520     0       2      2        0.5     1

    """
  with_list(six_messages, () => {
    expect run_command("{four_seeds} {auto}") == CommandResult { stdout }
  })
}

// Expects auto to give the header and the report that these options do, with its list of limits.
fn expect_auto_gives(command: Str, limit_option: Str) {
  [summary, _, costs] = run_command("{command} {auto} -o a.h").stdout.split_text("\n\n").list()
    else panic("the report has three parts")
  expect run_command("{command} --others bus.csv -o b.h {limit_option}")
    == CommandResult { stdout: "{summary}\n\n{costs}" }
  expect read_file("a.h") == read_file("b.h")
}

test "auto gives what its limit would, and a tie goes to the lowest limit" with scenarios {
  with_list(six_messages, () => {
    expect_auto_gives(four_seeds, "--max-rejection 2")

    // Among this many seeds, some find every message at once, so every limit has the same total.
    expect_auto_gives("list.csv --slots 8 --seeds 200", "--max-rejection 1")
  })
}

test "auto may choose no limit" with scenarios {
  with_list(three_messages, () => { expect_auto_gives("list.csv --slots 3 --seeds 4", "") })
}

test "if auto chooses no limit, the summary has no line for it" with scenarios {
  stdout = """
    Table:            6 messages in 8 slots
    Seed:             26 (tried seeds 23 to 26)
    Weighted cost:    370.3 (1.004 probes per arrival)
    Other traffic:    1 identifier, 0 skipped
    Rejection cost:   0.5 (2.000 probes per arrival)
    Total cost:       370.8
    Worst rejection:  4 probes, as for 0x000

    max_rejection  seed  weighted  rejection   total
    1                 -         -          -       -
    2                23     388.3       0.25  388.55
    3                26     372.1        0.5   372.6
    none             26     370.3        0.5   370.8

    name         id  slot  probes  limit  frequency  cost
    Brake     0x0A0     7       1      1        200   200
    Steering  0x0C2     6       1      2        100   100
    Wheels    0x1A0     3       1      3         47    47
    Gear      0x2C0     5       1      4         19    19
    Door      0x470     1       1      4        2.3   2.3
    Odometer  0x520     4       4      4        0.5     2

    """
  with_list(six_messages.replace(",5", ",4"), () => {
    write_file("bus.csv", "id,frequency\n0x5E0,0.25\n")
    expect run_command("{four_seeds} {auto}") == CommandResult { stdout }
  })
}
