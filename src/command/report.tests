// The report on a table.
import server/scenarios { CommandResult, run_command, start_command, write_file }
import ../main { three_messages, with_list }

test "an urgent message goes before a frequent one, and the report gives the costs" with scenarios {
  stdout = """
    Table:            3 messages in 3 slots
    Seed:             3 (tried seeds 0 to 3)
    Weighted cost:    203.5 (1.966 probes per arrival)
    Worst rejection:  2 probes, as for 0x000

    name      id  slot  probes  limit  frequency  cost
    Brake  0x0A0     0       1      1          1     1
    Wheel  0x1A0     2       2      2        100   200
    Door   0x470     1       1      2        2.5   2.5

    """
  with_list(three_messages, () => {
    expect run_command("list.csv --slots 3 --seeds 4") == CommandResult { stdout }
  })
}

const chassis: [u8] = embed "../../examples/chassis.csv"

test "by default, the README's example gets the best of a thousand seeds" with scenarios {
  with_list(chassis, () => {
    expect run_command("list.csv --slots 16").stdout
      .contains("358 (tried seeds 0 to 999)\nWeighted cost:    609.6 (1.010 probes per arrival)\n")
  })
}

test "a table may have just one slot" with scenarios {
  stdout = """
    Table:            1 message in 1 slot
    Seed:             0 (tried only seed 0)
    Weighted cost:    0
    Worst rejection:  1 probe, as for 0x001

    name      id  slot  probes  limit  frequency  cost
    Crash  0x000     0       1      1          0     0

    """
  with_list("name,id,frequency,max_probes\nCrash,0,0,1\n", () => {
    expect run_command("list.csv --slots 1 --seeds 1") == CommandResult { stdout }
  })
}

test "messages that never arrive have no mean cost" with scenarios {
  with_list("name,id,frequency,max_probes\nCrash,0,0,1", () => {
    expect run_command("list.csv").stdout
      .contains("cost:    0\nWorst rejection:  1 probe, as for 0x001\n")
  })
}

test "the mean is rounded to the nearest thousandth, and a half goes up" with scenarios {
  with_list(three_messages, () => {
    // Only Wheel takes a second probe, so the mean is 1 + 1 / (frequency + 1).
    for (frequency, mean) in [(1999, "1.001"), (2000, "1.000")] {
      write_file(
        "list.csv",
        "name,id,frequency,max_probes\nBrake,0xA0,{frequency},1\nWheel,0x1A0,1,2",
      )
      expect run_command("list.csv --slots 3 --seeds 1 --first-seed 3").stdout
        .contains("cost:    {frequency + 2} ({mean} probes per arrival)\n")
    }
  })
}

test "a reader that goes away ends the tool with 141" with scenarios {
  with_list(three_messages, () => {
    process = start_command("list.csv")
    process.close_output()
    expect process.wait_for_exit(1m) == 141
  })
}
