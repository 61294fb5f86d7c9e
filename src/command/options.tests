// The command lines that are refused.
import server/scenarios { CommandResult, read_file, run_command }
import ../main { expect_refusal, four_seeds, six_messages, three_messages, with_list }

test "bad options are refused" with scenarios {
  with_list(three_messages, () => {
    for size in [0, 12, 2_097_152] {
      expect_refusal(
        "list.csv --slots {size}",
        "--slots: must be a power of two or a prime, up to 1048576 (see --help)",
      )
    }

    expect_refusal("list.csv --seeds 0", "--seeds must be 1 to 4294967296 (see --help)")
    expect_refusal(
      "list.csv --first-seed 4294967295 --seeds 2",
      "--first-seed and --seeds go past the last seed, 4294967295 (see --help)",
    )
  })
}

test "a rejection limit is a whole number from 1, or auto" with scenarios {
  with_list(three_messages, () => {
    for limit in ["0", "-1", "1.5", "none", "99999999999999999999"] {
      expect_refusal(
        "list.csv --max-rejection {limit}",
        "--max-rejection must be a whole number from 1, or auto (see --help)",
      )
    }

    expect_refusal(
      "list.csv --max-rejection auto",
      "--max-rejection auto needs --others (see --help)",
    )
  })
}

// Each option that takes a value, by all of its names, with two values that it accepts.
const valued_options: List<(List<Text>, List<Text>)> = [
  (["-o", "--out"], ["a.h", "b.h"]),
  (["--prefix"], ["msg", "can0"]),
  (["--slots"], ["8", "16"]),
  (["--seeds"], ["4", "5"]),
  (["--first-seed"], ["0", "23"]),
  (["--others"], ["bus.csv", "list.csv"]),
  (["--max-rejection"], ["3", "4"]),
]

test "no option's value is dropped: each that --help lists is refused if it's given twice"
    with scenarios {
  with_list(six_messages, () => {
    listed = run_command("--help").stdout.words().filter(word => word.starts_with("--"))
    expect listed.join(" ")
      == "{valued_options.map(((names, _)) => names[names.size - 1]).join(" ")} --short-ids --help"

    for (names, values) in valued_options {
      for first in names {
        for second in names {
          for value in values {
            outcome = run_command("{first} {values[0]} list.csv {second} {value}")
            expect outcome.exit_code == 2 and outcome.stdout == ""
            expect names.any(name => outcome.stderr.contains("{name} was given twice"))
          }
        }
      }
    }

    expect read_file("a.h") is none and read_file("b.h") is none
  })
}

test "a second --short-ids is ignored" with scenarios {
  with_list(six_messages, () => {
    stdout = run_command("{four_seeds} --short-ids").stdout
    expect run_command("{four_seeds} --short-ids --short-ids") == CommandResult { stdout }
  })
}
