// The header's text. The scripts in test/ compile it and run its lookup.
import server/scenarios { read_file, run_command }
import ../main { four_seeds, six_messages, three_messages, with_list }

const three_messages_header: [u8] = embed "../golden/three_messages.h"

// This notices a change to the C on a machine that can't compile it. Before you replace the file,
// run test/c_lookup.py on one that can.
test "the header is the one that's known to work" with scenarios {
  with_list(three_messages, () => {
    expect run_command("list.csv -o t.h --slots 5 --first-seed 1 --seeds 1").exit_code == 0
    expect read_file("t.h") == three_messages_header.utf8_lossy()
  })
}

// The include guard's value changes with anything else in the header.
fn without_fingerprint(header: Str) -> Text {
  fingerprint = header.lines()[3].words().get(2) else panic("the guard has a value")
  header.replace(fingerprint, "")
}

test "a prefix changes every name in the header, and nothing else" with scenarios {
  with_list(three_messages, () => {
    expect run_command("list.csv -o a.h --seeds 4").exit_code == 0
    expect run_command("list.csv -o b.h --seeds 4 --prefix can0").exit_code == 0
    expect read_file("b.h").map(header => without_fingerprint(header))
      == read_file("a.h").map(header => without_fingerprint(header).replace("msg", "can0"))
  })
}

test "--short-ids changes only the header's identifiers, and how to repeat it" with scenarios {
  header = without_fingerprint(three_messages_header.utf8_lossy())
    .replace("--prefix msg", "--prefix msg --short-ids")
    .replace("uint32_t msg_ids", "uint16_t msg_ids")
    .replace("    0x0000", "    0x")
  with_list(three_messages, () => {
    expect run_command("list.csv -o t.h --slots 5 --first-seed 1 --seeds 1 --short-ids").exit_code
      == 0
    expect read_file("t.h").map(written => without_fingerprint(written)) == header
  })
}

// Writes the header to a.h, expects its options to give it again from the list alone, and returns
// them.
fn expect_repeatable(command: Str) -> Text {
  expect run_command("{command} -o a.h").exit_code == 0
  header = read_file("a.h") else panic("it was written")
  options = header.lines()[1].trim_prefix("   To repeat it: ").trim_suffix(" */")
  expect run_command("list.csv --out b.h {options}").exit_code == 0
  expect read_file("b.h") == header
  options
}

test "the header's own options repeat it" with scenarios {
  with_list(three_messages, () => {
    expect expect_repeatable("list.csv --slots 3 --prefix can0")
      == "--slots 3 --first-seed 4 --seeds 1 --prefix can0"
    expect read_file("a.h") is some(header) and header.contains("#define can0_ROW_Door 2\n")
  })
}

test "the header's options end with the limit, and repeat it without the traffic" with scenarios {
  with_list(six_messages, () => {
    for (options, seed, ending) in [
      ("--others bus.csv", 25, ""),
      ("--max-rejection 2", 23, " --max-rejection 2"),
      ("--others bus.csv --max-rejection 2", 24, " --max-rejection 2"),
      ("--others bus.csv --max-rejection auto", 24, " --max-rejection 2"),
      ("--max-rejection 5000", 26, " --max-rejection 5000"),
      ("--short-ids", 26, " --short-ids"),
      ("--others bus.csv --max-rejection auto --short-ids", 24, " --short-ids --max-rejection 2"),
    ] {
      expect expect_repeatable("{four_seeds} {options}")
        == "--slots 8 --first-seed {seed} --seeds 1 --prefix msg{ending}"
    }
  })
}
