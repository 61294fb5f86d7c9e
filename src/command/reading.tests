// How the command reads the two CSV files, and what it says when it refuses one.
import random
import server/scenarios { CommandResult, read_file, run_command, write_file }
import ../main { expect_refusal, four_seeds, six_messages, three_messages, with_list }

const only_door = "name,id,frequency,max_probes\nDoor,0x470,2,6\n"

const line_break_advice = "a cell has a line break between its quotes, which could hide a message"

const thousands_advice = "a frequency such as 1.000 is unclear between semicolons, so write 1000 for a thousand or 1.0000 for one"

// Expects the list to get the same report as `plain` does.
fn expect_read_as(list: [u8], plain: Str) {
  write_file("list.csv", plain)
  stdout = run_command("list.csv --seeds 4").stdout
  write_file("list.csv", list)
  expect run_command("list.csv --seeds 4") == CommandResult { stdout }
}

test "an export may have a byte-order mark, bars, and headings in any order" with scenarios {
  list = "\u{feff}Max_Probes|Sender|ID|sender|Frequency|Name\r\n"
    + "1|ACU|0X050|a|0.5|Crash\r\n\r\n"
    + "2|ESP|416|b|100|Wheels\r\n"
    + "3|ECM|0x98FEF200|c|10|Fuel\r\n"
    + "5|BCM|0xFFFFFFFF|d|2.125|Last\r\n"
  stdout = """
    Table:            4 messages in 5 slots
    Seed:             4294967294 (tried seeds 4294967294 to 4294967295)
    Weighted cost:    114.75 (1.019 probes per arrival)
    Worst rejection:  2 probes, as for 0x000

    name            id  slot  probes  limit  frequency  cost
    Crash        0x050     4       1      1        0.5   0.5
    Wheels       0x1A0     2       1      2        100   100
    Fuel    0x98FEF200     3       1      3         10    10
    Last    0xFFFFFFFF     0       2      5      2.125  4.25

    """
  with_list(list, () => {
    expect run_command("list.csv --slots 5 --first-seed 4294967294 --seeds 2")
      == CommandResult { stdout }
  })
}

test "bad input is refused" with scenarios {
  with_list(three_messages, () => {
    expect_refusal("x", `"x": no such file or folder`)
    write_file("list.csv", "{three_messages}\nHorn,160,1,1")
    expect_refusal("list.csv", "list.csv: line 5: an earlier message has the same id")
  })
}

test "bad traffic is refused by its file's name, even in a row that would be skipped"
    with scenarios {
  with_list(six_messages, () => {
    expect_refusal("{four_seeds} --others x.csv", `"x.csv": no such file or folder`)
    for (bus, problem) in [
      ("id,frequency\n0x120,100\n0x0B4,5\n288,1\n", "line 4: an earlier message has the same id"),
      ("id,frequency\n0x0A0,1\n160,1\n", "line 3: an earlier message has the same id"),
      (
        "id,frequency\n0x0A0,1000000000\n1,1\n",
        "line 3: the frequencies add up to more than 1000000000, so use a shorter unit of time",
      ),
      ("name,id\n", "line 1: the first line must name the columns id and frequency"),
    ] {
      write_file("bus.csv", bus)
      expect_refusal("{four_seeds} --others bus.csv", "bus.csv: {problem}")
    }
  })
}

test "an id with a leading zero is refused, since it may have lost its 0x" with scenarios {
  advice = "id must fit in 32 bits, and be hexadecimal with 0x or decimal with no leading zero"
  list = "name,id,frequency,max_probes\nBrake,0x0A0,200,1\nDoor,080,2,6\n"
  with_list(list, () => expect_refusal("list.csv", "list.csv: line 3: {advice}"))
}

test "a stray quote in an ignored column gets either file refused" with scenarios {
  problem = "an unquoted cell contains a quote, on line 2 (put the whole cell in quotes, and double any quote inside it)"
  with_list(three_messages, () => {
    write_file("bus.csv", "id,frequency,note\n0x120,100,17\" wheel\n")
    expect_refusal("list.csv --others bus.csv", "bus.csv: {problem}")
    write_file("list.csv", "name,id,frequency,max_probes,note\nTire,0x120,100,1,17\" wheel\n")
    expect_refusal("list.csv", "list.csv: {problem}")
  })
}

test "two ditto marks, which would drop a message, are refused" with scenarios {
  list = """
    name,id,frequency,max_probes,note
    A,1,1,4,chassis
    B,2,1,4,"
    C,3,1,4,"
    D,4,1,4,x
    """
  with_list(list, () => {
    expect_refusal("list.csv -o t.h", "list.csv: line 3: {line_break_advice}")
    expect read_file("t.h") is none
  })
}

test "between semicolons, a frequency of 1.000 is refused" with scenarios {
  with_list("name;id;frequency;max_probes\nBrake;0x0A0;1.000;4\nDoor;0x470;20;4\n", () => {
    expect_refusal("list.csv -o t.h", "list.csv: line 2: {thousands_advice}")
    expect read_file("t.h") is none
  })
}

test "other frequencies are read between semicolons, and so is 1.000 between commas"
    with scenarios {
  list = """
    name;id;frequency;max_probes
    Brake;0x0A0;1000.125;1
    Steering;0x0C2;33.3330;2
    Door;0x470;2.5;4
    Odometer;0x520;0.125;4
    """
  bus = """
    id,frequency,comment
    0x0B4,1.000,"Engine speed,
    from the ECM"
    0x120,12.500,Torque
    """
  stdout = """
    Table:            4 messages in 8 slots
    Seed:             24 (tried seeds 23 to 26)
    Weighted cost:    1036.083 (1.000 probes per arrival)
    Other traffic:    2 identifiers, 0 skipped
    Rejection cost:   13.5 (1.000 probes per arrival)
    Total cost:       1049.583
    Worst rejection:  1 probe, as for 0x000

    name         id  slot  probes  limit  frequency      cost
    Brake     0x0A0     3       1      1   1000.125  1000.125
    Steering  0x0C2     6       1      2     33.333    33.333
    Door      0x470     7       1      4        2.5       2.5
    Odometer  0x520     1       1      4      0.125     0.125

    """
  with_list(list, () => {
    write_file("bus.csv", bus)
    expect run_command("{four_seeds} --others bus.csv") == CommandResult { stdout }
  })
}

test "columns may be lined up with tabs" with scenarios {
  list = "name\t\t|\tid\t|\tfrequency\t|\tmax_probes\n"
    + "BrakePressure\t|\t0x0A0\t|\t200\t\t|\t1\n"
    + "Door\t\t|\t0x470\t|\t2\t\t|\t6\n"
  stdout = """
    Table:            2 messages in 4 slots
    Seed:             2 (tried seeds 0 to 999)
    Weighted cost:    202 (1.000 probes per arrival)
    Worst rejection:  1 probe, as for 0x000

    name              id  slot  probes  limit  frequency  cost
    BrakePressure  0x0A0     2       1      1        200   200
    Door           0x470     0       1      6          2     2

    """
  with_list(list, () => { expect run_command("list.csv") == CommandResult { stdout } })
}

test "the traffic's columns may be lined up with tabs, while tabs separate the list's"
    with scenarios {
  stdout = """
    Table:            6 messages in 8 slots
    Seed:             24 (tried seeds 23 to 26)
    Weighted cost:    373.4 (1.012 probes per arrival)
    Other traffic:    2 identifiers, 0 skipped
    Rejection cost:   220 (2.000 probes per arrival)
    Total cost:       593.4
    Worst rejection:  3 probes, as for 0x000

    name         id  slot  probes  limit  frequency  cost
    Brake     0x0A0     3       1      1        200   200
    Steering  0x0C2     6       1      2        100   100
    Wheels    0x1A0     2       1      3         47    47
    Gear      0x2C0     7       1      4         19    19
    Door      0x470     5       3      5        2.3   6.9
    Odometer  0x520     1       1      5        0.5   0.5

    """
  with_list(six_messages.replace(",", "\t"), () => {
    write_file("bus.csv", "id\t\t,\tfrequency\n0x120\t\t,\t100\n0x98FEF200\t,\t10\n")
    expect run_command("{four_seeds} --others bus.csv") == CommandResult { stdout }

    write_file("bus.csv", "id\t;\tfrequency\n0x0B4\t;\t100\n0x120\t\t;\t12.500\n")
    expect_refusal("{four_seeds} --others bus.csv", "bus.csv: line 3: {thousands_advice}")
  })
}

test "an ignored column's commas don't hide that the separator is a semicolon" with scenarios {
  list = """
    name;id;frequency;max_probes;Receivers (ABS, BCM, ECM, EPS, ESP, TCU)
    Door;0x470;2;6;BCM, ECM
    """
  with_list(three_messages, () => expect_read_as(list, only_door))
}

test "ignored columns' semicolons only hide that the separator is a tab if they give the headings"
    with scenarios {
  row = "Door\ta\t0x470\tb\t2\tc\t6\n"
  with_list(three_messages, () => {
    expect_read_as("name\t;\tid\tunit\tfrequency\t;name;\tmax_probes\n{row}", only_door)
    write_file("list.csv", "name\t;\tid\t;\tfrequency\t;\tmax_probes\n{row}")
    expect_refusal(
      "list.csv",
      "list.csv: a row has a different number of cells than the header, on line 2",
    )
  })
}

test "quoted headings with tabs around their semicolons are separated by the tabs" with scenarios {
  list = "\"name\";\"id\";\"frequency\";\"max_probes\"\nDoor;0x470;2.000;6\n".replace(";", "\t;\t")
  with_list(three_messages, () => expect_read_as(list, only_door))
}

test "tab-separated traffic is refused if bars also give its headings" with scenarios {
  with_list(three_messages, () => {
    write_file("bus.csv", "id\t|  \t|  \tfrequency\n0x470\t\t\t2\n")
    expect_refusal(
      "list.csv --others bus.csv",
      "bus.csv: a row has a different number of cells than the header, on line 2",
    )
  })
}

test "ignored columns may share a heading" with scenarios {
  list = "name,Comment,id,comment,frequency,unit,max_probes,unit\nDoor,a,0x470,b,2,Hz,6,slots\n"
  with_list(three_messages, () => expect_read_as(list, only_door))
}

test "an ignored column may be in Windows-1252" with scenarios {
  u_umlaut: [u8] = [0xfc]
  list = concat(["name;id;frequency;max_probes;Kommentar\r\nDoor;0x470;2;6;T", u_umlaut, "r\r\n"])
  with_list(three_messages, () => expect_read_as(list, only_door))
}

// A cell of arbitrary bytes, which is quoted only if it has to be, as a spreadsheet writes it.
fn draw_cell(edit rng: random.Rng, separator: Str) -> List<u8> {
  awkward = `,;|" ` + "\t\r\n"
  var cell = List<u8>()
  for _ in 0..rng.below(4) {
    byte = if rng.below(4) == 0 { u8(rng.below(256)) } else { awkward[rng.below(awkward.size)] }
    cell.grow_by(if rng.below(2) == 0 { 1 } else { 12 }, byte)
  }

  if not [separator, `"`, "\r", "\n"].any(special => cell.contains(special)) { return cell }
  concat([`"`, cell.replace(`"`, `""`), `"`])
}

// Whether a comma, a semicolon or a bar also gives the headings of this tab-separated line. None
// does if it has a quoted cell, since a tab is then beside the quote.
fn reads_both_ways(line: [u8], needed: Str) -> Bool {
  not line.has('"') and ",;|".bytes.any(mark => {
    needed.split(',').all(heading => line.split(mark).any(cell => cell.trim() == heading.bytes))
  })
}

// The file's rows, with drawn columns among its own. Tab-separated headings that can be read both
// ways are drawn again, since they get the file refused.
fn with_other_columns(edit rng: random.Rng, file: Str, separator: Str) -> List<List<u8>> {
  var lines = file.lines().map(line => line.split(',').map(cell => concat([cell])))
  for _ in 0..=rng.below(2) {
    column = List.filled_by(lines.size, _ => draw_cell(edit rng, separator))
    for _ in 0..=rng.below(2) {
      at = rng.below(lines[0].size + 1)
      for row, edit line in lines { line.insert(at, column[row]) }
    }
  }

  rows = lines.map(line => line.join(separator))
  if separator == "\t" and reads_both_ways(rows[0], file.lines()[0]) {
    return with_other_columns(edit rng, file, separator)
  }

  rows
}

test "a list's other columns make no difference, unless they hold a line break" (draw: u64)
    with scenarios {
  var rng = random.new(draw)
  rows = with_other_columns(edit rng, three_messages, [",", ";", "\t", "|"][rng.below(4)])
  with_list(three_messages, () => {
    unbroken = rows.map(row => row.replace("\r", " ").replace("\n", " "))
    expect_read_as(unbroken.join("\n"), three_messages)
    if rows.find_where(row => row.has('\r') or row.has('\n')) is some(at) {
      write_file("list.csv", rows.join("\n"))
      expect_refusal("list.csv", "list.csv: line {at + 1}: {line_break_advice}")
    }
  })
}

test "the traffic's other columns make no difference, whatever they hold" (draw: u64)
    with scenarios {
  var rng = random.new(draw)
  bus = "id,frequency\n0x0B4,100\n0x470,2\n0x5E0,0.25"
  rows = with_other_columns(edit rng, bus, [",", ";", "\t", "|"][rng.below(4)])
  with_list(three_messages, () => {
    write_file("bus.csv", bus)
    stdout = run_command("list.csv --seeds 4 --others bus.csv").stdout
    write_file("bus.csv", rows.join("\n"))
    expect run_command("list.csv --seeds 4 --others bus.csv") == CommandResult { stdout }
  })
}
