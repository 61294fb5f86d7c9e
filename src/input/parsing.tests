import csv
import random

const headings = "name,id,frequency,max_probes\n"

test "reads each message, in order" {
  expect parse_list("{headings}Brake,0x0A0,100,1\nDoor,4294967295,0.125,8\nIdle,0,0,99999999999")
    == [
      Message { name: "Brake", id: 160, weight: 100_000, max_probes: 1 },
      Message { name: "Door", id: 0xffff_ffff, weight: 125, max_probes: 8 },
      Message { name: "Idle", id: 0, weight: 0, max_probes: 99_999_999_999 },
    ]
}

test "reads a spreadsheet's export" {
  text = "\u{feff}ID; Sender; Name; Max_Probes; Frequency\r\n\r\n0X1f;\"a;b\"; Gear ;2;2.5\r\n"
  expect parse_list(text) == [Message { name: "Gear", id: 31, weight: 2500, max_probes: 2 }]
}

type FileKind = list | traffic

// Why a line is refused, if it is, after one that has the id 0x10 and a frequency of 1.
fn problem_on_line_3(kind: FileKind, line: Str) -> Problem? {
  {
    match kind {
      :list => _ = parse_list("{headings}First,0x10,1,1\n{line}\n")
      :traffic => _ = parse_traffic("id,frequency\n0x10,1\n{line}\n")
    }
  } catch BadLine { line: 3, problem } {
    return problem
  }

  none
}

test "refuses a bad cell, and gives its line" {
  for name in ["", "a b", "a*/", "Tür"] {
    expect problem_on_line_3(:list, "{name},1,1,1") == :bad_name
  }

  for id in ["", "0x", "-1", "1F", "080", "0x100000000", "4294967296", "99999999999999999999"] {
    expect problem_on_line_3(:list, "A,{id},1,1") == :bad_id
  }

  for frequency in ["", "-1", "0.0001", "often", "1000000000.001", "99999999999999999999"] {
    expect problem_on_line_3(:list, "A,1,{frequency},1") == :bad_frequency
  }

  for max_probes in ["", "0", "-1", "1.5"] {
    expect problem_on_line_3(:list, "A,1,1,{max_probes}") == :bad_max_probes
  }
}

test "refuses a list that's wrong as a whole" {
  expect problem_on_line_3(:list, "First,1,1,1") == :repeated_name
  expect problem_on_line_3(:list, "Second,16,1,1") == :repeated_id
  expect problem_on_line_3(:list, "Second,1,999999999,1") is none
  expect problem_on_line_3(:list, "Second,1,999999999.001,1") == :too_frequent
  expect parse_list(headings) fails BadLine { problem: :no_messages, .. }
  expect parse_list(each("", "name,id\nA,1\n")) fails BadLine { problem: :missing_column, .. }
  expect parse_list("{headings}A,1,1\n") fails csv.ParseError { line: 2, .. }
}

test "refuses a list in which it's unclear which cell is meant" {
  again = each("name", "ID", " frequency", "Max_Probes")
  expect parse_list("{again},{headings}2,A,1,1,1") fails csv.ParseError {
    line: 1,
    kind: :duplicate_column,
  }

  expect parse_list("{headings}A,1,2,5,1\n") fails csv.ParseError {
    line: 2,
    kind: :wrong_cell_count,
  }
}

test "if one heading is missing and another is repeated, the complaint is about the first needed" {
  expect parse_list("name,name,id,frequency\n") fails csv.ParseError {
    line: 1,
    kind: :duplicate_column,
  }

  expect parse_list("id,id,frequency,max_probes\n") fails BadLine {
    line: 1,
    problem: :missing_column,
  }
}

test "a missing column is reported on the line that has the headings" {
  text = "\n\n\"name\";\"id\";\"frequency\"\nA;1;1\n"
  expect parse_list(text) fails BadLine { line: 3, problem: :missing_column }
}

test "a byte that isn't ASCII is refused anywhere in a cell that's used" {
  var line = concat(["A,0x1F,2.5,1"])
  line.insert(each(0..=line.size), each(0x80, 0xa0, 0xc3, 0xfc))
  expect parse_list(concat([headings, line])) fails BadLine { line: 2, .. }
}

test "UTF-16 is refused as that, and not for its headings" {
  little_endian: [u8] = [0xff, 0xfe, 'n', 0]
  big_endian: [u8] = [0xfe, 0xff, 0, 'n']
  expect parse_list(each(little_endian, big_endian)) fails BadLine { line: 1, problem: :utf16 }
}

test "damaged input is read or refused, without a panic" (position: u16, new_byte: u8?) {
  var input = concat([headings, "A,0x1F,2.5,1\n\"B\",7,0,3\n"])
  at = Int(position) % input.size
  if new_byte is some(byte) { input[at] = byte } else { input.truncate(at) }
  messages = parse_list(input) catch _ { return }
  expect 1 <= messages.size <= 2
}

test "the traffic needs only id and frequency, whatever its other columns hold" {
  separator = each(",", ";", "\t", "|")
  text = "name,Frequency,max_probes,NAME, ID\r\nEngine speed,0.25,0,,0x0B4\r\n\r\nTür,0,many,,7\r\n"
  expect parse_traffic(text.replace(",", separator))
    == [Frame { id: 0xb4, weight: 250 }, Frame { id: 7, weight: 0 }]
}

test "the traffic may have no rows, but it needs its headings" {
  expect parse_traffic(each("id,frequency", "Name;ID;Frequency\n\n")).is_empty()
  expect parse_traffic(each("", "id\n1\n", "name,frequency\n", "1,2\n")) fails BadLine {
    line: 1,
    problem: :missing_traffic_column,
  }

  expect parse_traffic("id,frequency,ID\n") fails csv.ParseError { kind: :duplicate_column, .. }
}

test "the traffic is held to the list's rules and limits" {
  for id in ["", "080", "0x100000000"] { expect problem_on_line_3(:traffic, "{id},1") == :bad_id }
  for frequency in ["", "-1", "0.0001", "1000000000.001"] {
    expect problem_on_line_3(:traffic, "1,{frequency}") == :bad_frequency
  }

  expect problem_on_line_3(:traffic, "16,1") == :repeated_id
  expect problem_on_line_3(:traffic, "1,999999999") is none
  expect problem_on_line_3(:traffic, "1,999999999.001") == :too_frequent
  expect parse_traffic("id,frequency\n1,2,5\n") fails csv.ParseError { line: 2, .. }

  utf16: [u8] = [0xff, 0xfe, 'i', 0]
  expect parse_traffic(utf16) fails BadLine { line: 1, problem: :utf16 }
}

// What people and spreadsheets leave in a column of notes.
const notes: List<Text> = ["x", "", `"`, `""`, `"see`, `above"`, `"a,b"`]

test "in a list that's accepted, every line after the headings that isn't empty is one message" {
  var accepted = 0
  for line_end in ["\n", "\r\n", "\n\n", "\r"] {
    for choice in 0..notes.size.pow(4) {
      // Each of the four lines gets one of the notes, in every combination.
      lines = List.filled_by(4, at => {
        cells = if at == 0 { headings.trim() } else { "M{at},{at},1,4" }
        "{cells},{notes[choice / notes.size.pow(at) % notes.size]}"
      })

      messages = parse_list(lines.join(line_end)) catch _ { continue }
      expect messages.map(message => message.name) == ["M1", "M2", "M3"]
      accepted += 1
    }
  }

  // Four of the notes are whole cells, and a CR alone doesn't end a row.
  expect accepted == 3 * 4.pow(4)
}

test "a line break is refused as that, on the line where its row begins" {
  gap = each("\n", "\r\n", "\r")
  for (text, line) in [
    ("{headings}\n\"A{gap}\",1,1,1\n", 3),     // Trimming would hide this one.
    ("{headings}A,1,1,\"{gap}B,2,\",1\n", 2),  // This row also has a cell too many.
    ("\nname,id,\"frequency{gap}\",max_probes\nA,1,1,1\n", 2),
    ("name;id;\"frequency{gap}(Hz)\";max_probes\nA;1;1;1\n", 1),
  ] {
    expect parse_list(text) fails BadLine { line, problem: :line_break }
  }
}

// The weights that a list and the traffic each get for this frequency, or none where it's refused.
fn weights_read(frequency: Str, separator: Str) -> (Int?, Int?) {
  text = "{headings}A,1,{frequency},1\n".replace(",", separator)
  listed: Int? = some(parse_list(text)[0].weight) catch BadLine { line: 2, .. } { none }
  other: Int? = some(parse_traffic(text)[0].weight) catch BadLine { line: 2, .. } { none }
  (listed, other)
}

type Count = Int where 0 <= it <= 2_000_000

test "a whole number from a German spreadsheet is read as itself, or refused" (count: Count) {
  for number in [count, count % 1000, 1000 + count % 999_000] {
    written = number.with_commas().replace(",", ".")
    weight = if number < 1000 { number * 1000 } else { none }
    for cell in [written, " {written} ", "\"{written}\""] {
      expect weights_read(cell, ";") == (weight, weight)
    }
  }
}

test "a frequency that no whole number is written as is read alike with every separator" {
  for whole in ["", "0", "00", "01", "012", "1", "33", "999", "1000", "+1"] {
    for fraction in ["", "5", "25", "000", "125", "0000", "3330", "5e1"] {
      frequency = "{whole}.{fraction}"
      weight = Rate.read(frequency)?.units
      for separator in [",", "\t", "|"] {
        expect weights_read(frequency, separator) == (weight, weight)
      }

      is_whole_number = frequency.replace(".", "").to_int() is some(number)
        and number.with_commas() == frequency.replace(".", ",")
      if not is_whole_number { expect weights_read(frequency, ";") == (weight, weight) }
    }
  }
}

// What the file is read as, or why it's refused, as a list and as the traffic.
fn readings(file: Str) -> (Text, Text) {
  ("{parse_list(file)}" catch e { "{e}" }, "{parse_traffic(file)}" catch e { "{e}" })
}

// The last five are each refused as one kind of file, or as both.
const unpadded_files: List<Text> = [
  "name,id,frequency,max_probes\nBrake,0x0A0,200,1\nDoor,0x470,2.5,6",
  "note,Max_Probes,\"frequency\",ID,,name\n\"a\tb\",1,1.000,7,,A\nc d,2,3,\"8\",,B",
  "name,id,frequency,max_probes\nBrake,0x0A0,200,1\nDoor,0470,2.5,6",
  "name,id,frequency,max_probes\nBrake,0x0A0,200",
  "name,id,frequency,max_probes,id\nBrake,0x0A0,200,1,0x0A1",
  "name,id,frequency,\"Max probes\"\nBrake,0x0A0,200,1",
  "id,frequency\n0x120,100\n0x98FEF200,10",
]

fn pad(edit rng: random.Rng, cell: Str) -> Text {
  if cell.starts_with(`"`) { return cell }
  paddings = ["", " ", "\t", "\t", "\t", "\t\t", " \t "]
  "{paddings[rng.below(paddings.size)]}{cell}{paddings[rng.below(paddings.size)]}"
}

test "padding unquoted cells never changes what's read, or why a file is refused" (draw: u64) {
  var rng = random.new(draw)
  for plain in unpadded_files {
    for separator in [",", ";", "|"] {
      lines =
        plain.lines().map(line => line.split(',').map(cell => pad(edit rng, cell)).join(separator))
      expect readings(lines.join("\n")) == readings(plain.replace(",", separator))
    }
  }
}

test "a repeated heading is refused, even if splitting at the padding would hide it" {
  text = "id\t,\tfrequency\t,id\n1\t,\t5\t,2\n".replace(",", each(",", ";", "|"))
  expect parse_traffic(text) fails csv.ParseError { line: 1, kind: :duplicate_column }
}

test "a separator that gives each heading once goes before one that repeats a heading" {
  expect parse_traffic("id;frequency;a,id,frequency,id\n7;2;x\n") == [Frame { id: 7, weight: 2000 }]
}

test "tabs go before a separator that lacks a heading, even if it repeats another" {
  expect parse_traffic("id\tfrequency\t,id,id\n7\t2\tx\n") == [Frame { id: 7, weight: 2000 }]
}
