// The list of messages that the control unit accepts, and how it's read from CSV.
import csv
import ./probing { Probes, max_slots }

// Arrivals in some unit of time, or probes in that same unit.
pub type Rate = Decimal(3)

// A weight is a frequency in thousandths. The whole list may weigh this much, so that its cost
// stays below 2^60 even if every message took a probe for every slot of the largest table.
pub const max_weight = 1_000_000_000_000
pub type Weight = Int where 0 <= it <= max_weight

pub data Message { name: Text, id: u32, weight: Weight, limit: Probes }

// What planning relies on: a lookup can tell the messages apart, and no cost overflows.
pub spec fn is_plannable(messages: [Message]) -> Bool {
  messages.all_distinct(message => message.id) and total_weight(messages) <= max_weight
}

pub spec fn total_weight(messages: [Message]) -> Int { messages.sum(message => message.weight) }

pub fn id_text(id: u32) -> Text { "0x{Int(id).hex(3).upper_ascii()}" }

pub table Problem | advice: Str {
  utf16           | "the file is in UTF-16, so save it as UTF-8"
  missing_column  | "the first line must name the columns name, id, frequency and max_probes"
  bad_name        | "name must consist of ASCII letters, digits and underscores"
  bad_id          | "id must fit in 32 bits, and be hexadecimal with 0x or decimal with no leading zero"
  bad_frequency   | "frequency must be from 0 to 1000000000, with at most three decimal places"
  bad_limit       | "max_probes must be a whole number, and at least 1"
  repeated_name   | "an earlier message has the same name"
  repeated_id     | "an earlier message has the same id"
  too_frequent    | "the frequencies add up to more than 1000000000, so use a shorter unit of time"
  too_many        | "there are more messages than the largest table's 1048576 slots"
  no_messages     | "there are no messages"
}

pub data BadLine { line: Int, problem: Problem }

// Returns the messages in the file's order. A message's position there is called its row.
pub fn parse(file: [u8]) -> List<Message> {
  claim if succeeds { 1 <= result.size <= max_slots and is_plannable(result) }
  claim if succeeds { result.all_distinct(message => message.name) }

  if file is [0xff, 0xfe, ..] | [0xfe, 0xff, ..] { fail BadLine { line: 1, problem: :utf16 } }

  // The cells that are used have to be ASCII, so the encoding of the others doesn't matter.
  text = file.utf8_lossy()
  var reader = csv.reader(text, find_separator(text))
  columns = read_columns(edit reader)

  var list = Collected {}
  while reader.next() {
    line = reader.line
    if reader.row.size != columns.count { fail csv.ParseError { line, kind: :wrong_cell_count } }
    list.add(parse_message(reader.row, columns)) catch problem { fail BadLine { line, problem } }
  }

  if list.messages.is_empty() { fail BadLine { line: 1, problem: :no_messages } }
  list.messages
}

// The tab comes first, since trimming the headings would hide it from the others.
const separators: List<csv.Separator> = ['\t', ',', ';', '|']

// The separator is the one that gives the headings, since a guess can be misled by another column's
// commas. If none does, the guess decides which of their complaints the user sees.
fn find_separator(text: Str) -> csv.Separator {
  for separator in separators {
    var reader = csv.reader(text, separator)
    _ = read_columns(edit reader) catch _ { continue }
    return separator
  }

  csv.guess_separator(text)
}

// Where a message's cells are, in a row of `count` cells.
data Columns { name: Size, id: Size, frequency: Size, max_probes: Size, count: Size }

// csv.named_reader would refuse a repeated heading even among the columns that are ignored.
fn read_columns(edit reader: csv.Reader) -> Columns {
  if not reader.next() { fail BadLine { line: 1, problem: :missing_column } }
  headings = reader.row.map(heading => heading.trim().lower_ascii())
  Columns {
    name: find_column(headings, "name", reader.line),
    id: find_column(headings, "id", reader.line),
    frequency: find_column(headings, "frequency", reader.line),
    max_probes: find_column(headings, "max_probes", reader.line),
    count: headings.size,
  }
}

fn find_column(headings: [Text], heading: Str, line: Size) -> Size {
  column = headings.find(heading) else fail BadLine { line, problem: :missing_column }
  if headings[column + 1..].has(heading) { fail csv.ParseError { line, kind: :duplicate_column } }
  column
}

// The messages read so far, and what the rules about the whole list need to know of them.
type Collected {
  messages: List<Message> = [],
  names: Set<Text> = Set(),
  ids: Set<u32> = Set(),
  weight: Weight = 0,
} where messages.size <= max_slots
  claim every message in @messages { @names.has(message.name) and @ids.has(message.id) }
  claim @messages.all_distinct(message => message.name)
  claim @messages.all_distinct(message => message.id)
  claim @weight == total_weight(@messages)

fn Collected.add(edit self, take message: Message) {
  if @names.has(message.name) { fail Problem.repeated_name }
  if @ids.has(message.id) { fail Problem.repeated_id }
  if @messages.size == max_slots { fail Problem.too_many }
  @weight = Weight.of(@weight + message.weight) else fail Problem.too_frequent
  @names.add(message.name)
  @ids.add(message.id)
  @messages.push(message)
}

fn parse_message(cells: [Text], columns: Columns) -> Message {
  name = cells[columns.name].trim()
  if not is_c_word(name) { fail Problem.bad_name }
  id = parse_id(cells[columns.id].trim()) else fail Problem.bad_id
  frequency = Rate.read(cells[columns.frequency].trim()) else fail Problem.bad_frequency
  weight = Weight.of(frequency.units) else fail Problem.bad_frequency
  max_probes = cells[columns.max_probes].trim().to_int() else fail Problem.bad_limit
  limit = Probes.of(max_probes) else fail Problem.bad_limit
  Message { name, id, weight, limit }
}

// Whether the text can be part of a name in C.
pub fn is_c_word(text: Str) -> Bool {
  not text.is_empty() and text.bytes.all(byte => byte is 'a'..='z' | 'A'..='Z' | '0'..='9' | '_')
}

fn parse_id(text: Str) -> u32? {
  if (text.strip_prefix("0x") else text.strip_prefix("0X")) is some(digits) {
    return u32.of(try digits.parse_digits(16))
  }

  // 080 is far likelier to be hexadecimal that lost its 0x than to mean eighty.
  if text.size > 1 and text.starts_with("0") { return none }
  u32.of(try text.parse_digits(10))
}
