// The list of messages that the control unit accepts, the bus's traffic, and how both are read from
// CSV.
import csv
import ./probing { Probes, max_slots }

// Arrivals in some unit of time, or probes in that same unit.
pub type Rate = Decimal(3)

// A weight is a frequency in thousandths. The whole list may weigh this much, so that its cost
// stays below 2^60 even if every message took a probe for every slot of the largest table.
pub const max_weight = 1_000_000_000_000
pub type Weight = Int where 0 <= it <= max_weight

pub data Message {
  name: Text,
  id: u32,
  weight: Weight,
  limit: Probes,
  is_lowered: Bool = false,  // Whether the limit is `--max-rejection`, in place of a higher one.
}

// An identifier that's sent on the bus, whichever unit it's for.
pub data Frame { id: u32, weight: Weight }

// What planning relies on: a lookup can tell the messages apart, and no cost overflows.
pub spec fn is_plannable(messages: [Message]) -> Bool {
  messages.all_distinct(message => message.id) and total_weight(messages) <= max_weight
}

pub spec fn total_weight(messages: [Message]) -> Int { messages.sum(message => message.weight) }

pub spec fn traffic_weight(frames: [Frame]) -> Int { frames.sum(frame => frame.weight) }

pub fn id_text(id: u32) -> Text { "0x{Int(id).hex(3).upper_ascii()}" }

pub table Problem        | advice: Str {
  utf16                  | "the file is in UTF-16, so save it as UTF-8"
  missing_column         | "the first line must name the columns name, id, frequency and max_probes"
  missing_traffic_column | "the first line must name the columns id and frequency"
  line_break             | "a cell has a line break between its quotes, which could hide a message"
  bad_name               | "name must consist of ASCII letters, digits and underscores"
  bad_id                 | "id must fit in 32 bits, and be hexadecimal with 0x or decimal with no leading zero"
  bad_frequency          | "frequency must be from 0 to 1000000000, with at most three decimal places"
  unclear_frequency      | "a frequency such as 1.000 is unclear between semicolons, so write 1000 for a thousand or 1.0000 for one"
  bad_limit              | "max_probes must be a whole number, and at least 1"
  repeated_name          | "an earlier message has the same name"
  repeated_id            | "an earlier message has the same id"
  too_frequent           | "the frequencies add up to more than 1000000000, so use a shorter unit of time"
  too_many               | "there are more messages than the largest table's 1048576 slots"
  too_many_frames        | "there are more than 1048576 rows"
  no_messages            | "there are no messages"
}

pub data BadLine { line: Int, problem: Problem }

// Returns the messages in the file's order. A message's position there is called its row.
pub fn parse(file: [u8]) -> List<Message> {
  claim if succeeds { 1 <= result.size <= max_slots and is_plannable(result) }
  claim if succeeds { result.all_distinct(message => message.name) }

  var list = Collected {}
  each_row(file, list_layout, row => list.add(parse_message(row)))
  if list.messages.is_empty() { fail BadLine { line: 1, problem: :no_messages } }
  list.messages
}

// Returns every row of the bus's traffic, in the file's order. There may be none.
pub fn parse_traffic(file: [u8]) -> List<Frame> {
  claim if succeeds {
    result.size <= max_slots and traffic_weight(result) <= max_weight
  }

  claim if succeeds { result.all_distinct(frame => frame.id) }

  var traffic = CollectedTraffic {}
  each_row(
    file,
    traffic_layout,
    row => traffic.add(parse_frame(row.cell(0), row.cell(1), row.separator)),
  )
  traffic.frames
}

// The columns that one kind of file needs. It may have others, which are ignored.
data Layout { headings: List<Text>, if_missing: Problem, allows_line_breaks: Bool }

const traffic_layout = Layout {
  headings: ["id", "frequency"],
  if_missing: :missing_traffic_column,
  allows_line_breaks: true,  // Exports have long comments, and a lost row makes no lookup wrong.
}

const list_layout = Layout {
  headings: ["name", "id", "frequency", "max_probes"],
  if_missing: :missing_column,
  allows_line_breaks: false,  // Two stray quotes would make one cell of the messages between them.
}

// Where a layout's headings are, in a row of `count` cells.
data Columns { positions: List<Size>, count: Size }

data Row { cells: [Text], positions: [Size], separator: csv.Separator }

// The cell below the heading that has this position in the layout.
fn Row.cell(self, heading: Size) -> Str { @cells[@positions[heading]].trim() }

fn each_row(file: [u8], layout: Layout, add: fn(Row) fails Problem) {
  if file is [0xff, 0xfe, ..] | [0xfe, 0xff, ..] { fail BadLine { line: 1, problem: :utf16 } }

  // The cells that are used have to be ASCII, so the encoding of the others doesn't matter.
  text = file.utf8_lossy()
  separator = find_separator(text, layout)
  var reader = csv.reader(text, separator)
  if not next_row(edit reader, layout) { fail BadLine { line: 1, problem: layout.if_missing } }
  columns = find_columns(reader, layout)

  while next_row(edit reader, layout) {
    line = reader.line
    if reader.row.size != columns.count { fail csv.ParseError { line, kind: :wrong_cell_count } }
    row = Row { cells: reader.row, positions: columns.positions, separator }
    add(row) catch problem { fail BadLine { line, problem } }
  }
}

const line_breaks = ascii_set("\r\n")

fn next_row(edit reader: csv.Reader, layout: Layout) -> Bool {
  if not reader.next() { return false }
  if not layout.allows_line_breaks
      and reader.row.any(cell => cell.find_in(line_breaks) is not none) {
    fail BadLine { line: reader.line, problem: :line_break }
  }

  true
}

// Around these, a tab is only padding.
const marks: List<csv.Separator> = [',', ';', '|']

// The separator is the one that gives the headings, since a guess can be misled by another column's
// commas. If none does, the choice only decides which complaint the user sees.
fn find_separator(text: Str, layout: Layout) -> csv.Separator {
  fits = marks.map(mark => fit(text, mark, layout))
  if (fits.find(:exact) else fits.find(:repeats_heading)) is some(at) { return marks[at] }
  if fit(text, '\t', layout) is :exact | :repeats_heading { return '\t' }
  if fits.find(:lacks_heading) is some(at) { marks[at] } else { csv.guess_separator(text) }
}

// How well the first row gives a layout's headings, when it's split at some separator.
type Fit = exact | repeats_heading | lacks_heading | invalid_csv

fn fit(text: Str, separator: csv.Separator, layout: Layout) -> Fit {
  var reader = csv.reader(text, separator)
  _ = reader.next() catch _ { return :invalid_csv }
  headings = as_headings(reader.row)
  counts = layout.headings.map(needed => headings.count(heading => heading == needed))
  if counts.has(0) { return :lacks_heading }
  if counts.all(count => count == 1) { :exact } else { :repeats_heading }
}

fn as_headings(cells: [Text]) -> List<Text> { cells.map(cell => cell.trim().lower_ascii()) }

// csv.named_reader would refuse a repeated heading even among the columns that are ignored.
fn find_columns(reader: csv.Reader, layout: Layout) -> Columns {
  line = reader.line
  headings = as_headings(reader.row)
  var positions = List<Size>()
  for heading in layout.headings {
    column = headings.find(heading) else fail BadLine { line, problem: layout.if_missing }
    if headings[column + 1..].has(heading) { fail csv.ParseError { line, kind: :duplicate_column } }
    positions.push(column)
  }

  Columns { positions, count: headings.size }
}

// The messages read so far, and what the rules about the whole list need to know of them.
type Collected {
  messages: List<Message> = [],
  names: Set<Text> = Set(),
  ids: Set<u32> = Set(),
  weight: Weight = 0,
} where messages.size <= max_slots
  claim every message in @messages { @names.has(message.name) and @ids.has(message.id) }
  claim @messages.all_distinct(message => message.name)
  claim @messages.all_distinct(message => message.id)
  claim @weight == total_weight(@messages)

fn Collected.add(edit self, take message: Message) {
  if @names.has(message.name) { fail Problem.repeated_name }
  if @ids.has(message.id) { fail Problem.repeated_id }
  if @messages.size == max_slots { fail Problem.too_many }
  @weight = Weight.of(@weight + message.weight) else fail Problem.too_frequent
  @names.add(message.name)
  @ids.add(message.id)
  @messages.push(message)
}

// The same for the bus's traffic.
type CollectedTraffic { frames: List<Frame> = [], ids: Set<u32> = Set(), weight: Weight = 0 }
  where frames.size <= max_slots
  claim every frame in @frames { @ids.has(frame.id) }
  claim @frames.all_distinct(frame => frame.id)
  claim @weight == traffic_weight(@frames)

fn CollectedTraffic.add(edit self, frame: Frame) {
  if @ids.has(frame.id) { fail Problem.repeated_id }
  if @frames.size == max_slots { fail Problem.too_many_frames }
  @weight = Weight.of(@weight + frame.weight) else fail Problem.too_frequent
  @ids.add(frame.id)
  @frames.push(frame)
}

fn parse_message(row: Row) -> Message {
  name = row.cell(0)
  if not is_c_word(name) { fail Problem.bad_name }
  frame = parse_frame(row.cell(1), row.cell(2), row.separator)
  max_probes = row.cell(3).to_int() else fail Problem.bad_limit
  limit = Probes.of(max_probes) else fail Problem.bad_limit
  Message { name, id: frame.id, weight: frame.weight, limit }
}

fn parse_frame(id: Str, frequency: Str, separator: csv.Separator) -> Frame {
  number = parse_id(id) else fail Problem.bad_id

  // A spreadsheet that separates cells with semicolons often writes a thousand as 1.000.
  if separator == ';' and could_be_thousands(frequency) { fail Problem.unclear_frequency }
  rate = Rate.read(frequency) else fail Problem.bad_frequency
  weight = Weight.of(rate.units) else fail Problem.bad_frequency
  Frame { id: number, weight }
}

fn could_be_thousands(number: Str) -> Bool {
  (before, some(after)) = number.cut('.') else return false
  1 <= before.size <= 3
    and after.size == 3
    and not before.starts_with("0")
    and before.bytes.all(byte => byte.is_digit())
    and after.bytes.all(byte => byte.is_digit())
}

// Whether the text can be part of a name in C.
pub fn is_c_word(text: Str) -> Bool {
  not text.is_empty() and text.bytes.all(byte => byte is 'a'..='z' | 'A'..='Z' | '0'..='9' | '_')
}

fn parse_id(text: Str) -> u32? {
  if (text.strip_prefix("0x") else text.strip_prefix("0X")) is some(digits) {
    return u32.of(try digits.parse_digits(16))
  }

  // 080 is far likelier to be hexadecimal that lost its 0x than to mean eighty.
  if text.size > 1 and text.starts_with("0") { return none }
  u32.of(try text.parse_digits(10))
}
