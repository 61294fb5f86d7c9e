// The list of messages that the control unit accepts, and how it's read from CSV.
import csv
import ./probing { Probes, max_slots }

// Arrivals in some unit of time, or probes in that same unit.
pub type Rate = Decimal(3)

// A weight is a frequency in thousandths. The whole list may weigh this much, so that its cost
// stays below 2^60 even if every message took a probe for every slot of the largest table.
pub const max_weight = 1_000_000_000_000
pub type Weight = Int where 0 <= it <= max_weight

pub data Message { name: Text, id: u32, weight: Weight, limit: Probes }

// What planning relies on: a lookup can tell the messages apart, and no cost overflows.
pub spec fn is_plannable(messages: [Message]) -> Bool {
  messages.all_distinct(message => message.id) and total_weight(messages) <= max_weight
}

pub spec fn total_weight(messages: [Message]) -> Int { messages.sum(message => message.weight) }

pub fn id_text(id: u32) -> Text { "0x{Int(id).hex(3).upper_ascii()}" }

pub table Problem | advice: Str {
  missing_column  | "the first line must name the columns name, id, frequency and max_probes"
  bad_name        | "name must consist of ASCII letters, digits and underscores"
  bad_id          | "id must fit in 32 bits, and be hexadecimal with 0x or decimal with no leading zero"
  bad_frequency   | "frequency must be from 0 to 1000000000, with at most three decimal places"
  bad_limit       | "max_probes must be a whole number, and at least 1"
  repeated_name   | "an earlier message has the same name"
  repeated_id     | "an earlier message has the same id"
  too_frequent    | "the frequencies add up to more than 1000000000, so use a shorter unit of time"
  too_many        | "there are more messages than the largest table's 1048576 slots"
  no_messages     | "there are no messages"
}

pub data BadLine { line: Int, problem: Problem }

const columns: List<Text> = ["name", "id", "frequency", "max_probes"]

// Returns the messages in the file's order. A message's position there is called its row.
pub fn parse(text: Str) -> List<Message> {
  claim if succeeds { 1 <= result.size <= max_slots and is_plannable(result) }
  claim if succeeds { result.all_distinct(message => message.name) }

  var reader = csv.named_reader(text, csv.guess_separator(text))
  reader.rename_columns(name => name.trim().lower_ascii())
  if not columns.all(column => reader.names.has(column)) {
    fail BadLine { line: 1, problem: :missing_column }
  }

  var list = Collected {}
  while reader.next() {
    list.add(parse_message(reader)) catch problem { fail BadLine { line: reader.line, problem } }
  }

  if list.messages.is_empty() { fail BadLine { line: 1, problem: :no_messages } }
  list.messages
}

// The messages read so far, and what the rules about the whole list need to know of them.
type Collected {
  messages: List<Message> = [],
  names: Set<Text> = Set(),
  ids: Set<u32> = Set(),
  weight: Weight = 0,
} where messages.size <= max_slots
  claim every message in @messages { @names.has(message.name) and @ids.has(message.id) }
  claim @messages.all_distinct(message => message.name)
  claim @messages.all_distinct(message => message.id)
  claim @weight == total_weight(@messages)

fn Collected.add(edit self, take message: Message) {
  if @names.has(message.name) { fail Problem.repeated_name }
  if @ids.has(message.id) { fail Problem.repeated_id }
  if @messages.size == max_slots { fail Problem.too_many }
  @weight = Weight.of(@weight + message.weight) else fail Problem.too_frequent
  @names.add(message.name)
  @ids.add(message.id)
  @messages.push(message)
}

fn parse_message(reader: csv.Reader) -> Message {
  name = cell(reader, "name")
  if not is_c_word(name) { fail Problem.bad_name }
  id = parse_id(cell(reader, "id")) else fail Problem.bad_id
  frequency = Rate.read(cell(reader, "frequency")) else fail Problem.bad_frequency
  weight = Weight.of(frequency.units) else fail Problem.bad_frequency
  max_probes = cell(reader, "max_probes").to_int() else fail Problem.bad_limit
  limit = Probes.of(max_probes) else fail Problem.bad_limit
  Message { name, id, weight, limit }
}

fn cell(reader: csv.Reader, column: Str) -> Str {
  (reader.get(column) else panic("the header was checked for this column")).trim()
}

// Whether the text can be part of a name in C.
pub fn is_c_word(text: Str) -> Bool {
  not text.is_empty() and text.bytes.all(byte => byte is 'a'..='z' | 'A'..='Z' | '0'..='9' | '_')
}

fn parse_id(text: Str) -> u32? {
  if (text.strip_prefix("0x") else text.strip_prefix("0X")) is some(digits) {
    return u32.of(try digits.parse_digits(16))
  }

  // 080 is far likelier to be hexadecimal that lost its 0x than to mean eighty.
  if text.size > 1 and text.starts_with("0") { return none }
  u32.of(try text.parse_digits(10))
}
