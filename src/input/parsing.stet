// Reads the message list and the bus's traffic: what each cell may hold, and the rules about a
// whole file.
import ../messages {
  Frame, Message, Rate, Weight, is_c_word, is_plannable, max_weight, total_weight, traffic_weight,
}
import ../probing { Probes, max_slots }
import ./csv_rows { Layout, Row, each_row }
import ./problems { BadLine, Problem }

const list_layout = Layout {
  columns: [:name, :id, :frequency, :max_probes],
  if_missing: :missing_column,
  allows_line_breaks: false,  // Two stray quotes would make one cell of the messages between them.
}

const traffic_layout = Layout {
  columns: [:id, :frequency],
  if_missing: :missing_traffic_column,
  allows_line_breaks: true,  // Exports have long comments, and a lost row makes no lookup wrong.
}

// Returns the messages in the file's order. A message's position there is called its row.
pub fn parse_list(file: [u8]) -> List<Message> {
  claim if succeeds { 1 <= result.size <= max_slots and is_plannable(result) }
  claim if succeeds { result.all_distinct(message => message.name) }

  var list = Collected {}
  each_row(file, list_layout, row => list.add(parse_message(row)))
  if list.messages.is_empty() { fail BadLine { line: 1, problem: :no_messages } }
  list.messages
}

// Returns every row of the bus's traffic, in the file's order. There may be none.
pub fn parse_traffic(file: [u8]) -> List<Frame> {
  claim if succeeds {
    result.size <= max_slots and traffic_weight(result) <= max_weight
  }

  claim if succeeds { result.all_distinct(frame => frame.id) }

  var traffic = CollectedTraffic {}
  each_row(file, traffic_layout, row => traffic.add(parse_frame(row)))
  traffic.frames
}

// The messages read so far, and what the rules about the whole list need to know of them.
type Collected {
  messages: List<Message> = [],
  names: Set<Text> = Set(),
  ids: Set<u32> = Set(),
  weight: Weight = 0,
} where messages.size <= max_slots
  claim every message in @messages { @names.has(message.name) and @ids.has(message.id) }
  claim @messages.all_distinct(message => message.name)
  claim @messages.all_distinct(message => message.id)
  claim @weight == total_weight(@messages)

fn Collected.add(edit self, take message: Message) {
  if @names.has(message.name) { fail Problem.repeated_name }
  if @ids.has(message.id) { fail Problem.repeated_id }
  if @messages.size == max_slots { fail Problem.too_many }
  @weight = Weight.of(@weight + message.weight) else fail Problem.too_frequent
  @names.add(message.name)
  @ids.add(message.id)
  @messages.push(message)
}

// The same for the bus's traffic.
type CollectedTraffic { frames: List<Frame> = [], ids: Set<u32> = Set(), weight: Weight = 0 }
  where frames.size <= max_slots
  claim every frame in @frames { @ids.has(frame.id) }
  claim @frames.all_distinct(frame => frame.id)
  claim @weight == traffic_weight(@frames)

fn CollectedTraffic.add(edit self, frame: Frame) {
  if @ids.has(frame.id) { fail Problem.repeated_id }
  if @frames.size == max_slots { fail Problem.too_many_frames }
  @weight = Weight.of(@weight + frame.weight) else fail Problem.too_frequent
  @ids.add(frame.id)
  @frames.push(frame)
}

fn parse_message(row: Row) -> Message {
  name = row.cell(:name)
  if not is_c_word(name) { fail Problem.bad_name }
  frame = parse_frame(row)
  max_probes = row.cell(:max_probes).to_int() else fail Problem.bad_limit
  limit = Probes.of(max_probes) else fail Problem.bad_limit
  Message { name, id: frame.id, weight: frame.weight, limit }
}

fn parse_frame(row: Row) -> Frame {
  id = parse_id(row.cell(:id)) else fail Problem.bad_id
  if row.could_be_thousands(:frequency) { fail Problem.unclear_frequency }
  rate = Rate.read(row.cell(:frequency)) else fail Problem.bad_frequency
  weight = Weight.of(rate.units) else fail Problem.bad_frequency
  Frame { id, weight }
}

fn parse_id(text: Str) -> u32? {
  if (text.strip_prefix("0x") else text.strip_prefix("0X")) is some(digits) {
    return u32.of(try digits.parse_digits(16))
  }

  // 080 is far likelier to be hexadecimal that lost its 0x than to mean eighty.
  if text.size > 1 and text.starts_with("0") { return none }
  u32.of(try text.parse_digits(10))
}
