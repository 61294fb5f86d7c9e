// Reads the message list and the bus's traffic, and holds their cells and rows to the rules.
import ../messages {
  Frame, Message, Rate, Weight, is_c_word, is_plannable, is_plannable_traffic, total_weight,
  traffic_weight,
}
import ../probing { Probes, max_slots }
import ./csv_rows { Layout, Row, each_row }
import ./problems { BadLine, Problem }

const list_layout = Layout {
  columns: [:name, :id, :frequency, :max_probes],
  if_missing: :missing_column,
  allows_line_breaks: false,  // Two stray quotes would make one cell of the messages between them.
}

const traffic_layout = Layout {
  columns: [:id, :frequency],
  if_missing: :missing_traffic_column,
  allows_line_breaks: true,  // Exports have long comments, and a lost row makes no lookup wrong.
}

// Returns the messages in the file's order. A message's position there is called its row.
pub fn parse_list(file: [u8]) -> List<Message> {
  claim if succeeds { 1 <= result.size <= max_slots and is_plannable(result) }
  claim if succeeds { result.all_distinct(message => message.name) }

  var messages = List<Message>(), names = Set<Text>(), tally = Tally {}
  each_row(file, list_layout, row => {
    invariant tally.ids.size == messages.size <= max_slots
      and tally.weight == total_weight(messages)
    invariant every message in messages { names.has(message.name) and tally.ids.has(message.id) }

    message = parse_message(row)
    if names.has(message.name) { fail Problem.repeated_name }
    tally.add(message.id, message.weight, if_full: :too_many)
    names.add(message.name)
    messages.push(message)
  })

  if messages.is_empty() { fail BadLine { line: 1, problem: :no_messages } }
  messages
}

// Returns every row of the bus's traffic, in the file's order. There may be none.
pub fn parse_traffic(file: [u8]) -> List<Frame> {
  claim if succeeds { result.size <= max_slots and is_plannable_traffic(result) }

  claim if succeeds { result.all_distinct(frame => frame.id) }

  var frames = List<Frame>(), tally = Tally {}
  each_row(file, traffic_layout, row => {
    invariant tally.ids.size == frames.size <= max_slots and tally.weight == traffic_weight(frames)
    invariant every frame in frames { tally.ids.has(frame.id) }

    frame = parse_frame(row)
    tally.add(frame.id, frame.weight, if_full: :too_many_frames)
    frames.push(frame)
  })

  frames
}

// What the rules that both files share need to know of the rows read so far.
type Tally { ids: Set<u32> = Set(), weight: Weight = 0 }

fn Tally.add(edit self, id: u32, weight: Weight, if_full: Problem) {
  if @ids.has(id) { fail Problem.repeated_id }
  if @ids.size == max_slots { fail if_full }
  @weight = Weight.of(@weight + weight) else fail Problem.too_frequent
  @ids.add(id)
}

fn parse_message(row: Row) -> Message {
  name = row.cell(:name)
  if not is_c_word(name) { fail Problem.bad_name }
  frame = parse_frame(row)
  number = row.cell(:max_probes).to_int() else fail Problem.bad_max_probes
  max_probes = Probes.of(number) else fail Problem.bad_max_probes
  Message { name, id: frame.id, weight: frame.weight, max_probes }
}

fn parse_frame(row: Row) -> Frame {
  id = parse_id(row.cell(:id)) else fail Problem.bad_id
  if row.could_be_thousands(:frequency) { fail Problem.unclear_frequency }
  rate = Rate.read(row.cell(:frequency)) else fail Problem.bad_frequency
  weight = Weight.of(rate.units) else fail Problem.bad_frequency
  Frame { id, weight }
}

fn parse_id(text: Str) -> u32? {
  if (text.strip_prefix("0x") else text.strip_prefix("0X")) is some(digits) {
    return u32.of(try digits.parse_digits(16))
  }

  // 080 is far likelier to be hexadecimal that lost its 0x than to mean eighty.
  if text.size > 1 and text.starts_with("0") { return none }
  u32.of(try text.parse_digits(10))
}
