// The messages that the control unit accepts, and the frames on its bus.
import ./probing { Probes }

// Arrivals in some unit of time, or probes in that same unit.
pub type Rate = Decimal(3)

// A weight is a frequency in thousandths. The whole list may weigh this much, so that its cost
// stays below 2^60 even if every message took a probe for every slot of the largest table.
pub const max_weight = 1_000_000_000_000
pub type Weight = Int where 0 <= it <= max_weight

pub data Message {
  name: Text,
  id: u32,
  weight: Weight,
  max_probes: Probes,
  is_lowered: Bool = false,  // Whether `--max-rejection` has replaced a higher `max_probes`.
}

// An identifier that's sent on the bus, whichever unit it's for.
pub data Frame { id: u32, weight: Weight }

// What planning relies on: a lookup can tell the messages apart, and no cost overflows.
pub spec fn is_plannable(messages: [Message]) -> Bool {
  messages.all_distinct(message => message.id) and total_weight(messages) <= max_weight
}

// The same for the traffic, where only the cost matters.
pub spec fn is_plannable_traffic(frames: [Frame]) -> Bool { traffic_weight(frames) <= max_weight }

pub spec fn total_weight(messages: [Message]) -> Int { messages.sum(message => message.weight) }

pub spec fn traffic_weight(frames: [Frame]) -> Int { frames.sum(frame => frame.weight) }

pub fn id_text(id: u32) -> Text { "0x{Int(id).hex(3).upper_ascii()}" }

// Whether the text can be part of a name in C.
pub fn is_c_word(text: Str) -> Bool {
  not text.is_empty() and text.bytes.all(byte => byte is 'a'..='z' | 'A'..='Z' | '0'..='9' | '_')
}
