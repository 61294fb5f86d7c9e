// Test inputs, and slow answers that are worked out from the spec's words. These share only the
// probing sequence with the program.
import graph
import random
import ./messages { Frame, Message }
import ./probing { Hashing, Probes }

// Random messages, among which ties and zero frequencies are common.
pub fn draw_messages(draw: u64, count: Size, limits: [Int]) -> List<Message> {
  var rng = random.new(draw), messages = List<Message>()
  for row in 0..count {
    messages.push(Message {
      name: "M{row}",
      id: u32(row * 16 + rng.below(16)),
      weight: if rng.below(2) == 0 { rng.below(3) } else { rng.below(1000) },
      max_probes: limits[rng.below(limits.size)],
    })
  }

  messages
}

// Random traffic, some of which has the identifiers that `draw_messages` gives for the same draw.
pub fn draw_traffic(draw: u64, count: Size) -> List<Frame> {
  var rng = random.new(~draw), bus = List<Frame>()
  for message in draw_messages(draw, count, [1]) {
    bus.push(Frame {
      id: if rng.below(4) == 0 { message.id } else { message.id | 0x8000_0000 },
      weight: if rng.below(2) == 0 { rng.below(3) } else { rng.below(1000) },
    })
  }

  bus
}

// What a placement takes to reject the unlisted frames. A lookup ends at an empty slot, or as deep
// as the deepest message.
pub fn rejection_by_hand(
  messages: [Message],
  hashing: Hashing,
  probes: [Probes],
  bus: [Frame],
) -> Int {
  taken = List.filled_by(messages.size, row => hashing.slot_at(messages[row].id, probes[row]))
  var cost = 0
  for frame in bus {
    if messages.any(message => message.id == frame.id) { continue }
    var probe = 1
    while taken.has(hashing.slot_at(frame.id, probe)) and probes.any(deeper => deeper > probe) {
      probe += 1
    }

    cost += frame.weight * probe
  }

  cost
}

// The lowest cost of any valid placement, by trying them all.
pub fn lowest_cost(messages: [Message], hashing: Hashing, taken: [Int] = []) -> Int? {
  message = messages.first() else return 0
  var costs = List<Int>()
  for probe in 1..=message.max_probes {
    slot: Int = hashing.slot_at(message.id, probe)
    if taken.has(slot) { continue }
    if lowest_cost(messages[1..], hashing, taken + [slot]) is some(rest) {
      costs.push(message.weight * probe + rest)
    }
  }

  costs.min()
}

// The same for larger tables, by the library's solver on a full matrix.
pub fn lowest_cost_by_matrix(messages: [Message], hashing: Hashing) -> Int? {
  forbidden = 1_000_000_000
  var costs = List.filled(messages.size * hashing.size, u32(forbidden))
  for row, message in messages {
    for probe in 1..=message.max_probes {
      edit cost = costs[row * hashing.size + hashing.slot_at(message.id, probe)]
      cost = min(cost, u32(message.weight * probe))
    }
  }

  var total = 0
  for row, slot in graph.min_cost_assignment(messages.size, hashing.size, costs) {
    total += costs[row * hashing.size + (slot else panic("there are enough slots"))]
  }

  if total < forbidden { total } else { none }
}
