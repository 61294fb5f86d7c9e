// Test inputs, and slow answers that are worked out from the spec's words. These share only the
// probing sequence with the program.
import graph
import random
import ./messages { Message }
import ./probing { Hashing }

// Random messages, among which ties and zero frequencies are common.
pub fn draw_messages(draw: u64, count: Size, limits: [Int]) -> List<Message> {
  var rng = random.new(draw), messages = List<Message>()
  for row in 0..count {
    messages.push(Message {
      name: "M{row}",
      id: u32(row * 16 + rng.below(16)),
      weight: if rng.below(2) == 0 { rng.below(3) } else { rng.below(1000) },
      limit: limits[rng.below(limits.size)],
    })
  }

  messages
}

// The lowest cost of any valid placement, by trying them all.
pub fn lowest_cost(messages: [Message], hashing: Hashing, taken: [Int] = []) -> Int? {
  message = messages.first() else return 0
  var costs = List<Int>()
  for probe in 1..=message.limit {
    slot: Int = hashing.slot_at(message.id, probe)
    if taken.has(slot) { continue }
    if lowest_cost(messages[1..], hashing, taken + [slot]) is some(rest) {
      costs.push(message.weight * probe + rest)
    }
  }

  costs.min()
}

// The same for larger tables, by the library's solver on a full matrix.
pub fn lowest_cost_by_matrix(messages: [Message], hashing: Hashing) -> Int? {
  forbidden = 1_000_000_000
  var costs = List.filled(messages.size * hashing.size, u32(forbidden))
  for row, message in messages {
    for probe in 1..=message.limit {
      edit cost = costs[row * hashing.size + hashing.slot_at(message.id, probe)]
      cost = min(cost, u32(message.weight * probe))
    }
  }

  var total = 0
  for row, slot in graph.min_cost_assignment(messages.size, hashing.size, costs) {
    total += costs[row * hashing.size + (slot else panic("there are enough slots"))]
  }

  if total < forbidden { total } else { none }
}
