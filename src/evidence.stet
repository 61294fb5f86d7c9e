// What a valid and a cheapest placement are, and proved checks of the solver's answers. The solver
// itself isn't trusted.
import ./messages { Message }
import ./probing { Hashing, Probes, Slot }

// A placement gives each message the probe that finds it. It's valid if that's within the message's
// limit, and no two messages share a slot.
pub spec fn is_valid(messages: [Message], hashing: Hashing, probes: [Probes]) -> Bool {
  probes.size == messages.size
    and every row, message in messages { probes[row] <= message.limit }
    and every row, message in messages {
      every earlier in 0..row {
        hashing.slot_at(message.id, probes[row])
          != hashing.slot_at(messages[earlier].id, probes[earlier])
      }
    }
}

pub spec fn weighted_cost(messages: [Message], probes: [Probes]) -> Int {
  range_list(0, messages.size).sum(row => messages[row].weight * probes[row])
}

pub spec fn is_cheapest(messages: [Message], hashing: Hashing, probes: [Probes]) -> Bool {
  every rival: List<Probes> {
    if is_valid(messages, hashing, rival) {
      weighted_cost(messages, probes) <= weighted_cost(messages, rival)
    }
  }
}

pub fn check_valid(messages: [Message], hashing: Hashing, probes: [Probes]) -> Bool {
  claim if result { is_valid(messages, hashing, probes) }

  if probes.size != messages.size { return false }
  var is_taken = List.filled(hashing.size, false)
  for row, message in messages {
    invariant every done in 0..row { is_taken[hashing.slot_at(messages[done].id, probes[done])] }
    invariant is_valid(messages[..row], hashing, probes[..row])

    slot = hashing.slot_at(message.id, probes[row])
    if probes[row] > message.limit or is_taken[slot] { return false }
    is_taken[slot] = true
  }

  true
}

// Suppose that each message paid for its probes and for its slot. If none could pay less elsewhere,
// and together they already pay for every slot that has a price, then no rival saves on probes.
pub fn check_cheapest(
  messages: [Message],
  hashing: Hashing,
  probes: [Probes],
  prices: [Int],
) -> Bool {
  require probes.size == messages.size
  claim if result { is_cheapest(messages, hashing, probes) }

  if prices.size != hashing.size or prices.any(price => price < 0) { return false }
  var unpaid: i128 = 0
  for price in prices { unpaid += price }

  for row, message in messages {
    invariant unpaid == prices.sum() - rent(messages, hashing, probes, prices, row)

    if not check_pays_least(message, hashing, probes[row], prices) { return false }
    unpaid -= prices[hashing.slot_at(message.id, probes[row])]
  }

  if unpaid != 0 { return false }
  prove every rival: List<Probes> {
    if is_valid(messages, hashing, rival) {
      weighted_cost(messages, probes) <= weighted_cost(messages, rival)
    }
  } by {
    rival_pays_as_much(messages, hashing, probes, rival, prices, messages.size)
    rent_is_within_prices(messages, hashing, rival, prices, messages.size)
  }

  true
}

spec fn payment(message: Message, hashing: Hashing, probe: Probes, prices: [Int]) -> Int {
  message.weight * probe + prices[hashing.slot_at(message.id, probe)]
}

spec fn pays_least(message: Message, hashing: Hashing, chosen: Probes, prices: [Int]) -> Bool {
  every probe in 1..=message.limit {
    payment(message, hashing, chosen, prices) <= payment(message, hashing, probe, prices)
  }
}

fn check_pays_least(message: Message, hashing: Hashing, chosen: Probes, prices: [Int]) -> Bool {
  require prices.size == hashing.size
  proved require every price in prices { price >= 0 }
  claim if result { pays_least(message, hashing, chosen, prices) }

  paid = message.weight * chosen + prices[hashing.slot_at(message.id, chosen)]
  for missed in 0..message.limit {
    unpriced = message.weight * (missed + 1)
    if unpriced >= paid { return true }  // Later probes only cost more.
    if unpriced + prices[hashing.slot_at(message.id, missed + 1)] < paid { return false }
  }

  true
}

// What the first `count` messages pay for their slots.
spec fn rent(
  messages: [Message],
  hashing: Hashing,
  probes: [Probes],
  prices: [Int],
  count: Int,
) -> Int {
  require count <= messages.size, count <= probes.size, prices.size == hashing.size

  if count <= 0 { return 0 }
  row = count - 1
  rent(messages, hashing, probes, prices, row)
    + prices[hashing.slot_at(messages[row].id, probes[row])]
}

// Adds up `pays_least` over the first `count` messages.
proof fn rival_pays_as_much(
  messages: [Message],
  hashing: Hashing,
  probes: [Probes],
  rival: [Probes],
  prices: [Int],
  count: Int,
) {
  require 0 <= count <= messages.size, probes.size == messages.size, prices.size == hashing.size
  require is_valid(messages, hashing, rival)
  require every row, message in messages { pays_least(message, hashing, probes[row], prices) }
  claim range_list(0, count).sum(row => messages[row].weight * probes[row])
      + rent(messages, hashing, probes, prices, count)
    <= range_list(0, count).sum(row => messages[row].weight * rival[row])
      + rent(messages, hashing, rival, prices, count)

  if count > 0 {
    last = count - 1
    rival_pays_as_much(messages, hashing, probes, rival, prices, last)
    prove payment(messages[last], hashing, probes[last], prices)
      <= payment(messages[last], hashing, rival[last], prices)
  }
}

// A valid placement pays for no slot twice.
proof fn rent_is_within_prices(
  messages: [Message],
  hashing: Hashing,
  probes: [Probes],
  prices: [Int],
  count: Int,
) {
  require 0 <= count <= messages.size, is_valid(messages, hashing, probes)
  require prices.size == hashing.size, every price in prices { price >= 0 }
  claim rent(messages, hashing, probes, prices, count) <= prices.sum()
  decreases count

  if count > 0 {
    last = count - 1
    others = prices.with_item_at(hashing.slot_at(messages[last].id, probes[last]), 0)
    rent_is_within_prices(messages, hashing, probes, others, last)
    prove every earlier in 0..=last {
      rent(messages, hashing, probes, others, earlier)
        == rent(messages, hashing, probes, prices, earlier)
    }
  }
}

pub spec fn is_impossible(messages: [Message], hashing: Hashing) -> Bool {
  every probes: List<Probes> { not is_valid(messages, hashing, probes) }
}

// Whether these rows, in rising order, are messages that outnumber the slots that they can reach.
pub fn check_crowded(messages: [Message], hashing: Hashing, rows: [Size]) -> Bool {
  claim if result { is_impossible(messages, hashing) }

  for at, row in rows {
    invariant every later in 0..at {
      rows[later] < messages.size and every earlier in 0..later { rows[earlier] < rows[later] }
    }

    if row >= messages.size or (at > 0 and rows[at - 1] >= row) { return false }
  }

  slots = reachable_slots(messages, hashing, rows)
  if slots.size >= rows.size { return false }
  prove every probes: List<Probes> { not is_valid(messages, hashing, probes) } by {
    if is_valid(messages, hashing, probes) {
      pigeonhole(rows, row => hashing.slot_at(messages[row].id, probes[row]), slots.keys())
    }
  }

  true
}

// The slots that any of these messages may take, within its limit.
pub fn reachable_slots(messages: [Message], hashing: Hashing, rows: [Size]) -> Set<Slot> {
  require every row in rows { row < messages.size }
  claim every row in rows { covers(result, messages[row], hashing, messages[row].limit) }

  var slots = Set<Slot>()
  for row in rows { add_reachable(edit slots, messages[row], hashing) }

  slots
}

fn add_reachable(edit slots: Set<Slot>, message: Message, hashing: Hashing) {
  claim covers(slots, message, hashing, message.limit)
  claim every slot in old slots { slots.has(slot) }

  for missed in 0..message.limit { slots.add(hashing.slot_at(message.id, missed + 1)) }
}

// Whether the set has the slots of a message's first `depth` probes.
spec fn covers(slots: Set<Slot>, message: Message, hashing: Hashing, depth: Int) -> Bool {
  require depth <= message.limit

  every probe in 1..=depth { slots.has(hashing.slot_at(message.id, probe)) }
}
