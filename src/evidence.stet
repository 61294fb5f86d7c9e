// What a valid placement, a cheapest one and a crowd are, in the spec's terms, and the evidence
// that shows each. Nothing here depends on how the solver works.
import ./messages { Message }
import ./probing { Hashing, Probes, Slot }

// A placement gives each message the probe that finds it. It's valid if that's within the message's
// limit, and no two messages share a slot.
pub spec fn is_valid(messages: [Message], hashing: Hashing, probes: [Probes]) -> Bool {
  probes.size == messages.size
    and every row, message in messages { probes[row] <= message.max_probes }
    and every row, message in messages {
      every earlier in 0..row {
        hashing.slot_at(message.id, probes[row])
          != hashing.slot_at(messages[earlier].id, probes[earlier])
      }
    }
}

// A lookup stops at an empty slot, so each slot on the way to a message has to hold another one.
pub spec fn has_no_gaps(messages: [Message], hashing: Hashing, probes: [Probes]) -> Bool {
  probes.size == messages.size and every row, message in messages {
    every earlier in 1..probes[row] {
      any other in 0..messages.size {
        other != row
          and hashing.slot_at(messages[other].id, probes[other])
            == hashing.slot_at(message.id, earlier)
      }
    }
  }
}

pub spec fn weighted_cost(messages: [Message], probes: [Probes]) -> Int {
  range_list(0, messages.size).sum(row => messages[row].weight * probes[row])
}

// Whether no valid placement costs less than this.
pub spec fn costs_at_least(messages: [Message], hashing: Hashing, cost: Int) -> Bool {
  every rival: List<Probes> {
    if is_valid(messages, hashing, rival) { cost <= weighted_cost(messages, rival) }
  }
}

pub spec fn is_cheapest(messages: [Message], hashing: Hashing, probes: [Probes]) -> Bool {
  costs_at_least(messages, hashing, weighted_cost(messages, probes))
}

// Suppose that each message paid for its probes and for its slot. These prices are fair if no
// message could pay less elsewhere, and no empty slot has a price.
pub spec fn is_fairly_priced(
  messages: [Message],
  hashing: Hashing,
  probes: [Probes],
  prices: [Int],
) -> Bool {
  probes.size == messages.size
    and prices.size == hashing.size
    and (every price in prices { price >= 0 })
    and (every row, message in messages { pays_least(message, hashing, probes[row], prices) })
    and every slot, price in prices {
      price == 0
        or any row, message in messages { hashing.slot_at(message.id, probes[row]) == slot }
    }
}

// A rival pays as much in all, and no more for its slots, so it can't save on probes.
pub proof fn fair_prices_show_cheapest(
  messages: [Message],
  hashing: Hashing,
  probes: [Probes],
  prices: [Int],
) {
  require is_valid(messages, hashing, probes), is_fairly_priced(messages, hashing, probes, prices)
  claim is_cheapest(messages, hashing, probes)

  rent_covers_prices(messages, hashing, probes, prices, messages.size)
  prove every rival: List<Probes> {
    if is_valid(messages, hashing, rival) {
      weighted_cost(messages, probes) <= weighted_cost(messages, rival)
    }
  } by {
    rival_pays_as_much(messages, hashing, probes, rival, prices, messages.size)
    rent_is_within_prices(messages, hashing, rival, prices, messages.size)
  }
}

spec fn payment(message: Message, hashing: Hashing, probe: Probes, prices: [Int]) -> Int {
  message.weight * probe + prices[hashing.slot_at(message.id, probe)]
}

pub spec fn pays_least(message: Message, hashing: Hashing, chosen: Probes, prices: [Int]) -> Bool {
  every probe in 1..=message.max_probes {
    payment(message, hashing, chosen, prices) <= payment(message, hashing, probe, prices)
  }
}

// What the first `count` messages pay for their slots.
spec fn rent(
  messages: [Message],
  hashing: Hashing,
  probes: [Probes],
  prices: [Int],
  count: Int,
) -> Int {
  require count <= messages.size, count <= probes.size, prices.size == hashing.size

  if count <= 0 { return 0 }
  row = count - 1
  rent(messages, hashing, probes, prices, row)
    + prices[hashing.slot_at(messages[row].id, probes[row])]
}

// Adds up `pays_least` over the first `count` messages.
proof fn rival_pays_as_much(
  messages: [Message],
  hashing: Hashing,
  probes: [Probes],
  rival: [Probes],
  prices: [Int],
  count: Int,
) {
  require 0 <= count <= messages.size, probes.size == messages.size, prices.size == hashing.size
  require is_valid(messages, hashing, rival)
  require every row, message in messages { pays_least(message, hashing, probes[row], prices) }
  claim range_list(0, count).sum(row => messages[row].weight * probes[row])
      + rent(messages, hashing, probes, prices, count)
    <= range_list(0, count).sum(row => messages[row].weight * rival[row])
      + rent(messages, hashing, rival, prices, count)

  if count > 0 {
    last = count - 1
    rival_pays_as_much(messages, hashing, probes, rival, prices, last)
    prove payment(messages[last], hashing, probes[last], prices)
      <= payment(messages[last], hashing, rival[last], prices)
  }
}

// A valid placement pays for no slot twice.
proof fn rent_is_within_prices(
  messages: [Message],
  hashing: Hashing,
  probes: [Probes],
  prices: [Int],
  count: Int,
) {
  require 0 <= count <= messages.size, is_valid(messages, hashing, probes)
  require prices.size == hashing.size, every price in prices { price >= 0 }
  claim rent(messages, hashing, probes, prices, count) <= prices.sum()
  decreases count

  if count > 0 {
    last = count - 1
    others = prices.with_item_at(hashing.slot_at(messages[last].id, probes[last]), 0)
    rent_is_within_prices(messages, hashing, probes, others, last)
    prove every earlier in 0..=last {
      rent(messages, hashing, probes, others, earlier)
        == rent(messages, hashing, probes, prices, earlier)
    }
  }
}

// A placement that takes every slot with a price pays all the prices.
proof fn rent_covers_prices(
  messages: [Message],
  hashing: Hashing,
  probes: [Probes],
  prices: [Int],
  count: Int,
) {
  require 0 <= count <= messages.size, is_valid(messages, hashing, probes)
  require prices.size == hashing.size
  require every slot, price in prices {
    price == 0 or any row in 0..count { hashing.slot_at(messages[row].id, probes[row]) == slot }
  }

  claim rent(messages, hashing, probes, prices, count) == prices.sum()
  decreases count

  if count > 0 {
    last = count - 1
    others = prices.with_item_at(hashing.slot_at(messages[last].id, probes[last]), 0)
    rent_covers_prices(messages, hashing, probes, others, last)
    prove every earlier in 0..=last {
      rent(messages, hashing, probes, others, earlier)
        == rent(messages, hashing, probes, prices, earlier)
    }
  }
}

pub spec fn is_impossible(messages: [Message], hashing: Hashing) -> Bool {
  every probes: List<Probes> { not is_valid(messages, hashing, probes) }
}

pub spec fn can_take(message: Message, hashing: Hashing, slot: Int) -> Bool {
  any probe in 1..=message.max_probes { hashing.slot_at(message.id, probe) == slot }
}

spec fn is_contested(messages: [Message], hashing: Hashing, rows: [Size], slot: Int) -> Bool {
  any row in rows {
    row < messages.size and can_take(messages[row], hashing, slot)
  }
}

// The slots that at least one of these messages may take.
pub spec fn contested_slots(messages: [Message], hashing: Hashing, rows: [Size]) -> [Int] {
  claim every slot in 0..hashing.size {
    if is_contested(messages, hashing, rows, slot) { result.has(slot) }
  }

  range_list(0, hashing.size).filter(slot => is_contested(messages, hashing, rows, slot))
}

// Whether these are different messages, and outnumber the slots that they may take.
pub spec fn is_crowd(messages: [Message], hashing: Hashing, rows: [Size]) -> Bool {
  (every row in rows { row < messages.size })
    and rows.all_distinct(row => row)
    and contested_slots(messages, hashing, rows).size < rows.size
}

pub proof fn few_slots_make_crowd(
  messages: [Message],
  hashing: Hashing,
  rows: [Size],
  slots: [Slot],
) {
  require every row in rows { row < messages.size }
  require rows.all_distinct(row => row), slots.size < rows.size
  require every row in rows {
    every slot in 0..hashing.size {
      if can_take(messages[row], hashing, slot) { slots.has(slot) }
    }
  }

  claim is_crowd(messages, hashing, rows)

  pigeonhole(contested_slots(messages, hashing, rows), slot => slot, slots.map(slot => Int(slot)))
}

pub proof fn crowd_ignores_order(
  messages: [Message],
  hashing: Hashing,
  rows: [Size],
  others: [Size],
) {
  require is_crowd(messages, hashing, rows), is_permutation(others, rows)
  claim is_crowd(messages, hashing, others)

  prove every slot in 0..hashing.size {
    is_contested(messages, hashing, others, slot) == is_contested(messages, hashing, rows, slot)
  }
}

pub proof fn crowd_rules_out_placement(messages: [Message], hashing: Hashing, rows: [Size]) {
  require is_crowd(messages, hashing, rows)
  claim is_impossible(messages, hashing)

  prove every probes: List<Probes> { not is_valid(messages, hashing, probes) } by {
    if is_valid(messages, hashing, probes) {
      pigeonhole(
        rows,
        row => Int(hashing.slot_at(messages[row].id, probes[row])),
        contested_slots(messages, hashing, rows),
      )
    }
  }
}

pub fn count_contested(messages: [Message], hashing: Hashing, rows: [Size]) -> Size {
  require every row in rows { row < messages.size }
  claim result == contested_slots(messages, hashing, rows).size

  var is_wanted = List.filled(hashing.size, false)
  for row in rows { mark_choices(edit is_wanted, messages[row], hashing) }

  prove every slot, wanted in is_wanted { wanted == is_contested(messages, hashing, rows, slot) }

  is_wanted.count(wanted => wanted)
}

fn mark_choices(edit is_wanted: [Bool], message: Message, hashing: Hashing) {
  require is_wanted.size == hashing.size
  claim every slot, wanted in is_wanted {
    wanted == ((old is_wanted)[slot] or can_take(message, hashing, slot))
  }

  for missed in 0..message.max_probes {
    invariant every slot, wanted in is_wanted {
      wanted
        == ((old is_wanted)[slot]
          or any probe in 1..=missed { hashing.slot_at(message.id, probe) == slot })
    }

    is_wanted[hashing.slot_at(message.id, missed + 1)] = true
  }
}

// The definitions above, tried on two messages that have the same sequence in a table of two slots.
pub proof fn definitions_fit_example(frequent: Message, rare: Message) {
  require frequent.id == rare.id,
    frequent.weight > rare.weight,
    frequent.max_probes == 2,
    rare.max_probes == 2

  spec rivals = [frequent, rare]
  spec two_slots = Hashing { size: 2, seed: 0 }
  claim is_valid(rivals, two_slots, [1, 2]) and is_valid(rivals, two_slots, [2, 1])
  claim not is_valid(rivals, two_slots, [1, 1])  // They share a slot.
  claim not is_valid(rivals, two_slots, [2, 3])  // A limit is broken.
  claim not is_valid(rivals, two_slots, [1])     // A message is missing.
  claim not is_cheapest(rivals, two_slots, [2, 1])

  // A crowd can't be empty, or padded with repeated or missing messages.
  claim not is_crowd(rivals, two_slots, [])
  claim every extra: Size { not is_crowd(rivals, two_slots, [0, 1, extra]) }
}
