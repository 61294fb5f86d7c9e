// Tries the seeds, and returns the answer for the best of them.
import parallel
import ./evidence {
  crowd_rules_out_placement, is_cheapest, is_crowd, is_impossible, is_valid, weighted_cost,
}
import ./messages { Message, Rate, is_plannable }
import ./probing { Hashing, Probes, SlotCount }
import ./slot_table { Lookup, SlotTable }
import ./solver { insertion_order, is_order, solve }

pub data Seeds { first: u32, last: u32 } where first <= last

pub data Plan { slots: SlotTable, probes: List<Probes> }

pub type Outcome =
  | planned(Plan)
  | crowded(hashing: Hashing, rows: List<Size>)  // These messages compete for too few slots.
  | overfull  // There are more messages than slots, so no seed can help.

pub fn plan(messages: [Message], size: SlotCount, seeds: Seeds) -> Outcome {
  proved require is_plannable(messages)
  claim if result is :planned(found) {
    found.slots.hashing.size == size and keeps_promises(found, messages)
  }

  claim if result is :crowded(hashing, rows) {
    hashing.size == size and is_crowd(messages, hashing, rows) and is_impossible(messages, hashing)
  }

  claim (result is :overfull) == (messages.size > size)

  if messages.size > size { return :overfull }
  order = insertion_order(messages)
  hashing = Hashing { size, seed: best_seed(messages, order, size, seeds) }
  match solve(messages, order, hashing) {
    :placed(probes) => :planned(Plan { slots: SlotTable(messages, hashing, probes), probes })
    :crowded(crowd) => {
      proof crowd_rules_out_placement(messages, hashing, crowd.rows)
      :crowded(hashing, crowd.rows)
    }
  }
}

pub spec fn keeps_promises(found: Plan, messages: [Message]) -> Bool {
  is_valid(messages, found.slots.hashing, found.probes)
    and is_cheapest(messages, found.slots.hashing, found.probes)
    and every row, message in messages {
      found.slots.lookup(message.id) == Lookup { row, probes: found.probes[row] }
        and found.slots.lookup(message.id).probes <= message.limit
    }
    and every id: u32 {
      messages.any(message => message.id == id) or found.slots.lookup(id).row is none
    }
}

// The probes that all the messages take together, in the frequencies' unit of time.
pub fn total_cost(messages: [Message], probes: [Probes]) -> Rate {
  require probes.size == messages.size
  claim result.units == weighted_cost(messages, probes)

  var cost = 0
  for row, message in messages { cost += message.weight * probes[row] }
  Rate.units(cost)
}

// The lowest score wins, and the fields are compared in this order.
data Score { unplaced: Int = 0, cost: Rate = 0, depth: Int = 0, seed: u32 }

Score is Ordered

fn score(messages: [Message], order: [Size], hashing: Hashing) -> Score {
  proved require is_plannable(messages) and is_order(order, messages.size)

  match solve(messages, order, hashing) {
    :crowded(crowd) => Score { unplaced: messages.size - crowd.placed_before, seed: hashing.seed }
    :placed(probes) => Score {
      cost: total_cost(messages, probes),
      depth: probes.max() else 1,
      seed: hashing.seed,
    }
  }
}

// Enough that a few slow seeds don't leave the other cores idle.
const batches = 256

fn best_seed(messages: [Message], order: [Size], size: SlotCount, seeds: Seeds) -> u32 {
  proved require is_plannable(messages) and is_order(order, messages.size)

  if seeds.first == seeds.last { return seeds.first }
  worse_than_any = Score { unplaced: Int.max_value(), seed: seeds.first }
  winner = parallel.fold(
    Int(seeds.last) - seeds.first + 1,
    batches,
    worse_than_any,
    (edit best, offset) => {
      best = min(best, score(messages, order, Hashing { size, seed: seeds.first + u32(offset) }))
    },
    (edit best, take other) => { best = min(best, other) },
  )

  winner.seed
}
