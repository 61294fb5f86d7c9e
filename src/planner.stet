// Tries the seeds, and returns the answer for the best of them.
import parallel
import ./evidence {
  costs_at_least, crowd_rules_out_placement, is_cheapest, is_crowd, is_impossible, is_valid,
  weighted_cost,
}
import ./messages { Message, Rate, is_plannable, max_weight, total_weight }
import ./probing { Hashing, Probes, SlotCount, max_slots }
import ./slot_table { Lookup, SlotTable }
import ./solver { insertion_order, is_order, solve }

pub data Seeds { first: u32, last: u32 } where first <= last

spec fn Seeds.has(self, seed: u32) -> Bool { @first <= seed <= @last }

pub data Plan { slots: SlotTable, probes: List<Probes> }

pub type Outcome =
  | planned(Plan)
  | crowded(hashing: Hashing, rows: List<Size>)  // These messages compete for too few slots.
  | overfull  // There are more messages than slots, so no seed can help.

pub fn plan(messages: [Message], size: SlotCount, seeds: Seeds) -> Outcome {
  proved require is_plannable(messages)
  claim if result is :planned(found) {
    found.slots.hashing.size == size
      and seeds.has(found.slots.hashing.seed)
      and keeps_promises(found, messages)
  }

  // No seed that was asked for has a cheaper table.
  claim if result is :planned(found) {
    every seed: u32 {
      if seeds.has(seed) {
        costs_at_least(messages, Hashing { size, seed }, weighted_cost(messages, found.probes))
      }
    }
  }

  claim if result is :crowded(hashing, rows) {
    hashing.size == size and seeds.has(hashing.seed) and is_crowd(messages, hashing, rows)
  }

  // It only fails if every seed does.
  claim if result is :crowded(_, _) {
    every seed: u32 {
      if seeds.has(seed) { is_impossible(messages, Hashing { size, seed }) }
    }
  }

  claim (result is :overfull) == (messages.size > size)
  claim never panics
  claim terminates

  if messages.size > size { return :overfull }
  order = insertion_order(messages)
  hashing = Hashing { size, seed: best_seed(messages, order, size, seeds) }
  match solve(messages, order, hashing) {
    :placed(probes) => :planned(Plan { slots: SlotTable(messages, hashing, probes), probes })
    :crowded(crowd) => {
      proof crowd_rules_out_placement(messages, hashing, crowd.rows)
      :crowded(hashing, crowd.rows)
    }
  }
}

pub spec fn keeps_promises(found: Plan, messages: [Message]) -> Bool {
  is_valid(messages, found.slots.hashing, found.probes)
    and is_cheapest(messages, found.slots.hashing, found.probes)
    and found.slots.holds_only(messages)
    and found.slots.depth == (found.probes.max() else 1)
    and (every probe in found.probes { probe <= found.slots.hashing.size })
    and every row, message in messages {
      found.slots.lookup(message.id) == Lookup { row, probes: found.probes[row] }
        and found.slots.lookup(message.id).probes <= message.limit
    }
    and every id: u32 {
      messages.any(message => message.id == id) or found.slots.lookup(id).row is none
    }
}

// The probes that all the messages take together, in the frequencies' unit of time.
pub fn finding_cost(messages: [Message], probes: [Probes]) -> Rate {
  require probes.size == messages.size
  proved require total_weight(messages) <= max_weight
    and every probe in probes { probe <= max_slots }
  claim result.units == weighted_cost(messages, probes)
  claim never panics

  var cost = 0
  for row, message in messages {
    invariant 0 <= cost <= total_weight(messages[..row]) * max_slots

    prove total_weight(messages[..row + 1]) <= max_weight
    prove 0 <= message.weight * probes[row] <= message.weight * max_slots
    cost += message.weight * probes[row]
  }

  Rate.units(cost)
}

// The lowest score wins, and the fields are compared in this order.
data Score { unplaced: Int = 0, cost: Rate = 0, depth: Int = 0, seed: u32 }

Score is Ordered

// Whether a score that promises a table has one behind it, at that cost.
spec fn Score.is_earned(self, messages: [Message], size: SlotCount) -> Bool {
  @unplaced > 0
    or (@unplaced == 0 and any probes: List<Probes> {
      is_valid(messages, Hashing { size, seed: @seed }, probes)
        and weighted_cost(messages, probes) == @cost.units
    })
}

// Whether no placement with this hashing would do better than the score.
spec fn Score.is_unbeaten(self, messages: [Message], hashing: Hashing) -> Bool {
  if @unplaced > 0 {
    is_impossible(messages, hashing)
  } else {
    costs_at_least(messages, hashing, @cost.units)
  }
}

spec fn can_solve(messages: [Message], order: [Size], size: SlotCount) -> Bool {
  is_plannable(messages) and is_order(order, messages.size) and messages.size <= size
}

fn score(messages: [Message], order: [Size], hashing: Hashing) -> Score {
  proved require can_solve(messages, order, hashing.size)
  claim result.seed == hashing.seed
  claim result.is_earned(messages, hashing.size) and result.is_unbeaten(messages, hashing)
  claim never panics
  claim terminates

  match solve(messages, order, hashing) {
    :crowded(crowd) => {
      proof crowd_rules_out_placement(messages, hashing, crowd.rows)
      Score { unplaced: messages.size - crowd.placed_before, seed: hashing.seed }
    }
    :placed(probes) => Score {
      cost: finding_cost(messages, probes),
      depth: probes.max() else 1,
      seed: hashing.seed,
    }
  }
}

// Whether each placement that a rival hashing allows is matched by one of these that costs no more.
spec fn is_as_good(messages: [Message], hashing: Hashing, rival: Hashing) -> Bool {
  every theirs: List<Probes> {
    if is_valid(messages, rival, theirs) {
      any ours: List<Probes> {
        is_valid(messages, hashing, ours)
          and weighted_cost(messages, ours) <= weighted_cost(messages, theirs)
      }
    }
  }
}

// Enough that a few slow seeds don't leave the other cores idle.
const batches = 256

fn best_seed(messages: [Message], order: [Size], size: SlotCount, seeds: Seeds) -> u32 {
  proved require can_solve(messages, order, size)
  claim seeds.has(result)
  claim every seed: u32 {
    if seeds.has(seed) {
      is_as_good(messages, Hashing { size, seed: result }, Hashing { size, seed })
    }
  }

  if seeds.first == seeds.last { return seeds.first }
  winners = parallel.filled_by(
    min(Int(seeds.last) - seeds.first + 1, batches),
    batch => best_of_batch(messages, order, size, Seeds {
      first: seeds.first + u32(batch),
      last: seeds.last,
    }),
  )

  winner = winners.min() else panic("there's at least one seed")
  prove every seed: u32 {
    if seeds.has(seed) { winner.is_unbeaten(messages, Hashing { size, seed }) }
  } by {
    local = winners[(seed - seeds.first) % batches]
    prove winner <= local and local.is_unbeaten(messages, Hashing { size, seed })
  }

  winner.seed
}

// The seeds are dealt out to the batches in turn, so each starts at its own and skips the others'.
fn best_of_batch(messages: [Message], order: [Size], size: SlotCount, seeds: Seeds) -> Score {
  proved require can_solve(messages, order, size)
  claim seeds.has(result.seed) and result.is_earned(messages, size)
  claim every seed: u32 {
    if seeds.has(seed) and (seed - seeds.first) % batches == 0 {
      result.is_unbeaten(messages, Hashing { size, seed })
    }
  }

  claim never panics
  claim terminates

  var best = score(messages, order, Hashing { size, seed: seeds.first })
  for turn in 1..(Int(seeds.last) - seeds.first) / batches + 1 {
    invariant seeds.has(best.seed) and best.is_earned(messages, size)
    invariant every seed: u32 {
      if seeds.has(seed)
          and seed < seeds.first + turn * batches
          and (seed - seeds.first) % batches == 0 {
        best.is_unbeaten(messages, Hashing { size, seed })
      }
    }

    seed = u32(seeds.first + turn * batches)
    best = min(best, score(messages, order, Hashing { size, seed }))
  }

  best
}
