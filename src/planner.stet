// Tries the seeds, and returns the answer for the best of them.
import parallel
import ./evidence {
  costs_at_least, crowd_rules_out_placement, is_cheapest, is_crowd, is_impossible, is_valid,
  weighted_cost,
}
import ./messages {
  Frame, Message, Rate, is_plannable, is_plannable_traffic, max_weight, total_weight,
}
import ./probing { Hashing, Probes, SlotCount, max_slots }
import ./slot_table { Lookup, SlotTable }
import ./solver { insertion_order, is_order, solve }
import ./traffic { sum_rejection_cost, rejection_cost }

pub data Seeds { first: u32, last: u32 } where first <= last

pub spec fn Seeds.has(self, seed: u32) -> Bool { @first <= seed <= @last }

pub data Plan { table: SlotTable, probes: List<Probes> }

pub type Outcome =
  | planned(Plan)
  | crowded(hashing: Hashing, rows: List<Size>)  // These messages compete for too few slots.
  | overfull  // There are more messages than slots, so no seed can help.

// The other units' frames only decide between the seeds. They have no effect on a seed's placement.
pub fn plan(messages: [Message], size: SlotCount, seeds: Seeds, others: [Frame] = []) -> Outcome {
  proved require is_plannable(messages) and is_plannable_traffic(others)
  claim if result is :planned(found) {
    found.table.hashing.size == size
      and seeds.has(found.table.hashing.seed)
      and keeps_promises(found, messages)
  }

  // The table is its seed's own, and no seed that was asked for has one with a lower total.
  claim if result is :planned(found) {
    result == own_outcome(messages, insertion_order(messages), found.table.hashing)
  }

  claim if result is :planned(found) {
    order = insertion_order(messages)
    every seed: u32 {
      if seeds.has(seed) {
        totals_at_least(
          messages,
          others,
          order,
          Hashing { size, seed },
          found.total(messages, others),
        )
      }
    }
  }

  // With no other traffic, no seed has any valid placement that's cheaper.
  claim if others.is_empty() and result is :planned(found) {
    every seed: u32 {
      if seeds.has(seed) {
        costs_at_least(messages, Hashing { size, seed }, weighted_cost(messages, found.probes))
      }
    }
  }

  claim if result is :crowded(hashing, rows) {
    hashing.size == size and seeds.has(hashing.seed) and is_crowd(messages, hashing, rows)
  }

  // It only fails if every seed does.
  claim if result is :crowded(_, _) {
    every seed: u32 {
      if seeds.has(seed) { is_impossible(messages, Hashing { size, seed }) }
    }
  }

  claim (result is :overfull) == (messages.size > size)
  claim never panics
  claim terminates

  if messages.size > size { return :overfull }
  order = insertion_order(messages)
  seed = best_seed(messages, others, order, size, seeds)
  own_outcome(messages, order, Hashing { size, seed })
}

// So asking for any one of the seeds, with no other traffic, gives no lower total. For the seed
// that was chosen, it gives the same table.
pub proof fn no_seed_alone_does_better(
  messages: [Message],
  size: SlotCount,
  seeds: Seeds,
  others: [Frame],
  seed: u32,
) {
  require is_plannable(messages), is_plannable_traffic(others), seeds.has(seed)
  claim if plan(messages, size, Seeds { first: seed, last: seed }) returns :planned(alone)
      and plan(messages, size, seeds, others) returns outcome {
    outcome is :planned(found)
      and found.total(messages, others) <= alone.total(messages, others)
      and if found.table.hashing.seed == seed { found == alone }
  }
}

// What one seed gets from the message list alone.
fn own_outcome(messages: [Message], order: [Size], hashing: Hashing) -> Outcome {
  proved require can_solve(messages, order, hashing.size)
  claim match result {
    :planned(found) => found.table.hashing == hashing and keeps_promises(found, messages)
    :crowded(shown, rows) =>
      shown == hashing and is_crowd(messages, hashing, rows) and is_impossible(messages, hashing)
    :overfull => false
  }

  match solve(messages, order, hashing) {
    :placed(probes) => :planned(Plan { table: SlotTable(messages, hashing, probes), probes })
    :crowded(crowd) => {
      proof crowd_rules_out_placement(messages, hashing, crowd.rows)
      :crowded(hashing, crowd.rows)
    }
  }
}

// Whether this hashing's own table, if it has one, has no lower total than this.
pub spec fn totals_at_least(
  messages: [Message],
  others: [Frame],
  order: [Size],
  hashing: Hashing,
  total: Int,
) -> Bool {
  if can_solve(messages, order, hashing.size)
      and own_outcome(messages, order, hashing) returns :planned(rival) {
    total <= rival.total(messages, others)
  }
}

// What the table's lookup takes to find the messages and to reject the other frames.
pub spec fn Plan.total(self, messages: [Message], others: [Frame]) -> Int {
  messages.sum(message => message.weight * @table.lookup(message.id).probes)
    + rejection_cost(@table, others)
}

pub spec fn keeps_promises(found: Plan, messages: [Message]) -> Bool {
  is_valid(messages, found.table.hashing, found.probes)
    and is_cheapest(messages, found.table.hashing, found.probes)
    and found.table.holds_only(messages)
    and found.table.depth == (found.probes.max() else 1)
    and (every probe in found.probes { probe <= found.table.hashing.size })
    and every row, message in messages {
      found.table.lookup(message.id) == Lookup { row, probes: found.probes[row] }
        and found.table.lookup(message.id).probes <= message.max_probes
    }
    and every id: u32 {
      messages.any(message => message.id == id) or found.table.lookup(id).row is none
    }
}

// The probes that all the messages take together, in the frequencies' unit of time.
pub fn sum_weighted_cost(messages: [Message], probes: [Probes]) -> Rate {
  require probes.size == messages.size
  proved require total_weight(messages) <= max_weight
    and every probe in probes { probe <= max_slots }
  claim result.units == weighted_cost(messages, probes)
  claim 0 <= result.units <= total_weight(messages) * max_slots
  claim never panics

  var cost = 0
  for row, message in messages {
    invariant 0 <= cost <= total_weight(messages[..row]) * max_slots

    prove total_weight(messages[..row + 1]) <= max_weight
    cost += message.weight * probes[row]
  }

  Rate.units(cost)
}

pub data Costs { weighted: Rate, rejection: Rate, total: Rate }

pub fn Plan.costs(self, messages: [Message], others: [Frame]) -> Costs {
  proved require is_plannable(messages) and keeps_promises(self, messages)
  proved require is_plannable_traffic(others)
  claim result.weighted.units == weighted_cost(messages, @probes)
  claim result.rejection.units == rejection_cost(@table, others)
  claim result.total.units == @total(messages, others)
  claim never panics

  weighted = sum_weighted_cost(messages, @probes)
  rejection = sum_rejection_cost(@table, others)
  Costs { weighted, rejection, total: weighted + rejection }
}

// The lowest score wins, and the fields are compared in this order.
data Score { unplaced: Size = 0, total: Rate = 0, weighted: Rate = 0, depth: Int = 0, seed: u32 }

Score is Ordered

// Whether a score that promises a table has one behind it, at those costs.
spec fn Score.is_earned(
  self,
  messages: [Message],
  others: [Frame],
  order: [Size],
  size: SlotCount,
) -> Bool {
  require can_solve(messages, order, size)

  if @unplaced > 0 { return true }
  hashing = Hashing { size, seed: @seed }
  (any probes: List<Probes> {
    is_valid(messages, hashing, probes) and weighted_cost(messages, probes) <= @total.units
  })
    and if own_outcome(messages, order, hashing) returns :planned(found) {
      found.total(messages, others) == @total.units
    }
}

// Whether this hashing would do no better than the score.
spec fn Score.is_unbeaten(
  self,
  messages: [Message],
  others: [Frame],
  order: [Size],
  hashing: Hashing,
) -> Bool {
  if @unplaced > 0 { return is_impossible(messages, hashing) }
  totals_at_least(messages, others, order, hashing, @total.units)
    and if others.is_empty() { costs_at_least(messages, hashing, @total.units) }
}

spec fn can_solve(messages: [Message], order: [Size], size: SlotCount) -> Bool {
  is_plannable(messages) and is_order(order, messages.size) and messages.size <= size
}

fn score(messages: [Message], others: [Frame], order: [Size], hashing: Hashing) -> Score {
  proved require can_solve(messages, order, hashing.size) and is_plannable_traffic(others)
  claim result.seed == hashing.seed
  claim result.is_earned(messages, others, order, hashing.size)
  claim result.is_unbeaten(messages, others, order, hashing)
  claim never panics
  claim terminates

  match solve(messages, order, hashing) {
    :crowded(crowd) => {
      proof crowd_rules_out_placement(messages, hashing, crowd.rows)
      Score { unplaced: messages.size - crowd.placed_before, seed: hashing.seed }
    }
    :placed(probes) => {
      weighted = sum_weighted_cost(messages, probes)

      // The table is only built if there's something to look up in it.
      var total = weighted
      if not others.is_empty() {
        total += sum_rejection_cost(SlotTable(messages, hashing, probes), others)
      }

      Score { total, weighted, depth: probes.max() else 1, seed: hashing.seed }
    }
  }
}

// Whether this hashing has a table if a rival does, and its own table has no higher total. With no
// other traffic, it also matches each placement that the rival allows.
spec fn is_as_good(
  messages: [Message],
  others: [Frame],
  order: [Size],
  hashing: Hashing,
  rival: Hashing,
) -> Bool {
  require can_solve(messages, order, hashing.size)

  (every theirs: List<Probes> {
    if is_valid(messages, rival, theirs) {
      any ours: List<Probes> {
        is_valid(messages, hashing, ours)
          and if others.is_empty() {
            weighted_cost(messages, ours) <= weighted_cost(messages, theirs)
          }
      }
    }
  })
    and if own_outcome(messages, order, hashing) returns :planned(found) {
      totals_at_least(messages, others, order, rival, found.total(messages, others))
    }
}

// Enough that a few slow seeds don't leave the other cores idle.
const batches = 256

fn best_seed(
  messages: [Message],
  others: [Frame],
  order: [Size],
  size: SlotCount,
  seeds: Seeds,
) -> u32 {
  proved require can_solve(messages, order, size) and is_plannable_traffic(others)
  claim seeds.has(result)
  claim every seed: u32 {
    if seeds.has(seed) {
      is_as_good(messages, others, order, Hashing { size, seed: result }, Hashing { size, seed })
    }
  }

  if seeds.first == seeds.last { return seeds.first }
  winners = parallel.filled_by(
    min(Int(seeds.last) - seeds.first + 1, batches),
    batch => best_of_batch(messages, others, order, size, Seeds {
      first: seeds.first + u32(batch),
      last: seeds.last,
    }),
  )

  winner = winners.min() else panic("there's at least one seed")
  prove every seed: u32 {
    if seeds.has(seed) {
      winner.is_unbeaten(messages, others, order, Hashing { size, seed })
    }
  } by {
    local = winners[(seed - seeds.first) % batches]
    prove winner <= local and local.is_unbeaten(messages, others, order, Hashing { size, seed })
  }

  winner.seed
}

// The seeds are dealt out to the batches in turn, so each starts at its own and skips the others'.
fn best_of_batch(
  messages: [Message],
  others: [Frame],
  order: [Size],
  size: SlotCount,
  seeds: Seeds,
) -> Score {
  proved require can_solve(messages, order, size) and is_plannable_traffic(others)
  claim seeds.has(result.seed) and result.is_earned(messages, others, order, size)
  claim every seed: u32 {
    if seeds.has(seed) and (seed - seeds.first) % batches == 0 {
      result.is_unbeaten(messages, others, order, Hashing { size, seed })
    }
  }

  claim never panics
  claim terminates

  var best = score(messages, others, order, Hashing { size, seed: seeds.first })
  for turn in 1..(Int(seeds.last) - seeds.first) / batches + 1 {
    invariant every seed: u32 {
      if seeds.has(seed)
          and seed < seeds.first + turn * batches
          and (seed - seeds.first) % batches == 0 {
        best.is_unbeaten(messages, others, order, Hashing { size, seed })
      }
    }

    seed = u32(seeds.first + turn * batches)
    best = min(best, score(messages, others, order, Hashing { size, seed }))
  }

  best
}
