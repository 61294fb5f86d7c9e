// Tries the seeds, and returns the answer for the best of them.
import parallel
import ./evidence {
  costs_at_least, crowd_rules_out_placement, is_cheapest, is_crowd, is_impossible, is_valid,
  weighted_cost,
}
import ./messages {
  Frame, Message, Rate, is_plannable, is_plannable_traffic, max_weight, total_weight,
}
import ./probing { Hashing, Probes, SlotCount, max_slots }
import ./slot_table { Lookup, SlotTable }
import ./solver { insertion_order, is_order, solve }
import ./traffic { sum_rejection_cost, rejection_cost }

pub data Seeds { first: u32, last: u32 } where first <= last

pub spec fn Seeds.has(self, seed: u32) -> Bool { @first <= seed <= @last }

// What's to be planned. The other units' frames only decide between the seeds, and have no effect
// on a seed's placement.
pub data Job { messages: [Message], size: SlotCount, seeds: Seeds, others: [Frame] = [] }

pub spec fn Job.is_plannable(self) -> Bool {
  is_plannable(@messages) and is_plannable_traffic(@others)
}

pub fn Job.hashing(self, seed: u32) -> Hashing {
  // The claims below use this too, so they wouldn't notice a slip in it.
  claim result.size == @size and result.seed == seed

  Hashing { size: @size, seed }
}

// The same job for just one seed, and with no other traffic.
pub spec fn Job.for_seed_alone(self, seed: u32) -> Job {
  Job { messages: @messages, size: @size, seeds: Seeds { first: seed, last: seed } }
}

pub data Plan { table: SlotTable, probes: List<Probes> }

pub type Outcome =
  | planned(Plan)
  | crowded(hashing: Hashing, rows: List<Size>)  // These messages compete for too few slots.
  | overfull  // There are more messages than slots, so no seed can help.

pub fn plan(job: Job) -> Outcome {
  proved require job.is_plannable()
  claim if result is :planned(found) {
    found.table.hashing.size == job.size
      and job.seeds.has(found.table.hashing.seed)
      and keeps_promises(found, job.messages)
  }

  // The table is its seed's own, and no seed that was asked for has one with a lower total.
  claim if result is :planned(found) {
    result == own_outcome(job.messages, insertion_order(job.messages), found.table.hashing)
  }

  claim if result is :planned(found) {
    order = insertion_order(job.messages)
    every seed: u32 {
      if job.seeds.has(seed) { totals_at_least(job, order, seed, found.total(job)) }
    }
  }

  // With no other traffic, no seed has any valid placement that's cheaper.
  claim if job.others.is_empty() and result is :planned(found) {
    every seed: u32 {
      if job.seeds.has(seed) {
        costs_at_least(job.messages, job.hashing(seed), weighted_cost(job.messages, found.probes))
      }
    }
  }

  claim if result is :crowded(hashing, rows) {
    hashing.size == job.size
      and job.seeds.has(hashing.seed)
      and is_crowd(job.messages, hashing, rows)
  }

  // It only fails if every seed does.
  claim if result is :crowded(_, _) {
    every seed: u32 {
      if job.seeds.has(seed) { is_impossible(job.messages, job.hashing(seed)) }
    }
  }

  claim (result is :overfull) == (job.messages.size > job.size)
  claim never panics
  claim terminates

  if job.messages.size > job.size { return :overfull }
  order = insertion_order(job.messages)
  own_outcome(job.messages, order, job.hashing(best_seed(job, order)))
}

// So asking for any one of the seeds, with no other traffic, gives no lower total. For the seed
// that was chosen, it gives the same table.
pub proof fn no_seed_alone_does_better(job: Job, seed: u32) {
  require job.is_plannable(), job.seeds.has(seed)
  claim if plan(job.for_seed_alone(seed)) returns :planned(alone) and plan(job) returns outcome {
    outcome is :planned(found)
      and found.total(job) <= alone.total(job)
      and if found.table.hashing.seed == seed { found == alone }
  }
}

// What one seed gets from the message list alone.
fn own_outcome(messages: [Message], order: [Size], hashing: Hashing) -> Outcome {
  proved require can_solve(messages, order, hashing.size)
  claim match result {
    :planned(found) => found.table.hashing == hashing and keeps_promises(found, messages)
    :crowded(shown, rows) =>
      shown == hashing and is_crowd(messages, hashing, rows) and is_impossible(messages, hashing)
    :overfull => false
  }

  match solve(messages, order, hashing) {
    :placed(probes) => :planned(Plan { table: SlotTable(messages, hashing, probes), probes })
    :crowded(crowd) => {
      proof crowd_rules_out_placement(messages, hashing, crowd.rows)
      :crowded(hashing, crowd.rows)
    }
  }
}

// Whether this seed's own table, if it has one, has no lower total than this.
pub spec fn totals_at_least(job: Job, order: [Size], seed: u32, total: Int) -> Bool {
  if can_solve(job.messages, order, job.size)
      and own_outcome(job.messages, order, job.hashing(seed)) returns :planned(rival) {
    total <= rival.total(job)
  }
}

// What the table's lookup takes to find the messages and to reject the other frames.
pub spec fn Plan.total(self, job: Job) -> Int {
  job.messages.sum(message => message.weight * @table.lookup(message.id).probes)
    + rejection_cost(@table, job.others)
}

pub spec fn keeps_promises(found: Plan, messages: [Message]) -> Bool {
  is_valid(messages, found.table.hashing, found.probes)
    and is_cheapest(messages, found.table.hashing, found.probes)
    and found.table.holds_only(messages)
    and found.table.depth == (found.probes.max() else 1)
    and (every probe in found.probes { probe <= found.table.hashing.size })
    and every row, message in messages {
      found.table.lookup(message.id) == Lookup { row, probes: found.probes[row] }
        and found.table.lookup(message.id).probes <= message.max_probes
    }
    and every id: u32 {
      messages.any(message => message.id == id) or found.table.lookup(id).row is none
    }
}

// The probes that all the messages take together, in the frequencies' unit of time.
pub fn sum_weighted_cost(messages: [Message], probes: [Probes]) -> Rate {
  require probes.size == messages.size
  proved require total_weight(messages) <= max_weight
    and every probe in probes { probe <= max_slots }
  claim result.units == weighted_cost(messages, probes)
  claim 0 <= result.units <= total_weight(messages) * max_slots
  claim never panics

  var cost = 0
  for row, message in messages {
    invariant 0 <= cost <= total_weight(messages[..row]) * max_slots

    prove total_weight(messages[..row + 1]) <= max_weight
    cost += message.weight * probes[row]
  }

  Rate.units(cost)
}

pub data Costs { weighted: Rate, rejection: Rate, total: Rate }

pub fn Plan.costs(self, job: Job) -> Costs {
  proved require job.is_plannable() and keeps_promises(self, job.messages)
  claim result.weighted.units == weighted_cost(job.messages, @probes)
  claim result.rejection.units == rejection_cost(@table, job.others)
  claim result.total.units == @total(job)
  claim never panics

  weighted = sum_weighted_cost(job.messages, @probes)
  rejection = sum_rejection_cost(@table, job.others)
  Costs { weighted, rejection, total: weighted + rejection }
}

// The lowest score wins, and the fields are compared in this order.
data Score { unplaced: Size = 0, total: Rate = 0, weighted: Rate = 0, depth: Int = 0, seed: u32 }

Score is Ordered

// Whether a score that promises a table has one behind it, at those costs.
spec fn Score.is_earned(self, job: Job, order: [Size]) -> Bool {
  require can_solve(job.messages, order, job.size)

  if @unplaced > 0 { return true }
  hashing = job.hashing(@seed)
  (any probes: List<Probes> {
    is_valid(job.messages, hashing, probes) and weighted_cost(job.messages, probes) <= @total.units
  })
    and if own_outcome(job.messages, order, hashing) returns :planned(found) {
      found.total(job) == @total.units
    }
}

// Whether this seed would do no better than the score.
spec fn Score.is_unbeaten(self, job: Job, order: [Size], seed: u32) -> Bool {
  if @unplaced > 0 { return is_impossible(job.messages, job.hashing(seed)) }
  totals_at_least(job, order, seed, @total.units)
    and if job.others.is_empty() {
      costs_at_least(job.messages, job.hashing(seed), @total.units)
    }
}

spec fn can_solve(messages: [Message], order: [Size], size: SlotCount) -> Bool {
  is_plannable(messages) and is_order(order, messages.size) and messages.size <= size
}

spec fn can_score(job: Job, order: [Size]) -> Bool {
  can_solve(job.messages, order, job.size) and is_plannable_traffic(job.others)
}

fn score(job: Job, order: [Size], seed: u32) -> Score {
  proved require can_score(job, order)
  claim result.seed == seed
  claim result.is_earned(job, order)
  claim result.is_unbeaten(job, order, seed)
  claim never panics
  claim terminates

  hashing = job.hashing(seed)
  match solve(job.messages, order, hashing) {
    :crowded(crowd) => {
      proof crowd_rules_out_placement(job.messages, hashing, crowd.rows)
      Score { unplaced: job.messages.size - crowd.placed_before, seed }
    }
    :placed(probes) => {
      weighted = sum_weighted_cost(job.messages, probes)

      // The table is only built if there's something to look up in it.
      var total = weighted
      if not job.others.is_empty() {
        total += sum_rejection_cost(SlotTable(job.messages, hashing, probes), job.others)
      }

      Score { total, weighted, depth: probes.max() else 1, seed }
    }
  }
}

// Whether this seed has a table if a rival does, and its own table has no higher total. With no
// other traffic, it also matches each placement that the rival allows.
spec fn is_as_good(job: Job, order: [Size], seed: u32, rival: u32) -> Bool {
  require can_solve(job.messages, order, job.size)

  (every theirs: List<Probes> {
    if is_valid(job.messages, job.hashing(rival), theirs) {
      any ours: List<Probes> {
        is_valid(job.messages, job.hashing(seed), ours)
          and if job.others.is_empty() {
            weighted_cost(job.messages, ours) <= weighted_cost(job.messages, theirs)
          }
      }
    }
  })
    and if own_outcome(job.messages, order, job.hashing(seed)) returns :planned(found) {
      totals_at_least(job, order, rival, found.total(job))
    }
}

// Enough that a few slow seeds don't leave the other cores idle.
const batches = 256

fn best_seed(job: Job, order: [Size]) -> u32 {
  proved require can_score(job, order)
  claim job.seeds.has(result)
  claim every seed: u32 {
    if job.seeds.has(seed) { is_as_good(job, order, result, seed) }
  }

  Seeds { first, last } = job.seeds
  if first == last { return first }
  winners = parallel.filled_by(
    min(Int(last) - first + 1, batches),
    batch => best_of_batch(job, order, first + u32(batch)),
  )

  winner = winners.min() else panic("there's at least one seed")
  prove every seed: u32 {
    if job.seeds.has(seed) { winner.is_unbeaten(job, order, seed) }
  } by {
    local = winners[(seed - first) % batches]
    prove winner <= local and local.is_unbeaten(job, order, seed)
  }

  winner.seed
}

// The seeds are dealt out to the batches in turn, so each starts at its own and skips the others'.
fn best_of_batch(job: Job, order: [Size], first: u32) -> Score {
  proved require can_score(job, order) and job.seeds.has(first)
  claim first <= result.seed <= job.seeds.last and result.is_earned(job, order)
  claim every seed: u32 {
    if first <= seed <= job.seeds.last and (seed - first) % batches == 0 {
      result.is_unbeaten(job, order, seed)
    }
  }

  claim never panics
  claim terminates

  var best = score(job, order, first)
  for turn in 1..(Int(job.seeds.last) - first) / batches + 1 {
    invariant every seed: u32 {
      if first <= seed < first + turn * batches and (seed - first) % batches == 0 {
        best.is_unbeaten(job, order, seed)
      }
    }

    best = min(best, score(job, order, u32(first + turn * batches)))
  }

  best
}
