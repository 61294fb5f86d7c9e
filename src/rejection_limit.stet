// The limit on every lookup. A lookup gives up as deep as the deepest message, so lowering the
// messages' `max_probes` also limits a rejection.
import ./messages { Frame, Message, is_plannable, is_plannable_traffic }
import ./planner { Costs, Plan, Seeds, no_seed_alone_does_better }
import ./probing { Probes, SlotCount }

pub type MaxRejection = at_most(Probes) | auto

pub MaxRejection is Shown {
  fn text(self) -> Text {
    match self {
      :at_most(most) => "{most}"
      :auto => "auto"
    }
  }
}

pub MaxRejection is FromText {
  misfit = "must be a whole number from 1, or auto"

  fn read(text: Str) -> MaxRejection? {
    if text == "auto" { :auto } else { :at_most(try Probes.of(try text.to_int())) }
  }
}

// The messages, each with the `max_probes` that's in force.
pub fn under_limit(take messages: List<Message>, limit: Probes?) -> List<Message> {
  claim result.size == (old messages).size
  claim every row, listed in old messages { is_in_force(result[row], listed, limit) }
  claim if is_plannable(old messages) { is_plannable(result) }
  claim never panics

  most = limit else return messages
  for edit message in messages {
    if message.max_probes > most {
      message.max_probes = most
      message.is_lowered = true
    }
  }

  messages
}

spec fn is_in_force(message: Message, listed: Message, limit: Probes?) -> Bool {
  most = limit else return message == listed
  message == Message {
    ..listed,
    max_probes: min(listed.max_probes, most),
    is_lowered: listed.is_lowered or most < listed.max_probes,
  }
}

// A limit holds for every identifier, and costs no message its `max_probes` or its place.
pub proof fn limit_holds_for_every_lookup(
  listed: List<Message>,
  most: Probes,
  size: SlotCount,
  seeds: Seeds,
  others: [Frame],
) {
  require is_plannable(listed), is_plannable_traffic(others)
  claim if planner.plan(under_limit(listed, most), size, seeds, others) returns :planned(found) {
    (every id: u32 { found.table.lookup(id).probes <= most })
      and (every row, message in listed {
        found.table.lookup(message.id).row == row
          and found.table.lookup(message.id).probes <= message.max_probes
      })
      and every id: u32 {
        listed.any(message => message.id == id) or found.table.lookup(id).row is none
      }
  }
}

const highest_considered = 16

// The limits that `auto` considers, in the order that breaks a tie. The last is no limit.
fn considered_limits(listed: [Message]) -> List<Probes?> {
  claim result.size >= 1 and result[result.size - 1] is none
  claim every at in 0..result.size - 1 { result[at] == at + 1 }
  claim every most: Probes {
    (most < result.size) == (most <= 16 and listed.any(message => most < message.max_probes))
  }

  var highest = 1
  for message in listed { highest = max(highest, message.max_probes) }

  var limits = List<Probes?>()
  for most in 1..min(highest, highest_considered + 1) { limits.push(most) }
  limits.push(none)
  limits
}

// What one limit gives. It has no winner if no seed has a table.
pub data Trial { limit: Probes?, winner: Winner? }
pub data Winner { seed: u32, costs: Costs }

// Whether the trial has the seed and the costs that giving its limit would produce.
spec fn Trial.matches_plan(
  self,
  listed: List<Message>,
  size: SlotCount,
  seeds: Seeds,
  others: [Frame],
) -> Bool {
  require is_plannable(listed), is_plannable_traffic(others)

  if under_limit(listed, @limit) returns messages
      and planner.plan(messages, size, seeds, others) returns outcome {
    if outcome is :planned(found) {
      @winner is some(winner)
        and winner.seed == found.table.hashing.seed
        and winner.costs == found.costs(messages, others)
    } else {
      @winner is none
    }
  }
}

pub fn try_limits(
  listed: [Message],
  size: SlotCount,
  seeds: Seeds,
  others: [Frame],
) -> List<Trial> {
  proved require is_plannable(listed) and is_plannable_traffic(others)
  claim result.map(trial => trial.limit) == considered_limits(listed)
  claim every trial in result { trial.matches_plan(listed, size, seeds, others) }
  claim never panics
  claim terminates

  considered_limits(listed).map(limit => try_limit(listed, limit, size, seeds, others))
}

fn try_limit(
  listed: [Message],
  limit: Probes?,
  size: SlotCount,
  seeds: Seeds,
  others: [Frame],
) -> Trial {
  proved require is_plannable(listed) and is_plannable_traffic(others)
  claim result.limit == limit and result.matches_plan(listed, size, seeds, others)

  messages = under_limit(listed, limit)
  :planned(found) = planner.plan(messages, size, seeds, others)
    else return Trial { limit, winner: none }
  winner = Winner { seed: found.table.hashing.seed, costs: found.costs(messages, others) }
  Trial { limit, winner }
}

// The earliest limit with the lowest total, or no limit if none has a table.
pub fn best_limit(trials: [Trial]) -> Probes? {
  claim if trials.all(trial => trial.winner is none) {
    result is none
  } else {
    any at, trial in trials { trial.limit == result and is_best(trials, at) }
  }

  best = try trials.min_by(trial => (trial.winner is none, trial.winner?.costs.total else 0))
  if best.winner is none { none } else { best.limit }
}

spec fn is_best(trials: [Trial], at: Size) -> Bool {
  best = trials.get(at)?.winner else return false
  every other, trial in trials {
    if trial.winner is some(rival) {
      best.costs.total < rival.costs.total
        or (best.costs.total == rival.costs.total and at <= other)
    }
  }
}

// If a seed has a table of its own under a limit that's considered, then the limit that `auto`
// chooses gives a table too, whose total is no higher.
pub proof fn auto_has_lowest_total(
  listed: List<Message>,
  size: SlotCount,
  seeds: Seeds,
  others: [Frame],
  rival_limit: Probes?,
  rival_seed: u32,
) {
  require is_plannable(listed), is_plannable_traffic(others), seeds.has(rival_seed)
  require if rival_limit is some(most) {
    most <= 16 and listed.any(message => most < message.max_probes)
  }

  spec theirs = under_limit(listed, rival_limit)
  spec only_rival = Seeds { first: rival_seed, last: rival_seed }
  spec trials = try_limits(listed, size, seeds, others)
  spec ours = under_limit(listed, best_limit(trials))

  // A plan always returns, given enough memory.
  claim if planner.plan(theirs, size, only_rival) returns :planned(rival)
      and planner.plan(theirs, size, seeds, others) returns _
      and planner.plan(ours, size, seeds, others) returns outcome {
    outcome is :planned(found) and found.total(listed, others) <= rival.total(listed, others)
  }

  :planned(rival) = planner.plan(theirs, size, only_rival) else return
  no_seed_alone_does_better(theirs, size, seeds, others, rival_seed)

  // The rival limit's trial is as good as the rival, and the best trial is as good as that one.
  at = (rival_limit else trials.size) - 1
  prove trials[at].matches_plan(listed, size, seeds, others)
  prove trials[at].winner is some(winner)
    and winner.costs.total.units <= rival.total(theirs, others)
  total_ignores_limit(rival, listed, rival_limit, others)
  if planner.plan(ours, size, seeds, others) is :planned(found) {
    total_ignores_limit(found, listed, best_limit(trials), others)
  }
}

proof fn total_ignores_limit(found: Plan, listed: List<Message>, limit: Probes?, others: [Frame]) {
  claim found.total(under_limit(listed, limit), others) == found.total(listed, others)
}
