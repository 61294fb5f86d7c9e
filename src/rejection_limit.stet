// The limit on every lookup. A lookup gives up as deep as the deepest message, so lowering the
// messages' limits also limits a rejection.
import ./messages { Frame, Message, Rate, is_plannable, max_weight, traffic_weight }
import ./planner { Costs, Seeds }
import ./probing { Probes, SlotCount }

pub type MaxRejection = at_most(Probes) | auto

pub MaxRejection is Shown {
  fn text(self) -> Text {
    match self {
      :at_most(most) => "{most}"
      :auto => "auto"
    }
  }
}

pub MaxRejection is FromText {
  misfit = "must be a whole number from 1, or auto"

  fn read(text: Str) -> MaxRejection? {
    if text == "auto" { :auto } else { :at_most(try Probes.of(try text.to_int())) }
  }
}

// The messages with the limits that are in force.
pub fn under_limit(take messages: List<Message>, limit: Probes?) -> List<Message> {
  claim result.size == (old messages).size
  claim every row, listed in old messages { is_in_force(result[row], listed, limit) }
  claim if is_plannable(old messages) { is_plannable(result) }
  claim never panics

  most = limit else return messages
  for edit message in messages {
    if message.limit > most {
      message.limit = most
      message.is_lowered = true
    }
  }

  messages
}

spec fn is_in_force(message: Message, listed: Message, limit: Probes?) -> Bool {
  most = limit else return message == listed
  message == Message {
    ..listed,
    limit: min(listed.limit, most),
    is_lowered: listed.is_lowered or most < listed.limit,
  }
}

// A limit holds for every identifier, and costs no message its own limit or its place.
pub proof fn limit_holds_for_every_lookup(
  listed: List<Message>,
  most: Probes,
  size: SlotCount,
  seeds: Seeds,
  others: [Frame],
) {
  require is_plannable(listed), traffic_weight(others) <= max_weight
  claim if planner.plan(under_limit(listed, most), size, seeds, others) returns :planned(found) {
    (every id: u32 { found.slots.lookup(id).probes <= most })
      and (every row, message in listed {
        found.slots.lookup(message.id).row == row
          and found.slots.lookup(message.id).probes <= message.limit
      })
      and every id: u32 {
        listed.any(message => message.id == id) or found.slots.lookup(id).row is none
      }
  }
}

const highest_considered = 16

// The limits that `auto` considers, in the order that breaks a tie. The last is no limit.
fn considered_limits(listed: [Message]) -> List<Probes?> {
  claim result.size >= 1 and result[result.size - 1] is none
  claim every at in 0..result.size - 1 { result[at] == at + 1 }
  claim every most: Probes {
    (most < result.size) == (most <= 16 and listed.any(message => most < message.limit))
  }

  var highest = 1
  for message in listed { highest = max(highest, message.limit) }

  var limits = List<Probes?>()
  for most in 1..min(highest, highest_considered + 1) { limits.push(most) }
  limits.push(none)
  limits
}

// What one limit gives. It has no winner if no seed has a table.
pub data Trial { limit: Probes?, winner: Winner? }
pub data Winner { seed: u32, costs: Costs }

pub fn try_limits(
  listed: [Message],
  size: SlotCount,
  seeds: Seeds,
  others: [Frame],
) -> List<Trial> {
  proved require is_plannable(listed) and traffic_weight(others) <= max_weight

  considered_limits(listed).map(limit => try_limit(listed, limit, size, seeds, others))
}

fn try_limit(
  listed: [Message],
  limit: Probes?,
  size: SlotCount,
  seeds: Seeds,
  others: [Frame],
) -> Trial {
  proved require is_plannable(listed) and traffic_weight(others) <= max_weight

  messages = under_limit(listed, limit)
  :planned(found) = planner.plan(messages, size, seeds, others)
    else return Trial { limit, winner: none }
  winner = Winner { seed: found.slots.hashing.seed, costs: found.costs(messages, others) }
  Trial { limit, winner }
}

// The earliest limit with the lowest total, or no limit if none has a table.
pub fn best_limit(trials: [Trial]) -> Probes? {
  var best: Probes? = none, lowest: Rate? = none
  for trial in trials {
    total = trial.winner?.costs.total else continue
    if lowest is some(earlier) and earlier <= total { continue }
    best = trial.limit
    lowest = total
  }

  best
}
