// The frames on the bus that are for other units, and what it takes to reject them.
import ./messages { Frame, Message, Rate, is_plannable_traffic, traffic_weight }
import ./probing { max_slots }
import ./slot_table { SlotTable }

pub data Traffic {
  others: List<Frame>,
  skipped: Size,  // How many of the bus's identifiers are in the message list.
}

pub fn Traffic.new(bus: [Frame], messages: [Message]) -> Traffic {
  claim result.others == bus.filter(frame => not messages.any(message => message.id == frame.id))
  claim result.others.size + result.skipped == bus.size
  claim traffic_weight(result.others) <= traffic_weight(bus)

  listed = Set.of(messages.map(message => message.id))
  others = bus.filter(frame => not listed.has(frame.id))
  Traffic { skipped: bus.size - others.size, others }
}

// Without `--others`, there's nothing to reject.
pub fn others_in(traffic: read Traffic?) -> [Frame] {
  if traffic is some(known) { known.others } else { [] }
}

// The sum of frequency × the probes that the table's lookup takes.
pub spec fn rejection_cost(built: SlotTable, others: [Frame]) -> Int {
  others.sum(frame => frame.weight * built.lookup(frame.id).probes)
}

pub fn sum_rejection_cost(built: SlotTable, others: [Frame]) -> Rate {
  proved require is_plannable_traffic(others) and built.depth <= max_slots
  claim result.units == rejection_cost(built, others)
  claim 0 <= result.units <= traffic_weight(others) * max_slots
  claim never panics

  var cost = 0
  for at, frame in others {
    invariant 0 <= cost <= traffic_weight(others[..at]) * max_slots

    cost += frame.weight * built.lookup(frame.id).probes
  }

  Rate.units(cost)
}
