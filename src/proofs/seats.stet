// What holds between one message and the next, and why it makes the final placement right.
part of solver

// No chain of moves changes the total cost by more than this.
const max_swing = max_weight * max_slots

// A sequence repeats after this many probes, so later ones only cost more.
spec fn useful_probes(message: Message, hashing: Hashing) -> Int {
  min(message.max_probes, hashing.size)
}

// A seat is one of a message's probes. It pays for the probes, and the price of the slot.
spec fn paid(message: Message, hashing: Hashing, cells: [Cell], probe: Probes) -> Int {
  require cells.size == hashing.size

  message.weight * probe + cells[hashing.slot_at(message.id, probe)].price
}

// Whether a lookup would get as far as this probe: it passes only other slots, and none is empty.
spec fn is_findable(message: Message, hashing: Hashing, cells: [Cell], probe: Int) -> Bool {
  cells.size == hashing.size
    and 1 <= probe <= useful_probes(message, hashing)
    and every earlier in 1..probe {
      hashing.slot_at(message.id, earlier) != hashing.slot_at(message.id, probe)
        and cells[hashing.slot_at(message.id, earlier)].occupant is not none
    }
}

spec fn is_best_seat(message: Message, hashing: Hashing, cells: [Cell], probe: Int) -> Bool {
  is_findable(message, hashing, cells, probe)
    and every other in 1..=useful_probes(message, hashing) {
      paid(message, hashing, cells, probe) <= paid(message, hashing, cells, other)
    }
}

// The slot that a message is in, if it has been placed.
spec fn Solver.home(self, row: Int) -> Int {
  require 0 <= row < @messages.size

  @hashing.slot_at(@messages[row].id, @probes[row])
}

spec fn Solver.is_placed(self, row: Int) -> Bool {
  0 <= row < @messages.size and @cells[@home(row)].occupant is some(occupant) and occupant == row
}

// Whether the slot's occupant is in its best seat, or it has neither an occupant nor a price.
spec fn Solver.is_fair(self, cells: [Cell], slot: Int) -> Bool {
  require cells.size == @hashing.size, 0 <= slot < cells.size

  row = cells[slot].occupant else return cells[slot].price == 0
  0 <= cells[slot].price <= 2 * max_swing
    and row < @messages.size
    and @home(row) == slot
    and is_best_seat(@messages[row], @hashing, cells, @probes[row])
}

// This holds between one message and the next.
spec fn Solver.is_at_rest(self) -> Bool {
  every slot in 0..@hashing.size {
    @is_fair(@cells, slot) and @cells[slot].distance == unreached
  }
}

spec fn Solver.has_same_problem(self, other: Solver) -> Bool {
  @messages == other.messages and @hashing == other.hashing
}

// Once every message is placed, the prices show that the placement is the cheapest.
proof fn full_table_is_best(solver: Solver, prices: [Int]) {
  require solver.is_at_rest(), every row in 0..solver.messages.size { solver.is_placed(row) }
  require prices == solver.cells.map(cell => cell.price)
  claim is_valid(solver.messages, solver.hashing, solver.probes)
  claim every probe in solver.probes { probe <= solver.hashing.size }
  claim has_no_gaps(solver.messages, solver.hashing, solver.probes)
  claim is_fairly_priced(solver.messages, solver.hashing, solver.probes, prices)

  hashing = solver.hashing
  prove every row, message in solver.messages {
    is_best_seat(message, hashing, solver.cells, solver.probes[row])
  }

  prove every slot, cell in solver.cells {
    if cell.occupant is some(row) {
      row < solver.messages.size and solver.home(row) == slot
    } else {
      cell.price == 0
    }
  }

  prove every row, message in solver.messages {
    pays_least(message, hashing, solver.probes[row], prices)
  } by {
    best_seat_pays_least(message, hashing, solver.cells, solver.probes[row], prices)
  }
}

// The best of the useful probes is the best within the limit, however high that is.
proof fn best_seat_pays_least(
  message: Message,
  hashing: Hashing,
  cells: [Cell],
  chosen: Probes,
  prices: [Int],
) {
  require is_best_seat(message, hashing, cells, chosen), prices == cells.map(cell => cell.price)
  claim pays_least(message, hashing, chosen, prices)

  prove every probe in 1..=message.max_probes {
    paid(message, hashing, cells, chosen) <= paid(message, hashing, cells, probe)
  } by {
    sequence_repeats(hashing, message.id, probe)
  }
}
