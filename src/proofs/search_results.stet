// Why a search that found a free slot leaves everyone in a best seat, and one that didn't has
// found a crowd.
part of solver

spec fn Cell.is_repriced(self, searched: Cell, free_distance: Int) -> Bool {
  @occupant == searched.occupant
    and @arrival == searched.arrival
    and @distance == unreached
    and @price == searched.price + max(free_distance - searched.distance, 0)
}

// Whether these are the prices after a search, with its distances cleared.
spec fn Solver.is_repriced(self, searched: Solver) -> Bool {
  self == Solver { ..searched, cells: @cells } and every slot, cell in searched.cells {
    @cells[slot].is_repriced(cell, searched.free_distance)
  }
}

// Whether the slot's arrival moves a message to its best seat, from a slot of higher rank.
spec fn Solver.is_good_move(self, slot: Int) -> Bool {
  require 0 <= slot < @hashing.size

  Move { row, probe, from } = @cells[slot].arrival
  row < @messages.size
    and is_best_seat(@messages[row], @hashing, @cells, probe)
    and @hashing.slot_at(@messages[row].id, probe) == slot
    and match from {
      none => row == @search.newcomer
      some(left) => left < @hashing.size
        and 0 <= @search.ranks[slot] < @search.ranks[left] <= @hashing.size
        and @cells[left].occupant == row
    }
}

// Whether the arrivals lead back from this free slot to the new message, by good moves.
spec fn Solver.has_chain(self, free: Int) -> Bool {
  @is_at_rest()
    and 0 <= free < @hashing.size
    and @cells[free].occupant is none
    and every slot in 0..@hashing.size {
      if slot == free or @search.ranks[slot] > 0 { @is_good_move(slot) }
    }
}

// A settled occupant's other slots have all gone up by enough, since its moves were offered. Any
// other occupant pays what it did.
proof fn prices_stay_fair(before: Solver, after: Solver, slot: Int) {
  require before.has_searched(), before.free_slot is not none, after.is_repriced(before)
  require 0 <= slot < before.hashing.size
  claim after.is_fair(after.cells, slot)

  prove before.is_fair(before.search.start, slot)
    and before.is_in_tree(slot)
    and before.is_explored(slot)

  if before.search.start[slot].occupant is some(row) {
    message = before.messages[row]
    prove every other in 1..=useful_probes(message, after.hashing) {
      paid(message, after.hashing, after.cells, after.probes[row])
        <= paid(message, after.hashing, after.cells, other)
    }
  }
}

// At the new prices, a chain's move costs its message no more than any other seat would.
proof fn link_becomes_good_move(before: Solver, after: Solver, slot: Int, distance: Int) {
  require before.has_searched(), before.free_slot is not none, after.is_repriced(before)
  require 0 <= slot < before.hashing.size, before.is_linked(slot, distance)
  require distance == min(before.cells[slot].distance, before.free_distance)
  claim after.is_good_move(slot)

  Move { row, probe, from } = before.cells[slot].arrival
  if from is some(left) { prove before.is_explored(left) and before.is_in_tree(left) }

  // The move pays exactly this, and since it was offered, no other seat pays less.
  prove paid(before.messages[row], after.hashing, after.cells, probe)
    == before.free_distance - before.cost_so_far(row, from)
}

proof fn repricing_leaves_chain(before: Solver, after: Solver, free: Slot) {
  require before.has_searched(), before.free_slot == free, after.is_repriced(before)
  claim after.has_chain(free)

  prove every slot in 0..after.hashing.size { after.is_fair(after.cells, slot) } by {
    prices_stay_fair(before, after, slot)
  }

  link_becomes_good_move(before, after, free, before.free_distance)
}

// The state part of the way along a chain. A vacant slot still names the message that has left it.
spec fn Solver.is_moving(self, start: Solver, vacant: u32?) -> Bool {
  @has_same_problem(start)
    and @search == start.search
    and (every slot, cell in start.cells {
      @cells[slot] == Cell { ..cell, occupant: @cells[slot].occupant }
        and (cell.occupant is none or @cells[slot].occupant is not none)
    })
    and (every slot, cell in @cells {
      if cell.occupant is some(row) {
        row < @messages.size
          and (@home(row) == slot) == (vacant != u32(slot))
          and is_best_seat(@messages[row], @hashing, start.cells, @probes[row])
      }
    })
    and (every row in 0..@messages.size {
      @is_placed(row) == (start.is_placed(row) or (row == @search.newcomer and vacant is none))
    })
    and if vacant is some(slot) {
      slot < @hashing.size and start.is_good_move(slot) and every later, rank in @search.ranks {
        rank <= @search.ranks[slot] or @cells[later].occupant == start.cells[later].occupant
      }
    }
}

// With no free slot in sight, a message whose moves were offered can only take a reached slot.
proof fn offers_stay_within_reached(solver: Solver, row: Int, from: u32?, slot: Int) {
  require solver.has_searched(), solver.free_slot is none, solver.has_offered_all(row, from)
  require can_take(solver.messages[row], solver.hashing, slot)
  claim any reached in solver.reached { reached == slot }

  message = solver.messages[row]
  hashing = solver.hashing

  prove every probe in 1..=message.max_probes {
    solver.cells[hashing.slot_at(message.id, probe)].distance != unreached
  } by {
    sequence_repeats(hashing, message.id, probe)
  }
}

// The new message and the occupants of the reached slots can take only those slots.
proof fn reached_occupants_are_crowd(solver: Solver, rows: [Size]) {
  require solver.has_searched(),
    solver.free_slot is none,
    not solver.is_placed(solver.search.newcomer)
  require rows.size == solver.reached.size + 1, rows[0] == solver.search.newcomer
  require every at, slot in solver.reached {
    solver.cells[slot].occupant is some(row) and row == rows[at + 1]
  }

  claim is_crowd(solver.messages, solver.hashing, rows)

  prove every at, row in rows {
    every slot in 0..solver.hashing.size {
      if can_take(solver.messages[row], solver.hashing, slot) { solver.reached.has(slot) }
    }
  } by {
    offers_stay_within_reached(
      solver,
      row,
      if at == 0 { none } else { u32(solver.reached[at - 1]) },
      slot,
    )
  }

  few_slots_make_crowd(solver.messages, solver.hashing, rows, solver.reached)
}
