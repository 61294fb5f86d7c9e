// What holds during the search for one chain.
part of solver

// What the proof remembers of one search. A slot is settled once its occupant's moves are offered.
spec data Search {
  newcomer: Int,
  start: List<Cell>,   // The cells as the search found them.
  ranks: List<Int>,    // Higher for a slot that was settled earlier, and 0 for one that isn't.
  radius: Int,         // The distance of the slot that was settled last.
  unmoved: List<Int>,  // Each message's weight, or 0 once its moves are offered.
}

spec fn new_search(messages: [Message], cells: [Cell], newcomer: Int) -> Search {
  weights = messages.map(message => Int(message.weight))
  Search {
    newcomer,
    start: cells,
    ranks: cells.map(_ => 0),
    radius: 0,
    unmoved: if 0 <= newcomer < weights.size { weights.with_item_at(newcomer, 0) } else { weights },
  }
}

spec fn Search.unsettled(self) -> Int { @ranks.count(rank => rank == 0) }

// No chain so far changes the total cost by more than this, since it moves no message twice.
spec fn Search.swing(self) -> Int { (max_weight - @unmoved.sum()) * max_slots }

spec fn Search.settle(self, nearest: Candidate, occupant: Int) -> Search {
  require nearest.slot < @ranks.size, 0 <= occupant < @unmoved.size

  Search {
    ..self,
    ranks: @ranks.with_item_at(nearest.slot, @unsettled()),
    radius: nearest.distance,
    unmoved: @unmoved.with_item_at(occupant, 0),
  }
}

spec fn Solver.began_with(self, start: Solver, newcomer: Int) -> Bool {
  @has_same_problem(start)
    and @probes == start.probes
    and @search.start == start.cells
    and @search.newcomer == newcomer
}

// Whether this is the new message, or the occupant of a settled slot.
spec fn Solver.may_move(self, row: Int, from: u32?) -> Bool {
  0 <= row < @messages.size and match from {
    none => row == @search.newcomer
    some(slot) => slot < @hashing.size
      and @search.ranks[slot] > 0
      and @search.start[slot].occupant is some(occupant)
      and occupant == row
  }
}

// What a chain has cost once this message has left its slot, if it has one.
spec fn Solver.cost_so_far(self, row: Int, from: u32?) -> Int {
  require @may_move(row, from)

  slot = from else return 0
  @cells[slot].distance - paid(@messages[row], @hashing, @search.start, @probes[row])
}

// Whether the slot's arrival ends a chain of this cost. The ranks rule out a cycle.
spec fn Solver.is_linked(self, slot: Int, distance: Int) -> Bool {
  require 0 <= slot < @hashing.size

  Move { row, probe, from } = @cells[slot].arrival
  @may_move(row, from)
    and is_findable(@messages[row], @hashing, @search.start, probe)
    and @hashing.slot_at(@messages[row].id, probe) == slot
    and distance == @cost_so_far(row, from) + paid(@messages[row], @hashing, @search.start, probe)
    and (if from is some(left) { @search.ranks[left] > @search.ranks[slot] })
}

// A slot that has a distance ends a chain, and it's settled only if no unsettled one is nearer.
spec fn Solver.is_in_tree(self, slot: Int) -> Bool {
  require 0 <= slot < @hashing.size

  cell = @cells[slot]
  rank = @search.ranks[slot]
  if cell.distance == unreached { return rank == 0 }
  cell.occupant is not none
    and 0 <= rank <= @hashing.size
    and -@search.swing() <= cell.distance - cell.price <= @search.swing()
    and (if rank > 0 { cell.distance <= @search.radius } else { cell.distance >= @search.radius })
    and @is_linked(slot, cell.distance)
}

// The chains that a search has found form a tree, whose root is the new message.
spec fn Solver.has_tree(self) -> Bool {
  0 <= @search.swing() <= max_swing
    and 0 <= @search.newcomer < @messages.size
    and (every slot in 0..@hashing.size {
      @cells[slot].occupant == @search.start[slot].occupant
        and @cells[slot].price == @search.start[slot].price
    })
    and (every slot in 0..@hashing.size { @is_fair(@search.start, slot) })
    and (every slot in 0..@hashing.size { @is_in_tree(slot) })
    and match @free_slot {
      none => @free_distance == unreached
      some(slot) => slot < @hashing.size
        and @cells[slot].occupant is none
        and @search.radius <= @free_distance <= @search.swing()
        and @is_linked(slot, @free_distance)
    }
}

spec fn Solver.lists_reached(self) -> Bool {
  @reached.all_distinct(slot => slot)
    and (every slot in @reached { slot < @hashing.size and @cells[slot].distance != unreached })
    and every slot in 0..@hashing.size { @cells[slot].distance == unreached or @reached.has(slot) }
}

// The frontier has each unsettled slot at its distance just once. Its other candidates are stale.
spec fn Solver.has_frontier(self) -> Bool {
  is_heap(@frontier.items(), is_nearer)
    and (every candidate in @frontier.items() {
      candidate.slot < @hashing.size
        and @cells[candidate.slot].distance <= candidate.distance < unreached
    })
    and every slot in 0..@hashing.size {
      @frontier.items().count_of(Candidate { distance: @cells[slot].distance, slot })
        == if @cells[slot].distance != unreached and @search.ranks[slot] == 0 { 1 } else { 0 }
    }
}

// Whether none of a message's first `count` moves would be a cheaper way to its slot, unless it's
// too dear to matter.
spec fn Solver.has_offered(self, row: Int, so_far: Int, count: Int) -> Bool {
  0 <= row < @messages.size and count <= max_slots and every probe in 1..=count {
    min(@cells[@hashing.slot_at(@messages[row].id, probe)].distance, @free_distance)
      <= so_far + paid(@messages[row], @hashing, @search.start, probe)
  }
}

spec fn Solver.has_offered_all(self, row: Int, from: u32?) -> Bool {
  @may_move(row, from)
    and @has_offered(row, @cost_so_far(row, from), useful_probes(@messages[row], @hashing))
}

// Whether the occupant's moves have been offered, if the slot is settled.
spec fn Solver.is_explored(self, slot: Int) -> Bool {
  require 0 <= slot < @hashing.size

  @search.ranks[slot] == 0
    or (@search.start[slot].occupant is some(row) and @has_offered_all(row, u32(slot)))
}

// What bounds a search's numbers, and the time and memory that it takes.
spec fn Solver.has_tally(self) -> Bool {
  @search.unmoved.size == @messages.size
    and (every weight in @search.unmoved { weight >= 0 })
    and (every rank in @search.ranks { rank == 0 or rank > @search.unsettled() })
    and every slot, cell in @search.start {
      if @search.ranks[slot] == 0 and cell.occupant is some(row) {
        row < @messages.size and @search.unmoved[row] == @messages[row].weight
      }
    }
}

// Whether a message's moves can be offered: the state that `offer_moves` starts from.
spec fn Solver.is_ready(self, row: Int, from: u32?) -> Bool {
  @has_tree()
    and @lists_reached()
    and @has_frontier()
    and @has_tally()
    and @frontier.size <= (@hashing.size - @search.unsettled()) * max_slots
    and @may_move(row, from)
    and @search.radius == (if from is some(slot) { @cells[slot].distance } else { 0 })
    and -@search.swing()
      <= @cost_so_far(row, from)
      <= @search.swing() - @messages[row].weight * max_slots
    and (from is none or @has_offered_all(@search.newcomer, none))
    and every slot in 0..@hashing.size { from == u32(slot) or @is_explored(slot) }
}

// This holds each time that a search turns to its frontier.
spec fn Solver.is_searching(self) -> Bool {
  @has_tree()
    and @lists_reached()
    and @has_frontier()
    and @has_tally()
    and @frontier.size <= (@hashing.size - @search.unsettled() + 1) * max_slots
    and @has_offered_all(@search.newcomer, none)
    and every slot in 0..@hashing.size { @is_explored(slot) }
}

// A search is over when every slot that's nearer than a free one has been settled.
spec fn Solver.has_searched(self) -> Bool {
  @has_tree()
    and @lists_reached()
    and @has_offered_all(@search.newcomer, none)
    and (every slot in 0..@hashing.size { @is_explored(slot) })
    and every slot in 0..@hashing.size {
      @search.ranks[slot] > 0 or @cells[slot].distance >= @free_distance
    }
}
