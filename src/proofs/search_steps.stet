// Why each step of a search keeps what search_state.stet describes.
part of solver

proof fn has_one_more(more: [Candidate], fewer: [Candidate], extra: Candidate) {
  require is_permutation(fewer + [extra], more)
  claim every candidate: Candidate {
    more.count_of(candidate) == fewer.count_of(candidate) + if candidate == extra { 1 } else { 0 }
  }
}

// A cheaper chain to one unsettled slot leaves the other chains as they were.
proof fn cheaper_chain_keeps_tree(before: Solver, after: Solver, slot: Int) {
  require before.has_tree(), 0 <= slot < before.hashing.size, before.search.ranks[slot] == 0
  require after.has_same_problem(before),
    after.probes == before.probes,
    after.search == before.search
  require after.free_slot == before.free_slot, after.free_distance == before.free_distance
  require after.cells == before.cells.with_item_at(slot, after.cells[slot])
  require after.cells[slot].occupant == before.cells[slot].occupant
  require after.cells[slot].price == before.cells[slot].price
  require after.cells[slot].distance != unreached, after.is_in_tree(slot)
  claim after.has_tree()
}

proof fn cheaper_chain_keeps_frontier(before: Solver, after: Solver, nearer: Candidate) {
  require before.has_frontier(), nearer.slot < before.hashing.size
  require after.hashing == before.hashing, after.search == before.search
  require before.search.ranks[nearer.slot] == 0,
    nearer.distance < before.cells[nearer.slot].distance
  require every slot, cell in after.cells {
    cell.distance == if slot == nearer.slot { nearer.distance } else { before.cells[slot].distance }
  }

  require is_heap(after.frontier.items(), is_nearer)
  require is_permutation(after.frontier.items(), before.frontier.items() + [nearer])
  claim after.has_frontier()
}

// Whether this solver differs from an earlier one only by having found more or cheaper chains.
spec fn Solver.improves_on(self, earlier: Solver) -> Bool {
  @has_same_problem(earlier)
    and @probes == earlier.probes
    and @search == earlier.search
    and @free_distance <= earlier.free_distance
    and every slot in 0..@hashing.size {
      @cells[slot].distance <= earlier.cells[slot].distance
        and (@search.ranks[slot] == 0 or @cells[slot].distance == earlier.cells[slot].distance)
    }
}

// Distances only fall, so the moves that were offered earlier still aren't any cheaper.
proof fn offers_extend_search(before: Solver, after: Solver, row: Int, from: u32?) {
  require before.is_ready(row, from), after.improves_on(before), after.has_offered_all(row, from)
  require after.has_tree(), after.lists_reached(), after.has_frontier()
  require after.frontier.size <= before.frontier.size + max_slots
  claim after.is_searching()
}

proof fn frontier_ends_search(solver: Solver) {
  require solver.is_searching()
  claim if solver.frontier.items().all(candidate => candidate.distance >= solver.free_distance) {
    solver.has_searched()
  }

  claim is_strict_weak_order(solver.frontier.items(), is_nearer)
}

// Whether the two differ only in that this candidate has been taken off the frontier's top.
spec fn Solver.has_popped(self, before: Solver, nearest: Candidate) -> Bool {
  self == Solver { ..before, frontier: @frontier }
    and is_permutation(@frontier.items() + [nearest], before.frontier.items())
    and is_minimum(nearest, before.frontier.items(), is_nearer)
    and is_heap(@frontier.items(), is_nearer)
}

// The cases in which the nearest candidate settles nothing.
proof fn nearest_is_next(before: Solver, after: Solver, nearest: Candidate) {
  require before.is_searching(), after.has_popped(before, nearest)
  claim nearest.slot < after.hashing.size
    and after.cells[nearest.slot].occupant is some(row)
    and row < after.messages.size
  claim if nearest.distance >= after.free_distance { after.has_searched() }
  claim if after.cells[nearest.slot].distance < nearest.distance { after.is_searching() }

  has_one_more(before.frontier.items(), after.frontier.items(), nearest)
  prove before.frontier.items().has(nearest)

  frontier_ends_search(before)
}

// Dijkstra's step: no unsettled slot is nearer than the top of the frontier.
proof fn nearest_settles(
  before: Solver,
  popped: Solver,
  after: Solver,
  nearest: Candidate,
  row: u32,
) {
  require before.is_searching(), popped.has_popped(before, nearest)
  require nearest.slot < before.hashing.size, row < before.messages.size
  require before.cells[nearest.slot].occupant == row
  require nearest.distance <= before.cells[nearest.slot].distance,
    nearest.distance < before.free_distance
  require after == Solver { ..popped, search: proof_only(before.search.settle(nearest, row)) }
  claim after.is_ready(row, u32(nearest.slot))
  claim after.search.unsettled() < before.search.unsettled()
  claim after.cells[nearest.slot].distance == nearest.distance

  has_one_more(before.frontier.items(), after.frontier.items(), nearest)
  prove before.cells[nearest.slot].distance == nearest.distance
  prove after.search.unsettled() == before.search.unsettled() - 1
  prove after.search.swing() == before.search.swing() + before.messages[row].weight * max_slots

  prove after.has_tally()
  prove every slot in 0..after.hashing.size { after.is_in_tree(slot) }
  prove after.has_tree()
  prove after.has_frontier()

  weight = before.messages[row].weight
  prove before.is_fair(before.search.start, nearest.slot) and before.is_in_tree(nearest.slot)
  prove 0 <= weight * before.probes[row] <= weight * max_slots
  prove after.cost_so_far(row, u32(nearest.slot))
    == nearest.distance - before.cells[nearest.slot].price - weight * before.probes[row]
}
