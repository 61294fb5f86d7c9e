// Solves the assignment problem for one seed, by shortest augmenting paths (the Hungarian method).
//
// Messages are added one at a time. Each takes the cheapest chain of moves in which it displaces a
// message, which displaces another, until one lands in a free slot. Every slot has a price, and
// every message sits where its weighted probes plus the price are least. So no move is a gain once
// prices are counted, and Dijkstra's algorithm can find the chain.
//
// There's no cost matrix. A sequence is walked only as far as its first free slot, since the slots
// behind that one cost more. That's also why a lookup may stop at an empty slot.
//
// The terms and lemmas that the claims use are in these parts, none of which is compiled.
part proofs/seats, proofs/search_state, proofs/search_steps, proofs/search_results

import ./evidence {
  can_take, crowd_ignores_order, fair_prices_show_cheapest, few_slots_make_crowd, has_no_gaps,
  is_cheapest, is_crowd, is_fairly_priced, is_valid, pays_least,
}
import ./messages { Message, max_weight, total_weight }
import ./probing { Hashing, Probes, Slot, max_slots, next_probe_is_one_step_on, sequence_repeats }

// Messages whose limits let them reach fewer slots than they need. Without any one of them, the
// others would fit.
pub data Crowd {
  rows: List<Size>,
  placed_before: Size,  // How many messages had been placed when the last of these didn't fit.
}

// A placement is the probe that finds each message.
pub type Solution = placed(probes: List<Probes>) | crowded(Crowd)

// The urgent messages go first, so that a seed that can't work is found out early. The order has no
// effect on the cost.
pub fn insertion_order(messages: [Message]) -> List<Size> {
  claim is_order(result, messages.size)
  claim never panics

  var rows: List<Size> = List.filled_by(messages.size, row => row)
  rows.sort_by(row => (messages[row].max_probes, -messages[row].weight, messages[row].id))
  rows
}

// Whether the list has each of `count` rows just once.
pub spec fn is_order(rows: [Size], count: Int) -> Bool {
  rows.size == count and rows.all_distinct(row => row) and every row in rows { row < count }
}

pub fn solve(messages: [Message], order: [Size], hashing: Hashing) -> Solution {
  require order.size == messages.size <= hashing.size
  proved require is_order(order, messages.size) and total_weight(messages) <= max_weight
  claim match result {
    :placed(probes) => is_valid(messages, hashing, probes)
      and has_no_gaps(messages, hashing, probes)
      and is_cheapest(messages, hashing, probes)
      and every probe in probes { probe <= hashing.size }
    :crowded(crowd) =>
      is_crowd(messages, hashing, crowd.rows) and crowd.placed_before < messages.size
  }

  claim never panics
  claim terminates

  var solver = Solver {
    messages,
    hashing,
    cells: List.filled(hashing.size, Cell {}),
    probes: List.filled(messages.size, 1),
    search: proof_only(new_search(messages, range_list(0, hashing.size).map(_ => Cell {}), 0)),
  }

  for placed_before, row in order {
    // Each message that has been placed is in its best seat, at the current prices.
    invariant solver.messages == messages and solver.hashing == hashing and solver.is_at_rest()
    invariant every at, other in order { solver.is_placed(other) == (at < placed_before) }

    free = solver.find_chain(row)
      else return :crowded(Crowd { rows: solver.crowd_around(row), placed_before })
    spec searched = solver
    solver.raise_prices()
    proof repricing_leaves_chain(searched, solver, free)
    solver.make_moves(free)
  }

  proof {
    pigeonhole_in_range(order, row => row, 0, messages.size)
    prices = solver.cells.map(cell => cell.price)
    full_table_is_best(solver, prices)
    fair_prices_show_cheapest(messages, hashing, solver.probes, prices)
  }

  :placed(solver.probes)
}

const unreached = Int.max_value()

// One link of a chain. `from` is the slot that the message leaves, or none for the new message.
data Move { row: u32 = 0, probe: u32 = 1, from: u32? = none }

data Cell {
  occupant: u32? = none,
  price: Int = 0,
  distance: Int = unreached,  // The cost of the cheapest chain found so far that ends here.
  arrival: Move = Move {},    // That chain's last move.
}

data Candidate { distance: Int, slot: Slot }

fn is_nearer(a: Candidate, b: Candidate) -> Bool { a.distance < b.distance }

type Solver {
  messages: [Message],
  hashing: Hashing,
  cells: List<Cell>,
  probes: List<Probes>,

  // The state of one search, which is kept to reuse its memory.
  frontier: Heap<Candidate> = Heap(),
  reached: List<Slot> = [],  // The occupied slots that have a distance.
  free_slot: Slot? = none,
  free_distance: Int = unreached,
  search: ProofOnly<Search>,
}
  claim @probes.size == @messages.size <= @hashing.size and @cells.size == @hashing.size
  claim @search.start.size == @hashing.size and @search.ranks.size == @hashing.size

// Returns the free slot where the cheapest chain for a new message ends, if any chain does.
fn Solver.find_chain(edit self, row: Size) -> Slot? {
  proved require total_weight(@messages) <= max_weight and @is_at_rest()
  proved require row < @messages.size and not @is_placed(row)
  claim @has_searched() and result == @free_slot
  claim @began_with(old self, row)
  claim every other in 0..@messages.size { @is_placed(other) == (old self).is_placed(other) }
  claim never panics
  claim terminates

  @frontier.clear()
  @reached.clear()
  @free_slot = none
  @free_distance = unreached
  @search = proof_only(new_search(@messages, @cells, row))

  @offer_moves(u32(row), none, 0)
  loop {
    invariant @began_with(old self, row) and @is_searching()
    decreases (@search.unsettled(), @frontier.size)

    spec before = self
    proof frontier_ends_search(before)
    nearest = @frontier.pop(is_nearer) else return @free_slot
    proof nearest_is_next(before, self, nearest)
    if nearest.distance >= @free_distance { return @free_slot }

    cell = @cells[nearest.slot]
    if cell.distance < nearest.distance { continue }  // A cheaper chain has been here.
    occupant = cell.occupant else panic("only occupied slots join the frontier")
    given_up = @messages[occupant].weight * @probes[occupant] + cell.price
    spec popped = self
    @search = proof_only(@search.settle(nearest, occupant))
    proof nearest_settles(before, popped, self, nearest, occupant)
    @offer_moves(occupant, u32(nearest.slot), nearest.distance - given_up)
  }
}

// Extends a chain that has cost `so_far` by each useful move of one message.
fn Solver.offer_moves(edit self, row: u32, from: u32?, so_far: Int) {
  proved require @is_ready(row, from) and so_far == @cost_so_far(row, from)
  claim @is_searching() and @improves_on(old self)
  claim never panics

  weight = @messages[row].weight
  last_probe = min(@messages[row].max_probes, @hashing.size)  // After that, the sequence repeats.
  var cursor = @hashing.start(@messages[row].id)
  for probe in 1..last_probe + 1 {
    invariant @improves_on(old self)
    invariant cursor.is_at(@hashing, @messages[row].id, probe)
    invariant @has_tree() and @lists_reached() and @has_frontier()
    invariant @frontier.size < old @frontier.size + probe
    invariant @has_offered(row, so_far, probe - 1)
    invariant every earlier in 1..probe {
      @search.start[@hashing.slot_at(@messages[row].id, earlier)].occupant is not none
    }

    unpriced = so_far + weight * probe
    if unpriced >= @free_distance { break }

    spec before = self
    edit cell = @cells[cursor.slot]
    arrival = Move { row, probe: u32(probe), from }
    if cell.occupant is none {
      cell.arrival = arrival
      @free_slot = cursor.slot
      @free_distance = unpriced
      break
    }

    distance = unpriced + cell.price
    if distance < min(cell.distance, @free_distance) {
      if cell.distance == unreached { @reached.push(cursor.slot) }
      cell.distance = distance
      cell.arrival = arrival
      @frontier.push(Candidate { distance, slot: cursor.slot }, is_nearer)
      prove @search.radius <= distance
      prove is_findable(@messages[row], @hashing, @search.start, probe)
      prove @is_in_tree(cursor.slot)
      proof cheaper_chain_keeps_tree(before, self, cursor.slot)
      proof cheaper_chain_keeps_frontier(before, self, Candidate { distance, slot: cursor.slot })
    }

    cursor.advance()
    proof next_probe_is_one_step_on(@hashing, @messages[row].id, probe)
  }

  proof offers_extend_search(old self, self, row, from)
}

// Makes each slot that was nearer than the free one just as dear, and clears the distances.
fn Solver.raise_prices(edit self) {
  proved require @has_searched() and @free_slot is not none
  claim @is_repriced(old self)
  claim never panics

  for at, slot in @reached {
    invariant every other, cell in old @cells {
      if @reached[..at].has(other) {
        @cells[other].is_repriced(cell, @free_distance)
      } else {
        @cells[other] == cell
      }
    }

    edit cell = @cells[slot]
    if cell.distance < @free_distance { cell.price += @free_distance - cell.distance }
    cell.distance = unreached
  }
}

// Carries out a chain's moves, from the free slot back to the new message.
fn Solver.make_moves(edit self, free: Slot) {
  proved require @has_chain(free) and not @is_placed(@search.newcomer)
  claim @has_same_problem(old self) and @is_at_rest()
  claim every row in 0..@messages.size {
    @is_placed(row) == ((old self).is_placed(row) or row == old @search.newcomer)
  }

  claim never panics
  claim terminates

  var vacant: u32? = u32(free)
  while vacant is some(slot) {
    invariant @is_moving(old self, vacant)
    decreases if vacant is some(next) { max(@hashing.size - @search.ranks[next], 0) + 1 } else { 0 }

    arrival = @cells[slot].arrival
    @cells[slot].occupant = arrival.row
    @probes[arrival.row] = arrival.probe
    vacant = arrival.from
  }
}

// A search that found no free slot has visited every slot that these messages can reach. Those are
// all taken, so the new message is one too many.
fn Solver.crowd_around(self, row: Size) -> List<Size> {
  proved require @has_searched() and @free_slot is none
  proved require row == @search.newcomer and not @is_placed(row)
  claim is_crowd(@messages, @hashing, result)
  claim never panics

  var rows: List<Size> = [row]
  for slot in @reached {
    rows.push(@cells[slot].occupant else panic("a reached slot is occupied"))
  }

  proof reached_occupants_are_crowd(self, rows)
  spec unsorted = rows
  rows.sort()
  proof crowd_ignores_order(@messages, @hashing, unsorted, rows)
  rows
}
