// Solves the assignment problem for one seed, by shortest augmenting paths (the Hungarian method).
//
// Messages are added one at a time. Each takes the cheapest chain of moves in which it displaces a
// message, which displaces another, until one lands in a free slot. Every slot has a price, and
// every message sits where its weighted probes plus the price are least. So no move is a gain once
// prices are counted, and Dijkstra's algorithm can find the chain.
//
// There's no cost matrix. A sequence is walked only as far as its first free slot, since the slots
// behind that one cost more. That's also why a lookup may stop at an empty slot.
import ./messages { Message }
import ./probing { Hashing, Probes, Slot }

// The probe that finds each message, and each slot's price, which is the evidence of lowest cost.
pub data Placement { probes: List<Probes>, prices: List<Int> }

// Messages whose limits let them reach fewer slots than they need. Without any one of them, the
// others would fit.
pub data Crowd {
  rows: List<Size>,
  placed_before: Size,  // How many messages had been placed when the last of these didn't fit.
}

pub type Solution = placed(Placement) | crowded(Crowd)

// The urgent messages go first, so that a seed that can't work is found out early. The order has no
// effect on the cost.
pub fn insertion_order(messages: [Message]) -> List<Size> {
  var rows: List<Size> = List.filled_by(messages.size, row => row)
  rows.sort_by(row => (messages[row].limit, -messages[row].weight, messages[row].id))
  rows
}

pub fn solve(messages: [Message], order: [Size], hashing: Hashing) -> Solution {
  require order.size == messages.size <= hashing.size

  var solver = Solver {
    messages,
    hashing,
    cells: List.filled(hashing.size, Cell {}),
    probes: List.filled(messages.size, 1),
  }

  for placed_before, row in order {
    free = solver.find_chain(row)
      else return :crowded(Crowd { rows: solver.crowd_around(row), placed_before })
    solver.raise_prices()
    solver.make_moves(free)
  }

  :placed(Placement { prices: solver.cells.map(cell => cell.price), probes: solver.probes })
}

const unreached = Int.max_value()

// One link of a chain. `from` is the slot that the message leaves, or none for the new message.
data Move { row: u32 = 0, probe: u32 = 1, from: u32? = none }

data Cell {
  occupant: u32? = none,
  price: Int = 0,
  distance: Int = unreached,  // The cost of the cheapest chain found so far that ends here.
  arrival: Move = Move {},    // That chain's last move.
}

data Candidate { distance: Int, slot: Slot }

fn is_nearer(a: Candidate, b: Candidate) -> Bool { a.distance < b.distance }

type Solver {
  messages: [Message],
  hashing: Hashing,
  cells: List<Cell>,
  probes: List<Probes>,

  // The state of one search, which is kept to reuse its memory.
  frontier: Heap<Candidate> = Heap(),
  reached: List<Slot> = [],  // The occupied slots that have a distance.
  free_slot: Slot? = none,
  free_distance: Int = unreached,
}

// Returns the free slot where the cheapest chain for a new message ends, if any chain does.
fn Solver.find_chain(edit self, row: Size) -> Slot? {
  @frontier.clear()
  @reached.clear()
  @free_slot = none
  @free_distance = unreached

  @offer_moves(u32(row), none, 0)
  while @frontier.pop(is_nearer) is some(nearest) and nearest.distance < @free_distance {
    cell = @cells[nearest.slot]
    if cell.distance < nearest.distance { continue }  // A cheaper chain has been here.
    occupant = cell.occupant else panic("only occupied slots join the frontier")
    given_up = @messages[occupant].weight * @probes[occupant] + cell.price
    @offer_moves(occupant, u32(nearest.slot), nearest.distance - given_up)
  }

  @free_slot
}

// Extends a chain that has cost `so_far` by each useful move of one message.
fn Solver.offer_moves(edit self, row: u32, from: u32?, so_far: Int) {
  weight = @messages[row].weight
  var cursor = @hashing.start(@messages[row].id)
  for probe in 1..=@messages[row].limit {
    unpriced = so_far + weight * probe
    if unpriced >= @free_distance { return }

    edit cell = @cells[cursor.slot]
    arrival = Move { row, probe: u32(probe), from }
    if cell.occupant is none {
      cell.arrival = arrival
      @free_slot = cursor.slot
      @free_distance = unpriced
      return
    }

    distance = unpriced + cell.price
    if distance < min(cell.distance, @free_distance) {
      if cell.distance == unreached { @reached.push(cursor.slot) }
      cell.distance = distance
      cell.arrival = arrival
      @frontier.push(Candidate { distance, slot: cursor.slot }, is_nearer)
    }

    cursor.advance()
  }
}

// Makes each slot that was nearer than the free one just as dear, and clears the distances.
fn Solver.raise_prices(edit self) {
  for slot in @reached {
    edit cell = @cells[slot]
    if cell.distance < @free_distance { cell.price += @free_distance - cell.distance }
    cell.distance = unreached
  }
}

// Carries out a chain's moves, from the free slot back to the new message.
fn Solver.make_moves(edit self, free: Slot) {
  var vacant: u32? = u32(free)
  while vacant is some(slot) {
    arrival = @cells[slot].arrival
    @cells[slot].occupant = arrival.row
    @probes[arrival.row] = arrival.probe
    vacant = arrival.from
  }
}

// A search that found no free slot has visited every slot that these messages can reach. Those are
// all taken, so the new message is one too many.
fn Solver.crowd_around(self, row: Size) -> List<Size> {
  var rows: List<Size> = [row]
  for slot in @reached {
    rows.push(@cells[slot].occupant else panic("a reached slot is occupied"))
  }

  rows.sort()
  rows
}
