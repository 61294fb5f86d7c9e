// The constant table, and the lookup that the control unit runs on it.
import ./evidence { has_no_gaps, is_valid }
import ./messages { Message }
import ./probing { Hashing, Probes, next_probe_is_one_step_on }

pub data Entry { id: u32, row: Size }

pub data SlotTable {
  hashing: Hashing,
  slots: List<Entry?>,
  depth: Probes,  // No message lies deeper, so a lookup gives up after this many probes.
} where slots.size == hashing.size

// The message that a lookup found, if any, and how many slots it read.
pub data Lookup { row: Size?, probes: Probes }

pub fn SlotTable.lookup(self, id: u32) -> Lookup {
  claim result.probes <= @depth
  claim if result.row is some(row) {
    @slots[@hashing.slot_at(id, result.probes)] == Entry { id, row }
  }

  claim every earlier in 1..result.probes { @is_passed(id, earlier) }
  claim if result.row is none {
    @slots[@hashing.slot_at(id, result.probes)] is none
      or (result.probes == @depth and @is_passed(id, @depth))
  }

  var cursor = @hashing.start(id)
  for probes in 1..=@depth {
    invariant cursor.is_at(@hashing, id, probes)

    entry = @slots[cursor.slot] else return Lookup { row: none, probes }
    if entry.id == id { return Lookup { row: entry.row, probes } }
    cursor.advance()
    proof if probes < @depth { next_probe_is_one_step_on(@hashing, id, probes) }
  }

  Lookup { row: none, probes: @depth }
}

// Whether this probe finds another identifier, so that the lookup goes on.
spec fn SlotTable.is_passed(self, id: u32, probe: Probes) -> Bool {
  @slots[@hashing.slot_at(id, probe)] is some(entry) and entry.id != id
}

pub fn SlotTable.new(messages: [Message], hashing: Hashing, probes: [Probes]) -> SlotTable {
  require probes.size == messages.size
  claim result.hashing == hashing
  claim result.holds_only(messages)
  claim result.depth == (probes.max() else 1)
  claim if messages.all_distinct(message => message.id)
      and is_valid(messages, hashing, probes)
      and has_no_gaps(messages, hashing, probes) {
    every row, message in messages {
      result.lookup(message.id) == Lookup { row, probes: probes[row] }
    }
  }

  var slots: List<Entry?> = List.filled(hashing.size, none), depth: Probes = 1
  for row, message in messages {
    invariant if is_valid(messages, hashing, probes) {
      every done in 0..row {
        slots[hashing.slot_at(messages[done].id, probes[done])]
          == Entry { id: messages[done].id, row: done }
      }
    }

    slots[hashing.slot_at(message.id, probes[row])] = Entry { id: message.id, row }
    depth = max(depth, probes[row])
  }

  SlotTable { hashing, slots, depth }
}

pub spec fn SlotTable.holds_only(self, messages: [Message]) -> Bool {
  every slot in @slots { is_listed_or_empty(slot, messages) }
}

spec fn is_listed_or_empty(slot: Entry?, messages: [Message]) -> Bool {
  entry = slot else return true
  entry.row < messages.size and messages[entry.row].id == entry.id
}

pub data Rejection { id: u32, probes: Probes }

// The lowest of the unknown identifiers that take the longest to reject. This stops at the first
// that takes `depth` probes, which usually comes early. A very sparse table may have none, and then
// it tries all 2^32.
pub fn SlotTable.worst_rejection(self) -> Rejection {
  claim @lookup(result.id) == Lookup { row: none, probes: result.probes }
  claim every id: u32 {
    if @lookup(id).row is none { @lookup(id).probes <= result.probes }
  }

  claim never panics

  proof some_id_is_unknown(self)
  var worst: Rejection? = none
  for number in 0..1 << 32 {
    invariant worst is not none or every id in 0..number { @lookup(u32(id)).row is not none }

    lookup = @lookup(u32(number))
    if lookup.row is none and lookup.probes > (worst?.probes else 0) {
      worst = Rejection { id: u32(number), probes: lookup.probes }
      if lookup.probes == @depth { break }
    }
  }

  worst else panic("there are more identifiers than slots")
}

// Each identifier that's found has a slot of its own, and there are too few for that.
proof fn some_id_is_unknown(built: SlotTable) {
  claim any id in 0..=built.hashing.size { built.lookup(u32(id)).row is none }

  if every id in 0..=built.hashing.size { built.lookup(u32(id)).row is not none } {
    pigeonhole_in_range(
      range_list(0, built.hashing.size + 1).map(id => u32.wrap(id)),
      id => built.hashing.slot_at(id, built.lookup(id).probes),
      0,
      built.hashing.size,
    )
  }
}
