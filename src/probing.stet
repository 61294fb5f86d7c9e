// Double hashing: which slots an identifier's lookup reads, and in what order. The control unit
// does the same arithmetic, so a lookup needs no division.
part proofs/full_cycle

// With the limit on frequencies, this keeps every weighted cost exact in 64 bits.
pub const max_slots = 1 << 20

pub type SlotCount = Int where 1 <= it <= max_slots
pub type Slot = Int where 0 <= it < max_slots

// A number of slots read. The first slot of a sequence is probe 1.
pub type Probes = Int where it >= 1

// The first two are MurmurHash3's, and the third is 2^32 divided by the golden ratio.
pub const first_multiplier: u32 = 0x85eb_ca6b
pub const second_multiplier: u32 = 0xc2b2_ae35
pub const golden_multiplier: u32 = 0x9e37_79b9

// A sequence visits every slot only if its step shares no factor with the table's size. That's
// cheap to arrange for a power of two (any odd step) and for a prime (any step).
pub fn is_table_size(size: Int) -> Bool {
  1 <= size <= max_slots and (size.is_power_of_two() or is_prime(size))
}

fn is_prime(number: SlotCount) -> Bool {
  claim if result {
    every factor in 2..=number.isqrt() { number % factor != 0 }
  }

  for factor in 2..=number.isqrt() {
    if number % factor == 0 { return false }
  }

  number > 1
}

// The smallest power of two that leaves a quarter of the slots empty, or else the largest table.
pub fn default_size(message_count: Size) -> SlotCount {
  claim is_table_size(result)

  var size = 1
  while size < max_slots and size * 3 < message_count * 4 {
    invariant size.is_power_of_two() and size <= max_slots

    size *= 2
  }

  size
}

// One choice of hash function, for a table of one size.
pub data Hashing { size: SlotCount, seed: u32 }

// Spreads the seed over all 32 bits, since a small one would only swap neighboring identifiers.
pub fn Hashing.key(self) -> u32 { @seed *% golden_multiplier }

// The possible steps are 1, 1 + spacing, 1 + 2 * spacing and so on.
pub fn Hashing.step_spacing(self) -> Int {
  if @size.is_power_of_two() { 2 } else { 1 }
}

pub fn Hashing.step_count(self) -> Int {
  if @size.is_power_of_two() { @size / 2 } else { @size - 1 }
}

// A position in one identifier's probing sequence.
pub type Cursor { pub readonly slot: Slot, step: SlotCount, size: SlotCount }
  where slot < size and step <= size

pub fn Hashing.start(self, id: u32) -> Cursor {
  claim result.size == @size

  hash = mix(id ^ @key())
  step = 1 + @step_spacing() * scale(hash *% golden_multiplier, @step_count())
  Cursor { slot: scale(hash, @size), step, size: @size }
}

pub fn Cursor.advance(edit self) {
  claim @slot == (old @slot + @step) % @size

  next = @slot + @step
  @slot = if next >= @size { next - @size } else { next }
}

// The slot that a given probe reads. This defines the sequence, and a Cursor walks it faster.
pub fn Hashing.slot_at(self, id: u32, probe: Probes) -> Slot {
  claim result < @size

  first = @start(id)
  (first.slot + (probe - 1) % @size * first.step) % @size
}

pub spec fn Cursor.is_at(self, hashing: Hashing, id: u32, probe: Int) -> Bool {
  1 <= probe <= Int.max_value()
    and @slot == hashing.slot_at(id, probe)
    and @step == hashing.start(id).step
    and @size == hashing.size
}

// So a cursor that advances stays on the sequence that `slot_at` defines.
pub proof fn next_probe_is_one_step_on(hashing: Hashing, id: u32, probe: Probes) {
  require probe < Int.max_value()
  claim hashing.slot_at(id, probe + 1)
    == (hashing.slot_at(id, probe) + hashing.start(id).step) % hashing.size
}

pub proof fn sequence_repeats(hashing: Hashing, id: u32, probe: Probes) {
  claim hashing.slot_at(id, probe) == hashing.slot_at(id, (probe - 1) % hashing.size + 1)
}

// So the first `size` probes read every slot, and a limit of n gives a message n slots to choose
// from.
pub proof fn sequence_has_no_early_repeat(
  hashing: Hashing,
  id: u32,
  earlier: Probes,
  later: Probes,
) {
  require is_table_size(hashing.size), earlier < later <= hashing.size
  claim hashing.slot_at(id, earlier) != hashing.slot_at(id, later)

  first = hashing.start(id)
  if hashing.slot_at(id, earlier) == hashing.slot_at(id, later) {
    same_slot_is_whole_laps(hashing.size, first.slot, first.step, earlier - 1, later - 1)
    short_cycle_needs_common_factor(hashing.size, first.step, later - earlier)
    step_shares_no_factor(hashing, id)
  }
}

fn mix(word: u32) -> u32 {
  once = (word ^ (word >> 16)) *% first_multiplier
  twice = (once ^ (once >> 13)) *% second_multiplier
  twice ^ (twice >> 16)
}

// Maps a hash evenly onto 0..count.
fn scale(hash: u32, count: Int) -> Int { (Int(hash) * count) >> 32 }
