// The arithmetic that shows why a probing sequence visits every slot.
part of probing

spec fn share_factor(size: Int, step: Int) -> Bool {
  any factor in 2..=size { size % factor == 0 and step % factor == 0 }
}

proof fn same_slot_is_whole_laps(size: Int, slot: Int, step: Int, earlier: Int, later: Int) {
  require size > 0, slot >= 0, step > 0, 0 <= earlier < later
  require (slot + earlier * step) % size == (slot + later * step) % size
  claim (later - earlier) * step % size == 0
}

// As in Euclid's algorithm, a cycle that doesn't divide the table leaves a shorter one over.
proof fn short_cycle_needs_common_factor(size: Int, step: Int, cycle: Int) {
  require 0 < cycle < size, step > 0, cycle * step % size == 0
  claim share_factor(size, step)
  decreases cycle

  factor = size / cycle
  if size % cycle == 0 {
    prove 2 <= factor <= size and size % factor == 0 and step % factor == 0
  } else {
    short_cycle_needs_common_factor(size, step, size % cycle)
  }
}

proof fn step_shares_no_factor(hashing: Hashing, id: u32) {
  require is_table_size(hashing.size)
  claim not share_factor(hashing.size, hashing.start(id).step)

  size = hashing.size
  step = hashing.start(id).step
  prove every factor in 2..=size {
    if size % factor == 0 { step % factor != 0 }
  } by {
    if size % factor == 0 {
      if size.is_power_of_two() {
        shift_is_power(size.trailing_zeros())
        power_of_two_has_even_factors(size.trailing_zeros(), factor, size / factor)
        prove step % 2 == 1  // So no even factor divides the step.
      } else {
        prime_has_no_factor(size, factor)
        prove step < size  // So the prime itself doesn't divide the step either.
      }
    }
  }
}

proof fn power_of_two_has_even_factors(bits: Int, factor: Int, cofactor: Int) {
  require bits >= 0, factor > 1, factor * cofactor == Int(2).power(bits)
  claim factor % 2 == 0
  decreases bits

  if bits > 0 and cofactor % 2 == 0 {
    power_of_two_has_even_factors(bits - 1, factor, cofactor / 2)
  }
}

proof fn prime_has_no_factor(size: SlotCount, factor: Int) {
  require is_prime(size), 2 <= factor <= size, size % factor == 0
  claim factor == size

  cofactor = size / factor
  prove size % cofactor == 0
  prove factor <= size.isqrt() or cofactor <= size.isqrt()
}
