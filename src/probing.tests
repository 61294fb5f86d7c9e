test "a table's size is a power of two or a prime" {
  sizes = List.filled_by(22, at => at - 1).filter(size => is_table_size(size))
  expect sizes == [1, 2, 3, 4, 5, 7, 8, 11, 13, 16, 17, 19]
  expect is_table_size(max_slots) and is_table_size(1_048_573)
  expect not is_table_size(2 * max_slots) and not is_table_size(1021 * 1021)
}

test "a sequence visits every slot before it repeats" (id: u32, seed: u32) {
  for size in [1, 2, 3, 4, 13, 64, 101] {
    hashing = Hashing { size, seed }
    slots = List.filled_by(size, at => Int(hashing.slot_at(id, at + 1)))
    expect slots.sorted() == List.filled_by(size, slot => slot)
  }
}

test "a cursor walks the sequence that slot_at defines" (id: u32, seed: u32) {
  for size in [1, 2, 7, 16, 1_048_573, max_slots] {
    hashing = Hashing { size, seed }
    var cursor = hashing.start(id)
    for probe in 1..=40 {
      expect cursor.slot == hashing.slot_at(id, probe)
      cursor.advance()
    }
  }
}

test "regularly spaced identifiers are spread over the table" {
  hashing = Hashing { size: 1024, seed: each(0, 1, 2) }
  spacing = each(1, 16, 1 << 16)
  first_slots = Set.of(List.filled_by(1024, at => hashing.slot_at(u32(at * spacing), 1)))
  expect first_slots.size > 600  // Random slots would give about 647.
}

test "the default size is the first power of two that's at most three quarters full" {
  expect [1, 3, 4, 12, 13].map(count => Int(default_size(count))) == [2, 4, 8, 16, 32]
  expect default_size(max_slots) == max_slots
}
