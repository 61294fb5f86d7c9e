import ./model { draw_messages }
import ./solver { insertion_order, solve }

test "the solver's placements pass the checks" (draw: u64, seed: u32) {
  for (count, size) in [(1, 1), (6, 7), (64, 64), (90, 128)] {
    messages = draw_messages(draw, count, [2, 4, 9, Int.max_value()])
    hashing = Hashing { size, seed }
    :placed(placement) = solve(messages, insertion_order(messages), hashing) else continue
    expect check_valid(messages, hashing, placement.probes)
    expect check_cheapest(messages, hashing, placement.probes, placement.prices)
  }
}

const two_slots = Hashing { size: 2, seed: 0 }

// The same identifier gives both the same sequence.
const rivals: List<Message> = [
  Message { name: "Frequent", id: 1, weight: 5, limit: 2 },
  Message { name: "Rare", id: 1, weight: 2, limit: 2 },
]

test "a shared slot, a broken limit and a missing message aren't valid" {
  expect check_valid(rivals, two_slots, [2, 1])
  expect not check_valid(rivals, two_slots, [1, 1])
  expect not check_valid(rivals, two_slots, [2, 3])
  expect not check_valid(rivals, two_slots, [1])
}

test "no prices excuse putting the rare message first" {
  expect not check_cheapest(rivals, two_slots, [2, 1], [each(-1..7), each(-1..7)])
}

test "the solver's crowds pass the check, and no smaller group does" (draw: u64, seed: u32) {
  messages = draw_messages(draw, 30, [1, 2, 2, 2, 3])
  hashing = Hashing { size: 31, seed }
  :crowded(crowd) = solve(messages, insertion_order(messages), hashing) else return
  expect check_crowded(messages, hashing, crowd.rows)
  expect not check_crowded(messages, hashing, crowd.rows[1..])
}

test "a crowd can't be empty, or padded with repeated or missing messages" {
  expect not check_crowded(rivals, two_slots, [])
  expect not check_crowded(rivals, two_slots, [0, 1, each(0, 1, 2)])
}
