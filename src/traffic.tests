import ./model { draw_messages, draw_traffic, rejection_by_hand }
import ./probing { Hashing }
import ./solver { insertion_order, solve }

test "the listed identifiers are skipped, whatever their frequency on the bus" {
  messages = [Message { name: "Door", id: 2, weight: 5, max_probes: 1 }]
  bus = [Frame { id: 3, weight: 0 }, Frame { id: 2, weight: 9 }, Frame { id: 1, weight: 4 }]
  expect Traffic(bus, messages) == Traffic { others: [bus[0], bus[2]], skipped: 1 }
}

test "the rejection cost is that of walking each sequence" (draw: u64, seed: u32) {
  for (count, size) in [(1, 1), (1, 2), (16, 16), (18, 23)] {
    messages = draw_messages(draw, count, [2, 5, 30])
    bus = draw_traffic(draw, 40)
    hashing = Hashing { size, seed }
    :placed(probes) = solve(messages, insertion_order(messages), hashing) else continue
    expect sum_rejection_cost(
      SlotTable(messages, hashing, probes),
      Traffic(bus, messages).others,
    ).units == rejection_by_hand(messages, hashing, probes, bus)
  }
}
