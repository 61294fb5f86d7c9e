import ./model { draw_messages }
import ./solver { insertion_order, solve }

test "a lookup agrees with searching the list" (draw: u64, seed: u32, stranger: u32) {
  for (count, size) in [(1, 1), (1, 2), (16, 16), (18, 23)] {
    messages = draw_messages(draw, count, [2, 5, 30])
    hashing = Hashing { size, seed }
    :placed(probes) = solve(messages, insertion_order(messages), hashing) else continue
    built = SlotTable(messages, hashing, probes)
    for row, message in messages {
      expect built.lookup(message.id) == Lookup { row, probes: probes[row] }
    }

    worst = built.worst_rejection()
    expect not messages.any(message => message.id == worst.id)
    for id in List.filled_by(300, at => u32(at)) + [stranger] {
      expect built.lookup(id).row == messages.find_where(message => message.id == id)
      expect built.lookup(id).probes <= worst.probes
    }
  }
}

test "a message behind an empty slot isn't found" {
  messages = draw_messages(1, 1, [2])
  expect SlotTable(messages, Hashing { size: 4, seed: 0 }, [2]).lookup(messages[0].id).row is none
}
