import ./evidence { count_contested }
import ./model { draw_messages, lowest_cost, lowest_cost_by_matrix }

// Solves, expects any placement to be valid, and returns its cost.
fn solved_cost(messages: [Message], hashing: Hashing) -> Int? {
  :placed(probes) = solve(messages, insertion_order(messages), hashing) else return none
  var taken = Set<Int>(), cost = 0
  for row, message in messages {
    expect probes[row] <= message.max_probes
    taken.add(hashing.slot_at(message.id, probes[row]))
    cost += message.weight * probes[row]
  }

  expect taken.size == messages.size
  cost
}

test "small tables cost what trying every placement does" (draw: u64, seed: u32) {
  for (count, size) in [(1, 1), (2, 2), (3, 3), (4, 4), (5, 5), (5, 7), (6, 8)] {
    messages = draw_messages(draw, count, [1, 2, 2, 3, 4, 6])
    hashing = Hashing { size, seed }
    expect solved_cost(messages, hashing) == lowest_cost(messages, hashing)
  }
}

test "a sequence that misses some slots isn't walked in circles" (draw: u64, seed: u32) {
  messages = draw_messages(draw, 6, [Int.max_value()])
  hashing = Hashing { size: 6, seed }
  one_round = messages.map(message => Message { ..message, max_probes: 6 })
  expect solved_cost(messages, hashing) == lowest_cost(one_round, hashing)
}

test "larger and full tables cost what a matrix solver finds" (draw: u64, seed: u32) {
  for (count, size) in [(32, 32), (40, 47)] {
    hashing = Hashing { size, seed }
    for limits in [[2, 3, 4, 5], [1, 4, 9, 50], [50, 50, 50, 50]] {
      messages = draw_messages(draw, count, limits)
      expect solved_cost(messages, hashing) == lowest_cost_by_matrix(messages, hashing)
    }
  }
}

test "a crowd can't be placed, and has no bystander" {
  var crowds = 0
  for draw in 0..300 {
    messages = draw_messages(u64(draw), 7, [1, 2, 2, 3])
    hashing = Hashing { size: 8, seed: u32(draw) }
    :crowded(crowd) = solve(messages, insertion_order(messages), hashing) else continue
    crowds += 1
    group = crowd.rows.map(row => messages[row])
    expect lowest_cost(group, hashing) is none
    for member in group {
      expect lowest_cost(group.filter(other => other != member), hashing) is not none
    }
  }

  expect crowds > 100
}

test "the largest limit and weights don't overflow" {
  var messages = draw_messages(1, 64, [Int.max_value()])
  for edit message in messages { message.weight *= 15_000_000 }
  expect solved_cost(messages, Hashing { size: 64, seed: 0 }) is not none
}

test "a large crowd has one member more than it has slots" (draw: u64, seed: u32) {
  messages = draw_messages(draw, 30, [1, 2, 2, 2, 3])
  hashing = Hashing { size: 31, seed }
  :crowded(crowd) = solve(messages, insertion_order(messages), hashing) else return
  expect count_contested(messages, hashing, crowd.rows) == crowd.rows.size - 1
  expect count_contested(messages, hashing, crowd.rows[1..]) == crowd.rows.size - 1
}
