import ./model { draw_messages, draw_traffic, lowest_cost, rejection_by_hand }
import ./traffic { Traffic }

pub fn job_for(
  messages: [Message],
  size: SlotCount,
  first: u32,
  last: u32,
  others: [Frame] = [],
) -> Job {
  Job { messages, size, seeds: Seeds { first, last }, others }
}

test "the plan is the cheapest of any seed, and exists if any seed has one" (
  draw: u64,
  first: u16,
) {
  messages = draw_messages(draw, 6, [1, 1, 2, 3])
  seeds = Seeds { first, last: u32(first) + 2 }
  costs = [seeds.first, seeds.first + 1, seeds.last].filter_map(
    seed => lowest_cost(messages, Hashing { size: 7, seed })
  )
  match plan(Job { messages, size: 7, seeds }) {
    :planned(found) => {
      expect costs.min() == sum_weighted_cost(messages, found.probes).units
      expect seeds.first <= found.table.hashing.seed <= seeds.last
    }
    :crowded(_, _) => expect costs.is_empty()
    :overfull => panic("six messages fit in seven slots")
  }
}

test "one working seed is found among hundreds that fail, at either end of them" {
  messages = draw_messages(1, 8, [1])
  working = List
    .filled_by(5000, seed => u32(seed))
    .filter(seed => lowest_cost(messages, Hashing { size: 8, seed }) is not none)
  var longest_gap = 0
  for at in 1..working.size {
    (before, after) = (working[at - 1], working[at])
    if after == before + 1 { continue }
    expect plan(job_for(messages, 8, first: before + 1, last: after - 1)) is :crowded(_, _)
    expect chosen_seed(messages, 8, before + 1, after) == after
    expect chosen_seed(messages, 8, before, after - 1) == before
    expect chosen_seed(messages, 8, before, after) == before
    longest_gap = max(longest_gap, after - before)
  }

  expect longest_gap > 2 * batches
}

fn chosen_seed(messages: [Message], size: SlotCount, first: u32, last: u32) -> u32? {
  :planned(found) = plan(job_for(messages, size, first, last)) else return none
  found.table.hashing.seed
}

test "among a thousand seeds, cost comes first, then depth, and then the lower seed" {
  var messages = draw_messages(each(1, 2, 3), 13, [16])
  for row, edit message in messages {
    message.weight = if row < 9 { 1 } else { 0 }
  }

  ranking = List.filled_by(1000, seed => {
    seeds = Seeds { first: u32(seed), last: u32(seed) }
    :planned(found) = plan(Job { messages, size: 16, seeds }) else panic("no limit is tight")
    (sum_weighted_cost(messages, found.probes).units, Int(found.table.depth), u32(seed))
  })

  expect chosen_seed(messages, 16, 0, 999) == ranking.sorted()[0].2
}

fn planned_table(messages: [Message], first: u32, last: u32) -> SlotTable {
  :planned(found) = plan(job_for(messages, 16, first, last)) else panic("no limit is tight")
  found.table
}

test "equal costs go to the quickest rejection, and then to the lowest seed" (draw: u64) {
  var messages = draw_messages(draw, 10, [16])
  for edit message in messages { message.weight = 0 }
  worst = List.filled_by(
    8,
    seed => planned_table(messages, u32(seed), u32(seed)).worst_rejection().probes,
  )
  expect worst.find(worst.sorted()[0]) == Int(planned_table(messages, 0, 7).hashing.seed)
}

test "a failure is reported for the seed that fits most of the urgent messages" (draw: u64) {
  messages = draw_messages(draw, 8, [1, 1, 2])
  :crowded(hashing, _) = plan(job_for(messages, 8, first: 0, last: 3)) else return
  urgent_first = messages.sorted_by(message => (message.max_probes, -message.weight, message.id))
  for count in 1..=8 {
    if lowest_cost(urgent_first[..count], hashing) is not none { continue }
    for seed in 0..=3 {
      expect lowest_cost(urgent_first[..count], Hashing { size: 8, seed: u32(seed) }) is none
    }
  }
}

test "a table may be full, but not overfull" {
  seeds = Seeds { first: 0xffff_fffe, last: 0xffff_ffff }
  expect plan(Job { messages: draw_messages(1, 8, [8]), size: 8, seeds }) is :planned(_)
  expect plan(Job { messages: draw_messages(1, 9, [8]), size: 8, seeds }) is :overfull
}

// Each seed's costs, as they're ranked, for the placement that it gets with no other traffic.
fn rank_seeds(messages: [Message], bus: [Frame], count: Size) -> List<(Int, Int, Int, u32)> {
  var ranking = List<(Int, Int, Int, u32)>()
  for number in 0..count {
    seed = u32(number)
    :planned(own) = plan(job_for(messages, 8, first: seed, last: seed)) else continue
    weighted = sum_weighted_cost(messages, own.probes).units
    total = weighted + rejection_by_hand(messages, own.table.hashing, own.probes, bus)
    ranking.push((total, weighted, own.table.depth, seed))
  }

  ranking.sorted()
}

test "other traffic picks the seed with the lowest total, and leaves its table alone" (draw: u64) {
  messages = draw_messages(draw, 7, [1, 1, 2, 8])
  bus = draw_traffic(draw, 12)
  outcome = plan(job_for(messages, 8, first: 0, last: 5, others: Traffic(bus, messages).others))

  seed = rank_seeds(messages, bus, 6).first()?.3
  if seed is some(best) {
    expect outcome == plan(job_for(messages, 8, first: best, last: best))
  } else {
    expect outcome == plan(job_for(messages, 8, first: 0, last: 5))
  }
}

test "equal totals go to the lower weighted cost, then the depth, and then the lower seed" {
  var decided_by_weighted = 0, decided_by_depth = 0, decided_by_seed = 0
  for draw in 0..200 {
    var messages = draw_messages(u64(draw), 7, [8]), bus = draw_traffic(u64(draw), 4)
    for row, edit message in messages { message.weight = row % 2 }
    for edit frame in bus { frame.weight = 1 }

    [best, second, ..] = rank_seeds(messages, bus, 12) else panic("no limit is tight")
    outcome = plan(job_for(messages, 8, first: 0, last: 11, others: Traffic(bus, messages).others))

    expect outcome is :planned(found) and found.table.hashing.seed == best.3

    // These are the ties that the next rule would have decided the other way.
    if best.0 != second.0 { continue }
    if best.1 < second.1 and (best.2, best.3) > (second.2, second.3) { decided_by_weighted += 1 }
    if best.1 == second.1 and best.3 > second.3 { decided_by_depth += 1 }
    if (best.1, best.2) == (second.1, second.2) { decided_by_seed += 1 }
  }

  expect decided_by_weighted > 0 and decided_by_depth > 0 and decided_by_seed > 0
}
