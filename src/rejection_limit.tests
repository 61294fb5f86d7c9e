import ./model { draw_messages, draw_traffic, lowest_cost, rejection_by_hand }
import ./planner { job_for, plan, sum_weighted_cost }
import ./probing { Hashing }
import ./traffic { Traffic }

test "under a limit, the table is the cheapest that keeps to it" (draw: u64, seed: u32) {
  listed = draw_messages(draw, 6, [1, 2, 3, 5])
  for most in 1..=4 {
    by_hand =
      listed.map(message => Message { ..message, max_probes: min(message.max_probes, most) })
    lowest = lowest_cost(by_hand, Hashing { size: 7, seed })
    if plan(job_for(under_limit(listed, most), 7, first: seed, last: seed)) is :planned(found) {
      expect lowest == sum_weighted_cost(listed, found.probes).units
      expect found.table.worst_rejection().probes <= most
    } else {
      expect lowest is none
    }
  }
}

fn limits_tried(highest: Probes) -> List<Probes?> {
  var listed = draw_messages(1, 3, [1])
  listed[1].max_probes = highest
  try_limits(job_for(listed, 4, first: 0, last: 0)).map(trial => trial.limit)
}

test "the limits that are tried stop below the list's highest, and at 16" {
  expect limits_tried(1) == [none]
  expect limits_tried(3) == [1, 2, none]
  expect limits_tried(16).last_items(2) == [15, none]
  expect limits_tried(each(17, 18, Int.max_value())).last_items(2) == [16, none]
}

test "the best limit is the earliest with the lowest total of any seed" (draw: u64) {
  listed = draw_messages(draw, 7, [1, 1, 2, 3, 5])
  bus = draw_traffic(draw, 10)
  trials = try_limits(job_for(listed, 8, first: 0, last: 3, others: Traffic(bus, listed).others))

  var totals = List<(Int, Size)>()
  for at, trial in trials {
    most = trial.limit else Int.max_value()
    by_hand =
      listed.map(message => Message { ..message, max_probes: min(message.max_probes, most) })
    own_totals = List.filled_by(4, seed => u32(seed)).filter_map(seed => {
      :planned(own) = plan(job_for(by_hand, 8, first: seed, last: seed)) else return none

      sum_weighted_cost(listed, own.probes).units
        + rejection_by_hand(listed, own.table.hashing, own.probes, bus)
    })

    expect trial.winner?.costs.total.units == own_totals.min()
    if own_totals.min() is some(total) { totals.push((total, at)) }
  }

  expect best_limit(trials) == if totals.min() is some((_, at)) { trials[at].limit } else { none }
}
