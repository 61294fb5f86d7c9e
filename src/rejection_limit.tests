import ./model { draw_messages, lowest_cost }
import ./planner { Seeds, finding_cost, plan }
import ./probing { Hashing }

test "under a limit, the table is the cheapest that keeps to it" (draw: u64, seed: u32) {
  listed = draw_messages(draw, 6, [1, 2, 3, 5])
  for most in 1..=4 {
    by_hand = listed.map(message => Message { ..message, limit: min(message.limit, most) })
    lowest = lowest_cost(by_hand, Hashing { size: 7, seed })
    if plan(under_limit(listed, most), 7, Seeds { first: seed, last: seed }) is :planned(found) {
      expect lowest == finding_cost(listed, found.probes).units
      expect found.slots.worst_rejection().probes <= most
    } else {
      expect lowest is none
    }
  }
}
