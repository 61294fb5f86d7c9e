// What the user reads about a plan, or about why there's none.
import unicode
import ./c_header { table_bytes }
import ./evidence { count_contested, is_crowd }
import ./messages { Message, Rate, id_text }
import ./planner { Plan, Seeds, keeps_promises }
import ./probing { Hashing, max_slots }
import ./rejection_limit { Trial, Winner }
import ./request { Request }
import ./slot_table { Entry, SlotTable }

pub fn planned(request: Request, plan: Plan) -> Text {
  proved require request.job().is_plannable() and keeps_promises(plan, request.messages)
  claim never panics

  trade = if request.trials.is_empty() { "" } else { "{trial_costs(request.trials)}\n" }
  "{summary(request, plan)}\n{trade}{message_costs(request.messages, plan)}"
}

fn summary(request: Request, plan: Plan) -> Text {
  proved require request.job().is_plannable() and keeps_promises(plan, request.messages)

  messages = request.messages
  hashing = plan.table.hashing
  costs = plan.costs(request.job())
  message_count = messages.size.with_noun("message", "messages")

  var lines: List<List<Text>> = [["Table:", "{message_count} in {slots_text(hashing.size)}"]]
  if request.id_type is :short {
    memory = table_bytes(messages.size, hashing.size, request.id_type)
    lines.push(["Table memory:", "{memory.with_commas()} bytes"])
  }

  lines.push(["Seed:", "{hashing.seed} (tried {seeds_text(request.seeds)})"])
  listed_weight = messages.sum(message => Int(message.weight))
  prove 0 <= costs.weighted.units <= listed_weight * max_slots
  lines.push(["Weighted cost:", cost_text(costs.weighted, listed_weight)])

  if request.traffic is some(bus) {
    other_count = bus.others.size.with_noun("identifier", "identifiers")
    other_weight = bus.others.sum(frame => Int(frame.weight))
    prove 0 <= costs.rejection.units <= other_weight * max_slots
    lines.push(["Other traffic:", "{other_count}, {bus.skipped.with_commas()} skipped"])
    lines.push(["Rejection cost:", cost_text(costs.rejection, other_weight)])
    lines.push(["Total cost:", rate_text(costs.total)])
  }

  if request.rejection_limit is some(most) { lines.push(["Rejection limit:", probes_text(most)]) }
  worst = plan.table.worst_rejection()
  lines.push(["Worst rejection:", "{probes_text(worst.probes)}, as for {id_text(worst.id)}"])
  unicode.format_table(lines, [:left, :left])
}

// A cost, and its mean over arrivals that weigh this much in all.
fn cost_text(cost: Rate, weight: Int) -> Text {
  proved require 0 <= cost.units <= weight * max_slots

  if weight == 0 { return rate_text(cost) }
  mean = Rate.from_ratio(cost.units, weight, :half_up) else panic("the mean is within the depth")
  "{rate_text(cost)} ({mean} probes per arrival)"
}

fn trial_costs(trials: [Trial]) -> Text {
  var lines: List<List<Text>> = [["max_rejection", "seed", "weighted", "rejection", "total"]]
  for trial in trials { lines.push(trial_line(trial)) }
  unicode.format_table(lines, [:left, :right, :right, :right, :right])
}

fn trial_line(trial: Trial) -> List<Text> {
  limit = if trial.limit is some(most) { "{most}" } else { "none" }
  Winner { seed, costs } = trial.winner else return [limit, "-", "-", "-", "-"]
  [limit, "{seed}", rate_text(costs.weighted), rate_text(costs.rejection), rate_text(costs.total)]
}

fn message_costs(messages: [Message], plan: Plan) -> Text {
  proved require keeps_promises(plan, messages)

  unicode.format_table(cost_lines(messages, plan), [
    :left,
    :right,
    :right,
    :right,
    :right,
    :right,
    :right,
  ])
}

fn cost_lines(messages: [Message], plan: Plan) -> List<List<Text>> {
  proved require keeps_promises(plan, messages)
  claim result.size == messages.size + 1
  claim every row, message in messages { matches_table(result[row + 1], message, row, plan.table) }

  var lines: List<List<Text>> = [["name", "id", "slot", "probes", "limit", "frequency", "cost"]]
  for row, message in messages {
    probes = plan.probes[row]
    lines.push([
      message.name,
      id_text(message.id),
      "{plan.table.hashing.slot_at(message.id, probes)}",
      "{probes}",
      "{message.max_probes}",
      rate_text(Rate.units(message.weight)),
      rate_text(Rate.units(message.weight * probes)),
    ])
  }

  lines
}

// Whether a line gives the slot that holds the message, and what looking it up there takes.
spec fn matches_table(line: [Text], message: Message, row: Size, built: SlotTable) -> Bool {
  probes = built.lookup(message.id).probes
  line.size == 7
    and line[0] == message.name
    and line[1] == id_text(message.id)
    and (any slot, entry in built.slots {
      entry == Entry { id: message.id, row } and line[2] == "{slot}"
    })
    and line[3] == "{probes}"
    and line[4] == "{message.max_probes}"
    and line[5] == rate_text(Rate.units(message.weight))
    and message.weight * probes <= Int.max_value()
    and line[6] == rate_text(Rate.units(message.weight * probes))
}

pub fn crowded(request: Request, hashing: Hashing, rows: [Size]) -> Text {
  proved require is_crowd(request.messages, hashing, rows)
  claim never panics

  messages = request.messages
  contested = slots_text(count_contested(messages, hashing, rows))
  is_lowered = rows.any(row => messages[row].is_lowered)
  higher_limit = if is_lowered { "a higher --max-rejection, " } else { "" }
  """
    No table of {slots_text(hashing.size)} meets every probe limit (tried {seeds_text(request.seeds)}).
    With seed {hashing.seed}, these {rows.size.with_commas()} messages compete for {contested}:

    {unicode.format_table(crowd_lines(messages, hashing, rows), [:left, :right, :right])}
    Try more --seeds, more --slots, {higher_limit}or higher limits for these messages.
    """
}

fn crowd_lines(messages: [Message], hashing: Hashing, rows: [Size]) -> List<List<Text>> {
  proved require every row in rows { row < messages.size }
  claim result.size == rows.size + 1
  claim every at, row in rows {
    message = messages[row]
    result[at + 1].size == 4
      and result[at + 1][..3] == [message.name, id_text(message.id), "{message.max_probes}"]
  }

  var lines: List<List<Text>> = [["name", "id", "limit", "slots within the limit"]]
  for row in rows {
    message = messages[row]
    slots =
      List.filled_by(message.max_probes, missed => "{hashing.slot_at(message.id, missed + 1)}")
    lines.push([message.name, id_text(message.id), "{message.max_probes}", slots.join(" ")])
  }

  lines
}

pub fn overfull(request: Request) -> Text {
  count = request.messages.size.with_commas()
  slots = slots_text(request.size)
  "All {count} messages compete for {slots}, whatever the seed. Try more --slots."
}

fn slots_text(count: Int) -> Text { count.with_noun("slot", "slots") }

fn probes_text(count: Int) -> Text { count.with_noun("probe", "probes") }

fn rate_text(rate: Rate) -> Text { rate.text().without_trailing_zeros() }

fn seeds_text(seeds: Seeds) -> Text {
  if seeds.first == seeds.last { return "only seed {seeds.first}" }
  "seeds {seeds.first} to {seeds.last}"
}
