// The limit on every lookup. A lookup gives up as deep as the deepest message, so lowering the
// messages' `max_probes` also limits a rejection.
import ./messages { Message, is_plannable }
import ./planner { Costs, Job, Plan, no_seed_alone_does_better }
import ./probing { Probes }

pub type MaxRejection = at_most(Probes) | auto

pub MaxRejection is Shown {
  fn text(self) -> Text {
    match self {
      :at_most(most) => "{most}"
      :auto => "auto"
    }
  }
}

pub MaxRejection is FromText {
  misfit = "must be a whole number from 1, or auto"

  fn read(text: Str) -> MaxRejection? {
    if text == "auto" { :auto } else { :at_most(try Probes.of(try text.to_int())) }
  }
}

// The messages, each with the `max_probes` that's in force.
pub fn under_limit(take messages: List<Message>, limit: Probes?) -> List<Message> {
  claim result.size == (old messages).size
  claim every row, listed in old messages { is_in_force(result[row], listed, limit) }
  claim if is_plannable(old messages) { is_plannable(result) }
  claim never panics

  most = limit else return messages
  for edit message in messages {
    if message.max_probes > most {
      message.max_probes = most
      message.is_lowered = true
    }
  }

  messages
}

spec fn is_in_force(message: Message, listed: Message, limit: Probes?) -> Bool {
  most = limit else return message == listed
  message == Message {
    ..listed,
    max_probes: min(listed.max_probes, most),
    is_lowered: listed.is_lowered or most < listed.max_probes,
  }
}

// A limit holds for every identifier, and costs no message its `max_probes` or its place.
pub proof fn limit_holds_for_every_lookup(job: Job, most: Probes) {
  require job.is_plannable()

  spec limited = Job { ..job, messages: under_limit(job.messages, most) }
  claim if planner.plan(limited) returns :planned(found) {
    (every id: u32 { found.table.lookup(id).probes <= most })
      and (every row, message in job.messages {
        found.table.lookup(message.id).row == row
          and found.table.lookup(message.id).probes <= message.max_probes
      })
      and every id: u32 {
        job.messages.any(message => message.id == id) or found.table.lookup(id).row is none
      }
  }
}

const highest_considered = 16

// The limits that `auto` considers, in the order that breaks a tie. The last is no limit.
fn considered_limits(listed: [Message]) -> List<Probes?> {
  claim result.size >= 1 and result[result.size - 1] is none
  claim every at in 0..result.size - 1 { result[at] == at + 1 }
  claim every most: Probes {
    (most < result.size) == (most <= 16 and listed.any(message => most < message.max_probes))
  }

  var highest = 1
  for message in listed { highest = max(highest, message.max_probes) }

  var limits = List<Probes?>()
  for most in 1..min(highest, highest_considered + 1) { limits.push(most) }
  limits.push(none)
  limits
}

// What one limit gives. It has no winner if no seed has a table.
pub data Trial { limit: Probes?, winner: Winner? }
pub data Winner { seed: u32, costs: Costs }

// Whether the trial has the seed and the costs that giving its limit would produce.
spec fn Trial.matches_plan(self, job: Job) -> Bool {
  require job.is_plannable()

  if under_limit(job.messages, @limit) returns messages
      and planner.plan(Job { ..job, messages }) returns outcome {
    if outcome is :planned(found) {
      @winner is some(winner)
        and winner.seed == found.table.hashing.seed
        and winner.costs == found.costs(Job { ..job, messages })
    } else {
      @winner is none
    }
  }
}

pub fn try_limits(job: Job) -> List<Trial> {
  proved require job.is_plannable()
  claim result.map(trial => trial.limit) == considered_limits(job.messages)
  claim every trial in result { trial.matches_plan(job) }
  claim never panics
  claim terminates

  considered_limits(job.messages).map(limit => try_limit(job, limit))
}

fn try_limit(job: Job, limit: Probes?) -> Trial {
  proved require job.is_plannable()
  claim result.limit == limit and result.matches_plan(job)

  messages = under_limit(job.messages, limit)
  limited = Job { ..job, messages }
  :planned(found) = planner.plan(limited) else return Trial { limit, winner: none }
  Trial { limit, winner: Winner { seed: found.table.hashing.seed, costs: found.costs(limited) } }
}

// The earliest limit with the lowest total, or no limit if none has a table.
pub fn best_limit(trials: [Trial]) -> Probes? {
  claim if trials.all(trial => trial.winner is none) {
    result is none
  } else {
    any at, trial in trials { trial.limit == result and is_best(trials, at) }
  }

  best = try trials.min_by(trial => (trial.winner is none, trial.winner?.costs.total else 0))
  if best.winner is none { none } else { best.limit }
}

spec fn is_best(trials: [Trial], at: Size) -> Bool {
  best = trials.get(at)?.winner else return false
  every other, trial in trials {
    if trial.winner is some(rival) {
      best.costs.total < rival.costs.total
        or (best.costs.total == rival.costs.total and at <= other)
    }
  }
}

// If a seed has a table of its own under a limit that's considered, then the limit that `auto`
// chooses gives a table too, whose total is no higher.
pub proof fn auto_has_lowest_total(job: Job, rival_limit: Probes?, rival_seed: u32) {
  require job.is_plannable(), job.seeds.has(rival_seed)
  require if rival_limit is some(most) {
    most <= 16 and job.messages.any(message => most < message.max_probes)
  }

  spec theirs = Job { ..job, messages: under_limit(job.messages, rival_limit) }
  spec trials = try_limits(job)
  spec ours = Job { ..job, messages: under_limit(job.messages, best_limit(trials)) }

  // A plan always returns, given enough memory.
  claim if planner.plan(theirs.for_seed_alone(rival_seed)) returns :planned(rival)
      and planner.plan(theirs) returns _
      and planner.plan(ours) returns outcome {
    outcome is :planned(found) and found.total(job) <= rival.total(job)
  }

  :planned(rival) = planner.plan(theirs.for_seed_alone(rival_seed)) else return
  no_seed_alone_does_better(theirs, rival_seed)

  // The rival limit's trial is as good as the rival, and the best trial is as good as that one.
  at = (rival_limit else trials.size) - 1
  prove trials[at].matches_plan(job)
  prove trials[at].winner is some(winner) and winner.costs.total.units <= rival.total(theirs)
  total_ignores_limit(job, rival_limit, rival)
  if planner.plan(ours) is :planned(found) { total_ignores_limit(job, best_limit(trials), found) }
}

proof fn total_ignores_limit(job: Job, limit: Probes?, found: Plan) {
  claim found.total(Job { ..job, messages: under_limit(job.messages, limit) }) == found.total(job)
}
