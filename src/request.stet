// What's left to plan once the files have been read and the rejection limit is settled.
import ./c_header { IdType }
import ./messages { Message }
import ./planner { Job, Seeds }
import ./probing { Probes, SlotCount }
import ./rejection_limit { Trial }
import ./traffic { Traffic, others_in }

pub data Request {
  messages: List<Message>,  // Each has the `max_probes` that's in force.
  size: SlotCount,
  seeds: Seeds,
  traffic: Traffic?,
  rejection_limit: Probes?,
  trials: List<Trial>,  // The rejection limits that `auto` chose among.
  id_type: IdType,
}

// The part of it that decides the plan.
pub fn Request.job(self) -> Job {
  // The claims in main.stet use this too, so they wouldn't notice a slip in it.
  claim result.messages == @messages and result.size == @size and result.seeds == @seeds
  claim result.others == others_in(@traffic)

  Job { messages: @messages, size: @size, seeds: @seeds, others: others_in(@traffic) }
}
