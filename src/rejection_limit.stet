// The limit on every lookup. A lookup gives up as deep as the deepest message, so lowering the
// messages' limits also limits a rejection.
import ./messages { Message, is_plannable }
import ./probing { Probes }

// The messages with the limits that are in force.
pub fn under_limit(take messages: List<Message>, limit: Probes?) -> List<Message> {
  claim result.size == (old messages).size
  claim every row, listed in old messages { is_in_force(result[row], listed, limit) }
  claim if is_plannable(old messages) { is_plannable(result) }
  claim never panics

  most = limit else return messages
  for edit message in messages {
    if message.limit > most {
      message.limit = most
      message.is_lowered = true
    }
  }

  messages
}

spec fn is_in_force(message: Message, listed: Message, limit: Probes?) -> Bool {
  most = limit else return message == listed
  message == Message {
    ..listed,
    limit: min(listed.limit, most),
    is_lowered: listed.is_lowered or most < listed.limit,
  }
}
