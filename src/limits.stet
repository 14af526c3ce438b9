// The limits that a request has to keep to, as the command's options give them.
import ./legacy { MessageSize }

const max_messages = 8

pub type MessageCount = Int where 1 <= it <= max_messages

pub data Limits {
  messages: MessageCount = 1,
  message_bytes: MessageSize,
  capacity: Size,           // the most blocks that the pass can replay
  bridge: Size = 0,         // the most good blocks in a row that a range may resend
  defer_over: Int? = none,  // the longest gap that isn't left for a later pass
}

pub fn Limits.with_one_message(self) -> Limits { Limits { ..self, messages: 1 } }
