// The ground station's older C code, which is in legacy/. legacy.c answers the port.

pub const max_slots = 0xff_ffff  // A message has three bytes for a slot, and three for a count.
pub const header_bytes = 2
pub const max_message_bytes = 255

pub type MessageSize = Int where header_bytes <= it <= max_message_bytes
pub type SlotCount = Int where 1 <= it <= max_slots
pub type Slot = Int where 0 <= it < max_slots

// Consecutive slots of the recorder.
pub data Run { slot: Slot, count: SlotCount }

// The decoder refuses a message, because of the header or the entry that starts at `offset`.
pub data Malformed { offset: Size }

pub port Legacy {
  // Returns the slots that the satellite would replay, in order. No run crosses the recorder's end.
  decode(message: [u8], slots: SlotCount) readonly -> List<Run> fails Malformed

  // Requests one range for each gap, lowest slot first, until it reaches either limit.
  encode(gaps: [Run], max_bytes: MessageSize, capacity: Size) readonly -> List<u8>
}
