// What the two ends of a link are told before they start.

// A frame has 16 bits for its number.
pub const max_number_count = 1 << 16

pub type NumberCount = Int where 2 <= it <= max_number_count
pub type WindowSize = Int where 1 <= it <= max_number_count / 2
pub type PayloadSize = Size where it >= 1

// Tells one start of an end from its others, so it has to be new each time, as a random one is. The
// other end's caller needn't know it.
pub type StartNumber = u32

// Ends that differ in link_id, window, payload_size or number_count don't hear each other.
pub data Settings {
  // Tells this link's frames from those of its neighbors, and of links that came before it. If
  // either end starts again without its record, the link goes dead until both start again with a
  // new id.
  link_id: u32,

  // The longest that a frame can take from one end's next_frame to the other's receive, including
  // any time in a queue. If frames can take longer, an old one may be mistaken for a new one.
  max_delay: Duration,

  // How many frames may be in flight.
  window: WindowSize = 256,

  // How many bytes of a message go in each frame.
  payload_size: PayloadSize = 512,

  // How many sequence numbers there are before they wrap.
  number_count: NumberCount = max_number_count,
}
  where max_delay >= 0s, "max_delay can't be negative",
    2 * window <= number_count, "number_count has to be at least twice the window",
    window <= 8 * payload_size, "an acknowledgment's bitmap has to fit in payload_size"
