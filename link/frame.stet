// The layout of a frame on the radio:
//
//   1 byte    its kind: 0 for a piece of a message, 1 for a message's last piece, 2 for an
//             acknowledgment, 3 for a hello, which only asks for an answer, 4 for a hello after a
//             restart, and 5 for a welcome, which is the answer after a restart
//   2 bytes   a piece's sequence number, or the next number that the receiver needs
//   4 bytes   the sender's start number
//   4 bytes   the receiver's start number, or 0 in a hello
//   the rest  a piece's bytes, an acknowledgment's bitmap, or what greeting.stet says
//   4 bytes   the CRC-32C of the link's key and then all of the above
//
// Numbers are little-endian. The key isn't sent, so a frame from another link looks damaged.

must not panic

import crc
import ./settings { Settings, StartNumber }

const header_size = 11
const checksum_size = 4

// How many bytes a frame has besides its body.
pub const overhead = header_size + checksum_size

pub type Kind = piece | last_piece | ack | hello | hello_again | welcome

// Which start of each end a frame passes between.
pub data Starts { sender: StartNumber, receiver: StartNumber }

pub data Frame { kind: Kind, number: u16, starts: Starts, body: [u8] }

// The checksum of the settings on which both ends have to agree.
pub type LinkKey = distinct u32

pub fn link_key(settings: Settings) -> LinkKey {
  claim never panics
  claim terminates

  var sum = crc.crc32c(0, settings.link_id.le_bytes())
  for size in [settings.window, settings.payload_size, settings.number_count] {
    sum = crc.crc32c(sum, u64(size).le_bytes())
  }

  LinkKey(sum)
}

// Replaces what's in `out` with the frame's bytes.
pub fn encode(frame: Frame, key: LinkKey, edit out: List<u8>) {
  claim out.size == frame.body.size + overhead
  claim decode(out, key) == frame

  out.clear()
  out.push(u8(Int(frame.kind)))
  out.put_le16(frame.number)
  out.put_le32(frame.starts.sender)
  out.put_le32(frame.starts.receiver)
  out.extend(frame.body)
  out.put_le32(crc.crc32c(u32(key), out))
}

// Returns none if the bytes were damaged, or weren't sent on this link.
pub fn decode(bytes: [u8], key: LinkKey) -> Frame? {
  claim never panics
  claim terminates

  if bytes.size < overhead { return none }
  end = bytes.size - checksum_size
  if bytes.load_le32(end) != crc.crc32c(u32(key), bytes[..end]) { return none }
  kind = try Kind.all.get(bytes[0])
  starts = Starts { sender: bytes.load_le32(3), receiver: bytes.load_le32(7) }
  Frame { kind, number: bytes.load_le16(1), starts, body: bytes[header_size..end] }
}
