// How two starts meet. The sender says hello, and the office's answer says where to go on from.
//
// Between first starts there's nothing to say, so a hello has no body and its answer is an ordinary
// acknowledgment. After a restart, these are the bodies:
//
//   a hello   the sender's origin (4 bytes) and generation (8), and the office's origin (4) if the
//             sender has ever met it
//   a welcome the sender's origin and generation, the office's origin and generation, the index of
//             the frame that the office needs (8), and the fingerprint of those before it (8)

must only panic explicitly

import ./frame { Frame, LinkKey, Starts, decode, encode }
import ./numbering { Index }
import ./progress { Progress }
import ./settings { StartNumber }

// One start of an end. All that were made from its records have the same origin, which is the
// number of the first. Each is a generation later than its record, so an old frame can't pass for a
// new one.
pub data Start { number: StartNumber, origin: StartNumber, generation: u64 }

// A start that's made without a record.
pub fn Start.first(number: StartNumber) -> Start { Start { number, origin: number, generation: 0 } }

pub fn Start.is_first(self) -> Bool { self == Start.first(@number) }

pub fn Start.replaces(self, other: Start) -> Bool {
  @origin == other.origin and @generation > other.generation
}

// Whether `after` is the same start as `before` or replaces it. Anything may follow none.
pub fn is_same_or_later(before: Start?, after: Start?) -> Bool {
  before is not some(earlier)
    or (after is some(start) and (start == earlier or start.replaces(earlier)))
}

pub fn are_both_first(sender: Start?, office: Start) -> Bool {
  sender is some(start) and start.is_first() and office.is_first()
}

pub data Hello { sender: Start, office_origin: StartNumber? }
pub data Welcome { sender: Start, office: Start, progress: Progress }

const start_size = 12
const welcome_size = 2 * start_size + 16

// How many bytes the longest of these frames has, whatever the payload_size.
pub const longest = frame.overhead + welcome_size

// Replaces what's in `out` with the frame's bytes.
pub fn Hello.write(self, key: LinkKey, edit out: List<u8>) {
  claim out.size <= longest
  claim decode(out, key) is some(heard) and hello_in(heard) == self

  is_first = @sender.is_first() and @office_origin is none
  var body = List<u8>()
  if not is_first {
    put_start(@sender, edit body)
    if @office_origin is some(origin) { body.put_le32(origin) }
  }

  starts = Starts { sender: @sender.number, receiver: 0 }
  encode(
    Frame { kind: if is_first { :hello } else { :hello_again }, number: 0, starts, body },
    key,
    edit out,
  )
}

pub fn hello_in(heard: Frame) -> Hello? {
  claim never panics
  claim if result is not none { heard.kind is :hello | :hello_again }

  if heard.kind is :hello {
    return Hello { sender: Start.first(heard.starts.sender), office_origin: none }
  }

  if heard.kind is not :hello_again or heard.body.size < start_size { return none }
  Hello {
    sender: start_at(heard.body, 0, heard.starts.sender),
    office_origin: heard.body.le32(start_size),
  }
}

// Replaces what's in `out` with the frame's bytes.
pub fn Welcome.write(self, key: LinkKey, edit out: List<u8>) {
  claim out.size == longest
  claim decode(out, key) is some(heard) and welcome_in(heard) == self

  var body = List<u8>()
  put_start(@sender, edit body)
  put_start(@office, edit body)
  body.put_le64(u64(@progress.needed))
  body.put_le64(@progress.fingerprint)

  starts = Starts { sender: @sender.number, receiver: @office.number }
  encode(Frame { kind: :welcome, number: 0, starts, body }, key, edit out)
}

pub fn welcome_in(heard: Frame) -> Welcome? {
  claim never panics
  claim if result is not none { heard.kind is :welcome }

  if heard.kind is not :welcome or heard.body.size != welcome_size { return none }
  Welcome {
    sender: start_at(heard.body, 0, heard.starts.sender),
    office: start_at(heard.body, start_size, heard.starts.receiver),
    progress: Progress {
      needed: try Index.of(heard.body.load_le64(2 * start_size)),
      fingerprint: heard.body.load_le64(2 * start_size + 8),
    },
  }
}

fn put_start(start: Start, edit body: List<u8>) {
  body.put_le32(start.origin)
  body.put_le64(start.generation)
}

fn start_at(body: [u8], at: Size, number: StartNumber) -> Start {
  require at + start_size <= body.size

  Start { number, origin: body.load_le32(at), generation: body.load_le64(at + 4) }
}
