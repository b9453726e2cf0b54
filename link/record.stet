// What an end gives its caller to save, so that a later start can carry on. The layout is:
//
//   1 byte    whose it is: 0 for the sender's, and 1 for the office's
//   20 bytes  link_id (4), window (4), number_count (4) and payload_size (8)
//   the rest  the fields of a SenderRecord or an OfficeRecord, in order. One that's optional follows a
//             byte that's 1 if it's there, and a list follows its size
//   4 bytes   the CRC-32C of all of the above
//
// Numbers are little-endian.

must only panic explicitly

import crc
import ./greeting { Start }
import ./numbering { Index }
import ./progress { Fingerprint }
import ./settings { Settings, StartNumber }

// Why an end can't start from a record.
pub type BadRecord = damaged | other_end | other_settings | wrong_messages

BadRecord is Shown {
  fn text(self) -> Text {
    match self {
      :damaged => "the record is damaged"
      :other_end => "the record is the other end's"
      :other_settings => "the record has another link_id, window, payload_size or number_count"
      :wrong_messages => "the messages aren't the ones that the record needs"
    }
  }
}

type End = sender | office

const header_size = 21
const checksum_size = 4

// The sizes of the fields between those.
const flag_size = 1
const u32_size = 4
const u64_size = 8
const saved_start_size = 2 * u32_size + u64_size

pub data SenderRecord {
  start: Start,
  office_origin: StartNumber?,

  // How many messages are confirmed, how many frames they came to, and their fingerprint.
  confirmed: Size,
  confirmed_frames: Index,
  confirmed_fingerprint: Fingerprint,

  // How many messages follow those, and the fingerprint of them all.
  unconfirmed: Size,
  fingerprint: Fingerprint,
}

pub fn SenderRecord.write(self, settings: Settings) -> List<u8> {
  claim result.size <= 128
  claim SenderRecord.read(result, settings) == self

  var bytes = header(:sender, settings)
  put_saved_start(@start, edit bytes)
  bytes.push(if @office_origin is none { 0 } else { 1 })
  bytes.put_le32(@office_origin else 0)
  bytes.put_le64(u64(@confirmed))
  bytes.put_le64(u64(@confirmed_frames))
  bytes.put_le64(@confirmed_fingerprint)
  bytes.put_le64(u64(@unconfirmed))
  bytes.put_le64(@fingerprint)
  bytes.put_le32(crc.crc32c(0, bytes))
  bytes
}

pub fn SenderRecord.read(bytes: [u8], settings: Settings) -> SenderRecord fails BadRecord {
  claim never panics

  // Where each field begins, in the order that they're written.
  flag_at = saved_start_size
  office_origin_at = flag_at + flag_size
  confirmed_at = office_origin_at + u32_size
  confirmed_frames_at = confirmed_at + u64_size
  confirmed_fingerprint_at = confirmed_frames_at + u64_size
  unconfirmed_at = confirmed_fingerprint_at + u64_size
  fingerprint_at = unconfirmed_at + u64_size

  fields = fields_of(bytes, :sender, settings)
  if fields.size != fingerprint_at + u64_size { fail :damaged }
  SenderRecord {
    start: load_saved_start(fields, 0),
    office_origin: if fields[flag_at] == 0 { none } else { fields.load_le32(office_origin_at) },
    confirmed: load_size(fields, confirmed_at),
    confirmed_frames: load_size(fields, confirmed_frames_at),
    confirmed_fingerprint: fields.load_le64(confirmed_fingerprint_at),
    unconfirmed: load_size(fields, unconfirmed_at),
    fingerprint: fields.load_le64(fingerprint_at),
  }
}

pub data OfficeRecord {
  start: Start,
  partner: Start?,
  returned: Size,
  fingerprint: Fingerprint,
  needed: Index,
  partial: [u8],
}

pub fn OfficeRecord.write(self, settings: Settings) -> List<u8> {
  claim result.size <= 128 + @partial.size
  claim OfficeRecord.read(result, settings) == self

  var bytes = header(:office, settings)
  put_saved_start(@start, edit bytes)
  bytes.push(if @partner is none { 0 } else { 1 })
  put_saved_start(@partner else Start.first(0), edit bytes)
  bytes.put_le64(u64(@returned))
  bytes.put_le64(@fingerprint)
  bytes.put_le64(u64(@needed))
  bytes.put_le64(u64(@partial.size))
  bytes.extend(@partial)
  bytes.put_le32(crc.crc32c(0, bytes))
  bytes
}

pub fn OfficeRecord.read(bytes: [u8], settings: Settings) -> OfficeRecord fails BadRecord {
  claim never panics

  // Where each field begins, in the order that they're written.
  flag_at = saved_start_size
  partner_at = flag_at + flag_size
  returned_at = partner_at + saved_start_size
  fingerprint_at = returned_at + u64_size
  needed_at = fingerprint_at + u64_size
  partial_size_at = needed_at + u64_size
  partial_at = partial_size_at + u64_size

  fields = fields_of(bytes, :office, settings)
  if fields.size < partial_at { fail :damaged }
  if load_size(fields, partial_size_at) != fields.size - partial_at { fail :damaged }
  OfficeRecord {
    start: load_saved_start(fields, 0),
    partner: if fields[flag_at] == 0 { none } else { load_saved_start(fields, partner_at) },
    returned: load_size(fields, returned_at),
    fingerprint: fields.load_le64(fingerprint_at),
    needed: load_size(fields, needed_at),
    partial: fields[partial_at..],
  }
}

// The start that's made from the record of this one.
pub fn start_after(saved: Start, number: StartNumber) -> Start fails BadRecord {
  claim if succeeds { result.number == number and result.replaces(saved) }

  Start { ..saved, number, generation: saved.generation.checked_add(1) else fail :damaged }
}

fn header(end: End, settings: Settings) -> List<u8> {
  var bytes: List<u8> = [u8(Int(end))]
  bytes.put_le32(settings.link_id)
  bytes.put_le32(u32(settings.window))
  bytes.put_le32(u32(settings.number_count))
  bytes.put_le64(u64(settings.payload_size))
  bytes
}

// What's between the header and the checksum, if both of those are right.
fn fields_of(bytes: [u8], end: End, settings: Settings) -> [u8] fails BadRecord {
  from bytes

  if bytes.size < header_size + checksum_size { fail :damaged }
  checked = bytes[..bytes.size - checksum_size]
  if bytes.load_le32(checked.size) != crc.crc32c(0, checked) { fail :damaged }
  if (End.all.get(bytes[0]) else fail :damaged) != end { fail :other_end }
  if not bytes.starts_with(header(end, settings)) { fail :other_settings }
  checked[header_size..]
}

// A greeting leaves the number to its frame's header, but a record has all of a start.
fn put_saved_start(start: Start, edit bytes: List<u8>) {
  bytes.put_le32(start.number)
  bytes.put_le32(start.origin)
  bytes.put_le64(start.generation)
}

fn load_saved_start(fields: [u8], at: Size) -> Start {
  require at + saved_start_size <= fields.size

  Start {
    number: fields.load_le32(at),
    origin: fields.load_le32(at + u32_size),
    generation: fields.load_le64(at + 2 * u32_size),
  }
}

fn load_size(fields: [u8], at: Size) -> Size fails BadRecord {
  require at + u64_size <= fields.size

  Size.of(fields.load_le64(at)) else fail :damaged
}
