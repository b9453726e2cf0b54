// The sender's record, and starting from one.

part of sender

// The ids of the messages that `restart` has to be given with this record.
pub fn Sender.messages_needed(settings: Settings, record: [u8]) -> List<MessageId> fails BadRecord {
  claim if succeeds {
    SenderRecord.read(record, settings) returns saved
      and result.size == saved.unconfirmed
      and every at, id in result { id == saved.confirmed + at }
  }

  saved = SenderRecord.read(record, settings)
  List.filled_by(saved.unconfirmed, at => later(saved.confirmed, at))
}

// Starts from the record that was last saved, and carries on with the same office. `messages` are
// those that `messages_needed` lists, in that order.
pub fn Sender.restart(
  settings: Settings,
  start: StartNumber,
  record: [u8],
  take messages: List<List<u8>>,
  timing: Timing = Timing {},
) -> Sender fails BadRecord {
  require max(timing.first_timeout, timing.min_margin) <= timing.max_timeout_for(settings.max_delay)
  claim never panics except [later]
  claim if succeeds {
    SenderRecord.read(record, settings) returns saved
      and result.settings == settings
      and result.now == 0s
      and result.must_save
      and result.partner is none
      and result.flight.size() == 0
      and result.start.number == start
      and result.start.replaces(saved.start)
      and result.office_origin == saved.office_origin
      and result.outbox.confirmed == saved.confirmed
      and result.outbox.start_of(0) == saved.confirmed_frames
      and result.flight.oldest == saved.confirmed_frames
      and result.sent_earlier
        == (if saved.office_origin is none {
          saved.confirmed_frames
        } else {
          result.outbox.frame_count
        })
      and result.outbox.messages.size == old messages.size
      and every at, message in old messages { result.outbox.messages[at].bytes == message }
  }

  saved = SenderRecord.read(record, settings)
  first = saved.confirmed_frames
  if saved.confirmed > first { fail :damaged }
  if messages.size != saved.unconfirmed { fail :wrong_messages }
  var outbox =
    Outbox.after(settings.payload_size, saved.confirmed, first, saved.confirmed_fingerprint)
  for count, message in take messages {
    invariant outbox.messages.size == count and outbox.start_of(0) == first
    invariant every at in 0..count { outbox.messages[at].bytes == (old messages)[at] }

    _ = outbox.add(message)
  }

  if outbox.fingerprint != saved.fingerprint { fail :wrong_messages }

  Sender {
    settings,
    key: frame.link_key(settings),
    start: start_after(saved.start, start),
    office_origin: saved.office_origin,

    // A record doesn't say which pieces went after it was saved. But none goes until one that names
    // the office has been.
    sent_earlier: if saved.office_origin is none { first } else { outbox.frame_count },
    outbox,
    flight: Flight(settings.window, first),
    gate: ReuseGate(settings, first),
    schedule: ResendSchedule(Timer(timing, settings.max_delay, seed: start)),
  }
}

// What a later start needs to carry on from here, besides the messages that aren't confirmed. Save
// those first.
pub fn Sender.record(self) -> List<u8> {
  claim result.size <= 128
  claim SenderRecord.read(result, @settings) returns saved
    and saved.start == @start
    and saved.office_origin == @office_origin
    and saved.confirmed == @outbox.confirmed
    and saved.confirmed_frames == @outbox.start_of(0)
    and saved.unconfirmed == @outbox.messages.size

  SenderRecord {
    start: @start,
    office_origin: @office_origin,
    confirmed: @outbox.confirmed,
    confirmed_frames: @outbox.start_of(0),
    confirmed_fingerprint: @outbox.confirmed_fingerprint(),
    unconfirmed: @outbox.messages.size,
    fingerprint: @outbox.fingerprint,
  }.write(@settings)
}

// Says that `record()`, as it is now, has been saved.
pub fn Sender.mark_saved(edit self) { @must_save = false }
