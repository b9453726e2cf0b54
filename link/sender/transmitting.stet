// Which frame the sender transmits next and when, and when it reports the radio dead.

part of sender

type Outgoing = hello | piece(Index)

// Returns the next frame to transmit, if one is due. Call it whenever the radio is free, until it
// returns none, and transmit the frame at once, since its timer is running. If `must_save` is true,
// save first.
//
// Once the radio is dead, this fails until `resume` is called or a late acknowledgment comes.
pub fn Sender.next_frame(edit self, now: Duration) -> edit [u8]? fails RadioDead {
  require now >= @now

  match try @choose_frame(now) {
    :hello => @write_hello()
    :piece(index) => @write_piece(index)
  }

  @frame_bytes[..]
}

fn Sender.write_hello(edit self) {
  claim never panics
  claim terminates
  claim as_hello(@frame_bytes, @settings) == Hello { sender: @start, office_origin: @office_origin }
  claim identical(self, Sender { ..old self, frame_bytes: @frame_bytes })

  Hello { sender: @start, office_origin: @office_origin }.write(@key, edit @frame_bytes)
}

fn Sender.write_piece(edit self, index: Index) {
  proved require @flight.is_waiting(index)
  claim never panics
  claim terminates
  claim is_piece(@frame_bytes, @settings, @outbox.stream, index) and @written == index
  claim is_between(@frame_bytes, @settings, @start, @partner)
  claim identical(self, Sender { ..old self, frame_bytes: @frame_bytes, written: @written })

  @written = proof_only(index)
  message = @outbox.message_with(index)
  piece = Frame {
    kind: if message.is_last(index) { :last_piece } else { :piece },
    number: number_of(index, @settings.number_count),
    starts: Starts { sender: @start.number, receiver: @partner?.number else never },
    body: message.piece(index),
  }

  frame.encode(piece, @key, edit @frame_bytes)
}

// Picks the frame that's due, and records that it's transmitted. A piece that's lost comes before a
// new one, and a new one before the resend that silence brings, since its answer shows as much.
fn Sender.choose_frame(edit self, now: Duration) -> Outgoing? fails RadioDead {
  claim fails == (old self).is_dead_at(now)
  claim if fails RadioDead(dead) { @lists_unconfirmed(dead.unconfirmed) }
  claim if fails { identical(self, Sender { ..old self, now }) }

  // The wait for news starts with the first frame in flight. No other frame starts it again.
  claim @waiting_since
    == if not (old self).awaits_answer() and @awaits_answer() { now } else { old @waiting_since }

  claim if succeeds and result is some(:piece(index)) { @flight.is_waiting(index) }
  claim if succeeds and (old self).may_send_new() { result is some(:piece(_)) }
  claim if (old self).has_to_call() { succeeds and result is some(:hello) }
  claim identical(@outbox, old @outbox) and @now == now and @partner == old @partner
  claim @must_save == old @must_save
  claim @gate.protects_all_of(old @gate, now)

  // Silence alone never holds up a new piece, or doubles the timeout when there's one to send.
  claim if succeeds and (old self).may_send_new() and not (old @flight).has_evidence_of_loss() {
    result is some(:piece(index))
      and index == (old @flight).sent()
      and identical(@schedule.timer, old @schedule.timer)
      and @schedule.silent_since == now
  }

  // Nothing is confirmed, and the frame that's picked is the only one that may be new.
  claim @flight.oldest == old @flight.oldest and @flight.size() >= (old @flight).size()
  claim if succeeds {
    every index: Index {
      @flight.is_waiting(index)
        == ((old @flight).is_waiting(index) or result == Outgoing.piece(index))
    }
  }

  claim every index in (old @flight).sent()..@flight.sent() { @flight.is_waiting(index) }
  claim never panics except [later, count_one]
  claim terminates

  @now = now
  if @give_up_at() is some(limit) and now >= limit {
    fail RadioDead { unconfirmed: @unconfirmed() }
  }

  @gate.update(@flight.oldest, now)
  can_send_new = @has_new_piece() and @gate.allows(@flight.end())
  is_resend_due = @resend_at() is some(due) and now >= due
  if is_resend_due and (@flight.has_evidence_of_loss() or not can_send_new) {
    @schedule.note_resend(@flight, now)
    count_one(edit @counts.resends)
    if @is_calling { return :hello }
    return :piece(@flight.resend(now))
  }

  if not can_send_new and not @has_to_call() { return none }
  @schedule.note_new_frame(now, breaks_silence: is_resend_due)
  if not @awaits_answer() { @waiting_since = now }
  if @has_to_call() {
    @is_calling = true
    return :hello
  }

  count_one(edit @counts.pieces)
  piece = @outbox.message_with(@flight.end()).piece(@flight.end())
  :piece(@flight.send_new(piece.size + frame.overhead, now))
}

// Gives a dead radio another give_up_after to come back. The link carries on where it was, so no
// message is delivered twice, as one could be if it were sent again.
pub fn Sender.resume(edit self, now: Duration) {
  require now >= @now
  claim identical(self, Sender { ..old self, now, waiting_since: now })

  @now = now
  @waiting_since = now
}

// When to call next_frame again if nothing is received or sent first. That may be in the past.
// It's none once every message is confirmed or taken back.
pub fn Sender.wake_at(self) -> Duration? {
  claim (result is none) == @outbox.messages.is_empty()

  // A caller that sleeps until then doesn't hear late of a dead radio.
  claim every now: Duration {
    if @is_dead_at(now) { result is some(due) and due <= now }
  }

  earlier(earlier(@new_frame_at(), @resend_at()), @give_up_at())
}

fn earlier(a: Duration?, b: Duration?) -> Duration? {
  if a is some(first) and b is some(second) { min(first, second) } else { a else b }
}

// Whether frames have waited for the whole of the caller's give_up_after, with no news.
pub spec fn Sender.is_dead_at(self, now: Duration) -> Bool {
  (@is_calling or @flight.size() > 0)
    and now >= @waiting_since + @schedule.timer.timing.give_up_after
}

internal fn Sender.awaits_answer(self) -> Bool { @is_calling or @flight.size() > 0 }

fn Sender.give_up_at(self) -> Duration? {
  if @awaits_answer() { @waiting_since + @schedule.timer.timing.give_up_after } else { none }
}

// Whether the first hello is due.
fn Sender.has_to_call(self) -> Bool {
  @partner is none and not @is_calling and not @outbox.messages.is_empty()
}

fn Sender.new_frame_at(self) -> Duration? {
  if @has_to_call() { return @now }
  if not @has_new_piece() { return none }
  if @gate.allows(@flight.end()) { @now } else { @gate.opens_at() }
}

// Whether a piece has yet to be sent to its partner, and both the window and the gate have room.
pub spec fn Sender.may_send_new(self) -> Bool {
  @partner is not none
    and @flight.sent() < @outbox.frame_count
    and @flight.size() < @settings.window
    and @flight.sent() < @gate.expired + @settings.number_count - @settings.window
}

fn Sender.has_new_piece(self) -> Bool {
  @partner is not none and @flight.has_room() and @flight.end() < @outbox.frame_count
}

fn Sender.resend_at(self) -> Duration? {
  if @is_calling { @schedule.hello_due_at() } else { @schedule.piece_due_at(@flight) }
}
