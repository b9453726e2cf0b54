// A whole link, for the proof that its ends keep their promise to each other. Nothing imports it.
//
// It makes the calls that a caller does, on real Senders and Receivers. Its methods can be called
// in any order, so its claims hold whatever the radio drops, repeats, reorders or echoes. All
// that's asked of the radio is in the `require` of the methods in which an end hears something.
//
// It keeps every start of each end, and any of them can hear any frame. So a restart is just a new
// start, after which the old one happens never to be called again. These starts have no records,
// and carrying_on.stet covers those that do.

import ../proved { no_ack_is_mistaken, no_piece_is_mistaken }
import ./frame { Starts, decode, link_key }
import ./greeting { Hello, Start }
import ./numbering { Index, count_one, later }
import ./outbox { MessageId }
import ./receiver { Receiver }
import ./sender { CannotTakeBack, RadioDead, Sender }
import ./settings { Settings, StartNumber }
import ./stream { Stream, alike_pieces_join_alike, finished, messages_only_follow }
import ./timer { Timing }
import ./wire { as_hello, as_welcome, is_ack, is_between, is_piece, names, names_only_before }

type Role = hello | piece | ack

// A frame that an end transmitted. Its index is that of its piece, or of the one that it asks for.
data Broadcast {
  bytes: List<u8>,
  at: Duration,
  role: Role,
  starts: Starts,
  index: ProofOnly<Index>,
}

// One start of the sender, and the messages that it was given and hasn't given back.
type Harvester { sender: Sender, sent: List<List<u8>> = [] }

// One start of the receiver, and the messages that it returned.
type Office { receiver: Receiver, delivered: List<List<u8>> = [] }

pub type Link {
  settings: Settings,
  harvesters: Map<StartNumber, Harvester> = Map(),
  offices: Map<StartNumber, Office> = Map(),
  now: Duration = 0s,

  // All that was ever transmitted.
  air: List<Broadcast> = [],
}
  // The office gets my maps intact and in order, and never gets one twice. Each start of it gets
  // only the maps of one sender, whose only partner it is, so no other start gets them too.
  claim every start, office in @offices {
    office.delivered.is_empty()
      or (office.receiver.partner is some(partner)
        and @harvesters.get(partner.number) is some(harvester)
        and harvester.sender.partner == Start.first(start)
        and office.delivered.is_prefix_of(harvester.sent))
  }

  // A map is only called confirmed once the office has it.
  claim every start, harvester in @harvesters {
    harvester.sender.confirmed() <= @delivered_from(start).size
  }

  // The sender only stops resending a frame once the office has it.
  claim every _, harvester in @harvesters {
    every index in 0..harvester.sender.flight.sent() {
      harvester.sender.flight.is_waiting(index)
        or (harvester.sender.partner is some(partner)
          and @offices.get(partner.number) is some(office)
          and office.receiver.inbox.has(index))
    }
  }

  // No map is lost: the office has it, or else the sender can give it back.
  claim every start, harvester in @harvesters {
    every id in @delivered_from(start).size..harvester.sent.size {
      harvester.sender.message(id) is some(bytes) and bytes == harvester.sent[id]
    }
  }

  // Once all the pieces have been heard, the office has every map.
  claim every _, office in @offices {
    if office.receiver.partner is some(partner)
        and @harvesters.get(partner.number) is some(harvester)
        and office.receiver.inbox.needed == harvester.sender.outbox.frame_count {
      office.delivered == harvester.sent
    }
  }

  // The rest is why those stay true.
  claim @now >= 0s
  claim every start, harvester in @harvesters {
    sender = harvester.sender
    sender.settings == @settings
      and sender.start == Start.first(start)
      and (sender.partner is not none or (sender.is_new() and sender.flight.sent() == 0))
      and sender.sent_earlier == 0
      and sender.now <= @now
      and sender.outbox.added == harvester.sent
  }

  claim every start, office in @offices {
    office.receiver.settings == @settings and office.receiver.start == Start.first(start)
  }

  claim every start, harvester in @harvesters {
    if harvester.sender.partner is some(partner) {
      partner.is_first()
        and @offices.get(partner.number) is some(office)
        and office.receiver.partner == Start.first(start)
        and harvester.sender.flight.oldest <= office.receiver.inbox.needed
    }
  }

  claim every _, office in @offices {
    if office.receiver.partner is some(partner) {
      partner.is_first()
        and @harvesters.get(partner.number) is some(harvester)
        and has_only_from(office, harvester.sender)
    } else {
      office.receiver.inbox.follows(Stream {}) and office.delivered.is_empty()
    }
  }

  claim every frame in @air { frame.at <= @now and @is_truthful(frame) }
  claim every frame in @air {
    if frame.role is not :hello
        and @harvesters.get(frame.starts.sender) is some(harvester)
        and (harvester.sender.partner is none
          or harvester.sender.partner == Start.first(frame.starts.receiver)) {
      harvester.sender.gate.protects(frame.index, frame.at, @now)
    }
  }

// The maps of one start of the sender that the office has.
spec fn Link.delivered_from(self, start: StartNumber) -> [[u8]] {
  if @harvesters.get(start) is some(harvester)
      and harvester.sender.partner is some(partner)
      and @offices.get(partner.number) is some(office)
      and office.receiver.partner == Start.first(start) {
    office.delivered
  } else {
    []
  }
}

// Whether all that an office has is pieces that this sender sent to it.
spec fn has_only_from(office: Office, sender: Sender) -> Bool {
  inbox = office.receiver.inbox
  sent_to_it = if sender.partner == office.receiver.start { sender.flight.sent() } else { 0 }
  inbox.follows(sender.outbox.stream)
    and office.delivered == finished(sender.outbox.stream, inbox.needed)
    and inbox.needed <= sent_to_it
    and every index: Int {
      if inbox.has(index) { index < sent_to_it }
    }
}

// A piece is one that a sender has sent to its partner, and an acknowledgment only names what its
// receiver has.
spec fn Link.is_truthful(self, frame: Broadcast) -> Bool {
  harvester = @harvesters.get(frame.starts.sender) else return false
  if frame.role is :hello {
    return as_hello(frame.bytes, @settings)
      == Hello { sender: harvester.sender.start, office_origin: none }
  }

  office = @offices.get(frame.starts.receiver) else return false
  sender = harvester.sender
  receiver = office.receiver
  is_between(frame.bytes, @settings, sender.start, receiver.start)
    and receiver.partner == Start.first(frame.starts.sender)
    and if frame.role is :ack {
      is_ack(frame.bytes, @settings, frame.index)
        and frame.index <= receiver.inbox.needed
        and every index: Int {
          if names(frame.bytes, @settings, frame.index, index) { receiver.inbox.has(index) }
        }
    } else {
      sender.partner == Start.first(frame.starts.receiver)
        and is_piece(frame.bytes, @settings, sender.outbox.stream, frame.index)
        and frame.index < sender.flight.sent()
    }
}

pub fn Link.new(settings: Settings) -> Link { Link { settings } }

pub fn Link.start_sender(edit self, start: StartNumber, timing: Timing) {
  require not @harvesters.has(start)

  @harvesters[start] = Harvester { sender: Sender(@settings, start, timing) }
}

pub fn Link.start_office(edit self, start: StartNumber) {
  require not @offices.has(start)

  @offices[start] = Office { receiver: Receiver(@settings, start) }
}

pub fn Link.wait(edit self, time: Duration) {
  require time >= 0s

  @now += time
}

pub fn Link.resume(edit self, start: StartNumber) {
  require @harvesters.has(start)
  claim never panics

  @harvesters[start].sender.resume(@now)
}

pub fn Link.send(edit self, start: StartNumber, message: List<u8>) -> MessageId {
  require @harvesters.has(start)
  spec before = (old @harvesters)[start]

  claim result == before.sent.size and @harvesters[start].sent == before.sent + [message]

  edit harvester = @harvesters[start]
  id = harvester.sender.send(message)
  spec stream = before.sender.outbox.stream
  prove every _, office in @offices {
    if has_only_from(office, before.sender) { has_only_from(office, harvester.sender) }
  } by {
    alike_pieces_join_alike(stream, harvester.sender.outbox.stream, office.receiver.inbox.needed)
  }

  harvester.sent.push(message)
  id
}

pub fn Link.take_back(edit self, start: StartNumber, id: MessageId) -> List<List<u8>>
    fails CannotTakeBack {
  require @harvesters.has(start)
  spec before = (old @harvesters)[start]

  // It works for just the unconfirmed maps that have had no piece transmitted.
  claim succeeds
    == (before.sender.confirmed() <= id < before.sent.size
      and before.sender.outbox.start_of(id - before.sender.confirmed())
        >= before.sender.flight.sent())

  // Those maps are no longer among the ones that an office can get.
  claim if succeeds {
    @harvesters[start].sent == before.sent[..id] and result == before.sent[id..]
  }

  edit harvester = @harvesters[start]
  taken = harvester.sender.take_back(id)
  spec stream = before.sender.outbox.stream
  prove every _, office in @offices {
    if has_only_from(office, before.sender) { has_only_from(office, harvester.sender) }
  } by {
    alike_pieces_join_alike(harvester.sender.outbox.stream, stream, office.receiver.inbox.needed)
  }

  prove every _, office in @offices {
    if has_only_from(office, harvester.sender) {
      office.delivered.is_prefix_of(harvester.sender.outbox.added)
    }
  } by {
    spec outbox = harvester.sender.outbox
    messages_only_follow(outbox.stream, office.receiver.inbox.needed, outbox.frame_count)
  }

  harvester.sent.truncate(id)
  taken
}

pub fn Link.sender_transmits(edit self, start: StartNumber) fails RadioDead {
  require @harvesters.has(start)
  spec before = (old @harvesters)[start].sender

  claim never panics except [later, count_one]
  claim fails == before.is_dead_at(@now)

  // The report lists the maps that aren't confirmed, and the office has all that it leaves out.
  claim if fails RadioDead(dead) {
    sent = @harvesters[start].sent
    confirmed = @harvesters[start].sender.confirmed()
    dead.unconfirmed.size == sent.size - confirmed
      and (every at, id in dead.unconfirmed { id == confirmed + at })
      and every id in @delivered_from(start).size..sent.size {
        dead.unconfirmed[id - confirmed] == id
      }
  }

  // Transmitting more doesn't put the report off, or bring it forward.
  claim if before.awaits_answer() {
    every time: Duration {
      @harvesters[start].sender.is_dead_at(time) == before.is_dead_at(time)
    }
  }

  // It doesn't sit on a new frame that the window and the gate have room for.
  claim if succeeds and before.may_send_new() { @air.size == old @air.size + 1 }

  edit sender = @harvesters[start].sender
  bytes = copy (sender.next_frame(@now) else return)
  role: Role = if sender.is_calling { :hello } else { :piece }
  starts = Starts { sender: start, receiver: sender.partner?.number else 0 }
  @air.push(Broadcast { bytes, at: @now, role, starts, index: sender.written })
}

pub fn Link.office_transmits(edit self, start: StartNumber) {
  require @offices.has(start)
  spec before = (old @offices)[start].receiver

  claim never panics

  // If an answer is due, it names all that the receiver has.
  claim @air.size == old @air.size + if before.is_ack_due { 1 } else { 0 }
  claim if before.is_ack_due {
    ack = @air[@air.size - 1]
    ack.role is :ack and ack.index == before.inbox.needed and every index: Index {
      names(ack.bytes, @settings, ack.index, index) == before.inbox.has(index)
    }
  }

  edit receiver = @offices[start].receiver
  bytes = copy (receiver.next_frame() else return)
  starts = Starts { sender: receiver.partner?.number else never, receiver: start }
  @air.push(Broadcast {
    bytes,
    at: @now,
    role: :ack,
    starts,
    index: proof_only(receiver.inbox.needed),
  })
}

// Whether the radio could still deliver the frame at this position in `air`.
pub fn Link.is_on_air(self, at: Size) -> Bool {
  at < @air.size and @now - @air[at].at <= @settings.max_delay
}

pub fn Link.office_hears(edit self, start: StartNumber, at: Size) {
  require @offices.has(start), @is_on_air(at)

  // No piece that's meant for it is refused, or left unanswered.
  claim if @air[at].role is :piece and @air[at].starts.receiver == start {
    @offices[start].receiver.inbox.has(@air[at].index) and @offices[start].receiver.is_ack_due
  }

  frame = @air[at]
  spec sender = @harvesters[frame.starts.sender].sender
  edit office = @offices[start]
  proof if frame.role is :piece and frame.starts.receiver == start {
    no_piece_is_mistaken(
      @settings,
      sender.gate,
      sender.flight.sent(),
      office.receiver.inbox.needed,
      frame.index,
    )
  }

  office.delivered.append(office.receiver.receive(frame.bytes))
  proof if sender.partner == Start.first(start) {
    keeps_promise(sender, office.receiver.inbox.needed)
  }
}

pub fn Link.sender_hears(edit self, start: StartNumber, at: Size) {
  require @harvesters.has(start), @is_on_air(at)
  spec heard = (old @air)[at]
  spec partner = (old @harvesters)[start].sender.partner
  spec is_for_it = heard.role is :ack
    and heard.starts.sender == start
    and (partner is none or partner == Start.first(heard.starts.receiver))

  // No acknowledgment from its partner is refused, and one of the last piece confirms every map.
  claim if is_for_it {
    @harvesters[start].sender.partner == Start.first(heard.starts.receiver)
  }

  claim if is_for_it { @harvesters[start].sender.flight.oldest >= heard.index }
  claim if is_for_it and heard.index == @harvesters[start].sender.outbox.frame_count {
    @harvesters[start].sender.confirmed() == @harvesters[start].sent.size
  }

  edit sender = @harvesters[start].sender
  proof if is_for_it {
    no_ack_is_mistaken(
      @settings,
      sender.gate,
      sender.flight.sent(),
      sender.flight.oldest,
      heard.index,
    )
  }

  spec before = sender
  sender.receive(@air[at].bytes, @now)

  prove as_welcome(heard.bytes, @settings) is none

  // It either ignores the frame, or stops waiting for just some pieces that its partner has.
  prove if not is_for_it {
    sender.partner == before.partner
      and identical(sender.flight, before.flight)
      and identical(sender.outbox, before.outbox)
  }

  proof if is_for_it {
    spec inbox = @offices[heard.starts.receiver].receiver.inbox
    prove sender.partner == Start.first(heard.starts.receiver)
    prove names_only_before(heard.bytes, @settings, heard.index, sender.flight.sent())
    prove every index in 0..sender.flight.sent() {
      sender.flight.is_waiting(index) or inbox.has(index)
    }

    keeps_promise(sender, inbox.needed)
  }
}

pub fn Link.office_hears_noise(edit self, start: StartNumber, bytes: [u8]) {
  require @offices.has(start), decode(bytes, link_key(@settings)) is none

  edit office = @offices[start]
  office.delivered.append(office.receiver.receive(bytes))
}

pub fn Link.sender_hears_noise(edit self, start: StartNumber, bytes: [u8]) {
  require @harvesters.has(start), decode(bytes, link_key(@settings)) is none

  @harvesters[start].sender.receive(bytes, @now)
}

// The pieces before `needed` come to the first of the messages sent, including all that are
// confirmed.
proof fn keeps_promise(sender: Sender, needed: Index) {
  require sender.flight.oldest <= needed <= sender.flight.sent()

  spec outbox = sender.outbox

  claim finished(outbox.stream, needed).is_prefix_of(outbox.added)
  claim outbox.confirmed <= finished(outbox.stream, needed).size

  messages_only_follow(outbox.stream, needed, outbox.frame_count)
  messages_only_follow(outbox.stream, outbox.start_of(0), needed)
}
