// One sender and its office, either of which may lose power at any time. It's here for the proof
// that they keep their promise to each other all the same, and nothing imports it.
//
// As in whole.stet, it makes a caller's calls on real ends, in any order, and all that's asked of
// it is in its methods' `require` lines. An end only transmits if it isn't asking for a save. It
// restarts from the record that it last saved, and the radio keeps the frames of all its starts.

import ./frame { decode, link_key }
import ./greeting { Start, are_both_first }
import ./numbering { Index, is_piece_clear }
import ./outbox { MessageId, Outbox, confirms_from_all, has_piece_of_all, is_cut_alike }
import ./receiver { Receiver }
import ./record { BadRecord }
import ./sender { CannotTakeBack, RadioDead, Sender }
import ./settings { Settings, StartNumber }
import ./stream {
  alike_pieces_join_alike, are_alike_before, finished, messages_only_follow, unfinished,
}
import ./timer { Timing }
import ./wire {
  as_hello, as_welcome, is_ack, is_between, is_from_sender, is_piece, names_only_before,
}
import ../proved { no_ack_is_mistaken }

type Role = hello | welcome | piece | ack

// A frame that an end transmitted. Its index is that of its piece, or of the one that it asks for.
// A hello is for no start of the office in particular.
data Broadcast {
  bytes: List<u8>,
  at: Duration,
  role: Role,
  sender: Start,
  office: Start,
  index: ProofOnly<Index>,
}

// The sender, and all the maps that it or its earlier starts have queued and not taken back.
// They're in an outbox of their own, which is never released, so that they come with their pieces.
type Harvester { sender: Sender, maps: Outbox, started_at: Duration = 0s }

// Each start of the sender has its own clock.
fn Harvester.clock(self, now: Duration) -> Duration { now - @started_at }

// The receiver, and all the maps that it or its earlier starts have returned.
type Office { receiver: Receiver, maps: List<List<u8>> = [] }

pub type Farm {
  settings: Settings,
  harvester: Harvester,
  office: Office,

  // Each end as it was when it last saved. All that a restart takes from it is its record and maps.
  saved_harvester: Harvester,
  saved_office: Office,

  // Every start of each end, by its number.
  sender_starts: Map<StartNumber, Start>,
  office_starts: Map<StartNumber, Start>,
  now: Duration = 0s,

  // All that was ever transmitted.
  air: List<Broadcast> = [],

  // The furthest frame that the running sender's partner has asked it for.
  acknowledged: Index = 0,

  // The first frame that the office's partner hasn't sent it.
  front: Index = 0,
}
  // The office receives my maps whole, in order and once each.
  claim @saved_office.maps.is_prefix_of(@office.maps)
  claim @office.maps.is_prefix_of(@saved_harvester.maps.added)

  // It never gets a map that I took back, unless the sender loses power before it saves that.
  claim @office.maps.is_prefix_of(@harvester.maps.added)

  // No map is confirmed until the office has saved it.
  claim @harvester.sender.confirmed() <= @saved_office.maps.size
  claim @saved_harvester.sender.confirmed() <= @saved_office.maps.size

  // The office's count goes on across restarts.
  claim @office.receiver.returned == @office.maps.size

  // The rest is why those stay true. First, what each end has, and has saved.
  claim @now >= 0s
  claim @is_sound(@harvester) and @is_sound(@saved_harvester)
  claim @has_joined_saved_pieces(@office) and @has_joined_saved_pieces(@saved_office)
  claim @office.receiver.inbox.follows(@saved_harvester.maps.stream)
  claim are_alike_before(@saved_harvester.maps.stream, @harvester.maps.stream, @front)
  claim @harvester.sender.must_save
    or (@saved_harvester.sender.start == @harvester.sender.start
      and @saved_harvester.sender.office_origin == @harvester.sender.office_origin
      and @saved_harvester.maps.stream == @harvester.maps.stream)
  claim @saved_office.receiver.inbox.needed <= @office.receiver.inbox.needed
  claim @office.receiver.must_save
    or (@saved_office.receiver.start == @office.receiver.start
      and @saved_office.maps.size == @office.maps.size
      and @office.receiver.opening.needed <= @saved_office.receiver.inbox.needed)
  claim @harvester.sender.flight.oldest <= @acknowledged <= @harvester.sender.flight.sent()
  claim finished(@harvester.maps.stream, @acknowledged).size <= @saved_office.maps.size

  // The office can get no frame that the sender, or its next start, is sure of stopping.
  claim @front <= max(@harvester.sender.sent_earlier, @harvester.sender.flight.sent())
  claim if @saved_harvester.sender.office_origin is none { @front == 0 }
  claim if @harvester.sender.office_origin is none { @front == 0 }

  // A start that anyone has heard of is the running one, or of an earlier generation.
  claim @sender_starts.get(@harvester.sender.start.number) == @harvester.sender.start
  claim @office_starts.get(@office.receiver.start.number) == @office.receiver.start
  claim is_at_or_before(@saved_harvester.sender.start, @harvester.sender.start)
  claim is_at_or_before(@saved_office.receiver.start, @office.receiver.start)
  claim if @harvester.sender.partner is some(office) { @is_known_office(office) }
  claim if @office.receiver.partner is some(sender) { @is_known_sender(sender) }
  claim if @saved_office.receiver.partner is some(sender) { @is_known_sender(sender) }

  // Where the running starts are, before and after they've met.
  claim if @harvester.sender.partner is none and @harvester.sender.start.is_first() {
    @harvester.sender.flight.sent() == 0
  }

  claim if @office.receiver.partner is none and @office.receiver.start.is_first() {
    @office.receiver.inbox.needed == 0
  }

  claim @office.receiver.inbox.needed <= @front
  claim every index: Int {
    if @office.receiver.inbox.has(index) { index < @front }
  }

  claim if @have_met() {
    @office.receiver.partner == @harvester.sender.start
      and @harvester.sender.flight.oldest <= @office.receiver.inbox.needed
      and @harvester.sender.flight.sent() == @front
  }

  claim if @office.receiver.partner == @harvester.sender.start and not @have_met() {
    @office.receiver.opening.needed == @front
      and if are_both_first(@harvester.sender.start, @office.receiver.start) {
        @front == 0
      } else {
        @office.receiver.owed is not :ack
      }
  }

  // What's in the air.
  claim every frame in @air { frame.at <= @now and @is_known_sender(frame.sender) }
  claim every frame in @air { frame.role is :hello or @is_known_office(frame.office) }
  claim every frame in @air { @says_so(frame) }
  claim every frame in @air {
    if frame.role is :welcome { frame.index <= @saved_office.receiver.inbox.needed }
  }

  claim every frame in @air {
    if frame.role is :welcome and frame.sender == @harvester.sender.start {
      @harvester.sender.partner is not none or @front <= frame.index
    }
  }

  claim every frame in @air {
    if frame.role is :piece | :ack and frame.sender == @harvester.sender.start {
      @suits_sender(frame)
    }
  }

  claim every frame in @air {
    if frame.role is :piece and frame.office == @office.receiver.start { @suits_office(frame) }
  }

  claim every frame in @air {
    if frame.role is not :hello
        and frame.sender == @harvester.sender.start
        and frame.office == @office.receiver.start {
      @suits_both(frame)
    }
  }

spec fn Farm.is_sound(self, harvester: Harvester) -> Bool {
  harvester.sender.settings == @settings
    and 0s <= harvester.started_at <= @now
    and harvester.sender.now <= harvester.clock(@now)
    and harvester.sender.outbox.matches_full_history(harvester.maps)
}

// Whether all that an office has joined is pieces of maps that the sender has saved. What it held
// early when it saved isn't in its record, and may have been taken back since.
spec fn Farm.has_joined_saved_pieces(self, office: Office) -> Bool {
  stream = @saved_harvester.maps.stream
  office.receiver.settings == @settings
    and office.receiver.inbox.needed <= stream.pieces.size
    and office.receiver.inbox.partial == unfinished(stream, office.receiver.inbox.needed)
    and office.maps == finished(stream, office.receiver.inbox.needed)
    and office.receiver.returned == office.maps.size
}

spec fn is_at_or_before(start: Start, running: Start) -> Bool {
  start == running or start.generation < running.generation
}

spec fn Farm.is_known_sender(self, start: Start) -> Bool {
  @sender_starts.get(start.number) == start
    and is_at_or_before(start, @saved_harvester.sender.start)
}

spec fn Farm.is_known_office(self, start: Start) -> Bool {
  @office_starts.get(start.number) == start and is_at_or_before(start, @saved_office.receiver.start)
}

// Whether the running sender works with the running office.
fn Farm.have_met(self) -> Bool { @harvester.sender.partner == @office.receiver.start }

// Whether a frame's bytes say what's noted of it.
spec fn Farm.says_so(self, frame: Broadcast) -> Bool {
  match frame.role {
    :hello => as_hello(frame.bytes, @settings)?.sender == frame.sender
    :welcome => as_welcome(frame.bytes, @settings) is some(welcome)
      and welcome.sender == frame.sender
      and welcome.office == frame.office
      and welcome.progress.needed == frame.index
      and not are_both_first(frame.sender, frame.office)
    :piece => is_between(frame.bytes, @settings, frame.sender, frame.office)
      and is_from_sender(frame.bytes, @settings)
    :ack => is_between(frame.bytes, @settings, frame.sender, frame.office)
      and is_ack(frame.bytes, @settings, frame.index)
  }
}

// The running sender has exchanged no piece or acknowledgment with a start whose welcome it has yet
// to take. For those that it has exchanged with its partner, the gate is holding the number.
spec fn Farm.suits_sender(self, frame: Broadcast) -> Bool {
  sender = @harvester.sender
  is_met = sender.partner is some(partner) and frame.office.generation <= partner.generation
  (is_met or (frame.role is :ack and are_both_first(frame.sender, frame.office)))
    and if sender.partner is none or sender.partner == frame.office {
      sender.gate.protects(frame.index, @harvester.clock(frame.at), @harvester.clock(@now))
        and (frame.role is :piece
          or (frame.index <= @acknowledged
            and names_only_before(frame.bytes, @settings, frame.index, sender.flight.sent())))
    }
}

// No piece for the running office is from a start that it has yet to meet. If it's from its
// partner, which may have lost power since, it's of a saved map, and is near enough to be read as
// it was meant. Any other may be of a map that was taken back.
spec fn Farm.suits_office(self, frame: Broadcast) -> Bool {
  @office.receiver.partner is some(partner)
    and frame.sender.generation <= partner.generation
    and if frame.sender == partner {
      is_piece(frame.bytes, @settings, @saved_harvester.maps.stream, frame.index)
        and frame.index < min(@front, @office.receiver.inbox.needed + @settings.window)
        and (@now - frame.at > @settings.max_delay
          or @front - frame.index <= @settings.number_count - @settings.window)
    }
}

spec fn Farm.suits_both(self, frame: Broadcast) -> Bool {
  receiver = @office.receiver
  receiver.partner == frame.sender and match frame.role {
    :welcome => frame.index == receiver.opening.needed
    :ack => frame.index <= receiver.inbox.needed
    else => @have_met()
  }
}

// Neither end transmits before its first save, so one that loses power before that just starts
// anew.
pub fn Farm.new(
  settings: Settings,
  sender: StartNumber,
  office: StartNumber,
  timing: Timing,
) -> Farm {
  harvester = Harvester {
    sender: Sender(settings, sender, timing),
    maps: Outbox(settings.payload_size),
  }

  Farm {
    settings,
    harvester,
    office: Office { receiver: Receiver(settings, office) },
    saved_harvester: harvester,
    saved_office: Office { receiver: Receiver(settings, office) },
    sender_starts: Map.of_pairs([(sender, Start.first(sender))]),
    office_starts: Map.of_pairs([(office, Start.first(office))]),
  }
}

pub fn Farm.wait(edit self, time: Duration) {
  require time >= 0s

  @now += time
}

pub fn Farm.resume(edit self) { @harvester.sender.resume(@harvester.clock(@now)) }

pub fn Farm.send(edit self, map: List<u8>) -> MessageId {
  // Ids go on counting.
  claim result == old @harvester.maps.added.size
  claim @harvester.maps.added == old @harvester.maps.added + [map]

  spec before = @harvester.maps.stream
  _ = @harvester.maps.add(map)
  proof alike_pieces_join_alike(before, @harvester.maps.stream, @acknowledged)
  @harvester.sender.send(map)
}

pub fn Farm.take_back(edit self, id: MessageId) -> List<List<u8>> fails CannotTakeBack {
  claim if succeeds {
    @harvester.maps.added.size == id and old @harvester.maps.added == @harvester.maps.added + result
  }

  spec before = @harvester.maps.stream
  taken = @harvester.sender.take_back(id)
  _ = @harvester.maps.take_back(id)
  spec left = @harvester.maps.stream
  prove @harvester.sender.outbox.matches_full_history(@harvester.maps)
  proof alike_pieces_join_alike(left, before, @acknowledged)
  proof alike_pieces_join_alike(@saved_harvester.maps.stream, left, @office.receiver.inbox.needed)
  proof messages_only_follow(left, @office.receiver.inbox.needed, @harvester.maps.frame_count)
  taken
}

pub fn Farm.sender_saves(edit self) {
  claim @saved_harvester.maps.added == @harvester.maps.added

  spec before = @saved_harvester.maps.stream
  proof alike_pieces_join_alike(before, @harvester.maps.stream, @office.receiver.inbox.needed)
  proof alike_pieces_join_alike(before, @harvester.maps.stream, @saved_office.receiver.inbox.needed)
  @saved_harvester = @harvester
  @harvester.sender.mark_saved()
}

pub fn Farm.office_saves(edit self) {
  claim @saved_office.maps == @office.maps

  @saved_office = @office
  @office.receiver.mark_saved()
}

// What was queued or taken back since the last save is forgotten.
pub fn Farm.sender_restarts(edit self, number: StartNumber, timing: Timing) fails BadRecord {
  require not @sender_starts.has(number)
  claim if succeeds { @harvester.maps.added == @saved_harvester.maps.added }

  saved = @saved_harvester
  first = saved.sender.confirmed()
  maps =
    List.filled_by(saved.maps.messages.size - first, at => saved.maps.messages[first + at].bytes)
  sender = Sender.restart(@settings, number, saved.sender.record(), maps, timing)
  prove sender.confirmed() == first and sender.start.replaces(saved.sender.start)
  proof is_cut_alike(sender.outbox, saved.sender.outbox, sender.outbox.messages.size)
  prove sender.outbox.has_last_messages_of(saved.sender.outbox)
  prove sender.outbox.matches_full_history(saved.maps)
  proof confirms_from_all(sender.outbox, saved.maps)
  @sender_starts[number] = sender.start
  @acknowledged = sender.flight.oldest
  @harvester = Harvester { sender, maps: saved.maps, started_at: @now }
}

// Maps that were returned since the last save are forgotten.
pub fn Farm.office_restarts(edit self, number: StartNumber) fails BadRecord {
  require not @office_starts.has(number)
  claim if succeeds { @office.maps == @saved_office.maps }

  receiver = Receiver.restart(@settings, number, @saved_office.receiver.record())
  @office_starts[number] = receiver.start
  @front = receiver.inbox.needed
  @office = Office { receiver, maps: @saved_office.maps }
}

pub fn Farm.sender_transmits(edit self) fails RadioDead {
  require not @harvester.sender.must_save
  claim fails == (old @harvester).sender.is_dead_at((old @harvester).clock(@now))

  // The report lists just the maps that aren't confirmed, whichever start queued them.
  claim if fails RadioDead(dead) {
    confirmed = @harvester.sender.confirmed()
    dead.unconfirmed.size == @harvester.maps.added.size - confirmed
      and every at, id in dead.unconfirmed { id == confirmed + at }
  }

  have_met = @have_met()
  now = @harvester.clock(@now)
  edit sender = @harvester.sender
  bytes = copy (sender.next_frame(now) else return)
  role: Role = if sender.is_calling { :hello } else { :piece }
  proof if role is :piece {
    has_piece_of_all(sender.outbox, @harvester.maps, sender.written)
  }

  if have_met { @front = sender.flight.end() }
  office = sender.partner else Start.first(0)
  @air.push(Broadcast {
    bytes,
    at: @now,
    role,
    sender: sender.start,
    office,
    index: sender.written,
  })
}

pub fn Farm.office_transmits(edit self) {
  require not @office.receiver.must_save

  have_met = @have_met()
  edit receiver = @office.receiver
  role: Role = if receiver.owed is :welcome { :welcome } else { :ack }
  index = if receiver.owed is :welcome { receiver.opening.needed } else { receiver.inbox.needed }
  bytes = copy (receiver.next_frame() else return)
  if have_met { @acknowledged = max(@acknowledged, receiver.inbox.needed) }
  proof alike_pieces_join_alike(
    @saved_harvester.maps.stream, @harvester.maps.stream, receiver.inbox.needed,
  )
  sender = receiver.partner else never
  @air.push(Broadcast {
    bytes,
    at: @now,
    role,
    sender,
    office: receiver.start,
    index: proof_only(index),
  })
}

// Whether the radio could still deliver the frame at this position in `air`.
pub fn Farm.is_on_air(self, at: Size) -> Bool {
  at < @air.size and @now - @air[at].at <= @settings.max_delay
}

pub fn Farm.office_hears(edit self, at: Size) {
  require @is_on_air(at)

  frame = @air[at]
  edit receiver = @office.receiver
  partner = receiver.partner
  proof if frame.role is :piece and frame.office == receiver.start and partner == frame.sender {
    is_near_enough(@settings, @front, receiver.inbox.needed, frame.index)
  }

  @office.maps.append(receiver.receive(frame.bytes))
  if receiver.partner != partner { @front = receiver.inbox.needed }
  spec all = @saved_harvester.maps
  proof messages_only_follow(all.stream, receiver.inbox.needed, all.frame_count)
  proof alike_pieces_join_alike(all.stream, @harvester.maps.stream, receiver.inbox.needed)
  proof messages_only_follow(
    @harvester.maps.stream, receiver.inbox.needed, @harvester.maps.frame_count,
  )
}

pub fn Farm.sender_hears(edit self, at: Size) {
  require @is_on_air(at)

  frame = @air[at]
  now = @harvester.clock(@now)
  edit sender = @harvester.sender
  spec is_its_ack = frame.role is :ack
    and frame.sender == sender.start
    and (sender.partner is none or sender.partner == frame.office)

  proof if is_its_ack {
    no_ack_is_mistaken(
      @settings,
      sender.gate,
      sender.flight.sent(),
      sender.flight.oldest,
      frame.index,
    )
  }

  spec before = sender
  spec welcome = as_welcome(frame.bytes, @settings)
  prove (welcome is not none) == (frame.role is :welcome)
  prove is_from_sender(frame.bytes, @settings) == (frame.role is :hello | :piece)
  prove if frame.sender.number == sender.start.number { frame.sender == sender.start }
  prove if frame.role is :ack and sender.partner?.number == frame.office.number {
    sender.partner == frame.office
  }

  prove if welcome is some(heard) { not sender.is_outranked(heard) }
  partner = sender.partner
  sender.receive(frame.bytes, now)
  if frame.role is :welcome and sender.partner != partner { @acknowledged = sender.flight.oldest }

  // It goes on from a welcome, or takes in an acknowledgment, or else ignores the frame.
  spec is_welcomed = welcome is some(heard) and before.takes(heard)
  prove sender.start == before.start and (sender.must_save or not before.must_save)
  prove if not is_its_ack and not is_welcomed {
    sender.partner == before.partner
      and identical(sender.flight, before.flight)
      and identical(sender.gate, before.gate)
  }

  prove if is_welcomed {
    frame.sender == sender.start
      and sender.partner == frame.office
      and sender.flight.oldest == frame.index
      and sender.flight.size() == 0
  }

  prove if is_its_ack { sender.partner == frame.office or sender.partner is none }
  prove if is_its_ack and sender.partner is none { identical(sender.flight, before.flight) }
  prove if is_its_ack {
    sender.flight.oldest <= max(before.flight.oldest, frame.index)
  }

  prove sender.outbox.matches_full_history(@harvester.maps)
  proof if is_welcomed {
    spec saved_needed = @saved_office.receiver.inbox.needed
    alike_pieces_join_alike(@saved_harvester.maps.stream, @harvester.maps.stream, saved_needed)
    messages_only_follow(@harvester.maps.stream, @acknowledged, saved_needed)
  }

  proof confirms_at_most(@harvester, @acknowledged)
}

pub fn Farm.both_hear_noise(edit self, bytes: [u8]) {
  require decode(bytes, link_key(@settings)) is none

  @harvester.sender.receive(bytes, @harvester.clock(@now))
  @office.maps.append(@office.receiver.receive(bytes))
}

proof fn is_near_enough(settings: Settings, front: Index, needed: Index, frame: Index) {
  require needed <= front, front - frame <= settings.number_count - settings.window
  require frame < needed + settings.window

  claim is_piece_clear(settings, needed, frame)
}

// A sender has confirmed no more maps than end in the frames that were acknowledged.
proof fn confirms_at_most(harvester: Harvester, acknowledged: Index) {
  require harvester.sender.outbox.matches_full_history(harvester.maps)
  require harvester.sender.flight.oldest <= acknowledged <= harvester.maps.frame_count

  claim harvester.sender.confirmed() <= finished(harvester.maps.stream, acknowledged).size

  confirms_from_all(harvester.sender.outbox, harvester.maps)
  messages_only_follow(harvester.maps.stream, harvester.sender.outbox.start_of(0), acknowledged)
}
