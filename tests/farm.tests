// Both ends of a link, their callers, and a radio that's worked by hand. It checks each frame
// that's transmitted or heard against what has to hold in every test.

import ../link/frame { Kind, overhead }
import ../radiolink { RadioDead, Receiver, Sender, Settings, StartNumber, Timing, frame_overhead }
import ./common { Few, usual }

// 2,000 pieces, each of which is its own number.
pub fn large_map() -> Text { List.filled_by(2000, piece => piece.zero_pad(512)).join("") }

pub type End = sender | office
pub data InAir { bytes: List<u8>, sent_at: Duration }

pub data Farm {
  settings: Settings,
  timing: Timing,
  sender: Sender,
  receiver: Receiver,
  latest_start: StartNumber = 0,
  now: Duration = 0s,

  // Whether the callers save whenever they're asked. Otherwise they never do.
  keeps_records: Bool = false,

  // Whether an end has started from a backup or from nothing, so that the ends may disagree.
  has_forgotten: Bool = false,

  // When the sender's clock began.
  sender_started_at: Duration = 0s,
  air: List<InAir> = [],
  is_office_on: Bool = true,

  // What's on the combine's disk.
  maps: List<Text> = [],
  sender_record: List<u8> = [],
  sender_saves: Size = 0,

  // The maps as they were, if some have been taken back since the record was saved.
  maps_before_taking_back: List<Text>? = none,

  // What's on the office's disk, and the maps that it has yet to save.
  office_record: List<u8> = [],
  office: List<Text> = [],
  unsaved: List<Text> = [],
  office_saves: Size = 0,

  // Every map that was ever queued, and the bytes of each piece that was transmitted.
  harvested: List<Text> = [],
  pieces: List<Text> = [],
}

pub fn Farm.new(settings: Settings = usual, timing: Timing = Timing {}) -> Farm {
  var farm = Farm.without_records(settings, timing)
  farm.keeps_records = true
  farm.save_if_asked()
  farm
}

pub fn Farm.without_records(settings: Settings = usual, timing: Timing = Timing {}) -> Farm {
  Farm { settings, timing, sender: Sender(settings, 0, timing), receiver: Receiver(settings, 0) }
}

fn Farm.new_start(edit self) -> StartNumber {
  @latest_start += 1
  @latest_start
}

pub fn Farm.save_office(edit self) {
  @office_record = @receiver.record()
  @office.append(@unsaved.take())
  @receiver.mark_saved()
  @office_saves += 1
}

pub fn Farm.save_sender(edit self) {
  @sender_record = @sender.record()
  @maps_before_taking_back = none
  @sender.mark_saved()
  @sender_saves += 1
}

pub fn Farm.save_if_asked(edit self) {
  if @sender.must_save { @save_sender() }
  if @receiver.must_save { @save_office() }
}

pub fn Farm.restart_office(edit self) {
  start = @new_start()
  @receiver = Receiver.restart(@settings, start, @office_record) catch e { panic("{e}") }
  @unsaved.clear()
  @is_office_on = true
}

// What was queued or taken back since the record was saved is forgotten.
pub fn Farm.restart_sender(edit self) {
  if @maps_before_taking_back.take() is some(maps) { @maps = maps }
  start = @new_start()
  ids = Sender.messages_needed(@settings, @sender_record) catch e { panic("{e}") }
  maps = ids.map(id => copy @maps[id].bytes)
  @sender = Sender.restart(@settings, start, @sender_record, maps, @timing) catch e { panic("{e}") }
  @maps.truncate(@sender.confirmed() + ids.size)
  @sender_started_at = @now
}

// Each of these two starts an end without its record.
pub fn Farm.replace_sender(edit self) {
  start = @new_start()
  @sender = Sender(@settings, start, @timing)
  @maps.clear()
  @has_forgotten = true
}

pub fn Farm.replace_office(edit self) {
  start = @new_start()
  @receiver = Receiver(@settings, start)
  @is_office_on = true
  @has_forgotten = true
}

// An end's record, and the maps that go with it.
pub type Backup { end: End, record: List<u8>, maps: List<Text> }

// A backup of an end as it is now. The office saves first, since its maps only count once it has.
pub fn Farm.back_up(edit self, end: End) -> Backup {
  if end is :sender { return Backup { end, record: @sender.record(), maps: @maps } }
  @save_office()
  @last_saved(:office)
}

pub fn Farm.last_saved(self, end: End) -> Backup {
  match end {
    :sender => Backup { end, record: @sender_record, maps: @maps_before_taking_back else @maps }
    :office => Backup { end, record: @office_record, maps: @office }
  }
}

// Puts a backup on its end's disk, and restarts that end.
pub fn Farm.restore(edit self, backup: Backup) {
  @has_forgotten = true
  match backup.end {
    :sender => {
      @sender_record = backup.record
      @maps = backup.maps
      @maps_before_taking_back = none
      @restart_sender()
    }
    :office => {
      @office_record = backup.record
      @office = backup.maps
      @restart_office()
    }
  }
}

pub fn Farm.sender_clock(self) -> Duration { @now - @sender_started_at }

pub fn Farm.resume(edit self) { @sender.resume(@sender_clock()) }

pub fn Farm.send(edit self, map: Str) {
  expect @sender.send(copy map.bytes) == @maps.size
  @maps.push(map)
  @harvested.push(map)
}

pub fn Farm.take_back(edit self, id: Size) -> List<Text> {
  taken = @sender.take_back(id).map(map => map.utf8_lossy())
  if @maps_before_taking_back is none { @maps_before_taking_back = @maps }
  expect taken == @maps.split_off(id)
  taken
}

// Each of these two returns whether the end had a frame to transmit.
pub fn Farm.office_transmits(edit self) -> Bool {
  if not @is_office_on { return false }
  if @keeps_records and @receiver.must_save { @save_office() }
  @launch(copy (@receiver.next_frame() else return false))
  true
}

pub fn Farm.sender_transmits(edit self) -> Bool {
  if @keeps_records and @sender.must_save { @save_sender() }
  now = @sender_clock()
  was_due = @is_sender_due()
  frame = copy (@sender.next_frame(now) else {
    // A caller that sleeps until wake_at doesn't spin.
    expect not @is_sender_due()
    return false
  })

  expect was_due
  if frame[0] <= 1 { @pieces.push(frame[11..frame.size - 4].utf8_lossy()) }
  @launch(frame)
  true
}

fn Farm.is_sender_due(self) -> Bool { @sender.wake_at() is some(due) and due <= @sender_clock() }

// Each end transmits all that's due.
pub fn Farm.transmit(edit self) {
  _ = @office_transmits()
  while @sender_transmits() {}
}

fn Farm.launch(edit self, take bytes: List<u8>) {
  is_after_restart = Kind.all[bytes[0]] is :hello_again | :welcome
  expect bytes.size
    <= @settings.payload_size + if is_after_restart { frame_overhead } else { overhead }
  @air.push(InAir { bytes, sent_at: @now })
}

// Both ends hear the frame. It stays in the air, so it may arrive again.
pub fn Farm.hear(edit self, at: Int) {
  @sender.receive(@air[at].bytes, @sender_clock())
  if @is_office_on { @office_hears(at) }
  expect @sender.frames_in_flight() <= @settings.window
  expect @has_forgotten or @sender.confirmed() <= @office.size
}

fn Farm.office_hears(edit self, at: Int) {
  for map in @receiver.receive(@air[at].bytes) {
    expect @has_forgotten or map == @maps[@office.size + @unsaved.size].bytes
    @unsaved.push(map.utf8_lossy())
  }

  if not @keeps_records { @office.append(@unsaved.take()) }
}

// Both ends hear the frame that a drawn number picks, if there are any.
pub fn Farm.hear_one(edit self, pick: u8) {
  if not @air.is_empty() { @hear(Int(pick) % @air.size) }
}

pub fn Farm.hear_from(edit self, first: Int) {
  for at in first..@air.size { @hear(at) }
}

pub fn Farm.hear_all_newest_first(edit self) {
  for at in reverse 0..@air.size { @hear(at) }
}

pub fn Farm.wait(edit self, time: Duration) {
  @now += time
  earliest = @now - @settings.max_delay
  @air.retain(frame => frame.sent_at >= earliest)
}

pub type Pause = instant | quarter_second | second | delay_limit | long

pub fn Farm.pause(edit self, pause: Pause) {
  @wait(match pause {
    :instant => 1us
    :quarter_second => 250ms
    :second => 1s
    :delay_limit => @settings.max_delay
    :long => 3m
  })
}

pub fn Farm.wait_until_due(edit self) {
  due = @sender.wake_at() else panic("nothing is left to do")
  @wait(max(due - @sender_clock(), 0s))
}

// Hands across the frames that are due, but not the answers to them. Returns whether there were
// any.
pub fn Farm.hand_across(edit self) -> ignorable Bool {
  first_new = @air.size
  @transmit()
  @hear_from(first_new)
  @air.size > first_new
}

// Hands one frame straight across, an answer if there's one, or else waits until a frame is due.
pub fn Farm.step(edit self) {
  if @office_transmits() or @sender_transmits() { @hear(@air.size - 1) } else { @wait_until_due() }
}

// Runs until every map is confirmed, or the radio is reported dead.
pub fn Farm.run(edit self) {
  while @sender.wake_at() is not none { @step() }
}

pub fn Farm.deliver(edit self, map: Str) {
  @send(map)
  @run()
}

// Runs until this start of the office has had so many pieces, and they're acknowledged.
pub fn Farm.run_to_piece(edit self, count: Size) {
  while @receiver.counts.pieces < count or @receiver.is_ack_due { @step() }
}
