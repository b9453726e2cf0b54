// The sender's window: which frames are in flight, and when each was last transmitted.

must only panic explicitly

import ./bitmap { Bitmap, is_set, width }
import ./lengths { FrameSize }
import ./numbering { Index, count_one, later }
import ./settings { WindowSize }

// A frame's latest transmission. Several may have the same time, but each has its own turn.
pub data Transmission {
  at: Duration,
  turn: Int,
  is_resend: Bool,

  // When the frame's first copy was transmitted.
  first_at: Duration,
  frame_size: FrameSize,
}

pub type Flight {
  pub readonly window: WindowSize,

  // The frames before this one are confirmed, and the window starts here.
  pub readonly oldest: Index = 0,

  // These two have an entry for each frame from `oldest` on that has been sent.
  transmissions: Deque<Transmission> = Deque(),
  acked: Bitmap,

  // The frames in the order of their latest transmissions, which is the order that they're resent
  // in. Only the first is timed, so a shorter frame waits behind it even if its own timeout is up.
  // A frame that's acknowledged stays until it comes to the front.
  queue: Deque<Index> = Deque(),

  turns: Int = 0,
  latest_acked_turn: Int = 0,

  // This is kept so that taking in an acknowledgment doesn't allocate.
  newly_acked: List<Size> = [],
}
  claim @transmissions.size <= @window <= @acked.capacity()
  claim every place in @transmissions.size..@acked.capacity() { not @acked.has(place) }
  claim every frame in @queue { frame < @oldest + @transmissions.size }
  claim if @queue.first() is some(frame) { @is_waiting(frame) }

  // No frame is forgotten before it's acknowledged.
  claim every frame: Index {
    if @is_waiting(frame) { @queue.items().has(frame) }
  }

pub fn Flight.new(window: WindowSize, oldest: Index = 0) -> Flight {
  Flight { window, oldest, acked: Bitmap(window) }
}

pub fn Flight.size(self) -> Size { @transmissions.size }

// The first frame that has never been sent.
pub fn Flight.end(self) -> Index { later(@oldest, @size()) }

// The same for claims, whose arithmetic has no limit.
pub spec fn Flight.sent(self) -> Int { @oldest + @transmissions.size }

pub fn Flight.has_room(self) -> Bool { @size() < @window }

// Whether a frame has been sent and not acknowledged.
pub spec fn Flight.is_waiting(self, frame: Int) -> Bool {
  0 <= frame - @oldest < @size() and not @acked.has(frame - @oldest)
}

// Whether every frame that was waiting then still is.
pub spec fn Flight.waits_for_all_of(self, before: Flight) -> Bool {
  every frame in before.oldest..before.sent() {
    if before.is_waiting(frame) { @is_waiting(frame) }
  }
}

// The latest transmission of the frame that has waited longest.
pub fn Flight.longest_waiting(self) -> Transmission? {
  claim (result is not none) == any frame: Index { @is_waiting(frame) }

  @transmissions[(try @queue.first()) - @oldest]
}

// Whether a frame that was transmitted later has been acknowledged. If that was a resend, it may
// have been an earlier copy that arrived.
pub fn Flight.is_overtaken(self, transmission: Transmission) -> Bool {
  transmission.turn < @latest_acked_turn
}

pub fn Flight.has_evidence_of_loss(self) -> Bool {
  @longest_waiting() is some(transmission) and @is_overtaken(transmission)
}

// Records the first transmission of the next frame, and returns that frame.
pub fn Flight.send_new(edit self, frame_size: FrameSize, now: Duration) -> Index {
  proved require @has_room()
  claim result == (old self).sent() and @oldest == old @oldest
  claim every frame: Index {
    @is_waiting(frame) == (frame == result or (old self).is_waiting(frame))
  }

  frame = @end()
  count_one(edit @turns)
  @transmissions.push_back(Transmission {
    at: now,
    turn: @turns,
    is_resend: false,
    first_at: now,
    frame_size,
  })

  @queue.push_back(frame)
  frame
}

// Records that the frame that has waited longest is transmitted again, and returns that frame.
pub fn Flight.resend(edit self, now: Duration) -> Index {
  proved require @longest_waiting() is not none
  claim @is_waiting(result) and @oldest == old @oldest and @size() == (old self).size()
  claim every frame: Index { @is_waiting(frame) == (old self).is_waiting(frame) }

  frame = @queue.pop_front() else never
  count_one(edit @turns)
  earlier = @transmissions[frame - @oldest]
  @transmissions[frame - @oldest] = Transmission {
    ..earlier,
    at: now,
    turn: @turns,
    is_resend: true,
  }

  @queue.push_back(frame)
  drop_acked(edit @queue, @oldest, @acked)
  frame
}

// Whether an acknowledgment is only about frames that have been sent.
pub fn Flight.fits(self, count: Size, bitmap: [u8]) -> Bool { width(bitmap) <= @size() - count }

// Takes in an acknowledgment of the first `count` frames, whose bitmap starts just after those.
// `news` is set to the transmissions of the frames that it's the first to name.
pub fn Flight.acknowledge(edit self, count: Size, bitmap: [u8], edit news: List<Transmission>) {
  require @fits(count, bitmap)
  claim @oldest == old @oldest + count and @size() == (old self).size() - count

  // A frame stops waiting if the acknowledgment names it, and not otherwise.
  claim every frame: Index {
    @is_waiting(frame)
      == ((old self).is_waiting(frame) and frame >= @oldest and not is_set(bitmap, frame - @oldest))
  }

  claim news.is_empty() == @waits_for_all_of(old self)

  take_confirmed(edit @transmissions, count, @acked, edit news)
  @oldest = later(@oldest, count)
  if count > 0 { @acked.slide(count) }
  @acked.merge(bitmap, edit @newly_acked)
  look_up(@newly_acked, @transmissions, edit news)
  prove if @newly_acked.first() is some(place) {
    (old self).is_waiting(@oldest + place) and @acked.has(place)
  }

  drop_acked(edit @queue, @oldest, @acked)
  for transmission in news {
    @latest_acked_turn = max(@latest_acked_turn, transmission.turn)
  }
}

// Removes the first `count` transmissions, and sets `news` to those that weren't acknowledged
// before.
fn take_confirmed(
  edit transmissions: Deque<Transmission>,
  count: Size,
  acked: Bitmap,
  edit news: List<Transmission>,
) {
  require count <= transmissions.size
  claim transmissions.size == old transmissions.size - count
  claim news.is_empty() == every place in 0..count { acked.has(place) }

  news.clear()
  for place in 0..count {
    transmission = transmissions.pop_front() else never
    if not acked.has(place) { news.push(transmission) }
  }
}

fn look_up(places: [Size], transmissions: Deque<Transmission>, edit news: List<Transmission>) {
  proved require every place in places { place < transmissions.size }
  claim news.size == old news.size + places.size

  for place in places { news.push(transmissions[place]) }
}

fn drop_acked(edit queue: Deque<Index>, oldest: Index, acked: Bitmap) {
  claim every frame in queue { (old queue).items().has(frame) }
  claim every frame in old queue {
    queue.items().has(frame) or frame < oldest or acked.has(frame - oldest)
  }

  claim if queue.first() is some(frame) { frame >= oldest and not acked.has(frame - oldest) }

  while queue.first() is some(frame) and (frame < oldest or acked.has(frame - oldest)) {
    decreases queue.size

    queue.pop_front()
  }
}
