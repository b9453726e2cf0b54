// Sequence numbers, and when it's safe to use one again.
//
// Each end counts frames from 0 with an *index*, which never wraps. Only its remainder, the frame's
// *number*, goes on the radio. A window of at most half of the numbers isn't enough to tell frames
// apart, because the radio can hold one back while the link runs through all the numbers. So the
// sender also waits for old frames to die out before it gets that far ahead of them.

must only panic explicitly

import ./settings { NumberCount, Settings }

pub type Index = Size

pub fn later(index: Index, count: Size) -> Index {
  Index.of(index + count) else panic("no link lasts for 2^56 frames")
}

// Counters go up by way of this, so that a claim can allow their overflow and no other panic.
pub fn count_one(edit counter: Int) {
  claim counter == old counter + 1

  counter = counter.checked_add(1) else panic("no link lasts for 2^63 frames")
}

pub fn number_of(index: Index, count: NumberCount) -> u16 { u16(index % count) }

// How far a number is ahead of the frame `start`, counting upward and wrapping around.
pub fn distance(start: Index, number: u16, count: NumberCount) -> Size {
  claim result < count
  claim if number < count { (start + result) % count == number }

  (Int(number) - start % count).floor_mod(count)
}

// Whether a receiver that needs the frame `needed` reads a piece's number as it was meant. The
// number falls in the window exactly if the frame itself does, and then it's in the right place.
pub spec fn is_piece_clear(settings: Settings, needed: Index, frame: Index) -> Bool {
  place = distance(needed, number_of(frame, settings.number_count), settings.number_count)
  frame < needed + settings.window
    and if frame >= needed { place == frame - needed } else { place >= settings.window }
}

// Whether a sender that has the frames `oldest..sent` in flight reads an acknowledgment's number as
// it was meant, or else, if it's out of date, as past all that's sent.
pub spec fn is_ack_clear(settings: Settings, oldest: Index, sent: Int, needed: Index) -> Bool {
  place = distance(oldest, number_of(needed, settings.number_count), settings.number_count)
  if needed >= oldest { place == needed - oldest } else { place > sent - oldest }
}

// Holds the sender back until nothing that's on the radio could be mistaken for a new frame.
//
// Once a frame and all those before it are confirmed, it's never sent again, and no later
// acknowledgment asks for it. So max_delay after that, it has *expired*: nothing on the radio has
// its number. The gate times one batch of confirmed frames at a time, so it needs no clock for each
// frame, and at worst waits twice as long as it has to.
pub type ReuseGate {
  pub readonly max_delay: Duration,

  // How far the sender may get ahead of the oldest frame that hasn't expired.
  pub readonly reach: Size,

  // The frames before this one have expired.
  pub readonly expired: Index = 0,

  // The frames before this one had been confirmed by batch_time.
  pub readonly batch_end: Index = 0,
  pub readonly batch_time: Duration = 0s,
}
  claim @expired <= @batch_end

// One for two starts that have just met, and go on from the frame `first`. Frames name both starts,
// so none that's on the radio can be mistaken for theirs.
pub fn ReuseGate.new(settings: Settings, first: Index = 0) -> ReuseGate {
  claim result.max_delay == settings.max_delay
  claim result.reach == settings.number_count - settings.window

  reach = settings.number_count - settings.window
  ReuseGate { max_delay: settings.max_delay, reach, expired: first, batch_end: first }
}

// Whether the frame may be sent for the first time.
pub fn ReuseGate.allows(self, index: Index) -> Bool { index - @expired < @reach }

// When the batch that's being timed expires.
pub fn ReuseGate.opens_at(self) -> Duration { @batch_time + @max_delay + 1us }

// Whether the gate is still waiting out max_delay for a frame that was unconfirmed at some time.
pub spec fn ReuseGate.protects(self, frame: Int, unconfirmed_at: Duration, now: Duration) -> Bool {
  (frame >= @batch_end or @batch_time >= unconfirmed_at)
    and (frame >= @expired or now - unconfirmed_at > @max_delay)
}

// Whether it protects all that an earlier gate did.
pub spec fn ReuseGate.protects_all_of(self, before: ReuseGate, now: Duration) -> Bool {
  every frame: Index {
    every at: Duration {
      if at <= now and before.protects(frame, at, now) { @protects(frame, at, now) }
    }
  }
}

// Tells the gate the time, and that the frames before `confirmed` have been confirmed.
pub fn ReuseGate.update(edit self, confirmed: Index, now: Duration) {
  proved require confirmed >= @batch_end
  claim old @expired <= @expired and @batch_end <= confirmed
  claim @protects_all_of(old self, now)

  if now - @batch_time > @max_delay { @expired = @batch_end }
  if @expired == @batch_end {
    @batch_end = confirmed
    @batch_time = now
  }
}
