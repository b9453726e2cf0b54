// Works out how long to wait for an acknowledgment, much as TCP does (RFC 6298).

must only panic explicitly

import random
import ./lengths { FrameSize, Lengths }
import ./numbering { count_one }

// How patient the sender is. The receiver doesn't need to know.
pub data Timing {
  // The timeout until a round trip has been measured.
  first_timeout: Duration = 1s,

  // The least by which a timeout exceeds the mean round trip. It allows for late calls.
  min_margin: Duration = 10ms,

  // Backing off stops here, though a wait in silence is then up to a quarter longer than the
  // timeout, and so can pass this. If round trips take longer, frames are resent for nothing.
  // Unless it's given, it's twice max_delay plus 1s, cut down to half of give_up_after, and then
  // raised to 5s.
  max_timeout: Duration? = none,

  // The radio is reported dead once frames have waited this long with none acknowledged.
  give_up_after: Duration = 2m,
}
  where first_timeout > 0s, "first_timeout has to be positive",
    min_margin > 0s, "min_margin has to be positive",
    give_up_after > 0s, "give_up_after has to be positive",
    max_timeout is not some(limit) or max(first_timeout, min_margin) <= limit,
    "first_timeout and min_margin can't be over max_timeout"

// The max_timeout that a link with this max_delay goes by.
pub fn Timing.max_timeout_for(self, max_delay: Duration) -> Duration {
  claim if @max_timeout is some(given) { result == given } else { result >= 5s }

  // The default outlasts the longest round trip, if that takes under half of give_up_after.
  claim if @max_timeout is none and max_delay * 2 < @give_up_after / 2 { result > max_delay * 2 }

  @max_timeout else max(min(max_delay * 2 + 1s, @give_up_after / 2), 5s)
}

pub type Timer {
  pub readonly timing: Timing,
  pub readonly max_timeout: Duration,
  pub readonly timeout: Duration,
  pub readonly samples: Int = 0,

  // How many frames have been acknowledged without being measured, since the latest sample.
  skipped: Int = 0,

  // Running averages of the round trips, and of how far each was from the mean, in seconds.
  mean: F64 = 0.0,
  deviation: F64 = 0.0,

  // The averages are over frames of every length, so this keeps what the longer ones took.
  lengths: Lengths = Lengths(),

  // By how many 1,024ths a wait in silence is longer than its timeout. It's drawn at each backing
  // off, so that resends can't keep in step with an outage that comes at regular times.
  stretch: u8 = 0,
  seed: u64,
}
  claim 0s < @timeout <= @max_timeout and @timing.min_margin <= @max_timeout

pub fn Timer.new(timing: Timing, max_delay: Duration, seed: u64 = 0) -> Timer {
  require max(timing.first_timeout, timing.min_margin) <= timing.max_timeout_for(max_delay)
  claim result.timing == timing and result.timeout == timing.first_timeout

  Timer {
    timing,
    max_timeout: timing.max_timeout_for(max_delay),
    timeout: timing.first_timeout,
    seed,
  }
}

// Takes in a round trip, which also ends any backing off.
//
// TCP's weights assume one sample for each round trip. Here every frame in flight may give one, and
// those of a burst come in rising order, so with those weights the deviation would all but vanish
// just when frames are being reordered. So the averages span at least the frames in flight.
//
// A sample also stands for the frames that were skipped before it. When the timeout is far too
// short, nearly all frames are resent, and it has to catch up from the few that aren't.
pub fn Timer.measure(
  edit self,
  frame_size: FrameSize,
  round_trip: Duration,
  frames_in_flight: Size,
) {
  claim @timing == old @timing and @samples == old @samples + 1
  claim @timeout >= @timing.min_margin

  sample = round_trip.float_seconds()
  count_one(edit @samples)
  if @samples == 1 {
    @mean = sample
    @deviation = sample / 2.0
  } else {
    error = sample - @mean
    span = F64(frames_in_flight) / (F64(@skipped) + 1.0)
    @mean += error / min(F64(@samples), max(span, 8.0))
    @deviation += (error.abs() - @deviation) / max(span, 4.0)
  }

  @skipped = 0
  @stretch = 0
  @timeout = @timeout_if_mean_were(@mean)
  @lengths.measure(frame_size, round_trip)
}

// Counts a frame that was acknowledged `took` after it was first sent, but whose round trip isn't
// known.
pub fn Timer.skip(edit self, frame_size: FrameSize, took: Duration) {
  claim identical(self, Timer { ..old self, skipped: @skipped, lengths: @lengths })

  count_one(edit @skipped)

  // Anything longer was an outage, since no round trip may take that long.
  if took < @max_timeout { @lengths.skip(frame_size, took) }
}

// Takes in a frame that's resent because a later one passed it.
pub fn Timer.note_overtaken(edit self, frame_size: FrameSize) {
  @lengths.note_overtaken(frame_size)
}

// A round trip, plus a margin for how much the measured ones vary.
pub fn Timer.timeout_if_mean_were(self, seconds: F64) -> Duration {
  margin = max(4.0 * @deviation, @timing.min_margin.float_seconds())
  wanted = Duration.from_float_seconds(seconds + margin) else @max_timeout
  wanted.clamp(@timing.min_margin, @max_timeout)
}

// The timeout, raised if frames of this length have taken longer than it allows.
pub fn Timer.timeout_for_length(self, frame_size: FrameSize, is_resend: Bool) -> Duration {
  round_trip = @lengths.round_trip(frame_size, is_resend) else return @timeout
  @timeout_raised_above(round_trip)
}

fn Timer.timeout_raised_above(self, round_trip: Duration) -> Duration {
  claim @timeout <= result <= @max_timeout
  claim if round_trip < @max_timeout { result > round_trip }

  (round_trip + @timing.min_margin).clamp(@timeout, @max_timeout)
}

// Doubles the timeout. It stays that long until a round trip is measured, since the radio may have
// become slower than the old timeout, and then every frame would be resent and none measured.
//
// If the frame was given more than that for its length, the next wait is no shorter.
pub fn Timer.back_off(edit self, waited: Duration = 0s) {
  claim @timeout == min(max(old @timeout * 2, waited), @max_timeout) and @timing == old @timing

  @timeout = min(max(@timeout * 2, waited), @max_timeout)
  @seed = random.new(@seed).next()
  @stretch = u8.wrap(@seed)
}

// How long silence has to last before it brings a frame with this timeout.
pub fn Timer.stretched(self, timeout: Duration) -> Duration {
  claim if timeout >= 0s { timeout <= result <= timeout + timeout / 4 }

  timeout + timeout * @stretch / 1024
}
