// Works out how long to wait for an acknowledgment, much as TCP does (RFC 6298).

must only panic explicitly

import ./numbering { count_one }

// How patient the sender is. The receiver doesn't need to know.
pub data Timing {
  // The timeout until a round trip has been measured.
  first_timeout: Duration = 1s,

  // The least by which a timeout exceeds the mean round trip. It allows for late calls.
  min_margin: Duration = 10ms,

  // Backing off stops here. If round trips take longer, frames are resent for nothing.
  max_timeout: Duration = 5s,

  // The radio is reported dead once frames have waited this long with none acknowledged.
  give_up_after: Duration = 2m,
}
  where 0s < first_timeout <= max_timeout, "first_timeout has to be from 1us to max_timeout",
    0s < min_margin <= max_timeout, "min_margin has to be from 1us to max_timeout",
    give_up_after > 0s, "give_up_after has to be positive"

pub type Timer {
  pub readonly timing: Timing,
  pub readonly timeout: Duration,
  pub readonly samples: Int = 0,

  // How many frames have been acknowledged without being measured, since the latest sample.
  skipped: Int = 0,

  // Running averages of the round trips, and of how far each was from the mean, in seconds.
  mean: F64 = 0.0,
  deviation: F64 = 0.0,
}
  claim 0s < @timeout <= @timing.max_timeout

pub fn Timer.new(timing: Timing) -> Timer {
  claim result.timing == timing and result.timeout == timing.first_timeout

  Timer { timing, timeout: timing.first_timeout }
}

// Takes in a round trip, which also ends any backing off.
//
// TCP's weights assume one sample for each round trip. Here every frame in flight may give one, and
// those of a burst come in rising order, so with those weights the deviation would all but vanish
// just when frames are being reordered. So the averages span at least the frames in flight.
//
// A sample also stands for the frames that were skipped before it. When the timeout is far too
// short, nearly all frames are resent, and it has to catch up from the few that aren't.
pub fn Timer.measure(edit self, round_trip: Duration, frames_in_flight: Size) {
  claim @timing == old @timing and @samples == old @samples + 1
  claim @timeout >= @timing.min_margin

  sample = round_trip.float_seconds()
  count_one(edit @samples)
  if @samples == 1 {
    @mean = sample
    @deviation = sample / 2.0
  } else {
    error = sample - @mean
    span = F64(frames_in_flight) / (F64(@skipped) + 1.0)
    @mean += error / min(F64(@samples), max(span, 8.0))
    @deviation += (error.abs() - @deviation) / max(span, 4.0)
  }

  @skipped = 0
  @timeout = @with_margin(@mean)
}

// Counts a frame that was acknowledged, but whose round trip isn't known.
pub fn Timer.skip(edit self) {
  claim identical(self, Timer { ..old self, skipped: @skipped })

  count_one(edit @skipped)
}

// What the timeout would be if the mean round trip were this one.
pub fn Timer.timeout_for(self, round_trip: Duration) -> Duration {
  @with_margin(round_trip.float_seconds())
}

fn Timer.with_margin(self, seconds: F64) -> Duration {
  longest = @timing.max_timeout
  margin = max(4.0 * @deviation, @timing.min_margin.float_seconds())
  wanted = Duration.from_float_seconds(seconds + margin) else longest
  wanted.clamp(@timing.min_margin, longest)
}

// Doubles the timeout. It stays that long until a round trip is measured, since the radio may have
// become slower than the old timeout, and then every frame would be resent and none measured.
pub fn Timer.back_off(edit self) {
  claim @timeout == min(old @timeout * 2, @timing.max_timeout) and @timing == old @timing

  @timeout = min(@timeout * 2, @timing.max_timeout)
}
