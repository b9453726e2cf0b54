// Keeps how long frames of different lengths have taken, since a longer one may take longer.
//
// The timer follows whichever frames were measured last. If those were short, a long frame would
// outlast its timeout and be resent, and so never be measured, and the next long one would too.

must only panic explicitly

pub type FrameSize = Int where it >= 1

// If it wasn't measured, the round trip may have been shorter than `took`.
data Trip { frame_size: FrameSize, took: Duration, is_measured: Bool }

pub type Lengths {
  // From oldest to newest. Each frame is longer than all that came after it, so there's at most one
  // of each size.
  trips: List<Trip> = [],
  latest_measured: FrameSize? = none,

  // Whether a frame has ever been late when its length could be the reason.
  may_matter: Bool = false,
}

pub fn Lengths.new() -> Lengths { Lengths {} }

pub fn Lengths.measure(edit self, frame_size: FrameSize, round_trip: Duration) {
  @latest_measured = frame_size
  @add(Trip { frame_size, took: round_trip, is_measured: true })
}

// Takes in a frame that was acknowledged `took` after it was first sent, but wasn't measured. That
// only counts if its length could be the reason.
pub fn Lengths.skip(edit self, frame_size: FrameSize, took: Duration) {
  if not @is_long(frame_size) { return }
  @may_matter = true
  @add(Trip { frame_size, took, is_measured: false })
}

// Takes in a frame that's resent because a later one passed it.
pub fn Lengths.note_overtaken(edit self, frame_size: FrameSize) {
  if @is_long(frame_size) { @may_matter = true }
}

fn Lengths.is_long(self, frame_size: FrameSize) -> Bool {
  @latest_measured is some(measured) and frame_size > measured
}

fn Lengths.add(edit self, trip: Trip) {
  while @trips.last() is some(last) and last.frame_size <= trip.frame_size {
    decreases @trips.size

    @trips.pop()
  }

  @trips.push(trip)
}

// The round trip to allow a frame, which is that of the latest one that was at least as long.
pub fn Lengths.round_trip(self, frame_size: FrameSize, is_resend: Bool) -> Duration? {
  trip = try (@trips.last_where(other => other.frame_size >= frame_size) else @trips.first())

  // On a lossy radio, each resend would otherwise wait as long as all of the last one's tries took.
  if is_resend and not trip.is_measured { return none }

  // A frame that's the longest yet gets more time in proportion, or each such frame could cost a
  // resend. But until there's a sign that length matters, that would only hold up one that's lost.
  if @may_matter { trip.took * frame_size.ceil_div(trip.frame_size) } else { trip.took }
}
