// Decides when a frame is to be resent, and which round trips the timer may learn from. The sender
// tells it of each frame that it transmits, and of each acknowledgment that brings news.

must only panic explicitly

import ./flight { Flight, Transmission }
import ./timer { Timer }

pub type ResendSchedule {
  pub readonly timer: Timer,

  // When a frame was last transmitted or newly acknowledged.
  pub readonly silent_since: Duration = 0s,

  // When silence last brought a frame of any kind, and when it last brought a resend.
  broke_silence_at: Duration = 0s,
  probed_at: Duration = 0s,

  // How long the latest news took, from its frame's first transmission. If the frame was resent,
  // the round trip may have been shorter, so the timer never takes this as a sample.
  news_took: Duration = 0s,
}

pub fn ResendSchedule.new(take timer: Timer) -> ResendSchedule { ResendSchedule { timer } }

// When a hello that has had no answer is to be resent.
pub fn ResendSchedule.hello_due_at(self) -> Duration { @silence_ends_at(@timer.timeout) }

// When the piece that has waited longest is to be resent, if any is waiting.
//
// If no later one has got through, the radio may be dead or just slow, or only the answers may be
// lost. So the sender waits for a whole timeout of silence, sends a new piece or else just this
// one, and lets the answer show what's missing.
//
// Otherwise the radio works, and this piece is lost once its timeout is up, and it has also had as
// long as the latest news took. The timeout alone may be out of date. If the radio has slowed, each
// frame's answer would pass for its resend's, and so bring more resends, and none would be
// measured.
pub fn ResendSchedule.piece_due_at(self, flight: Flight) -> Duration? {
  piece = try flight.longest_waiting()
  timeout = @timeout_of(piece)
  if not flight.is_overtaken(piece) { return @silence_ends_at(timeout) }
  max(piece.at + timeout, piece.first_at + @timer.timeout_if_mean_were(@news_took.float_seconds()))
}

fn ResendSchedule.silence_ends_at(self, timeout: Duration) -> Duration {
  @silent_since + @timer.stretched(timeout)
}

fn ResendSchedule.timeout_of(self, piece: Transmission) -> Duration {
  @timer.timeout_for_length(piece.frame_size, piece.is_resend)
}

// Takes in a frame's first transmission, which may take the place of a resend that silence made
// due.
pub fn ResendSchedule.note_new_frame(edit self, now: Duration, breaks_silence: Bool) {
  @silent_since = now
  if breaks_silence { @broke_silence_at = now }
}

// Takes in the resend that's about to be made, of the piece that has waited longest or else of the
// hello. Only one that silence brought backs the timer off.
pub fn ResendSchedule.note_resend(edit self, flight: Flight, now: Duration) {
  @silent_since = now
  match flight.longest_waiting() {
    some(piece) if flight.is_overtaken(piece) => @timer.note_overtaken(piece.frame_size)
    some(piece) => @note_probe(@timeout_of(piece), now)
    none => @note_probe(@timer.timeout, now)
  }
}

fn ResendSchedule.note_probe(edit self, waited: Duration, now: Duration) {
  @timer.back_off(waited)
  @broke_silence_at = now
  @probed_at = now
}

// Takes in the frames that an acknowledgment is the first to name. Each of their round trips
// counts, since the latest alone would favor the quick ones when frames are reordered.
pub fn ResendSchedule.note_news(edit self, news: [Transmission], in_flight: Size, now: Duration) {
  claim @timer.samples - old @timer.samples <= news.count(piece => not piece.is_resend)

  latest = news.max_by(piece => piece.turn) else return
  @silent_since = now
  @news_took = now - latest.first_at
  for piece in news {
    if @can_measure(piece, latest) {
      @timer.measure(piece.frame_size, now - piece.at, in_flight)
    } else {
      @timer.skip(piece.frame_size, now - piece.first_at)
    }
  }
}

// Whether a piece's round trip is known, given the latest that was acknowledged along with it.
//
// There's no telling which copy of a resent frame was answered (Karn's rule). Frames that waited
// for a resend's answer or through a silence are left out too, as their own answers were likely
// lost.
fn ResendSchedule.can_measure(self, piece: Transmission, latest: Transmission) -> Bool {
  // A frame that's answered before the new piece that broke its silence was only slow. It has to be
  // measured, since on a slow and busy radio that's true of every frame.
  silent_until = if latest.at >= @broke_silence_at { @broke_silence_at } else { @probed_at }
  not piece.is_resend and not latest.is_resend and piece.at >= silent_until
}
