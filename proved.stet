// Why no frame is mistaken for another when the numbers wrap. This file is only here for its
// proofs. link/whole.stet proves that the two ends meet what no_piece_is_mistaken and
// no_ack_is_mistaken require.

import ./link/numbering { Index, ReuseGate, is_ack_clear, is_piece_clear }
import ./link/settings { Settings }

// Whether the gate was made for these settings, and has let through all the frames before `sent`.
spec fn was_obeyed(gate: ReuseGate, settings: Settings, sent: Index) -> Bool {
  gate.reach == ReuseGate(settings).reach and (sent == 0 or gate.allows(sent - 1))
}

// When a frame that hasn't expired reaches a receiver that needs the frame `needed`, its number is
// read as it was meant.
pub proof fn no_piece_is_mistaken(
  settings: Settings,
  gate: ReuseGate,
  sent: Index,
  needed: Index,
  frame: Index,
) {
  require was_obeyed(gate, settings, sent), needed <= sent
  require gate.expired <= frame < needed + settings.window

  claim is_piece_clear(settings, needed, frame)
}

// When an acknowledgment that hasn't expired reaches a sender whose oldest unconfirmed frame is
// `oldest`, it's either read as it was meant, or is out of date and seems to be past all that's
// sent.
pub proof fn no_ack_is_mistaken(
  settings: Settings,
  gate: ReuseGate,
  sent: Index,
  oldest: Index,
  needed: Index,
) {
  require was_obeyed(gate, settings, sent), gate.expired <= oldest <= sent
  require gate.expired <= needed <= sent

  claim is_ack_clear(settings, oldest, sent, needed)
}
