// Laws that take several calls to state. This file is only here for its proofs.
// link/whole.stet proves that the two ends meet what no_piece_is_mistaken and no_ack_is_mistaken
// require.

import ./link/numbering { Index, ReuseGate, is_ack_clear, is_piece_clear }
import ./link/settings { Settings }

pub data GateUpdate { newly_confirmed: u16, now: Duration }

// A frame that was still unconfirmed at some time hasn't expired until max_delay after it, whatever
// is confirmed in between. A copy of it, or an acknowledgment that asks for it, may be on the radio
// for that long.
pub fn expires_late_enough(
  edit gate: ReuseGate,
  frame: Index,
  unconfirmed_at: Duration,
  updates: [GateUpdate],
) {
  require gate.batch_end <= frame
  require every update in updates {
    unconfirmed_at <= update.now and update.now - unconfirmed_at <= gate.max_delay
  }

  claim gate.expired <= frame

  var confirmed = gate.batch_end
  for update in updates {
    // A batch that has the frame in it was started no earlier than unconfirmed_at.
    invariant gate.batch_end <= frame or gate.batch_time >= unconfirmed_at

    confirmed += update.newly_confirmed
    gate.update(confirmed, update.now)
  }
}

// Whether the gate was made for these settings, and has let through all the frames before `sent`.
spec fn was_obeyed(gate: ReuseGate, settings: Settings, sent: Index) -> Bool {
  gate.reach == ReuseGate(settings).reach and (sent == 0 or gate.allows(sent - 1))
}

// When a frame that hasn't expired reaches a receiver that needs the frame `needed`, its number is
// read as it was meant.
pub proof fn no_piece_is_mistaken(
  settings: Settings,
  gate: ReuseGate,
  sent: Index,
  needed: Index,
  frame: Index,
) {
  require was_obeyed(gate, settings, sent), needed <= sent
  require gate.expired <= frame < needed + settings.window

  claim is_piece_clear(settings, needed, frame)
}

// When an acknowledgment that hasn't expired reaches a sender whose oldest unconfirmed frame is
// `oldest`, it's either read as it was meant, or is out of date and seems to be past all that's
// sent.
pub proof fn no_ack_is_mistaken(
  settings: Settings,
  gate: ReuseGate,
  sent: Index,
  oldest: Index,
  needed: Index,
) {
  require was_obeyed(gate, settings, sent), gate.expired <= oldest <= sent
  require gate.expired <= needed <= sent

  claim is_ack_clear(settings, oldest, sent, needed)
}
