// The settings and the drawn values that several files of tests use.

import ../radio { Faults }
import ../radiolink { Settings }

pub const usual = Settings { link_id: 1, max_delay: 2s }

pub type Few = Int where 0 <= it <= 3

// Settings with so few sequence numbers that they soon wrap.
pub fn cramped(window: Int, spare_numbers: Int, payload_size: Int) -> Settings {
  Settings { ..usual, window, payload_size, number_count: 2 * window + spare_numbers }
}

// Which directions of the radio are cut off.
pub type Cut = uplink | downlink | both

// The faults of the uplink and of the downlink.
pub fn Cut.radios(self, cut_off: Faults, working: Faults) -> (Faults, Faults) {
  match self {
    :uplink => (cut_off, working)
    :downlink => (working, cut_off)
    :both => (cut_off, cut_off)
  }
}
