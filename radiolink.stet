// Delivers messages once and in order over a radio that drops, duplicates and reorders frames.

pub module

import ./link/frame
import ./link/settings

pub type NumberCount = settings.NumberCount

pub type PayloadSize = settings.PayloadSize

pub type WindowSize = settings.WindowSize

pub type Settings = settings.Settings

// The longest frame has this many bytes more than payload_size.
pub const frame_overhead = frame.overhead
