// Delivers messages once and in order over a radio that drops, duplicates and reorders frames.

pub module

import ./link/frame
import ./link/greeting
import ./link/outbox
import ./link/receiver
import ./link/record
import ./link/sender
import ./link/settings
import ./link/timer

pub type Settings = settings.Settings
pub type WindowSize = settings.WindowSize
pub type PayloadSize = settings.PayloadSize
pub type NumberCount = settings.NumberCount
pub type StartNumber = settings.StartNumber
pub type Timing = timer.Timing

pub type Sender = sender.Sender
pub type SenderCounts = sender.SenderCounts
pub type RadioDead = sender.RadioDead
pub type CannotTakeBack = sender.CannotTakeBack
pub type MessageId = outbox.MessageId

pub type Receiver = receiver.Receiver
pub type ReceiverCounts = receiver.ReceiverCounts

pub type BadRecord = record.BadRecord

// No frame has more than this many bytes over payload_size. A piece or an acknowledgment has at
// most 15 over, but a greeting after a restart is as long even if payload_size is 1.
pub const frame_overhead = max(frame.overhead, greeting.longest - 1)
