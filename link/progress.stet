// How the ends tell, after a restart, that what the office has is what the sender queued.

must only panic explicitly

import xxh
import ./numbering { Index }

// A hash of some messages in their order, which is 0 for none. It isn't a CRC, since messages of
// one size that each end in their own CRC would all have the same one.
pub type Fingerprint = u64

pub fn followed_by(earlier: Fingerprint, message: [u8]) -> Fingerprint {
  xxh.xxh64(message, earlier)
}

// What the frames before `needed` come to. The fingerprint is that of the messages that they
// finish, followed by what they have of the next one, which may be nothing.
pub data Progress { needed: Index, fingerprint: Fingerprint }
