# Notes

## Rules that must always hold
1. The office gets only whole maps that I sent, in the order that I sent them, and none twice. No map is
   confirmed until the office has it. That holds with old frames still in the air, whenever and however
   often either end starts again without a record. If both callers save when asked, it holds through any
   power cuts too, and the office only has a map once it has saved it with its record.
2. An old frame is never mistaken for a new one when the numbers wrap, as long as the radio keeps
   to its delay limit.
3. The sender keeps every frame until it's acknowledged, and neither end holds more than a window of
   frames.
4. If the radio stays dead, even from the very start, I'm told on time exactly which maps are
   unconfirmed, before or after a restart.
5. Once the radio works and the restarts stop, every map that I queued and saved, and didn't take back,
   gets through, if both callers save when asked. A radio that's only out briefly, at regular times,
   can't keep it stuck. Nor can old frames, unless the sender started from a backup.
6. The radio isn't filled with needless resends: timeouts follow measured round trips, ignore
   resent frames, and back off during silence. On a steady radio whose round trip is under
   `max_timeout`, and that loses nothing, resends stop after the first few, whatever the sizes of my
   maps, and also where a longer frame takes longer.
7. Nothing that comes out of the radio crashes either end.
8. A record that's older than the last one asked for never gets a map confirmed that the office
   never got, or joins parts of two maps. If the office lacks a confirmed map, or has one that isn't
   what the sender queued under that id, the link refuses as it does a stranger.
9. The office never gets a map that I took back, unless I queue it again. Like queuing, taking back
   counts once the save that it asks for is done. An attempt that fails changes nothing.
10. Wherever README.md's examples that save to disk are stopped, and on a new link too, they lose no map
    that was queued and saved, and none that the office received.

## Other rules
### Maps, frames and settings
- The "seconds" in which tens of megabytes cross are the computer's, and not simulated time.
- An empty message is delivered like any other.
- Ends whose `link_id`, `window`, `payload_size` or `number_count` differ ignore each other, so the
  sender reports a dead radio.
- No acknowledgment is longer than `payload_size` plus 15 bytes. So that it fits, the window can be at
  most 8 times `payload_size`.
- A `first_timeout` or `min_margin` that's over `max_timeout` is the caller's mistake. If
  `max_timeout` wasn't given, that panics when the `Sender` is made.

### Meeting and restarting
- The sender says hello once it has a message, and sends no piece until that's answered. A hello is
  resent, counted as a resend and given up on as a piece is, but its round trip isn't measured.
- A receiver keeps to the first sender whose hello it hears, even if that's an old hello from a start
  that has ended. A sender keeps to the first receiver that answers. Each also accepts a later start of
  its partner that was made from a record. Other starts' frames count as rejected.
- Starting fails with an error if the record is damaged, is the other end's or has another `link_id`,
  `window`, `payload_size` or `number_count`, or if the maps aren't the ones that it needs.
- After a restart, the pieces that the office only held early are sent again.
- The counts and the measured timeout aren't in a record, and begin anew with each start.
- A refusal isn't remembered: the sender tries each answer against what it has queued by then.
- A sender whose record is from before the start that the office knows learns that from the office's
  answer, asks for a save, and says hello again.

### Resending
- After a whole timeout of silence the sender sends a new piece if it can, and waits a whole timeout
  again. Otherwise it resends one frame, not the window, and doubles the timeout, which stays that
  long until a later piece is acknowledged without being resent.
- How far the waits drift while the timeout is backed off is drawn from the sender's start number.
- A piece that's only acknowledged along with the new one that broke its silence isn't measured.
- A frame that a later one has passed is resent once its timeout is up, and it has also waited as
  long as the latest acknowledged frame did since it was first sent, plus the timeout's margin. That
  second wait ends `max_timeout` after the frame was first sent. It goes before any new piece.
- A piece's timeout is at least `min_margin` more than the latest piece of its length or longer took,
  up to `max_timeout`. One that wasn't measured counts too, from its first transmission, if it's longer
  than the last that was and took under `max_timeout`. That only delays a piece's first resend.
- A piece that's the longest yet gets as long as the longest took. Once a piece has gone unmeasured or
  been passed that was longer than the last measured, that's multiplied by their ratio, rounded up.

### A dead radio
- Only an acknowledgment with news keeps a link alive. Transmitting doesn't put off the report, and time
  with nothing in flight isn't silence.
- A dead link transmits nothing until `resume` is called or a late acknowledgment brings news.
- After every map is taken back, the wait for a dead radio starts afresh with the next frame, but a
  timeout that has backed off isn't reset.
