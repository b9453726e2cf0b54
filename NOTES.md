# Notes

## Open questions
- Does "old frames can't keep it stuck" in rule 4 cover a sender that starts from a backup? Today a hello
  that's still in the air from a later start can stop the link until the sender restarts again. No map
  is lost. It's the second review's bug 3 in REVIEWS.md, which no ticket has named.

## Rules that must always hold
1. The office gets my maps intact and in the order that I sent them, and never gets one twice.
2. An old frame is never mistaken for a new one when the numbers wrap, as long as the radio keeps
   to its delay limit.
3. The sender keeps every frame until it's acknowledged, and only calls a map confirmed once the
   office has it.
4. If the radio stays dead, even from the very start, I'm told on time exactly which maps are
   unconfirmed, before or after a restart. Once it works and the restarts stop, every map that I
   queued and saved, and didn't take back, gets through, if both callers save when asked. Old frames
   can't keep it stuck, and nor can a radio that's only out briefly, at regular times.
5. Neither end holds more than a window of frames.
6. The radio isn't filled with needless resends: timeouts follow measured round trips, ignore
   resent frames, and back off during silence. On a steady radio whose round trip is under
   `max_timeout`, and that loses nothing, resends stop after the first few, whatever the sizes of my
   maps, and also where a longer frame takes longer.
7. Nothing that comes out of the radio crashes either end.
8. Whichever end starts again without a record, whenever and however often, with old frames still in
   the air, the office gets only whole maps that were sent, and none twice. No map is confirmed
   unless a receiver returned it.
9. If both callers save when asked, then whichever end loses power, whenever and however often, the
   office receives my maps whole, in order and once each. A map is received once the office has
   saved it with its record, and none is confirmed before that.
10. A record that's older than the last one asked for never gets a map confirmed that the office
    never got, or joins parts of two maps. If the office lacks a confirmed map, or has one that isn't
    what the sender queued under that id, the link refuses as it does a stranger.
11. The office never gets a map that I took back, unless I queue it again. Like queuing, taking back
    counts once the save that it asks for is done.
12. An attempt to take maps back that fails changes nothing.
13. Wherever README.md's examples are stopped, and on a new link too, they lose no map that was queued
    and saved, and none that the office received.

## Other rules
- The "seconds" in which tens of megabytes cross are the computer's, and not simulated time.
- A second copy of README.md's example in the same folder waits until the first has ended.
- An empty message is delivered like any other.
- The sender says hello once it has a message, and sends no piece until that's answered. A hello is
  resent, counted as a resend and given up on as a piece is, but its round trip isn't measured.
- A receiver keeps to the first sender whose hello it hears, even if that's an old hello from a start
  that has ended. A sender keeps to the first receiver that answers. Each takes back a later start of
  its partner that was made from a record. Other starts' frames count as rejected.
- An end may ask for a save only when it starts, when it meets a new start of the other end, and when
  a map is queued, taken back, returned or confirmed. Once the sender has saved after a map is
  confirmed or taken back, no restart needs that map or lists it as unconfirmed.
- Taking back drops a map and every later one, and the next map that's queued gets its id. It fails
  if no unconfirmed map has the id, or if it's too late, and says which.
- It's too late for a map once this start has transmitted a piece of it, even if that was lost or the
  office has since restarted without it. A hello isn't a piece, and a dead radio is no reason to fail.
- After a restart it's also too late for the maps in the record, unless no start had met an office.
  That lasts until the office answers, however long the radio is dead, and then only holds for those
  that it has some of.
- With every map taken back, nothing is due and no dead radio is reported. The wait for one starts
  afresh with the next frame, but a timeout that has backed off stays as it is.
- A sender's record takes at most 128 bytes, plus 16 for each unconfirmed map. The office's takes at
  most 128, plus what it has joined of an unfinished map.
- Starting fails with an error if the record is damaged, is the other end's or has another `link_id`,
  `window`, `payload_size` or `number_count`, or if the maps aren't the ones that it needs.
- After a restart, a map that the office has isn't sent again, and an unfinished one goes on from the
  end of what the office has joined. Pieces that it only held early are sent again.
- The link also refuses if the office has just part of a map that the sender didn't queue. A refusal
  isn't remembered: the sender tries each answer against what it has queued by then.
- A sender whose record is from before the start that the office knows learns that from the office's
  answer, asks for a save, and says hello again. An office whose record is from before either end's
  latest start may be refused until the sender restarts.
- The counts and the measured timeout aren't in a record, and begin anew with each start.
- After a whole timeout of silence the sender sends a new piece if it can, and waits a whole timeout
  again. Otherwise it resends one frame, not the window, and doubles the timeout, which stays that
  long until a later piece is acknowledged without being resent. Neither puts off a dead-radio report.
- A piece's timeout is at least `min_margin` more than the latest piece of its length or longer took,
  up to `max_timeout`. One that wasn't measured counts too, from its first transmission, if it's longer
  than the last that was and took under `max_timeout`. That only delays a piece's first resend.
- A piece that's the longest yet gets as long as the longest took. Once a piece has gone unmeasured or
  been passed that was longer than the last measured, that's multiplied by their ratio, rounded up.
- While the timeout is backed off, each wait in silence is up to a quarter longer than it, and so may
  pass `max_timeout`. How much longer is drawn from the sender's start number.
- A piece that's only acknowledged along with the new one that broke its silence isn't measured.
- A frame that a later one has passed is resent once its timeout is up, and it has also waited as
  long as the latest acknowledged frame did since it was first sent, plus the timeout's margin. That
  second wait ends `max_timeout` after the frame was first sent. It goes before any new piece.
- A `first_timeout` or `min_margin` that's over `max_timeout` is the caller's mistake. If
  `max_timeout` wasn't given, that panics when the `Sender` is made.
- Only an acknowledgment with news keeps a link alive, and time with nothing in flight isn't silence.
- A dead link transmits nothing until `resume` is called or a late acknowledgment brings news.
- Ends whose `link_id`, `window`, `payload_size` or `number_count` differ ignore each other, so the
  sender reports a dead radio.
- No piece or acknowledgment is longer than `payload_size` plus 15 bytes, and no frame at all is longer
  than `payload_size` plus `frame_overhead`. So that an acknowledgment fits, the window can be at most
  8 times `payload_size`.
