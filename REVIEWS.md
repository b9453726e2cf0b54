# Reviews

## 2027-01-06, at e572f7d
Settings and Timing are the defaults, with a `max_delay` of 2 s, unless a case says otherwise.

### Bugs
1. **README's `queue_urgent` loses the waiting maps if the power fails partway.**
   - Input: README's first two examples as one program. Queue "a", "b" and "c", and save. Call
     `queue_urgent`, and stop the program just after its first `save_if_asked`. Run it again. On a third
     run, queue three other maps, and call `queue_urgent`.
   - Right: the office gets "a", "b" and "c". They were queued and saved, the user only asked to put
     another first, and README says "Each run carries on from the last, wherever that stopped."
   - Seen: the second run sends nothing, reports nothing wrong, and leaves the copies in
     `taken_back_0.map` to `taken_back_2.map`. The third overwrites and deletes those, and the three
     maps are then at neither end. The example's comment admits that they aren't queued, but offers the
     copies as the remedy. The library keeps its own rules here. The loss is in the code that users copy.
2. **On a steady radio that loses nothing, resends never stop if short and full frames are mixed.**
   - Input: a radio that takes 1 ms a byte each way, about 9,600 bit/s, and delivers a frame 20 ms after
     its *last* byte. It has no loss or jitter, and each end transmits only when it's free. Queue 1,000
     messages, 10 s apart, of 10 bytes and 512 bytes by turns, the short one first.
   - Right: a few resends in all, by rule 6 of NOTES.md. Every round trip is under 0.6 s, and
     `max_timeout` is 5 s.
   - Seen: 5 resends after 10 messages, 50 after 100 and 500 after 1,000, all needless. That's one for
     each long message. With the long one first there are none, but if just the first and then every
     20th is long, there are 49 for the 50 long ones. A `min_margin` of 600 ms stops the 500.
   - radio.stet counts a delay from the first byte, so this takes a radio of your own. `Simulation` also
     breaks the rule, with no latency, a `byte_time` of 10 us up and 8 ms down and a window of 4. There,
     200 maps of random sizes under 600 bytes, up to 100 s apart, took 117 resends for 240 pieces.

### For the owner to decide
Each of these was seen. They keep to the written rules, or take a caller's mistake, but could hurt.
- **A wrong map can't be stopped after a restart on a dead radio** (the open question in NOTES.md).
  Deliver "monday", queue "wrong", save and restart. Taking it back is too late, even after `RadioDead`,
  though no piece ever went. When the radio returns, the office gets it. The caller's only chance is
  between the `receive` of the office's answer and the next `next_frame`.
- **A poor radio that works can be reported dead when `max_delay` is long.** With 30% lost each way, a
  latency of 20 ms, a window of 4 and a `max_delay` of 30 s, five 2 MB maps brought 14 reports. With a
  `max_delay` of 2 s, or the default window, there were none. Resuming got every map through.
- **Backups can undo taking back, and repeat a map,** with no warning, as README says. Its list leaves
  out one case. A sender whose backup is from *after* it met the office can queue again a map that the
  office has, and take it back. The link refuses once another map has that id.
- **README's first example never deletes a confirmed map** if it's stopped between the save and the
  removal. 594 kills left 23 such files.

### Tried, with no bug found
- 200,000 random runs of up to 600 steps: queuing (with empty and identical maps), taking back, unasked
  saves, power cuts at either end, lost and replayed frames, and dead radios. Windows were 1 to 8, with
  few spare numbers, and `max_delay` 0 to 20 s. All 1.9 million maps came whole, in order and once.
  None that was taken back came, none was confirmed early, and no link stuck.
- On a lossy radio: 300 MB with the widest window, a million empty maps, two sequence numbers, the
  largest `payload_size`, and five 2 MB maps at 9,600 bit/s with up to half lost. Each took under 2 s.
- README's first example, killed at 594 random moments. It always started again, and the ends agreed.

### What's called proved
A `Sender.restart` that ignores its `Timing` passes all 349 claims and 153 tests. So "your whole
`give_up_after`" is neither proved nor tested after a restart, though it worked when tried. README.md
now says so, and that "once each" counts only the maps that are saved with the office's record.
