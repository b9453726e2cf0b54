# Reviews

## 2027-01-06, at e572f7d
Settings and Timing are the defaults, with a `max_delay` of 2 s, unless a case says otherwise.

### Bugs
1. **README's `queue_urgent` loses the waiting maps if the power fails partway.**
   - Input: README's first two examples as one program. Queue "a", "b" and "c", and save. Call
     `queue_urgent`, and stop the program just after its first `save_if_asked`. Run it again. On a third
     run, queue three other maps, and call `queue_urgent`.
   - Right: the office gets "a", "b" and "c". They were queued and saved, the user only asked to put
     another first, and README says "Each run carries on from the last, wherever that stopped."
   - Seen: the second run sends nothing, reports nothing wrong, and leaves the copies in
     `taken_back_0.map` to `taken_back_2.map`. The third overwrites and deletes those, and the three
     maps are then at neither end. The example's comment admits that they aren't queued, but offers the
     copies as the remedy. The library keeps its own rules here. The loss is in the code that users copy.
2. **On a steady radio that loses nothing, resends never stop if short and full frames are mixed.**
   - Input: a radio that takes 1 ms a byte each way, about 9,600 bit/s, and delivers a frame 20 ms after
     its *last* byte. It has no loss or jitter, and each end transmits only when it's free. Queue 1,000
     messages, 10 s apart, of 10 bytes and 512 bytes by turns, the short one first.
   - Right: a few resends in all, by rule 6 of NOTES.md. Every round trip is under 0.6 s, and
     `max_timeout` is 5 s.
   - Seen: 5 resends after 10 messages, 50 after 100 and 500 after 1,000, all needless. That's one for
     each long message. With the long one first there are none, but if just the first and then every
     20th is long, there are 49 for the 50 long ones. A `min_margin` of 600 ms stops the 500.
   - radio.stet counts a delay from the first byte, so this takes a radio of your own. `Simulation` also
     breaks the rule, with no latency, a `byte_time` of 10 us up and 8 ms down and a window of 4. There,
     200 maps of random sizes under 600 bytes, up to 100 s apart, took 117 resends for 240 pieces.

### For the owner to decide
Each of these was seen. They keep to the written rules, or take a caller's mistake, but could hurt.
- **A wrong map can't be stopped after a restart on a dead radio** (the open question in NOTES.md).
  Deliver "monday", queue "wrong", save and restart. Taking it back is too late, even after `RadioDead`,
  though no piece ever went. When the radio returns, the office gets it. The caller's only chance is
  between the `receive` of the office's answer and the next `next_frame`.
- **A poor radio that works can be reported dead when `max_delay` is long.** With 30% lost each way, a
  latency of 20 ms, a window of 4 and a `max_delay` of 30 s, five 2 MB maps brought 14 reports. With a
  `max_delay` of 2 s, or the default window, there were none. Resuming got every map through.
- **Backups can undo taking back, and repeat a map,** with no warning, as README says. Its list leaves
  out one case. A sender whose backup is from *after* it met the office can queue again a map that the
  office has, and take it back. The link refuses once another map has that id.
- **README's first example never deletes a confirmed map** if it's stopped between the save and the
  removal. 594 kills left 23 such files.

### Tried, with no bug found
- 200,000 random runs of up to 600 steps: queuing (with empty and identical maps), taking back, unasked
  saves, power cuts at either end, lost and replayed frames, and dead radios. Windows were 1 to 8, with
  few spare numbers, and `max_delay` 0 to 20 s. All 1.9 million maps came whole, in order and once.
  None that was taken back came, none was confirmed early, and no link stuck.
- On a lossy radio: 300 MB with the widest window, a million empty maps, two sequence numbers, the
  largest `payload_size`, and five 2 MB maps at 9,600 bit/s with up to half lost. Each took under 2 s.
- README's first example, killed at 594 random moments. It always started again, and the ends agreed.

### What's called proved
A `Sender.restart` that ignores its `Timing` passes all 349 claims and 153 tests. So "your whole
`give_up_after`" is neither proved nor tested after a restart, though it worked when tried. README.md
now says so, and that "once each" counts only the maps that are saved with the office's record.

## 2027-01-06, at e1fcf58
This looked where the review above didn't: backups, new links, outages that repeat, extreme `Timing`
and damaged records. The defaults are as above, and each caller saves whenever it's asked.

### Bugs
1. **On a new link, README's first example overwrites the maps that the office has received.**
   - Input: that example, queuing its arguments. Deliver "monday" and "tuesday", and lose
     `harvester/record`. Give both ends `link_id: 2`, as README says. The office then won't start until
     its old record is removed, so remove that one file. Deliver "wednesday".
   - Right: the office has all three, or the program stops. The first two were confirmed, so the
     harvester has deleted its copies.
   - Seen: `office/0.map` holds "wednesday", and "monday" is at neither end. The run reports nothing
     wrong. The library keeps its rules, but README never warns that a new link uses the same ids again.
2. **A radio that's out for a moment each second may never deliver anything.**
   - Input: a `Simulation` with a latency of 20 ms each way, whose only fault is an `Outage` for the
     first 100 ms of every second, as from a beacon nearby. Queue "monday" at 0 s, run for an hour, and
     resume after each report.
   - Right: it arrives within seconds. The radio works 90% of the time and is never out for more than
     0.1 s, and by rule 4 of NOTES.md every map gets through once it works.
   - Seen: all 722 hellos are lost, the radio is reported dead 30 times, and nothing arrives. Nor does
     it if queued at 50 ms, but at 100 ms it needs no resend. A caller that always wakes 1 ms late gets
     it through after 487 s and 4 reports.
   - It also happens partway through a map. With 10% loss and 10 ms of jitter added, and a 2 MB map
     queued at a random time, 33 of 200 runs hadn't confirmed it after 20 minutes. 16 of those were past
     the hello. A run that isn't caught takes about 5 s.
3. **After the sender starts from a backup that agrees, one old hello can stop the link.** This is
   rare, since the backup has to be started within `max_delay` of that hello. No map is lost.
   - Input: deliver "monday", queue "tuesday", and keep that record as the backup. Restart the sender
     twice, each time from its latest record. The second of those starts says hello at 0 s, and the
     radio holds that frame. At 1 s, start from the backup, and "tuesday" is delivered and confirmed.
     The office hears the held hello at 1.5 s. Queue "wednesday", and hand all frames straight across.
   - Right: it arrives, as it does without that hello. README says of backups "If the ends agree the
     link goes on", and excepts only an office's backup. Rule 4 says "Old frames can't keep it stuck."
   - Seen: in an hour of resuming, the office rejects 728 frames and the radio is reported dead 30
     times. The map arrives once the sender is restarted again.

### For the owner to decide
Each of these was seen. They keep to the written rules, or take a caller's mistake, but could hurt.
- **An office that often loses power can hold up every map, and nobody is told.** At 1 ms a byte with
  no loss, a 2 MB map takes 34 minutes. With the office restarted every 30, two days and 327,894 pieces
  brought no map and no report. README says to save unasked, but its example doesn't, and a
  `Simulation` can't.
- **Two copies of README's first example in one folder lose a map.** Started together with a map each,
  both said that all was confirmed, and the office had just one of the two, in 30 tries of 30. README
  doesn't say to run only one.
- **One map that's cut short keeps the sender from starting,** though the others are sound.
  `:wrong_messages` doesn't say which it is, and there's no sender to take it back from. Without a good
  copy or a backup, that leaves a new link, and so bug 1.
- **With a short `give_up_after`, `resume` can end in a report without trying the radio.** With 3 s, and
  a radio that's dead until the caller resumes at 28 s, it's reported dead at 31 s with no frame sent.
- **A dead radio isn't noticed while the sender waits for numbers.** With a `max_delay` of 1 h, a 40 MB
  map and a quick radio that dies at 30 s, the first report came at 62 minutes.

### Tried, with no other bug found
- 200,000 random runs with backups at both ends, among restarts, taking back, replays and maps that
  begin alike. No map was spoiled or wrongly confirmed. The ends agreed at the close of 130,494, and 9
  of those stuck as in bug 3.
- 30,000 mixes of window, loss, duplication, latency, jitter, speed, map size and spacing. Every map was
  returned, and no window of 256 or more brought a report. With 1 s of jitter and no latency, a few runs
  resent up to four windows for nothing, much as README says of a radio that turns uneven.
- Fades of 0.3 to 100 s in just one direction. Timeouts of 1 us, the largest `give_up_after`,
  `max_timeout` and `max_delay`, and a clock that starts at 57 years.
- 600 records cut short at every length, which were all refused.
- `run` against `run_until` in 10 ms steps, which gave the same counts for 500 seeds. The demo, and
  README's simulation from a project that adds the package.
