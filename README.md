# radiolink
This Stet package delivers messages, such as a combine harvester's yield maps, once and in order over
a radio that drops, duplicates, reorders and damages frames. It carries on when either end is switched
off, and tells you which maps are unconfirmed if the radio stays dead.

It has a `Sender` for the harvester, a `Receiver` for the farm office, and a simulated radio to try them
on. It does no input or output of its own. You pass in the time and what the radio heard, and you
transmit the frames that it gives you.

## Delivering a map
Add the package to your project with `stet add DIR farm/radiolink`, where DIR is this folder. This
program hands each end's frames straight to the other, where a real one would transmit them.

```stet
import farm/radiolink { Receiver, Sender, Settings }

fn main() {
  // max_delay is the longest that your radio can hold a frame.
  settings = Settings { link_id: 1, max_delay: 2s }

  // Each end needs a number that's new each time it's switched on, so don't use a constant.
  var harvester = Sender(settings, u32(Random.below(1 << 32)))
  var office = Receiver(settings, u32(Random.below(1 << 32)))
  began = Clock.monotonic()

  harvester.send("north field: 8.4 t/ha".bytes)
  while not harvester.unconfirmed().is_empty() {
    if harvester.next_frame(Clock.monotonic() - began) is some(frame) {
      for map in office.receive(frame) { Console.print("The office got {map.utf8_lossy()}") }
    }

    if office.next_frame() is some(answer) { harvester.receive(answer, Clock.monotonic() - began) }
  }
}
```

It prints `The office got north field: 8.4 t/ha`. It saves nothing, so it wouldn't survive a power cut,
and it never waits for the radio. The example under "Saving to disk" does both.

To see a harvester send 32 MB and lose its radio behind a hill, run this in the package's folder:

    stet build demo/main.stet -o tmp/demo && tmp/demo

## How it works
- The sender cuts each message into **pieces** of up to `payload_size` bytes. A **frame** is what goes
  on the radio, and holds one piece, a hello or an answer.
- The sender begins with a **hello**. Once the office has answered it, the two have **met**.
- The office answers pieces with an **acknowledgment**, which says which ones it has. The sender keeps a
  **window** of pieces in flight, and resends those that aren't acknowledged in time. A map is
  **confirmed** once the sender knows that the office has all of it.
- Each piece has one of `number_count` **sequence numbers**. Before the sender uses one again, it waits
  until no old frame could be mistaken for the new one.
- A **start** is one run of an end, from when it's switched on until it's switched off. You give each a
  new **start number**, so that its frames can be told from those of other starts.
- A **record** is the bytes that an end asks you to save, so that its next start can carry on. A start
  that has no record is a **stranger** to an end that has already met another, and is ignored.

link/settings.stet describes the `Settings`, and link/timer.stet the `Timing` that a `Sender` also
takes. The layouts of frames are in link/frame.stet and link/greeting.stet, and of records in
link/record.stet.

## The calls
| Call | What it does |
|-|-|
| `Sender(settings, start)`, `Receiver(settings, start)` | Start an end that has no record. The other end's caller needn't know its start number. |
| `sender.send(message)` | Queues a message of any size, and returns its id. Ids count from 0 on each link. |
| `sender.take_back(id)` | Drops that message and every later one, and returns them in order, or fails with `CannotTakeBack`. The next that's queued gets that id. |
| `sender.next_frame(now)` | Returns a frame to transmit, if one is due. Call it whenever the radio is free. |
| `sender.receive(bytes, now)` | Takes in what the radio heard. |
| `sender.wake_at()` | Says when the next frame is due. It's none once every message is confirmed or taken back. |
| `sender.confirmed()`, `unconfirmed()`, `message(id)` | Say what the office is known to have, and give back the rest. |
| `sender.resume(now)` | Carries on after `RadioDead`. |
| `receiver.receive(bytes)` | Takes in what the radio heard, and returns the messages that it completes. |
| `receiver.next_frame()` | Returns an answer to transmit, if one is due. |
| `receiver.returned` | Says how many messages it has returned, across restarts. |
| `must_save`, `record()`, `mark_saved()` | On either end, say that a record has to be saved before it next transmits, give one at any time, and note that it's saved. |
| `Sender.messages_needed(settings, record)` | Lists the ids of the messages that a restart needs. |
| `Sender.restart(settings, start, record, messages)`, `Receiver.restart(settings, start, record)` | Start an end from its record, or fail with `BadRecord`. `max_delay`, the `Timing` and the clock may be new. |

Your program has to keep to these rules.
- **Give a true `max_delay`,** which includes any time in queues.
- **Read the clock for each call.** The sender waits out `max_delay` from the `now` that it's given,
  so a `now` that's stale shortens that wait. One that's below zero or goes backward panics, and so do
  invalid settings.
- **Never use a start number twice.** An end that does passes for its earlier self, and then maps can be
  lost, cut short or repeated.
- **Save the maps that `receive` returns before the receiver's next `next_frame`,** which confirms them.
- **After `RadioDead`, call `resume`, and don't send the maps again.** An unconfirmed map may have
  arrived, if only its acknowledgments were lost.
- **If an end starts again without its record, give both a new `link_id`.** With the old one it's a
  stranger, and the sender reports `RadioDead`. A new link's ids begin at 0 again, so don't let its maps
  replace the old link's.

## Saving to disk
Each run of this program delivers a map, and carries on from the last run, wherever that stopped.
example/main.stet has this and the next example as one program.

```stet
import io
import tasks
import farm/radiolink { Receiver, Sender, Settings }

// Give each new link a new id. max_delay is the longest that your radio can hold a frame.
const settings = Settings { link_id: 1, max_delay: 2s }

// Each end needs a number that's new each time it starts, so don't use a constant.
fn new_start_number() -> u32 { u32(Random.below(1 << 32)) }

// A new link's ids begin at 0 again, so the last link's maps are moved out of their way.
fn set_aside_maps(folder: Path) {
  names = io.list_names(folder)
  var batch = 1
  while names.any(name => name.starts_with("old_{batch}_")) { batch += 1 }
  for name in names {
    if name == "staged" or (name.ends_with(".map") and not name.starts_with("old_")) {
      io.rename("{folder}/{name}", "{folder}/old_{batch}_{name}")
    }
  }

  io.sync(folder)  // The last run may have been killed before a rename was on the disk.
}

// Finishes the change that queue_urgent staged, or drops it if its record was never saved.
fn apply_staged() {
  io.sync("harvester/staged")
  if io.exists("harvester/staged/record") {
    for name in io.list_names("harvester/staged") {
      io.copy_file("harvester/staged/{name}", "harvester/{name}")
    }

    io.remove("harvester/staged/record")
  }

  io.remove_tree("harvester/staged")
}

fn start_harvester() -> Sender {
  io.make_folders("harvester")
  if not io.exists("harvester/record") {
    set_aside_maps("harvester")
    return Sender(settings, new_start_number())
  }

  apply_staged()
  record = io.read("harvester/record")
  maps = Sender.messages_needed(settings, record).map(id => io.read("harvester/{id}.map"))
  Sender.restart(settings, new_start_number(), record, maps)
}

fn start_office() -> Receiver {
  io.make_folders("office")
  if not io.exists("office/record") {
    set_aside_maps("office")
    return Receiver(settings, new_start_number())
  }

  Receiver.restart(settings, new_start_number(), io.read("office/record"))
}

fn queue(map: [u8], edit harvester: Sender) {
  id = harvester.send(map)
  io.save("harvester/{id}.map", map)
}

fn save_if_asked(edit harvester: Sender) {
  if not harvester.must_save { return }
  io.save("harvester/record", harvester.record())
  harvester.mark_saved()
}

fn office_hears(frame: [u8], edit office: Receiver) {
  // A map only counts as received once the record is saved too. If the power fails in between,
  // it's returned again with the same id, and replaces its own file.
  first_id = office.returned
  for count, map in office.receive(frame) { io.save("office/{first_id + count}.map", map) }
  if office.must_save {
    io.save("office/record", office.record())
    office.mark_saved()
  }
}

fn deliver(edit harvester: Sender, edit office: Receiver) {
  start = Clock.monotonic()
  while harvester.wake_at() is some(due) {
    // A real sender waits until `due`, or until its radio hears something.
    :woke = tasks.sleep(due - (Clock.monotonic() - start)) else return

    // This fails with RadioDead if nothing is acknowledged for two minutes.
    while harvester.next_frame(Clock.monotonic() - start) is some(frame) {
      office_hears(frame, edit office)
    }

    first_unconfirmed = harvester.confirmed()
    if office.next_frame() is some(ack) { harvester.receive(ack, Clock.monotonic() - start) }
    save_if_asked(edit harvester)
    for id in first_unconfirmed..harvester.confirmed() { io.remove("harvester/{id}.map") }
  }
}

fn main() {
  // A second copy would give other maps the same ids, so it waits here for its turn.
  _harvester_lock = io.Folder.open_or_create("harvester").lock()
  _office_lock = io.Folder.open_or_create("office").lock()

  var harvester = start_harvester(), office = start_office()
  queue("north field: 8.4 t/ha", edit harvester)
  save_if_asked(edit harvester)
  deliver(edit harvester, edit office)
  Console.print("The office has {office.returned} maps, and {harvester.confirmed()} are confirmed.")
}
```

To begin a new link with this example, change `link_id`, and remove harvester/record and office/record.
Each end then renames its maps, as from 0.map to old_1_0.map. Those that were waiting aren't sent.

If you write your own saving, keep to these rules.
- **Check `must_save` before each `next_frame`.** Nothing stops an end from transmitting unsaved. An
  end only asks when it starts, when a map is queued, taken back, returned or confirmed, and when it
  meets the other. The office asks at each new start of the sender. The sender asks at its first
  meeting, and if it learns that its record wasn't the latest.
- **Call `mark_saved()` before anything else on that end,** since it covers all that has happened.
  Replace the old record in one step, as `io.save` does.
- **Delete a map that's confirmed or taken back only after the save that follows.** Until then a
  restart needs it. Check `must_save` after the sender's `receive` too, since no frame is due after
  the last map.

After a restart, a map that the office has isn't sent again, and an unfinished one goes on from the end
of what the office has joined.

### Putting an urgent map first
Take back the maps that are still waiting, and queue them again behind it. Save no record in between,
or a power cut there would drop them. This uses `apply_staged` from above, and wherever it stops, the
next run sends the waiting maps, with or without the urgent one.

```stet
fn queue_urgent(urgent: [u8], edit harvester: Sender) {
  var waiting = List<List<u8>>()
  for id in harvester.unconfirmed() {
    waiting = harvester.take_back(id) catch :too_late { continue }
    break
  }

  // The saved record needs the maps' files as they are, so the new order goes in another folder.
  // It counts once its own record is there, and the next run finishes it if this one stops.
  io.make_folders("harvester/staged")
  waiting.insert(0, urgent)
  for map in waiting {
    id = harvester.send(map)
    io.save("harvester/staged/{id}.map", map)
  }

  io.save("harvester/staged/record", harvester.record())
  apply_staged()
  harvester.mark_saved()
}
```

Taking back counts once it's saved, and a restart before that still sends those maps. It works on a
dead radio too. An attempt that fails changes nothing, and says why:
- **`:no_such_message`.** No unconfirmed map has that id.
- **`:too_late`.** The sender can't be sure of stopping that map, as when it has transmitted one of
  its pieces, even if that was lost. A hello isn't a piece. After a restart it can't tell what its
  earlier starts sent, so if any of them met the office, it's too late for every map in the record
  until the office answers. From then on you can take back those that the office has none of, and that
  this start hasn't begun.

### Starting from a backup
A backup is any record that's older than the last one asked for, and you shouldn't start from one. At
each meeting, the sender compares a 64-bit fingerprint of all that the office has joined with what it
queued. If the office lacks a confirmed map, or has a map or part of one that the sender didn't queue
under that id, the link refuses: nothing is sent, and the sender reports `RadioDead`. Go back to the
true record, or give both ends a new `link_id`. If the ends agree, the link goes on. "Limits" says
what can still go wrong.

## Simulating
The same faults and seed always give the same run. radio.stet lists the faults.

```stet
import farm/radiolink { Settings }
import farm/radiolink/radio { Faults }
import farm/radiolink/simulation { Simulation }

fn main() {
  poor = Faults { loss: 0.1, duplication: 0.05, latency: 20ms, jitter: 10ms }
  var link = Simulation(Settings { link_id: 1, max_delay: 2s }, poor, poor, seed: 7)
  link.sender.send(List.filled(50_000_000, u8(84)))
  link.run(map => Console.print("{map.size} bytes arrived"))
  Console.print("{link.sender.counts.resends} resends, {link.needless_resends()} needless")
}
```

Its ends save whenever they're asked. Between runs, `switch_off_sender()` and `switch_off_receiver()`
cut the power, and leave what's in the air. `switch_on_sender(id => maps[id])` and
`switch_on_receiver()` start an end from its record.

With a tenth of all frames lost each way, 80 MB takes about 0.2 s to simulate, and there's about one
needless resend for every 500 frames (test/full_size.stet). A small window has more of them, since
a lost acknowledgment is less often followed by another.

## Limits
### Size, speed and security
- No frame is longer than `payload_size` plus `frame_overhead`, which is 54. A piece only adds 15 bytes,
  but the answer after a restart has 55 in all, which matters if `payload_size` is under 40.
- The receiver holds at most a window of frames, and the message that it's joining. The sender's frames
  are slices of the messages that you've queued.
- A sender's record has 86 bytes, and the office's has 90 plus what it has joined of an unfinished map.
- Waiting for sequence numbers limits the sender to between one half and one whole of
  `number_count - window` frames in each `max_delay`.
- The checksum stops noise, but not someone who forges frames.

### Resends
- Round trips have to be under `max_timeout`, or every frame may be sent twice. Unless you give one,
  it's twice `max_delay` plus 1 s, cut down to half of `give_up_after`, and then raised to 5 s if it's
  below that. So if a round trip can take a minute, raise `give_up_after`.
- A frame that's far later than the others is taken for lost, and resent. A larger `min_margin` waits
  for such frames, and slows the link.
- Timeouts allow for a longer piece taking longer, but not for round trips that vary for another reason.
  If answers queue on a much slower way back, or take longer as their bitmaps grow, needless resends may
  never stop. A `min_margin` that's over the variation stops them.
- While the timeout is backed off, each wait in silence is up to a quarter longer than it, and so can
  pass `max_timeout`. That keeps resends out of step with an outage that comes at regular times, but
  only if you wake when `wake_at` says. A caller that only calls `next_frame` on the second can meet
  the outage each time.

### Reports of a dead radio
- A dead radio isn't noticed while the sender waits for sequence numbers with nothing in flight. With a
  `max_delay` of an hour, the report can come an hour later than you'd expect.
- With a short `give_up_after`, such as 3 s, `resume` can end in another report with no frame sent,
  since the timeout may have backed off to longer than that.
- A poor radio that works can be reported dead if the window is small and `max_delay` is long. That
  was seen with 30% lost each way, a window of 4 and a `max_delay` of 30 s. Resuming got every map
  through.

### Power cuts and restarts
- The office doesn't ask for a save partway through a map. So an office that loses power more often
  than a map takes never gets that map, and there's no report, unless it saves unasked. On a slow
  radio, save its record every so often. The example doesn't, and a `Simulation` can't.
- One damaged map keeps the sender from restarting, and `:wrong_messages` doesn't say which it is.
  Without a good copy, you need a new link.
- You needn't ever save, but a new link can't tell whether a map that was unconfirmed on the old one had
  arrived.
- If the example is stopped between saving its record and deleting a confirmed map, it leaves that map
  on the harvester's disk.

### Backups
The link can't catch any of these.
- The office's backup may lack a map that the sender's record doesn't have as confirmed, because the
  sender hadn't heard, hadn't saved since, or is a backup too. That map is returned a second time.
- The sender's backup may lack a map that the office has none of. It's never sent, and its id is used
  again.
- The sender's backup may have a map that you took back later. It's sent, unless the office has some of
  another under that id.
- If both ends go back to records that agree, they forget what came after, and use those ids again.
- The office's maps may not match its record. The link only knows what the record says.
- Two different histories may have the same fingerprint, which is about one in 2^64 unless it's
  contrived.

It catches these late, or is held up by them.
- Nothing is caught until the sender has a map to send, since it's silent until then.
- A sender's backup from before it met the office lets you take back maps that the office may have,
  until the office answers. The link then refuses, unless you queue just those again.
- Even a later backup lets you take back a map that you queued again, though the office has it. The link
  refuses once another map has that id.
- An office's backup may have to wait for the sender's next restart, even if the ends agree.
- So may a sender's backup, if a hello from a later start than the backup's is still in the air. The
  sender reports `RadioDead`, and no map is lost.

## What's proved
Stet's prover checks these for every input, and not just for those that a test tries.

### Without records
link/whole.stet joins real `Sender`s and `Receiver`s by the calls that you make, and these hold for
all settings, all messages, any order of calls and any number of starts without a record. Its radio
may drop, repeat, reorder or echo any frame, give it to any start of either end, and add noise.
- **Maps arrive once, whole and in order.** What a start of the receiver has returned is always the
  first so many messages that one start of the sender has queued and not taken back, however often the
  numbers wrap. No other start returns any of that sender's messages.
- **Taking back** works for just the unconfirmed messages that have had no piece transmitted. A
  sender that starts from a record refuses more: see `:too_late` above.
- **Confirmed means delivered.** A message is only confirmed once a receiver has returned it.
- **Nothing is forgotten.** A frame stays in line to be resent until the receiver has it, and
  `message(id)` gives back each message that the receiver hasn't returned, unless you took it back.
- **No frame is refused** between a sender and the receiver whose answer it heard first. The receiver
  keeps each piece that it hears, and its next answer names all that it has. Once it has every piece,
  it has returned every message, and hearing that answer confirms them all. Unless the link is dead,
  `next_frame` returns a frame whenever a new piece has room in the window and the sender has freed a
  number for it. That it frees them is only tested.
- **A dead radio is reported.** `next_frame` fails exactly when a hello or pieces are in flight and
  your whole `give_up_after` has passed since the latest of these: the first of them was sent, one was
  newly acknowledged, or you called `resume`. It lists just the unconfirmed messages, and `wake_at` is
  no later than that time.

### With records
link/carrying_on.stet does the same for one sender and its office that restart from their records.
Either may lose power at any time and any number of times, over the same radio, and each start of the
sender has a new clock. If neither transmits while it's asking for a save, and each restarts from the
last record that it saved, then these hold.
- **Maps arrive once, whole and in order.** The office's maps are always the first so many that the
  sender has queued and saved. `returned` counts them, and ids go on counting. A map that was returned
  after the office last saved its record stops counting if the power fails, so `receive` can return it
  again.
- **What's taken back never arrives,** unless you queue it again, or the sender restarts before its
  next save.
- **Confirmed means saved.** A map is only confirmed once the office has saved it with its record.
- **A dead radio** is reported by the rule above, and lists just the maps that the running start doesn't
  have as confirmed, whichever start queued them. Meeting a new start of the office ends the wait, and
  the next piece begins another.

That proof keeps `max_delay` the same at every start.

### What those two proofs assume
- No frame arrives more than `max_delay` after its `next_frame`, and each `now` is the true time.
- Whatever an end hears is either a frame of this link, unchanged, or fails the checksum. So it
  doesn't cover a forgery, or the one in about 2^32 random frames that passes by chance.
- No end uses a start number twice with one `link_id`, or is replaced by a copy from earlier. Two
  random start numbers are the same about once in 2^32.

### Whatever the radio does
These hold even if it forges frames.
- **Neither end crashes.** Neither end's `receive` or `next_frame` panics or hangs, short of running
  out of memory or a counter passing 2^56.
- **Records are small and read back.** A sender's takes at most 128 bytes, and the office's 128 plus
  what it has joined. Each reads back as it was written, and a sender's needs just the maps that were
  unconfirmed then. No bytes make a restart panic, short of those same two limits.
- **Only some frames bring a save.** Hearing a frame only makes the office ask if it meets a
  new start or returns a map. It makes the sender ask just when it first meets its office, confirms a
  map, or learns that its record wasn't the latest. Transmitting makes neither ask.
- **Taking back** never panics, and changes nothing if it fails. Otherwise it returns that map and the
  later ones in order, frees their ids and asks for a save. If no map is left, nothing is due and the
  wait for a dead radio ends.
- **The window is kept to.** No more than a window of frames is in flight, or held early by the
  receiver. The message that it's joining has no limit.
- **The value of `timeout()`** stays above zero and within `max_timeout`. The first is
  `first_timeout`, a measured one is at least `min_margin`, and backing off doubles one up to the
  limit, or raises it to what a long piece was just allowed, if that's more. A `max_timeout` that you
  give is used exactly. Otherwise it's at least 5 s, and it's over twice `max_delay` if half of
  `give_up_after` is. What a long piece is allowed is only tested.
- **Silence doesn't hold up a new piece.** If one can go, and the frame that has waited longest hasn't
  been passed by a later one, the new piece goes and the timeout stays as it is. Apart from that, when
  a frame is resent is only tested.

A `next_frame` lends its buffer, and Stet allows no claims on such a function. So its claims are on
the methods that it calls, and on its callers in link/whole.stet and link/carrying_on.stet.

## What's only tested
- Everything gets through in the end while the radio works. That takes a hello that's
  answered, resends at the right times, and numbers coming free again when `wake_at` says. It's tested
  over the simulated radio, and against a hostile one that replays frames at the last moment, with as
  few as two sequence numbers and a `max_delay` from 1 ms to an hour.
- A restart succeeds, the other end accepts it, and a restarted sender goes by the `Timing` that you
  give it.
- Everything gets through once the restarts stop, however many old frames come again, and what the
  office has joined isn't sent again.
- The ends still agree at their next meeting after maps were taken back, and it stays too late
  for a map that was begun when the office restarts without it.
- A damaged record, other settings and the wrong maps are refused, and an end that has restarted
  refuses a stranger. Nothing that's said of backups is proved.
- Timeouts follow round trips, ignore resent frames and back off in silence, and few
  resends are needless. A steady radio that loses nothing costs one for each time that the timeout
  has to double. One that suddenly gets slower costs up to about a window of them, and one that gets
  much more uneven costs a few windows.
- Resends stop after the first few whatever the sizes of the maps, also where a longer piece takes
  longer, and a brief outage at regular times doesn't hold up the link.
- The first example runs as it's shown. The two that save to disk lose no map that was saved or
  received, through kills, power cuts, new links and copies that run together.
- Damaged frames and those of other links fail the checksum.
- No frame is longer than `payload_size` plus `frame_overhead`, and the resend queue stays
  under twice the window.
- The counts are right, and the simulated radio has the faults that it's given.
