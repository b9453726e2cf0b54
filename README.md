# radiolink
Delivers messages, such as a combine harvester's yield maps, once and in order over a radio that
drops, duplicates, reorders and damages frames. It has both ends of a selective-repeat link, and a
simulated radio to try them on. It does no input or output: you pass in frames and the time.

To see a harvester send 32 MB, and lose its radio behind a hill:

    stet build demo/main.stet -o tmp/demo && tmp/demo

## Using it
Add it with `stet add DIR farm/radiolink`. Here each end's frames are handed straight to the other,
where a real program would transmit them.

```stet
import tasks
import farm/radiolink { Receiver, Sender, Settings }

fn main() {
  // Give each new link a new id. max_delay is the longest that your radio can hold a frame.
  settings = Settings { link_id: 1, max_delay: 2s }
  var harvester = Sender(settings), office = Receiver(settings)
  harvester.send(copy "north field: 8.4 t/ha".bytes)

  start = Clock.monotonic()
  while harvester.wake_at() is some(due) {
    // A real sender waits until `due`, or until its radio hears something.
    :woke = tasks.sleep(due - (Clock.monotonic() - start)) else return

    // This fails with RadioDead if nothing is acknowledged for two minutes.
    while harvester.next_frame(Clock.monotonic() - start) is some(frame) {
      for map in office.receive(frame) { Console.print(map.utf8_lossy()) }
    }

    if office.next_frame() is some(ack) { harvester.receive(ack, Clock.monotonic() - start) }
  }
}
```

| Call | What it does |
|-|-|
| `sender.send(message)` | Queues a message of any size, and returns its id. Ids count from 0. |
| `sender.next_frame(now)` | Returns a frame to transmit, if one is due. Call it whenever the radio is free. |
| `sender.receive(bytes, now)` | Takes in what the radio heard. |
| `sender.wake_at()` | Says when the next frame is due. It's none once all is confirmed. |
| `sender.confirmed()`, `unconfirmed()`, `message(id)` | Say what the office is known to have, and give back the rest. |
| `sender.resume(now)` | Carries on after `RadioDead`. |
| `receiver.receive(bytes)` | Takes in what the radio heard, and returns the messages that it completes. |
| `receiver.next_frame()` | Returns an acknowledgment to transmit, if one is due. |

- **`max_delay` has to be true,** including time in queues. The sender never gets so far ahead that
  a frame of that age could be mistaken for a new one. That limits it to between one half and one
  whole of `number_count - window` frames in each `max_delay`.
- **Read the clock for each call.** The sender waits out `max_delay` from the `now` that it's given,
  so a `now` that's stale shortens that wait.
- **An unconfirmed map may have arrived,** if only its acknowledgments were lost. After `RadioDead`,
  call `resume` and don't send it again. If an end restarts, both need a new `link_id`.
- **Memory.** The receiver holds at most a window of frames, and the message that it's joining. The
  sender's frames are slices of the messages that you've queued.
- **The checksum stops noise,** but not someone who forges frames.

link/settings.stet has the window and frame size, link/timer.stet the `Timing` that `Sender` also
takes, and link/frame.stet the layout on the air.

## Simulating
The same faults and seed always give the same run. radio.stet lists the faults.

```stet
import farm/radiolink { Settings }
import farm/radiolink/radio { Faults }
import farm/radiolink/simulation { Simulation }

fn main() {
  poor = Faults { loss: 0.1, duplication: 0.05, latency: 20ms, jitter: 10ms }
  var link = Simulation(Settings { link_id: 1, max_delay: 2s }, poor, poor, seed: 7)
  link.sender.send(List.filled(50_000_000, u8(84)))
  link.run(map => Console.print("{map.size} bytes arrived"))
  Console.print("{link.sender.counts.resends} resends, {link.needless_resends()} needless")
}
```

With a tenth of all frames lost each way, 80 MB takes about 0.1 s to simulate, and there's about one
needless resend for every 200 frames (test/full_size.stet). A small window has more of them, since
a lost acknowledgment is less often followed by another.

## What's proved
The proofs are about the link's parts, for every input.
- **Once, whole and in order.** If pieces are put in their right places in the receiver's window,
  in any order and however often, it returns exactly the messages that they were cut from.
- **Wrapping.** A frame isn't treated as expired until `max_delay` after it was last unconfirmed,
  and the sender never gets more than `number_count - window` ahead of the expired frames. Within
  that distance, no piece's or acknowledgment's number is read as another's.
- **Nothing is forgotten.** A frame stays in line to be resent until an acknowledgment names it, and
  the sender has the bytes of every frame that isn't confirmed.
- **The window.** No more than a window of frames is in flight, or held by the receiver.
- **Frames.** A frame decodes as it was encoded, and a bitmap is written and read bit for bit.
- **Timeouts** stay above zero and within `max_timeout`. Backing off doubles one up to that limit.
- **No bytes from the radio** make an end index out of range. What could still panic is a counter
  after 2^56 frames or more.

## What's only tested
- That the parts are wired together correctly, so that the office gets each map once and a confirmed
  map has really arrived. This is tested over the simulated radio, and against a hostile one that
  replays frames at the last moment, with as few as two sequence numbers.
- That everything gets through while the radio works, and that a dead radio is reported on time with
  the right maps.
- That timeouts follow round trips, ignore resent frames and back off in silence, and that few
  resends are needless.
- That damaged frames and those of other links are refused, and that the resend queue stays under
  twice the window.
- The simulated radio itself.

Invalid settings, or a `now` that goes backward, are the caller's mistake. They're checked at run
time, and panic.
