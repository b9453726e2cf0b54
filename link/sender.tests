const small = Settings { link_id: 1, max_delay: 1s, window: 4, payload_size: 1, number_count: 16 }
const today = Starts { sender: 5, receiver: 6 }

// A sender that has heard from its receiver, and so needs no hello.
fn answered(settings: Settings, timing: Timing = Timing {}) -> Sender {
  var sender = Sender(settings, today.sender, timing)
  sender.hear(0, 0, 0s)
  sender
}

fn sending(message: Str, settings: Settings = small, timing: Timing = Timing {}) -> Sender {
  var sender = answered(settings, timing)
  sender.send(copy message.bytes)
  sender
}

// The body of the next frame that's due, or "?" for a hello.
fn Sender.transmit_one(edit self, now: Duration) -> Text? {
  key = @key
  sent = frame.decode(try @next_frame(now), key) else panic("it's well formed")
  if sent.kind is :hello { "?" } else { sent.body.utf8_lossy() }
}

// The same for all the frames that are due, which have a letter each.
fn Sender.transmit(edit self, now: Duration) -> Text {
  var letters = ""
  while @transmit_one(now) is some(letter) { letters.add(letter) }
  letters
}

fn Sender.hear(edit self, needed: u16, bitmap: u8, now: Duration, starts: Starts = today) {
  var bytes = List<u8>()
  frame.encode(Frame { kind: :ack, number: needed, starts, body: [bitmap] }, @key, edit bytes)
  @receive(bytes, now)
}

test "a hello goes once there's a message, and its pieces wait for the answer" {
  var sender = Sender(small, today.sender)
  expect sender.wake_at() is none and sender.transmit(1h) == ""
  sender.send(copy "ab".bytes)
  expect sender.wake_at() == 1h and sender.transmit(2h) == "?"
  expect sender.wake_at() == 2h + 1s and sender.transmit(2h + 1s) == "?"

  sender.hear(0, 0, 2h + 2s)
  expect sender.wake_at() == 2h + 2s and sender.transmit(2h + 2s) == "ab"
  expect sender.counts == SenderCounts { pieces: 2, resends: 1 } and sender.timeout() == 2s
}

test "a hello that nobody answers is reported on time, and the link can still begin after that" {
  var sender = Sender(small, today.sender)
  sender.send(['a'])
  expect sender.transmit(1h) == "?"
  sender.send(['b'])
  expect sender.transmit(1h + 2m - 1us) == "?" and sender.wake_at() == 1h + 2m
  expect sender.transmit(1h + 2m) fails RadioDead { unconfirmed: [0, 1] }

  if each(true, false) {
    sender.resume(2h)
    expect sender.transmit(2h) == "?"
  }

  sender.hear(0, 0, 2h)
  expect sender.transmit(2h) == "ab"
}

// When a sender that nobody answers transmits, before it gives up at two minutes.
fn calls_in_silence(max_delay: Duration, timing: Timing = Timing {}) -> List<Duration> {
  var sender = Sender(Settings { link_id: 1, max_delay }, today.sender, timing)
  var times = List<Duration>()
  sender.send(['a'])
  while sender.wake_at() is some(due) and due < 2m {
    expect sender.transmit(due) == "?"
    times.push(due)
  }

  expect sender.wake_at() == 2m
  expect sender.transmit(2m) fails RadioDead { unconfirmed: [0] }
  times
}

// Whether a wait is as long as its timeout, and at most a quarter longer.
fn is_about(wait: Duration, timeout: Duration) -> Bool { timeout <= wait <= timeout * 5 / 4 }

fn expect_backing_off(times: [Duration], limit: Duration) {
  expect times[..2] == [0s, 1s]
  var timeout = 2s
  for at in 2..times.size {
    expect is_about(times[at] - times[at - 1], timeout)
    timeout = min(timeout * 2, limit)
  }

  expect times[times.size - 1] + timeout * 5 / 4 >= 2m
}

test "backing off stops at a limit that follows max_delay, unless the caller gives one" {
  expect_backing_off(calls_in_silence(4s), 9s)
  expect_backing_off(calls_in_silence(4s, Timing { min_margin: 20ms }), 9s)
  expect_backing_off(calls_in_silence(4s, Timing { max_timeout: 5s }), 5s)
  expect_backing_off(calls_in_silence(100ms), 5s)
  expect_backing_off(calls_in_silence(1h), 1m)
}

// Expects nothing for about a timeout, and then this piece, just when wake_at says.
fn Sender.expect_after_silence(edit self, timeout: Duration, letter: Str) {
  due = @wake_at() else panic("a frame is waiting")
  expect @timeout() == timeout and is_about(due - @now, timeout)
  expect @transmit(due - 1us) == "" and @transmit(due) == letter
}

test "the answers of other starts are counted, and don't keep a link alive" {
  var sender = sending("a")
  _ = sender.transmit(0s)
  sender.hear(1, 0, 1m, each(Starts { ..today, sender: 7 }, Starts { ..today, receiver: 7 }))
  expect sender.counts.rejected == 1
  expect sender.transmit(2m) fails RadioDead { unconfirmed: [0] }
}

test "a window of frames is kept in flight" {
  var sender = sending("abcdef")
  expect sender.wake_at() == 0s
  expect sender.transmit(0s) == "abcd" and sender.frames_in_flight() == 4

  sender.hear(0, 0b1110, 100ms)
  expect sender.transmit(100ms) == ""

  sender.hear(4, 0, 101ms)
  expect sender.transmit(101ms) == "ef" and sender.confirmed() == 0

  sender.hear(6, 0, 200ms)
  expect sender.confirmed() == 1 and sender.wake_at() is none
}

test "only the missing frames are resent, once their timeout is up" {
  var sender = sending("abcd")
  _ = sender.transmit(0s)
  sender.hear(0, 0b1010, 100ms)

  // Two round trips of 100ms leave a deviation of 37.5ms.
  expect sender.timeout() == 250ms and sender.wake_at() == 250ms
  expect sender.transmit(249ms) == ""
  expect sender.transmit(250ms) == "ac" and sender.timeout() == 250ms
  expect sender.counts == SenderCounts { pieces: 4, resends: 2 }
}

test "silence brings one frame at a time, ever more slowly" {
  var sender = sending("abcd")
  _ = sender.transmit(0s)
  for (timeout, letter) in [(1s, "a"), (2s, "b"), (4s, "c"), (5s, "d"), (5s, "a")] {
    sender.expect_after_silence(timeout, letter)
  }

  // The first answer shows what else is missing.
  sender.hear(1, 0b10, sender.now + 100ms)
  expect sender.transmit(sender.now) == "bd"
}

test "the answer to a resend may be a slow one to the first copy, so the rest get as long" {
  var sender = sending("abcd")
  _ = sender.transmit(0s)
  expect sender.transmit(1s) == "a"
  sender.hear(1, 0, 2.5s)
  expect sender.transmit(2.5s) == "" and sender.wake_at() == 2.51s

  sender.hear(2, 0, 2.505s)
  expect sender.transmit(2.515s - 1us) == "" and sender.transmit(2.515s) == "cd"
}

test "on a slow radio, timeouts start at the caller's first and back off to the caller's limit" {
  slow = Timing { first_timeout: 20s, max_timeout: 1m, give_up_after: 1h }
  var sender = sending("a", small, slow)
  _ = sender.transmit(0s)
  for timeout in [20s, 40s, 1m, 1m] { sender.expect_after_silence(timeout, "a") }

  sender.send(['b'])
  expect sender.transmit(sender.now) == "b"
  sender.hear(2, 0, sender.now + 15s)
  expect sender.timeout() == 45s
}

test "silence is counted from the latest new frame or news" {
  var sender = sending("a")
  _ = sender.transmit(0s)
  sender.send(['b'])
  expect sender.transmit(200ms) == "b" and sender.wake_at() == 1.2s

  sender.hear(1, 0, 300ms)
  expect sender.timeout() == 900ms and sender.wake_at() == 1.2s
  expect sender.transmit(1.2s - 1us) == "" and sender.transmit(1.2s) == "b"
}

test "a long frame waits as long as the last one took, and backs off from there" {
  long = "L".repeat(512)
  var sender = sending(long, Settings { link_id: 1, max_delay: 2s })
  _ = sender.transmit(0s)
  sender.hear(1, 0, 600ms)
  for needed in 2..100 {
    sender.send(['s'])
    _ = sender.transmit(sender.now)
    sender.hear(u16(needed), 0, sender.now + 80ms)
  }

  is_long = each(false, true)
  sender.send(copy (if is_long { long } else { "s" }).bytes)
  _ = sender.transmit(1m)
  if is_long {
    expect sender.wake_at() == 1m + 610ms and sender.transmit(1m + 610ms) == long
    for timeout in [610ms, 1220ms] { sender.expect_after_silence(timeout, long) }
  } else {
    expect sender.wake_at() is some(due) and due < 1m + 91ms
  }
}

test "a frame that's lost goes ahead of new ones" {
  var sender = sending("ab")
  _ = sender.transmit(0s)
  sender.hear(0, 0b10, 100ms)
  sender.send(copy "cd".bytes)
  expect sender.transmit(300ms) == "acd"
}

// A sender that has had one message confirmed, and then been given "a", "b" and "c".
fn with_three_queued(window: Int = 256) -> Sender {
  var sender = sending("first", Settings { link_id: 1, max_delay: 2s, window })
  _ = sender.transmit(0s)
  sender.hear(1, 0, 0s)
  for message in ["a", "b", "c"] { sender.send(copy message.bytes) }
  sender
}

test "silence brings a new piece if there is one, and only then a resend and a longer timeout" {
  (window, new_pieces) = each((256, "abc"), (2, "ab"))
  var sender = with_three_queued(window)
  timeout = sender.timeout()
  for letter in new_pieces.chars {
    expect sender.transmit_one(sender.now + 10s) == "{letter}" and sender.timeout() == timeout
  }

  expect sender.wake_at() == sender.now + timeout
  expect sender.transmit_one(sender.now + 10s) == "a" and sender.timeout() == timeout * 2

  // The new pieces haven't put off the report.
  expect sender.transmit(10s + 2m - 1us) succeeds
  expect sender.transmit(10s + 2m) fails RadioDead { unconfirmed: [1, 2, 3] }
}

test "a frame that a later one passed goes before a new piece, however long the silence" {
  var sender = with_three_queued()
  expect sender.transmit_one(0s) == "a" and sender.transmit_one(0s) == "b"
  sender.hear(1, 0b10, 40ms)
  expect sender.transmit_one(10.04s) == "a" and sender.transmit_one(10.04s) == "c"
}

test "silence brings a resend if the new piece is still waiting for its number" {
  var sender = sending("abcde", Settings { ..small, number_count: 8 })
  _ = sender.transmit(0s)
  sender.hear(1, 0, 100ms)
  expect sender.transmit(400ms) == "b" and sender.timeout() == 600ms
}

test "a frame that waited through a silence is measured, unless it took a new piece's answer" {
  var sender = sending("ab")
  expect sender.transmit_one(0s) == "a" and sender.transmit_one(1.4s) == "b"
  (needed, timeout) = each((1, 4.5s), (2, 300ms))
  sender.hear(u16(needed), 0, 1.5s)
  expect sender.schedule.timer.samples == 1 and sender.timeout() == timeout
}

test "a resent frame isn't measured, and neither are those that its answer also covers" {
  var sender = sending("abcdef")
  _ = sender.transmit(0s)
  expect sender.transmit(1s) == "a"
  sender.hear(each(1, 4), 0, 1.1s)
  expect sender.schedule.timer.samples == 0 and sender.timeout() == 2s

  expect sender.transmit(1.1s).starts_with("e")
  sender.hear(5, 0, 1.2s)
  expect sender.timeout() == 300ms
}

test "an answer that covers a resent frame only measures the others, if one came after it" {
  var sender = sending("abc")
  _ = sender.transmit(0s)
  sender.hear(0, 0b10, 100ms)
  expect sender.transmit(300ms) == "a" and sender.schedule.timer.samples == 1

  // Without a later frame, it took the resend to get an answer for "c", so that isn't measured.
  has_later_frame = each(true, false)
  if has_later_frame {
    sender.send(['d'])
    expect sender.transmit(300ms) == "d"
  }

  sender.hear(if has_later_frame { 4 } else { 3 }, 0, 400ms)
  expect sender.schedule.timer.samples == if has_later_frame { 3 } else { 1 }
}

test "an answer that's repeated, out of date or impossible changes nothing" {
  var sender = sending("abcd")
  _ = sender.transmit(0s)
  sender.hear(2, 0, 100ms)
  before = sender

  (needed, bitmap) = each((2, 0), (1, 0b10), (5, 0), (2, 0b100))
  sender.hear(u16(needed), u8(bitmap), 200ms)
  expect sender.flight == before.flight and sender.schedule == before.schedule
  expect sender.wake_at() == before.wake_at()
}

test "noise, an echo and a number that's too large are counted and ignored" {
  var sender = sending("a")
  echo = copy (try sender.next_frame(0s))
  sender.receive(echo, 1ms)
  sender.receive("noise on the air", 1ms)
  sender.hear(17, 0, 1ms)
  expect sender.counts.rejected == 3 and sender.confirmed() == 0
}

test "it doesn't run through its numbers while old frames may still be on the radio" {
  max_delay = each(0s, 1us, 1s, 3s, 10m, 1000h)
  var sender = sending("abcdefgh", Settings { ..small, number_count: 8, max_delay })
  expect sender.transmit(0s) == "abcd"
  sender.hear(4, 0, 10ms)
  last_arrival = 10ms + max_delay
  expect sender.transmit(last_arrival) == "" and sender.wake_at() == last_arrival + 1us
  expect sender.transmit(last_arrival + 1us) == "efgh"
}

// Three messages, of which the first is confirmed at 100ms and the last is only held.
fn cut_off(timing: Timing = Timing {}) -> Sender {
  var sender = answered(small, timing)
  for message in ["a", "bc", "d"] { sender.send(copy message.bytes) }
  _ = sender.transmit(0s)
  sender.hear(1, 0b100, 100ms)
  sender
}

test "a dead radio is reported on time, with the messages that aren't confirmed" {
  var sender = cut_off()
  while sender.wake_at() is some(due) and due < 2m + 100ms { _ = sender.transmit(due) }
  expect sender.wake_at() == 2m + 100ms
  for now in [2m + 100ms, 3m] {
    expect sender.transmit(now) fails RadioDead { unconfirmed: [1, 2] }
  }

  expect sender.message(1) == "bc".bytes and sender.message(2) == "d".bytes
  expect sender.message(0) is none and sender.message(3) is none
  expect "{RadioDead { unconfirmed: [1, 2] }}"
    == "the radio is dead, and messages [1, 2] aren't confirmed"
}

// Wakes whenever the sender asks, and expects the radio to be reported dead just at `limit`.
fn Sender.expect_to_give_up(edit self, limit: Duration) {
  while @wake_at() is some(due) and due < limit { _ = @transmit(max(due, @now)) }
  expect @transmit(limit - 1us) succeeds
  expect @wake_at() == limit
  expect @transmit(limit) fails RadioDead { unconfirmed: [1, 2] }
}

test "a radio gets the whole of the caller's give_up_after, and as long again after each resume" {
  give_up_after = each(1ms, 3s, 2m, 1h)
  var sender = cut_off(Timing { give_up_after })
  sender.expect_to_give_up(100ms + give_up_after)
  for pause in [0s, 1us, 10m] {
    now = sender.now + pause
    sender.resume(now)
    sender.expect_to_give_up(now + give_up_after)
  }
}

test "the longest give_up_after is as good as forever" {
  var sender = cut_off(Timing { give_up_after: Duration.from_seconds(Int.max_value()) })
  expect sender.transmit(1_000_000h) == "bc"
}

test "answers that bring no news don't keep a link alive" {
  var sender = cut_off()
  sender.hear(1, 0b100, 2m)
  expect sender.transmit(2m + 100ms) fails RadioDead { .. }
}

test "a dead link carries on after resume, or after a late answer" {
  var sender = cut_off()
  expect sender.transmit(10m) fails RadioDead { .. }
  if each(true, false) {
    sender.resume(11m)
    expect sender.transmit(11m) == "bc"
  } else {
    sender.hear(2, 0b10, 11m)
    expect sender.transmit(11m) == "c"
  }

  sender.hear(4, 0, 11m + 1s)
  expect sender.unconfirmed().is_empty()
}

test "time with nothing to send isn't silence" {
  var sender = answered(small)
  expect sender.transmit(5h) == ""
  sender.send(['a'])
  expect sender.transmit(9h) == "a" and sender.transmit(9h + 1s) == "a"
}
