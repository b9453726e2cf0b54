// When a dead radio is tried, and when it's reported.

import ../radiolink { RadioDead, Settings, Timing }
import ./common { usual }
import ./farm { Farm }

// Runs until the report, which has to list these maps. Returns when the sender transmitted.
fn Farm.tries_until_report(edit self, unconfirmed: [Size]) -> List<Duration> {
  @is_office_on = false
  var tries = List<Duration>()
  loop {
    @wait_until_due()
    has_tried = @sender_transmits() catch dead {
      expect dead.unconfirmed == unconfirmed
      return tries
    }

    if has_tried { tries.push(@now) }
  }
}

test "a restarted sender goes by the Timing that it's given" {
  var farm = Farm()
  farm.deliver("monday")
  farm.send("tuesday")
  farm.save_if_asked()

  farm.timing = Timing { first_timeout: 4s, max_timeout: 20s, give_up_after: 10s }
  farm.restart_sender()
  expect farm.tries_until_report([1]) == [0s, 4s] and farm.now == 10s
}

test "with a short give_up_after, resuming can end in a report with no frame sent" {
  var farm = Farm(usual, Timing { give_up_after: 3s })
  farm.send("monday")
  for (hellos, reported_at) in [(2, 3s), (1, 6s), (1, 9s), (0, 12s)] {
    expect farm.tries_until_report([0]).size == hellos and farm.now == reported_at
    farm.resume()
  }

  expect farm.pieces.is_empty()
}

test "a dead radio isn't noticed while the sender waits for numbers" {
  var farm = Farm(Settings { ..usual, max_delay: 1h, window: 2, payload_size: 1, number_count: 4 })
  farm.send("abc")

  // The hello and its answer cross, and then two pieces, which have one answer.
  for _ in 0..2 { farm.step() }
  while farm.sender_transmits() { farm.hear(farm.air.size - 1) }
  farm.step()
  expect farm.pieces == ["a", "b"] and farm.sender.frames_in_flight() == 0 and farm.now == 0s

  expect farm.tries_until_report([0])[0] == 1h + 1us and farm.now == 1h + 1us + 2m
}
