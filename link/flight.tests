// Frames 0 to 3, sent a second apart.
fn full_flight() -> Flight {
  var flight = Flight(4)
  for frame in 0..4 { expect flight.send_new(20, frame * 1s) == frame }
  flight
}

fn Flight.hear(edit self, count: Size, bitmap: [u8]) -> List<Transmission> {
  var news = List<Transmission>()
  @acknowledge(count, bitmap, edit news)
  news
}

test "only a confirmed frame makes room in the window" {
  var flight = full_flight()
  _ = flight.hear(0, [0b1110])
  expect not flight.has_room()
  _ = flight.hear(4, [])
  expect flight.has_room() and flight.longest_waiting() is none
}

test "the frames that aren't acknowledged take turns to be resent" {
  var flight = full_flight()
  _ = flight.hear(1, [0b10])
  expect List.filled_by(4, _ => flight.resend(9s)) == [1, 3, 1, 3]
}

test "only the first acknowledgment of a frame is news" {
  var flight = full_flight()
  expect flight.hear(0, [0b0110]).map(transmission => transmission.at) == [1s, 2s]
  expect flight.hear(0, [0b0010]).is_empty()

  expect flight.resend(9s) == 0
  expect flight.hear(4, []) == [
    Transmission { at: 9s, turn: 5, is_resend: true, first_at: 0s, frame_size: 20 },
    Transmission { at: 3s, turn: 4, is_resend: false, first_at: 3s, frame_size: 20 },
  ]
}

test "a frame is overtaken by a later transmission, and not by a higher number" {
  var flight = full_flight()
  expect flight.resend(9s) == 0
  _ = flight.hear(0, [0b1100])
  expect flight.is_overtaken(try flight.longest_waiting())
  expect flight.resend(10s) == 1
  expect not flight.is_overtaken(try flight.longest_waiting())
}

test "an acknowledgment of a frame that hasn't been sent doesn't fit" {
  flight = full_flight()
  expect flight.fits(4, []) and flight.fits(1, [0b100])
  expect not flight.fits(5, []) and not flight.fits(1, [0b1000]) and not flight.fits(0, [0, 1])
}

type Step = send | resend | acknowledge(u8, u8)

test "the queue stays under twice the window" (steps: List<Step>) {
  var flight = Flight(4)
  for step in steps {
    match step {
      :send => if flight.has_room() { _ = flight.send_new(20, 0s) }
      :resend => if flight.longest_waiting() is not none { _ = flight.resend(0s) }
      :acknowledge(count, bits) => if flight.fits(count % 4, [bits % 16]) {
        _ = flight.hear(count % 4, [bits % 16])
      }
    }

    expect flight.queue.size < 8
  }
}
