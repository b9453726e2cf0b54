// Switches the ends of a link off, and starts them from their records.

import ../radiolink { RadioDead, Receiver, Sender, Settings }
import ./farm { Farm, usual }

// 2,000 pieces, each of which is its own number.
fn large_map() -> Text { List.filled_by(2000, piece => piece.zero_pad(512)).join("") }

fn Farm.pieces_from(self, first: Size) -> List<Int> {
  @pieces[first..].map(piece => piece.to_int() else panic("it's from the large map"))
}

fn numbers(first: Int, end: Int) -> List<Int> { List.filled_by(end - first, at => first + at) }

test "ids and counts go on after a restart" {
  var farm = Farm()
  farm.deliver("monday")
  farm.restart_office()
  expect farm.receiver.returned == 1

  farm.deliver("tuesday")
  expect farm.office == ["monday", "tuesday"] and farm.unsaved.is_empty()
  expect farm.receiver.returned == 2 and farm.sender.confirmed() == 2
}

test "a map that the office hadn't saved is returned again, and only then confirmed" {
  var farm = Farm()
  farm.send("monday")
  while farm.unsaved.is_empty() { farm.step() }
  expect farm.receiver.must_save
  farm.restart_office()
  expect farm.receiver.returned == 0

  while farm.office.is_empty() {
    expect farm.sender.confirmed() == 0
    farm.step()
  }

  farm.run()
  expect farm.office == ["monday"] and farm.sender.confirmed() == 1
}

test "a map goes on from what the office saved, though it had acknowledged more" {
  var farm = Farm()
  farm.send(large_map())
  farm.run_to_piece(1000)
  expect not farm.receiver.must_save
  farm.save_office()
  expect farm.office_record.size <= 512_128

  farm.run_to_piece(1500)
  farm.restart_office()
  farm.run()

  // The first of these was meant for the earlier start.
  expect farm.pieces_from(1500) == [1500] + numbers(1000, 2000)
  expect farm.office == [large_map()] and farm.sender.confirmed() == 1
}

test "an office whose backup lacks a confirmed map is refused, and its true record isn't" {
  var farm = Farm()
  farm.deliver("monday")
  kept = farm.receiver.record()
  farm.deliver("tuesday")

  newest = replace(edit farm.office_record, kept)
  farm.restart_office()
  expect farm.deliver("wednesday") fails RadioDead { unconfirmed: [2] }
  expect farm.office == ["monday", "tuesday"] and farm.receiver.returned == 1

  farm.office_record = newest
  farm.restart_office()
  farm.sender.resume(farm.now)
  farm.run()
  expect farm.office == ["monday", "tuesday", "wednesday"]
}
