// Cuts the power to either end and takes maps back at drawn moments, over a radio that does
// whatever the steps say.

import ../radiolink { Sender }
import ./common { Few, cramped }
import ./farm { Backup, End, Farm, Pause }

type Step =
  | send(Few)
  | take_back(Few)
  | restart(End)
  | save_unasked(End)
  | transmit(End)
  | hand_across(Few)
  | hear(u8)
  | hear_all
  | wait(Pause)

fn with_one_map(window: Few, spare_numbers: Few) -> Farm {
  var farm = Farm(cramped(window + 1, spare_numbers, payload_size: 4))
  farm.send_numbered(3)
  farm
}

// The maps all begin alike, and then each piece differs.
fn Farm.send_numbered(edit self, length: Few) {
  serial = @harvested.size
  @send("map:" + List.filled_by(length + 1, at => "{serial.zero_pad(3)}{at}").join(""))
}

// Tries to take back so many of the last maps. Each that's unconfirmed is given back or is too
// late.
fn Farm.take_back_last(edit self, count: Size) {
  id = max(@maps.size - count, 0)
  is_unconfirmed = @sender.unconfirmed().has(id)
  _ = @take_back(id) catch reason {
    expect reason == if is_unconfirmed { :too_late } else { :no_such_message }
  }
}

fn Farm.take_step(edit self, step: Step) {
  match step {
    :send(length) => @send_numbered(length)
    :take_back(more) => @take_back_last(more + 1)
    :restart(:sender) => @restart_sender()
    :restart(:office) => @restart_office()
    :save_unasked(:sender) => @save_sender()
    :save_unasked(:office) => @save_office()
    :transmit(:sender) => while @sender_transmits() {}
    :transmit(:office) => _ = @office_transmits()
    :hand_across(more) => for _ in 0..2 * more + 1 {
      if @sender.wake_at() is not none { @step() }
    }
    :hear(pick) => @hear_one(pick)
    :hear_all => @hear_all_newest_first()
    :wait(pause) => @pause(pause)
  }
}

test "whichever end loses power, and whenever, the office receives each saved map once, in order" (
  window: Few,
  spare_numbers: Few,
  steps: List<Step>,
) {
  var farm = with_one_map(window, spare_numbers)
  for step in steps {
    farm.take_step(step) catch dead {
      expect dead.unconfirmed == farm.sender.unconfirmed()
      farm.resume()
    }

    // No two maps are alike, so this also says that the office has none that was taken back.
    expect farm.receiver.returned <= farm.maps.size
    expect farm.office + farm.unsaved == farm.maps[..farm.receiver.returned]
    expect farm.sender.confirmed() <= farm.office.size
    if not farm.sender.must_save {
      expect Sender.messages_needed(farm.settings, farm.sender_record) == farm.sender.unconfirmed()
    }
  }

  farm.resume()
  farm.run()
  expect farm.office == farm.maps
  expect farm.sender.confirmed() == farm.maps.size
}

type Mistake = step(Step) | back_up(End) | restore(End, Few)

test "whichever backups are restored, no map is spoiled or wrongly confirmed" (
  window: Few,
  spare_numbers: Few,
  mistakes: List<Mistake>,
) {
  var farm = with_one_map(window, spare_numbers)
  var backups = Map<End, List<Backup>>()

  // Each map that the office ever saved, with the id that it gave it.
  var received = Set<(Int, Text)>()
  for mistake in [Mistake.back_up(:sender), Mistake.back_up(:office)] + mistakes {
    match mistake {
      :step(step) => farm.take_step(step) catch _ { farm.resume() }
      :back_up(end) => backups.get_or_insert(end, []).push(farm.back_up(end))
      :restore(end, age) => farm.restore(backups[end].last_items(age + 1)[0])
    }

    farm.expect_no_harm(edit received)
  }

  farm.resume()
  farm.run() catch _ {}
  farm.expect_no_harm(edit received)
}

fn Farm.expect_no_harm(self, edit received: Set<(Int, Text)>) {
  expect (@office + @unsaved).all(map => @harvested.has(map))
  for id, map in @office { received.add((id, map)) }
  for id, map in @maps[..@sender.confirmed()] { expect received.has((id, map)) }
}
