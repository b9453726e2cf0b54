// Cuts the power to either end and takes maps back at drawn moments, over a radio that does
// whatever the steps say.

import ../radiolink { Sender, Settings }
import ./common { Few, usual }
import ./farm { Backup, End, Farm }

type Pause = short | delay_limit | long

type Step =
  | send(Few)
  | take_back(Few)
  | restart(End)
  | save_unasked(End)
  | transmit(End)
  | hand_across(Few)
  | hear(u8)
  | hear_all
  | wait(Pause)

// A farm, and every map that was ever queued on it. They all begin alike, and then each piece
// differs.
type Season { farm: Farm, harvested: List<Text> = [] }

fn Season.new(window: Few, spare_numbers: Few) -> Season {
  number_count = 2 * (window + 1) + spare_numbers
  farm = Farm(Settings { ..usual, window: window + 1, payload_size: 4, number_count })
  var season = Season { farm }
  season.send(3)
  season
}

fn Season.send(edit self, length: Few) {
  serial = @harvested.size
  map = "map:" + List.filled_by(length + 1, at => "{serial.zero_pad(3)}{at}").join("")
  @farm.send(map)
  @harvested.push(map)
}

// Tries to take back so many of the last maps. Each that's unconfirmed is given back or is too
// late.
fn Season.take_back(edit self, count: Size) {
  id = max(@farm.maps.size - count, 0)
  is_unconfirmed = @farm.sender.unconfirmed().has(id)
  _ = @farm.take_back(id) catch reason {
    expect reason == if is_unconfirmed { :too_late } else { :no_such_message }
  }
}

fn Season.take_step(edit self, step: Step) {
  edit farm = @farm
  match step {
    :send(length) => @send(length)
    :take_back(more) => @take_back(more + 1)
    :restart(:sender) => farm.restart_sender()
    :restart(:office) => farm.restart_office()
    :save_unasked(:sender) => farm.save_sender()
    :save_unasked(:office) => farm.save_office()
    :transmit(:sender) => while farm.sender_transmits() {}
    :transmit(:office) => _ = farm.office_transmits()
    :hand_across(more) => for _ in 0..2 * more + 1 {
      if farm.sender.wake_at() is not none { farm.step() }
    }
    :hear(pick) => if not farm.air.is_empty() { farm.hear(Int(pick) % farm.air.size) }
    :hear_all => farm.hear_all_newest_first()
    :wait(:short) => farm.wait(1s)
    :wait(:delay_limit) => farm.wait(usual.max_delay)
    :wait(:long) => farm.wait(3m)
  }
}

test "whichever end loses power, and whenever, the office receives each saved map once, in order" (
  window: Few,
  spare_numbers: Few,
  steps: List<Step>,
) {
  var season = Season(window, spare_numbers)
  for step in steps {
    season.take_step(step) catch dead {
      expect dead.unconfirmed == season.farm.sender.unconfirmed()
      season.farm.resume()
    }

    farm = season.farm

    // No two maps are alike, so this also says that the office has none that was taken back.
    expect farm.receiver.returned <= farm.maps.size
    expect farm.office + farm.unsaved == farm.maps[..farm.receiver.returned]
    expect farm.sender.confirmed() <= farm.office.size
    if not farm.sender.must_save {
      expect Sender.messages_needed(farm.settings, farm.sender_record) == farm.sender.unconfirmed()
    }
  }

  season.farm.resume()
  season.farm.run()
  expect season.farm.office == season.farm.maps
  expect season.farm.sender.confirmed() == season.farm.maps.size
}

type Mistake = step(Step) | back_up(End) | restore(End, Few)

test "whichever backups are restored, no map is spoiled or wrongly confirmed" (
  window: Few,
  spare_numbers: Few,
  mistakes: List<Mistake>,
) {
  var season = Season(window, spare_numbers)
  var backups = Map<End, List<Backup>>()

  // Each map that the office ever saved, with the id that it gave it.
  var received = Set<(Int, Text)>()
  for mistake in [Mistake.back_up(:sender), Mistake.back_up(:office)] + mistakes {
    edit farm = season.farm
    match mistake {
      :step(step) => season.take_step(step) catch _ { season.farm.resume() }
      :back_up(end) => backups.get_or_insert(end, []).push(farm.back_up(end))
      :restore(end, age) => farm.restore(backups[end].last_items(age + 1)[0])
    }

    season.expect_no_harm(edit received)
  }

  season.farm.resume()
  season.farm.run() catch _ {}
  season.expect_no_harm(edit received)
}

fn Season.expect_no_harm(self, edit received: Set<(Int, Text)>) {
  expect (@farm.office + @farm.unsaved).all(map => @harvested.has(map))
  for id, map in @farm.office { received.add((id, map)) }
  for id, map in @farm.maps[..@farm.sender.confirmed()] { expect received.has((id, map)) }
}
