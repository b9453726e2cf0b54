// README.md's two examples that save to disk, as one program. A test keeps them the same.

import io
import tasks
import ../radiolink { Receiver, Sender, Settings }

// Give each new link a new id. max_delay is the longest that your radio can hold a frame.
const settings = Settings { link_id: 1, max_delay: 2s }

// Each end needs a number that's new each time it starts, so don't use a constant.
fn new_start_number() -> u32 { u32(Random.below(1 << 32)) }

// A new link's ids begin at 0 again, so the last link's maps are moved out of their way.
fn set_aside_maps(folder: Path) {
  names = io.list_names(folder)
  var batch = 1
  while names.any(name => name.starts_with("old_{batch}_")) { batch += 1 }
  for name in names {
    if name == "staged" or (name.ends_with(".map") and not name.starts_with("old_")) {
      io.rename("{folder}/{name}", "{folder}/old_{batch}_{name}")
    }
  }

  io.sync(folder)  // The last run may have been killed before a rename was on the disk.
}

// Finishes the change that queue_urgent staged, or drops it if its record was never saved.
fn apply_staged() {
  io.sync("harvester/staged")
  if io.exists("harvester/staged/record") {
    for name in io.list_names("harvester/staged") {
      io.copy_file("harvester/staged/{name}", "harvester/{name}")
    }

    io.remove("harvester/staged/record")
  }

  io.remove_tree("harvester/staged")
}

fn start_harvester() -> Sender {
  io.make_folders("harvester")
  if not io.exists("harvester/record") {
    set_aside_maps("harvester")
    return Sender(settings, new_start_number())
  }

  apply_staged()
  record = io.read("harvester/record")
  maps = Sender.messages_needed(settings, record).map(id => io.read("harvester/{id}.map"))
  Sender.restart(settings, new_start_number(), record, maps)
}

fn start_office() -> Receiver {
  io.make_folders("office")
  if not io.exists("office/record") {
    set_aside_maps("office")
    return Receiver(settings, new_start_number())
  }

  Receiver.restart(settings, new_start_number(), io.read("office/record"))
}

fn queue(map: [u8], edit harvester: Sender) {
  id = harvester.send(map)
  io.save("harvester/{id}.map", map)
}

fn save_if_asked(edit harvester: Sender) {
  if not harvester.must_save { return }
  io.save("harvester/record", harvester.record())
  harvester.mark_saved()
}

fn office_hears(frame: [u8], edit office: Receiver) {
  // A map only counts as received once the record is saved too. If the power fails in between,
  // it's returned again with the same id, and replaces its own file.
  first_id = office.returned
  for count, map in office.receive(frame) { io.save("office/{first_id + count}.map", map) }
  if office.must_save {
    io.save("office/record", office.record())
    office.mark_saved()
  }
}

fn deliver(edit harvester: Sender, edit office: Receiver) {
  start = Clock.monotonic()
  while harvester.wake_at() is some(due) {
    // A real sender waits until `due`, or until its radio hears something.
    :woke = tasks.sleep(due - (Clock.monotonic() - start)) else return

    // This fails with RadioDead if nothing is acknowledged for two minutes.
    while harvester.next_frame(Clock.monotonic() - start) is some(frame) {
      office_hears(frame, edit office)
    }

    first_unconfirmed = harvester.confirmed()
    if office.next_frame() is some(ack) { harvester.receive(ack, Clock.monotonic() - start) }
    save_if_asked(edit harvester)
    for id in first_unconfirmed..harvester.confirmed() { io.remove("harvester/{id}.map") }
  }
}

fn main() {
  // A second copy would give other maps the same ids, so it waits here for its turn.
  _harvester_lock = io.Folder.open_or_create("harvester").lock()
  _office_lock = io.Folder.open_or_create("office").lock()

  var harvester = start_harvester(), office = start_office()
  queue("north field: 8.4 t/ha", edit harvester)
  save_if_asked(edit harvester)
  deliver(edit harvester, edit office)
  Console.print("The office has {office.returned} maps, and {harvester.confirmed()} are confirmed.")
}

fn queue_urgent(urgent: [u8], edit harvester: Sender) {
  var waiting = List<List<u8>>()
  for id in harvester.unconfirmed() {
    waiting = harvester.take_back(id) catch :too_late { continue }
    break
  }

  // The saved record needs the maps' files as they are, so the new order goes in another folder.
  // It counts once its own record is there, and the next run finishes it if this one stops.
  io.make_folders("harvester/staged")
  waiting.insert(0, urgent)
  for map in waiting {
    id = harvester.send(map)
    io.save("harvester/staged/{id}.map", map)
  }

  io.save("harvester/staged/record", harvester.record())
  apply_staged()
  harvester.mark_saved()
}
