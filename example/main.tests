import system { FakeDisk }
import ../radiolink { BadRecord, CannotTakeBack, RadioDead }
import ../tests/common { Few }

with Fs, Disk, FileInfo, FileControl = FakeDisk.new()

const readme: Str = embed "../README.md"
const program: Str = embed "main.stet"

test "README.md prints this program" {
  blocks = readme.split_text("```stet\n").map(rest => rest.cut_text("```").0)
  printed = "{blocks[2]}\n{blocks[3]}".replace("farm/radiolink", "../radiolink")
  expect program.cut_text("\n\n").1 == printed
}

// Runs as main does, with these maps.
fn run(maps: [Str]) {
  var harvester = queue_and_save(maps), office = start_office()
  deliver(edit harvester, edit office)
}

fn queue_and_save(maps: [Str]) -> Sender {
  var harvester = start_harvester()
  for map in maps { queue(map, edit harvester) }
  save_if_asked(edit harvester)
  harvester
}

// The maps that the office has received on this link, in order.
fn received() -> List<Text> {
  List.filled_by(start_office().returned, id => io.read_text("office/{id}.map"))
}

test "each run carries on from the last, and deletes what's confirmed" {
  run(["monday"])
  _ = queue_and_save(["tuesday"])
  expect main() == 0
  expect received() == ["monday", "tuesday", "north field: 8.4 t/ha"]
  expect io.list_names("harvester") == ["record"]
}

test "an urgent map goes ahead of those that are waiting" {
  run_with_urgent(["a", "b"], "urgent")
  expect received() == ["urgent", "a", "b"]
  expect io.list_names("harvester") == ["record"]
}

// What the files in a folder hold, at any depth.
fn on_disk(folder: Path) -> List<Text> {
  files = io.walk(folder, _ => true).filter(entry => entry.name.ends_with(".map"))
  files.map(file => io.read_text(file.path))
}

// No frame outlasts a run here, so the link_id can stay.
fn begin_new_link() {
  io.remove("harvester/record")
  io.remove("office/record")
}

test "a new link keeps the maps that the old one had received or had waiting" {
  run(["monday", "tuesday"])
  _ = queue_and_save(["waiting"])
  begin_new_link()
  run(["wednesday", "thursday", "friday"])
  expect on_disk("office").sorted() == ["friday", "monday", "thursday", "tuesday", "wednesday"]
  expect on_disk("harvester") == ["waiting"]
}

test "each new link sets the last one's maps aside under a new name" {
  for day in ["monday", "tuesday"] {
    run([day])
    begin_new_link()
  }

  run(["wednesday"])
  names = ["old_1_0.map", "old_2_0.map", "0.map"]
  expect names.map(name => io.read_text("office/{name}")) == ["monday", "tuesday", "wednesday"]
  expect on_disk("office").size == 3
}

// A kill leaves what wasn't synced for a later power cut to lose. A cut's seed says what's lost.
type Cause = kill | power_cut(u8)

// A run ends after so many changes to the disk, if it makes that many.
data Stop { after: u8, cause: Cause }

// Returns whether `work` got to its end.
fn until(stop: Stop, work: fn() fails io.Error | BadRecord | RadioDead | CannotTakeBack) -> Bool {
  Disk.power_loss_after = stop.after
  var has_finished = true
  work() catch io.Error(_) {
    expect Disk.power_loss_after == 0
    has_finished = false
  }

  Disk.power_loss_after = -1
  match stop.cause {
    :kill => Disk.kill_process()
    :power_cut(seed) => Disk.restart(seed)
  }

  has_finished
}

data Run { is_new_link: Bool, map_count: Few, has_urgent: Bool = false, stop: Stop }
type Runs = List<Run> where it.size <= 8

test "wherever runs stop, and on new links too, no map that was saved or received is lost" (
  runs: Runs,
) {
  expect_no_loss(runs)
}

test "a map that a killed run was setting aside outlasts a later power cut" {
  expect_no_loss([
    Run { is_new_link: false, map_count: 1, stop: Stop { after: 14, cause: :kill } },
    Run { is_new_link: true, map_count: 0, stop: Stop { after: u8(each(0..8)), cause: :kill } },
    Run {
      is_new_link: false,
      map_count: each(0, 1),
      stop: Stop { after: u8(each(0..12)), cause: :power_cut(u8(each(0..4))) },
    },
    Run { is_new_link: false, map_count: 1, stop: Stop { after: 255, cause: :kill } },
  ])
}

fn expect_no_loss(runs: [Run]) {
  var saved = List<Text>(), urgent = List<Text>(), at_office = List<Text>(), first_of_link = 0
  for day, plan in runs {
    if plan.is_new_link {
      begin_new_link()
      first_of_link = saved.size
    }

    maps = List.filled_by(plan.map_count, field => "day {day}, field {field}")
    _ = until(plan.stop, () => {
      var harvester = queue_and_save(maps.map(map => map[..]))
      saved.extend(maps)
      if plan.has_urgent {
        queue_urgent("day {day}, urgent", edit harvester)
        urgent.push("day {day}, urgent")
      }

      var office = start_office()
      deliver(edit harvester, edit office)
    })

    if io.exists("office/record") { at_office.append(received()) }
    expect at_office.all(map => on_disk("office").has(map))
    expect (saved + urgent).all(map => at_office.has(map) or on_disk("harvester").has(map))
  }

  // The last link delivers its own maps, once each and in order.
  run([])
  expect received().filter(map => saved.has(map)) == saved[first_of_link..]
  expect Set.of(received()).size == received().size
}

fn run_with_urgent(maps: [Str], urgent: Str) {
  var harvester = queue_and_save(maps), office = start_office()
  queue_urgent(urgent, edit harvester)
  deliver(edit harvester, edit office)
}

const causes: List<Cause> = [:kill, :power_cut(0), :power_cut(1)]

// Puts "urgent" ahead of three maps, and is stopped after each `stride` changes that this makes.
fn stop_while_putting_first(cause: Cause, stride: Int = 1) {
  var harvester = queue_and_save(["a", "b", "c"])
  after = u8(stride * each(0..=70 / stride))
  has_finished = until(Stop { after, cause }, () => queue_urgent("urgent", edit harvester))
  if after == 70 { expect has_finished }
}

test "the waiting maps are delivered, wherever putting one first is stopped" {
  stop_while_putting_first(each(causes))
  run([])
  first = received()
  expect first == ["urgent", "a", "b", "c"] or first == ["a", "b", "c"]

  run_with_urgent(["d", "e", "f"], "now")
  expect received() == first + ["now", "d", "e", "f"]
  expect io.list_names("harvester").filter(name => not name.starts_with(".")) == ["record"]
}

test "the waiting maps are delivered, wherever the next run is stopped too" {
  stop_while_putting_first(:kill, stride: 7)
  after = u8(each(0..=130))
  has_finished = until(Stop { after, cause: each(:kill, :power_cut(0)) }, () => run([]))
  if after == 130 { expect has_finished }

  run([])
  expect received() == ["urgent", "a", "b", "c"] or received() == ["a", "b", "c"]
}

test "a new link keeps the waiting maps, wherever putting one first was stopped" {
  stop_while_putting_first(each(causes))
  begin_new_link()
  run_with_urgent(["d", "e", "f"], "now")
  expect received() == ["now", "d", "e", "f"]
  for map in ["a", "b", "c"] { expect on_disk("harvester").has(map) }
}

test "copies that run together in one folder each deliver their map, in whatever order they go" {
  earlier = each(0, 1)
  for _ in 0..earlier { run(["monday"]) }
  exit_codes = simulate(only: [], () => tasks.map_index(3, _ => main()))
  expect exit_codes == [0, 0, 0] and received().size == earlier + 3
}
