// A combine harvester sends a yield map to the farm office after each strip of a field. The radio
// is poor all morning, and dead while the harvester is behind a hill.

import random
import ../radio { Faults, Outage }
import ../radiolink { Settings }
import ../simulation { Simulation }

const strips = 16
const strip_time = 1m

// A map has a byte for each cell of its strip, which is the yield in tenths of a tonne per hectare.
const map_columns = 4000
const map_rows = 500

const poor_radio = Faults {
  loss: 0.1,
  damage: 0.01,
  duplication: 0.05,
  latency: 20ms,
  jitter: 15ms,
  straggling: 0.002,
  straggler_delay: 1.5s,
  byte_time: 4us,
  outages: [Outage { start: 6m + 3s, end: 9m + 30s }],
}

// The crop is thin on a ridge that winds across the field.
fn harvest(strip: Int, edit rng: random.Rng) -> List<u8> {
  ridge = 0.5 + 0.3 * (F64(strip) / 3.0).sin()
  means = List.filled_by(map_columns, column => {
    from_ridge = (F64(column) / F64(map_columns) - ridge) / 0.2
    (95.0 - 70.0 * (-from_ridge * from_ridge).exp()).to_int_clamped(0, 100)
  })

  List.filled_by(map_columns * map_rows, cell => u8(means[cell % map_columns] + rng.below(10)))
}

// Draws a map's first row, with darker marks for a heavier crop.
fn picture(map: [u8]) -> Text {
  shades = " .:-=+*#%@@"
  var line = ""
  for column in 0..map_columns by 100 { line.push_char(Char(shades[map[column] / 10])) }
  line
}

fn clock_time(time: Duration) -> Text {
  "{(time / 1m).zero_pad(2)}:{(time.seconds() % 60).zero_pad(2)}"
}

// Runs the link up to a time, and keeps trying if the radio is reported dead.
fn drive_until(end: Duration, edit link: Simulation, edit office: List<List<u8>>) {
  while link.now < end {
    var arrived = List<List<u8>>()
    link.run_until(min(link.now + 1s, end), map => arrived.push(map)) catch dead {
      Console.print("{clock_time(link.now)}  {dead}")
      link.sender.resume(link.now)
    }

    for map in take arrived {
      Console.print("{clock_time(link.now)}  map {office.size.zero_pad(2)}  |{picture(map)}|")
      office.push(map)
    }
  }
}

fn main() -> u8 {
  var link = Simulation(Settings { link_id: 1, max_delay: 2s }, poor_radio, poor_radio, seed: 1)
  var rng = random.new(1), harvested = List<List<u8>>(), office = List<List<u8>>()
  for strip in 0..strips {
    map = harvest(strip, edit rng)
    link.sender.send(map)
    harvested.push(map)
    drive_until((strip + 1) * strip_time, edit link, edit office)
  }

  if office != harvested {
    Log.line("the office doesn't have what was harvested")
    return 1
  }

  counts = link.sender.counts
  Console.print(
    "All {office.sum(map => map.size).with_commas()} bytes arrived intact and in order."
  )
  Console.print(
    "{counts.pieces} frames took {counts.resends} resends, of which {link.needless_resends()} were needless."
  )

  0
}
