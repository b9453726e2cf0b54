// Sends tens of megabytes over a poor radio, with the usual settings and with the most extreme.

import random
import ../radio { Faults }
import ../radiolink { Settings }
import ../simulation { Simulation }

// A script can't import these from tests/common.tests.
const usual = Settings { link_id: 1, max_delay: 2s }

const poor = Faults {
  loss: 0.1,
  damage: 0.01,
  duplication: 0.05,
  latency: 20ms,
  jitter: 10ms,
  straggling: 0.001,
  straggler_delay: 1.9s,
}

data Wrong { reason: Text }

fn queue_maps(count: Size, size: Size, edit link: Simulation) -> List<List<u8>> {
  var rng = random.new(1)
  maps = List.filled_by(count, _ => rng.bytes(size))
  for map in maps { link.sender.send(map) }
  maps
}

fn check_delivery(link: Simulation, maps: [List<u8>], arrived: [List<u8>]) {
  if arrived != maps { fail Wrong { reason: "the maps differ" } }
  if link.sender.confirmed() != maps.size { fail Wrong { reason: "a map isn't confirmed" } }
}

fn carry(name: Str, settings: Settings, map_count: Size, map_size: Size) {
  var link = Simulation(settings, poor, poor, seed: 1), arrived = List<List<u8>>()
  maps = queue_maps(map_count, map_size, edit link)

  start = Clock.monotonic()
  link.run(map => arrived.push(map))
  took = Clock.monotonic() - start
  pieces = link.sender.counts.pieces
  needless = link.needless_resends()
  Console.print("{name}: {took}, with {needless} needless resends for {pieces} frames")
  check_delivery(link, maps, arrived)
  if needless * 100 > pieces { fail Wrong { reason: "over 1% were resent for nothing" } }
}

// Switches the ends off by turns, each time that about a tenth of the pieces have been sent.
fn carry_with_restarts(name: Str, map_count: Size, map_size: Size) {
  var link = Simulation(usual, poor, poor, seed: 1)
  var arrived = List<List<u8>>()
  maps = queue_maps(map_count, map_size, edit link)

  start = Clock.monotonic()
  tenth = map_count * map_size.ceil_div(usual.payload_size) / 10
  for turn in 1..10 {
    while link.uplink.counts.transmitted < turn * tenth {
      link.run_until(link.now + 100ms, map => arrived.push(map))
    }

    if turn % 2 == 0 {
      link.switch_off_sender()
      link.switch_on_sender(id => maps[id])
    } else {
      link.switch_off_receiver()
      link.switch_on_receiver()
    }
  }

  link.run(map => arrived.push(map))
  Console.print("{name}, with 9 restarts: {Clock.monotonic() - start}")
  check_delivery(link, maps, arrived)
}

// Puts an urgent map ahead of all that are waiting, once some are on their way.
fn carry_with_urgent_map(name: Str, map_count: Size, map_size: Size) {
  var link = Simulation(usual, poor, poor, seed: 1)
  var arrived = List<List<u8>>(), waiting = List<List<u8>>()
  var maps = queue_maps(map_count, map_size, edit link)
  link.run_until(2s, map => arrived.push(map))

  start = Clock.monotonic()
  for id in link.sender.unconfirmed() {
    waiting = link.sender.take_back(id) catch :too_late { continue }
    break
  }

  Console.print("{name}, taking back {waiting.size}: {Clock.monotonic() - start}")
  if waiting.size * 100 < map_count * 95 { fail Wrong { reason: "too few were taken back" } }
  urgent = copy "urgent".bytes
  maps.insert(map_count - waiting.size, urgent)
  link.sender.send(urgent)
  for map in take waiting { link.sender.send(map) }

  link.run(map => arrived.push(map))
  check_delivery(link, maps, arrived)
}

fn main() {
  carry("80 maps of 1 MB", usual, 80, 1_000_000)
  carry("one map of 80 MB", usual, 1, 80_000_000)
  carry("200,000 maps of 100 bytes", usual, 200_000, 100)
  carry("the largest window", Settings { ..usual, window: 32_768, payload_size: 4096 }, 70_000, 500)
  carry_with_restarts("one map of 80 MB", 1, 80_000_000)
  carry_with_restarts("200,000 maps of 100 bytes", 200_000, 100)
  carry_with_urgent_map("80 maps of 1 MB", 80, 1_000_000)
  carry_with_urgent_map("200,000 maps of 100 bytes", 200_000, 100)
}
