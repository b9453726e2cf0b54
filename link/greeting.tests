import ./settings { Settings }

const key = frame.link_key(Settings { link_id: 7, max_delay: 1s })
const combine = Start { number: 1, origin: 2, generation: 3 }
const barn = Start { number: 4, origin: 5, generation: 6 }

test "the layouts, worked by hand" {
  var bytes = List<u8>()
  Hello { sender: Start.first(1), office_origin: none }.write(key, edit bytes)
  expect bytes[..bytes.size - 4] == [3, 0, 0, 1, 0, 0, 0, 0, 0, 0, 0]

  sender: List<u8> = [2, 0, 0, 0, 3, 0, 0, 0, 0, 0, 0, 0]
  Hello { sender: combine, office_origin: 5 }.write(key, edit bytes)
  expect bytes[..bytes.size - 4]
    == concat([[4, 0, 0, 1, 0, 0, 0, 0, 0, 0, 0], sender, [5, 0, 0, 0]])

  progress = Progress { needed: 7, fingerprint: 8 }
  Welcome { sender: combine, office: barn, progress }.write(key, edit bytes)
  expect bytes[..bytes.size - 4] == concat([
    [5, 0, 0, 1, 0, 0, 0, 4, 0, 0, 0],
    sender,
    [5, 0, 0, 0, 6, 0, 0, 0, 0, 0, 0, 0],
    [7, 0, 0, 0, 0, 0, 0, 0, 8, 0, 0, 0, 0, 0, 0, 0],
  ])
}

test "a greeting is read as it was written, and not as the other" (hello: Hello, welcome: Welcome) {
  var bytes = List<u8>()
  hello.write(key, edit bytes)
  expect decode(bytes, key) is some(heard)
    and hello_in(heard) == hello
    and welcome_in(heard) is none

  welcome.write(key, edit bytes)
  expect decode(bytes, key) is some(heard)
    and welcome_in(heard) == welcome
    and hello_in(heard) is none
}

test "a start only replaces an earlier generation of its own origin" {
  expect Start { ..combine, number: 9, generation: 4 }.replaces(combine)
  expect not Start { ..combine, number: 9, generation: each(2, 3) }.replaces(combine)
  expect not barn.replaces(combine)
}
