test "early pieces wait for the one that's missing" {
  var inbox = Inbox(4)
  expect inbox.accept(3, "rye", true).is_empty()
  expect inbox.accept(1, "at", true).is_empty()
  expect inbox.accept(1, "at", true).is_empty()
  expect inbox.needed == 0 and inbox.has(1) and not inbox.has(2)

  expect inbox.accept(0, "whe", false) == [copy "wheat".bytes]
  expect inbox.needed == 2 and inbox.has(3)

  expect inbox.accept(0, "", true) == [[], copy "rye".bytes]
  expect inbox.needed == 4 and not inbox.has(5)
}
