#!/bin/sh
# Runs README.md's first example on a real disk. It's as it's printed, apart from the path of its
# import, the link_id and the map that it queues.
set -eu

mkdir -p tmp
work=$(mktemp -d "$PWD/tmp/readme_XXXXXX")
trap 'rm -rf "$work"' EXIT
for link in 1 2; do
  awk '/^```/ { fences++; next } fences == 1' README.md |
    sed -e 's|farm/radiolink|../../radiolink|' -e "s/link_id: 1/link_id: $link/" \
      -e 's/"north field[^"]*"/io.read_stdin()/' > "$work/main.stet"
  stet build "$work/main.stet" --dev -o "$work/link_$link"
done

send() { echo "$2" | "$work/link_$1" > /dev/null; }

expect_office() {
  found=$(sort office/*.map | paste -s -d ' ' -)
  [ "$found" = "$1" ] || { echo "the office has '$found', and not '$1'"; exit 1; }
}

mkdir "$work/new_link" && cd "$work/new_link"
send 1 monday
send 1 tuesday
rm harvester/record office/record
send 2 wednesday
expect_office "monday tuesday wednesday"

for try in 1 2 3 4 5 6 7 8 9 10; do
  mkdir "$work/together_$try" && cd "$work/together_$try"
  send 1 one & first=$!
  send 1 two
  wait $first
  expect_office "one two"
done
