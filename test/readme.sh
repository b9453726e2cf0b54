#!/bin/sh
# Runs README.md's short example, and then the one that saves, on a real disk. They're as printed,
# apart from the path of their import, and the second's link_id and the map that it queues.
set -eu

mkdir -p tmp
work=$(mktemp -d "$PWD/tmp/readme_XXXXXX")
trap 'rm -rf "$work"' EXIT

example() {
  awk -v wanted="$1" '/^```/ { fences++; next } fences == 2 * wanted - 1' README.md |
    sed 's|farm/radiolink|../../radiolink|'
}

example 1 > "$work/main.stet"
stet build "$work/main.stet" --dev -o "$work/short"
printed=$("$work/short")
[ "$printed" = "The office got north field: 8.4 t/ha" ] || { echo "it printed '$printed'"; exit 1; }

for link in 1 2; do
  example 2 | sed -e "s/link_id: 1/link_id: $link/" -e 's/"north field[^"]*"/io.read_stdin()/' \
    > "$work/main.stet"
  stet build "$work/main.stet" --dev -o "$work/link_$link"
done

send() { echo "$2" | "$work/link_$1" > /dev/null; }

expect_office() {
  found=$(sort office/*.map | paste -s -d ' ' -)
  [ "$found" = "$1" ] || { echo "the office has '$found', and not '$1'"; exit 1; }
}

mkdir "$work/new_link" && cd "$work/new_link"
send 1 monday
send 1 tuesday
rm harvester/record office/record
send 2 wednesday
expect_office "monday tuesday wednesday"

for try in 1 2 3 4 5 6 7 8 9 10; do
  mkdir "$work/together_$try" && cd "$work/together_$try"
  send 1 one & first=$!
  send 1 two
  wait $first
  expect_office "one two"
done
