#!/bin/sh
# Releases and runs README.md's example of a room as an importer would copy it, and checks that a
# room below 1 is refused. A refusal can only be tested from outside.
set -eu

package=$PWD
folder=$(mktemp -d)
trap 'rm -rf "$folder"' EXIT
cd "$folder"

stet new station tool empty
cd station
stet add "$package" shared/interest

# Writes the example. Takes the room to give it.
write_program() {
  sed -n '/^import shared.interest { Registry, Room }/,/^```/p' "$package/README.md" |
    sed -e '$d' -e "s/room: 2/room: $1/" > src/main.stet
}

write_program 2
stet release
printf '%s\n' 'wind: start(10)' 'rain: start(2)' 'air waits' 'rain: stop' 'air: start(1)' > expected
out/main | diff expected -

for room in 0 -1; do
  write_program "$room"
  if stet check > refusal 2>&1; then echo "a room of $room compiled"; exit 1; fi
  grep -q 'error: literal-range:.*`Room`' refusal || { cat refusal; exit 1; }
done

# A room that's only known at run time is refused then. Here it's the number of arguments.
write_program 'Env.args().size'
stet run src/main.stet -- one two | diff expected -
if stet run src/main.stet > refusal 2>&1; then echo "a room of 0 ran"; exit 1; fi
grep -q 'stopped: Where at src/main.stet' refusal || { cat refusal; exit 1; }
