#!/bin/sh
# Releases and runs README.md's example of a room as an importer would copy it, and checks that a
# room below 1, or an optional one, is refused. A refusal can only be tested from outside.
set -eu

package=$PWD
folder=$(mktemp -d)
trap 'rm -rf "$folder"' EXIT
cd "$folder"

stet new station tool empty
cd station
stet add "$package" shared/interest

# Writes the example. Takes the room to begin with, and the one to raise it to.
write_program() {
  sed -n '/^import shared.interest { Registry, Room }/,/^```/p' "$package/README.md" |
    sed -e '$d' -e "s/room: 2/room: $1/" -e "s/set_room(3)/set_room($2)/" > src/main.stet
}

write_program 2 3
stet release
printf '%s\n' 'wind: start(10)' 'rain: start(2)' 'air waits' 'rain: stop' 'air: start(1)' \
  'snow: start(5)' 'air: stop' > expected
out/main | diff expected -

for rooms in '0 3' '-1 3' '2 0' '2 -1'; do
  write_program $rooms
  if stet check > refusal 2>&1; then echo "the rooms $rooms compiled"; exit 1; fi
  grep -q 'error: literal-range:.*`Room`' refusal || { cat refusal; exit 1; }
done

# A room that's only known at run time is refused then. Here it's the number of arguments.
expect_only_runs_with() {
  stet run src/main.stet -- "$@" | diff expected -
  if stet run src/main.stet > refusal 2>&1; then echo "a room of 0 ran"; exit 1; fi
  grep -q 'stopped: Where at src/main.stet' refusal || { cat refusal; exit 1; }
}

write_program 'Env.args().size' 3
expect_only_runs_with one two
write_program 2 'Env.args().size'
expect_only_runs_with one two three

# A registry whose type lacks Room can't be given one later.
write_program 2 3
sed -e 's/, Room>/>/' -e 's/, Room }/ }/' -e 's/with_room(fastest, room: 2/new(fastest/' \
  src/main.stet > edited
mv edited src/main.stet
if stet check > refusal 2>&1; then echo "a registry without Room was given one"; exit 1; fi
grep -A 1 'error: type-mismatch:' refusal | grep -qF 'set_room(3)' || { cat refusal; exit 1; }

# A grant of 0 converts to none, which mustn't be taken for no limit.
expect_optional_refused() {
  write_program "$1" "$2"
  if stet check > refusal 2>&1; then echo "the rooms $1 and $2 compiled"; exit 1; fi
  grep -A 1 'error: type-mismatch:' refusal | grep -qF "$3" || { cat refusal; exit 1; }
}

granted='Room.of(Env.args().size)'
expect_optional_refused 2 "$granted" "set_room($granted)"
expect_optional_refused "$granted" 3 "room: $granted"
expect_optional_refused 2 none 'set_room(none)'
expect_optional_refused none 3 'room: none'

# Nor does `new` take one.
write_program "$granted" 3
sed 's/with_room(/new(/' src/main.stet > edited
mv edited src/main.stet
if stet check > refusal 2>&1; then echo "new was given an optional room"; exit 1; fi
grep -A 1 'error: ' refusal | grep -qF "room: $granted" || { cat refusal; exit 1; }
