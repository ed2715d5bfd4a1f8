#!/bin/sh
# Releases and runs README.md's example of a room as an importer would copy it, and checks that a
# room below 1, or an optional one, is refused. A refusal can only be tested from outside.
set -eu

. test/helpers.sh
enter_importer

# Writes the example. Takes the room to begin with, and the one to raise it to.
write_program() {
  readme_block 'Sensors.with_room' > src/main.stet
  edit_program -e "s/room: 2/room: $1/" -e "s/set_room(3)/set_room($2)/"
}

write_program 2 3
stet release
printf '%s\n' 'wind: start(10)' 'rain: start(2)' 'air waits' 'rain: stop' 'air: start(1)' \
  'snow: start(5)' 'air: stop' > expected
out/main | diff expected -

for rooms in '0 3' '-1 3' '2 0' '2 -1'; do
  write_program $rooms
  expect_refused 'literal-range:.*`Room`'
done

# A room that's only known at run time is refused then. Here it's the number of arguments.
expect_only_runs_with() {
  stet run src/main.stet -- "$@" | diff expected -
  expect_failure 'stopped: Where at src/main.stet' '' stet run src/main.stet
}

write_program 'Env.args().size' 3
expect_only_runs_with one two
write_program 2 'Env.args().size'
expect_only_runs_with one two three

# A registry whose type lacks Room can't be given one later.
write_program 2 3
edit_program -e 's/, Room>/>/' -e 's/, Room }/ }/' -e 's/with_room(fastest, room: 2/new(fastest/'
expect_refused type-mismatch: 'set_room(3)'

# A grant of 0 converts to none, which mustn't be taken for no limit.
granted='Room.of(Env.args().size)'
for optional in "$granted" none; do
  write_program 2 "$optional"
  expect_refused type-mismatch: "set_room($optional)"
  write_program "$optional" 3
  expect_refused type-mismatch: "room: $optional"
done

# Nor does `new` take one.
write_program "$granted" 3
edit_program 's/with_room(/new(/'
expect_refused '' "room: $granted"
