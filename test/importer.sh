#!/bin/sh
# Releases and runs a program that imports the package. A `must` line or a trait's claim here could
# make that release fail for the program's own types, which no test inside the package would show.
set -eu

. test/helpers.sh
enter_importer
cat > src/main.stet <<'END'
import shared/interest { Registry }

type Watch { fields: Set<Text>, rate: F64 }
Watch is interest.Comparable { may read }

// A stored function has no parts to read, so this record compares itself. `==` is exact for `scale`
// only because the functions that it's given carry no floats, Sets or Maps.
type Plan { watch: Watch, scale: fn(Int) -> Int }

Plan is interest.Comparable {
  fn is_identical(self, other: Self) -> Bool {
    @watch.is_identical(other.watch) and @scale == other.scale
  }
}

fn unscaled(reading: Int) -> Int { reading }
fn first_wins(watches: [Watch]) -> Plan { Plan { watch: watches[0], scale: unscaled } }

fn main() {
  var registry = Registry<Text, Text, Watch, Plan>.new(first_wins)
  for holder in ["ann", "bob"] {
    registry.declare(holder, "wind", Watch { fields: Set.of(["speed"]), rate: 0.0 / 0.0 })
    Console.print("{holder}: {registry.report(Clock.monotonic()).size}")
  }
}
END

stet release
printf 'ann: 1\nbob: 0\n' > expected
out/main | diff expected -

# A record that hides a float is refused, and its author is told what to write.
edit_program '/may read/d'
expect_failure 'T is interest.Comparable { may read }' '' stet check
