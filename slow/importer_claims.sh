#!/bin/sh
# Proves a program whose own claim rests on the package's. That proves the package again for the
# program's types, and without proofs/found/, so a proof here that only just passes fails there.
# It takes minutes, so the gate leaves it out. Run it from the project's top after changing a claim.
set -eu

package=$PWD
folder=$(mktemp -d)
trap 'rm -rf "$folder"' EXIT
cd "$folder"

stet new station tool empty
cd station
stet add "$package" shared/interest
cat > src/main.stet <<'END'
import shared/interest { Registry }

pub fn watch_wind(edit registry: Registry<Text, Text, Int, Int>, now: MonotonicTime) {
  claim registry.supplied.has("wind")

  registry.declare("logger", "wind", 1)
  _ = registry.report(now)
}

fn fastest(rates: [Int]) -> Int { rates.max() else panic("there's always a demand") }

fn main() {
  var registry = Registry<Text, Text, Int, Int>.new(fastest)
  watch_wind(edit registry, Clock.monotonic())
}
END

stet prove --thorough
