#!/bin/sh
# A demand that's `==` to the holder's present one may still differ from it. The registry has to act
# on it, or else not compile for that type. A package can't make such Urls, so this is a program.
set -eu

package=$PWD
folder=$(mktemp -d)
trap 'rm -rf "$folder"' EXIT
cd "$folder"

stet new station tool empty
cd station
stet add "$package" shared/interest

# Takes the outcome that's expected, a type, two values of it, and a test of `demand` that tells
# them apart.
expect() {
  cat > src/main.stet <<END
import net
import shared/interest { Registry }

type Demand = $2

fn tell(demand: Demand) -> Bool { $5 }
fn tell_first(demands: [Demand]) -> Bool { tell(demands[0]) }

fn main() {
  first: Demand = $3
  second: Demand = $4
  if first != second or tell(first) == tell(second) { panic("these aren't lookalikes") }

  var registry = Registry<Int, Int, Demand, Bool>.new(tell_first)
  registry.declare(0, 0, first)
  _ = registry.report(Clock.monotonic())
  registry.declare(0, 0, second)
  _ = registry.report(Clock.monotonic())
  Console.print(if registry.supplied[0] == tell(second) { "kept" } else { "lost" })
}
END

  if ! outcome=$(stet run src/main.stet 2> errors); then
    grep -q 'unmet-trait.*interest.Comparable' errors || { cat errors; exit 1; }
    outcome=refused
  fi

  [ "$outcome" = "$1" ] || { echo "a demand of $2 was $outcome, and should be $1"; exit 1; }
}

# A Url has marks that a package can't read, such as whether it came from outside.
ours='"https://example.com/wind"'
theirs="any_url($ours) else panic(\"it's valid\")"
expect refused Url "$ours" "$theirs" 'net.destination(demand) is none'
