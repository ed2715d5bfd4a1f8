#!/bin/sh
# A demand that's `==` to the holder's present one may still differ from it. The registry has to act
# on it, or else not compile for that type. A refusal can only be tested from outside.
set -eu

. test/helpers.sh
enter_importer

# Takes the outcome that's expected, a type, two values of it, and a test of `demand` that tells
# them apart.
expect_outcome() {
  cat > src/main.stet <<END
import net
import shared/interest { Registry }

pub data Holding<T> { part: T }
pub fn divided(reading: F64, by_rate: F64) -> F64 { reading / by_rate }

pub type Cached { rate: Int, hits: Int }
Cached is Equal { fn equals(self, other: Self) -> Bool { @rate == other.rate } }

type Demand = $2

fn tell(demand: Demand) -> Bool { $5 }
fn tell_first(demands: [Demand]) -> Bool { tell(demands[0]) }

fn main() {
  first: Demand = $3
  second: Demand = $4
  if first != second or tell(first) == tell(second) { panic("these aren't lookalikes") }

  var registry = Registry<Int, Int, Demand, Bool>.new(tell_first)
  registry.declare(0, 0, first)
  _ = registry.report(Clock.monotonic())
  registry.declare(0, 0, second)
  _ = registry.report(Clock.monotonic())
  Console.print(if registry.supplied[0] == tell(second) { "kept" } else { "lost" })
}
END

  if ! outcome=$(stet run src/main.stet 2> errors); then
    grep -q 'unmet-trait.*interest.Comparable' errors || { cat errors; exit 1; }
    outcome=refused
  fi

  [ "$outcome" = "$1" ] || { echo "a demand of $2 was $outcome, and should be $1"; status=1; }
}

status=0

# These are all the ways in which the language lets equal values differ (`stet doc 2.9`).
expect_outcome kept F64 0.0 -0.0 'demand.bits() == 0'
expect_outcome kept F32 0.0 -0.0 'demand.bits() == 0'
expect_outcome kept 'Set<Int>' 'Set.of([1, 2])' 'Set.of([2, 1])' 'demand.key_at(0) == 1'
expect_outcome kept 'Map<Int, Int>' 'Map.of([1, 2], n => (n, n))' 'Map.of([2, 1], n => (n, n))' \
  'demand.key_at(0) == 1'
expect_outcome refused 'Holding<fn(F64) -> F64>' 'Holding { part: divided(_, 0.0) }' \
  'Holding { part: divided(_, -0.0) }' 'demand.part(1.0) > 0.0'
expect_outcome refused Cached 'Cached { rate: 1, hits: 0 }' 'Cached { rate: 1, hits: 1 }' \
  'demand.hits == 0'

# A Url has marks that a package can't read, such as whether it came from outside.
ours='"https://example.com/wind"'
theirs="any_url($ours) else panic(\"it's valid\")"
expect_outcome refused Url "$ours" "$theirs" 'net.destination(demand) is none'
expect_outcome refused 'Holding<Url>' "Holding { part: $ours }" "Holding { part: $theirs }" \
  'net.destination(demand.part) is none'

exit $status
