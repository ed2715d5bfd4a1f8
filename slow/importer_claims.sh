#!/bin/sh
# Proves programs whose own claims rest on the package's. That proves the package again for each
# program's types, and without proofs/found/, so a proof here that only just passes fails there.
# It takes minutes, so the gate leaves it out. Run it from the project's top after changing a claim.
set -eu

. test/helpers.sh
enter_importer

# Takes the types of a holder, a key, a demand and a combined demand, and an expression that
# combines `demands`.
prove_for() {
  cat > src/main.stet <<END
import shared/interest { Registry }

pub data Sensor { station: Text, number: Int }
pub data Watch { fields: Set<Text>, rate: F64 }
pub type Sensors = Registry<$1, $2, $3, $4>

fn combine(demands: [$3]) -> $4 { $5 }

// This makes every kind of edit, and then reports.
pub fn watch_only(edit sensors: Sensors, holder: $1, key: $2, demand: $3, now: MonotonicTime) {
  claim sensors.supplied.has(key) and sensors.holders_of(key).has(holder)
  claim not interest.is_due(sensors.next_report_at(), now)

  sensors.withdraw_all(holder)
  sensors.declare(holder, key, demand)
  _ = sensors.report(now)
}

pub fn hear(edit sensors: Sensors, now: MonotonicTime) -> Map<$2, interest.Notice<$4>> {
  claim interest.has_stops_first(result)
  claim every key: $2 {
    interest.leads_to(result.get(key), (old sensors).supplied.get(key), sensors.supplied.get(key))
  }

  sensors.report(now)
}

// Such a registry can't be given a room, so nothing waits in it, even between reports.
pub fn lift_limit(edit sensors: Sensors) {
  claim identical(sensors, old sensors) and sensors.waiting_count() == 0

  sensors.lift_limit()
}

fn main() { _ = Sensors.new(combine) }
END

  stet prove --thorough || { echo "not proved for $1, $2, $3 and $4"; status=1; }
}

# With a room, a held key may wait instead. A supplier that's within its room stays so.
prove_with_room() {
  cat > src/main.stet <<'END'
import shared/interest { Registry, Room }

pub type Sensors = Registry<Text, Text, Int, Int, Room>

fn fastest(rates: [Int]) -> Int { rates.max() else 0 }

pub fn watch(edit sensors: Sensors, holder: Text, key: Text, rate: Int, now: MonotonicTime) {
  require if sensors.room is some(room) { sensors.supplied.size <= room }

  claim sensors.supplied.has(key) != sensors.is_waiting(key)
  claim if sensors.room is some(room) { sensors.supplied.size <= room }
  claim if sensors.is_waiting(key) { sensors.room == sensors.supplied.size }

  sensors.declare(holder, key, rate)
  _ = sensors.report(now)
}

// However small the room, it costs no holder a key that was running.
pub fn give_back(edit sensors: Sensors, room: Room, holder: Text, key: Text, now: MonotonicTime) {
  require sensors.supplied.has(key) and sensors.demand(holder, key) is not none

  claim sensors.supplied.has(key) and sensors.supplied.size <= max(room, old sensors.supplied.size)

  sensors.set_room(room)
  _ = sensors.report(now)
}

fn main() { _ = Sensors.with_room(fastest, room: 100) }
END

  stet prove --thorough || { echo "not proved with a room"; status=1; }
}

status=0
prove_for Text Text Int Int 'demands.max() else 0'
prove_for Int Int F64 '(F64, Int)' '(demands.sum(), demands.size)'
prove_for '(Int, Int)' Sensor Watch 'List<Watch>' 'copy demands'
prove_with_room
exit $status
