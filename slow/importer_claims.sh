#!/bin/sh
# Proves programs whose own claims rest on the package's. That proves the package again for each
# program's types, and without proofs/found/, so a proof here that only just passes fails there.
# It takes minutes, so the gate leaves it out. Run it from the project's top after changing a claim.
set -eu

. test/helpers.sh
enter_importer

# Takes the types of a holder, a key, a demand and a combined demand, and an expression that
# combines `demands`.
prove_for() {
  cat > src/main.stet <<END
import shared/interest { Registry }

pub data Sensor { station: Text, number: Int }
pub data Watch { fields: Set<Text>, rate: F64 }
pub type Sensors = Registry<$1, $2, $3, $4>

fn combine(demands: [$3]) -> $4 { $5 }

// This makes every kind of edit, and then reports.
pub fn watch_only(edit sensors: Sensors, holder: $1, key: $2, demand: $3, now: MonotonicTime) {
  claim sensors.supplied.has(key) and sensors.holders_of(key).has(holder)
  claim not interest.is_due(sensors.next_report_at(), now)

  sensors.withdraw_all(holder)
  sensors.declare(holder, key, demand)
  _ = sensors.report(now)
}

pub fn hear(edit sensors: Sensors, now: MonotonicTime) -> Map<$2, interest.Notice<$4>> {
  claim interest.has_stops_first(result)
  claim every key: $2 {
    interest.leads_to(result.get(key), (old sensors).supplied.get(key), sensors.supplied.get(key))
  }

  sensors.report(now)
}

// Such a registry can't be given a room, so nothing waits in it, even between reports.
pub fn lift_limit(edit sensors: Sensors) {
  claim identical(sensors, old sensors) and sensors.waiting_count() == 0

  sensors.lift_limit()
}

fn main() { _ = Sensors.new(combine) }
END

  stet prove --thorough || { echo "not proved for $1, $2, $3 and $4"; status=1; }
}

# With a room, a held key may wait instead. A supplier that's within its room stays so.
prove_with_room() {
  cat > src/main.stet <<'END'
import shared/interest { Registry, Room }

pub type Sensors = Registry<Text, Text, Int, Int, Room>

fn fastest(rates: [Int]) -> Int { rates.max() else 0 }

pub fn watch(edit sensors: Sensors, holder: Text, key: Text, rate: Int, now: MonotonicTime) {
  require if sensors.room is some(room) { sensors.supplied.size <= room }

  claim sensors.supplied.has(key) != sensors.is_waiting(key)
  claim if sensors.room is some(room) { sensors.supplied.size <= room }
  claim if sensors.is_waiting(key) { sensors.room == sensors.supplied.size }

  sensors.declare(holder, key, rate)
  _ = sensors.report(now)
}

// However small the room, it costs no holder a key that was running.
pub fn give_back(edit sensors: Sensors, room: Room, holder: Text, key: Text, now: MonotonicTime) {
  require sensors.supplied.has(key) and sensors.demand(holder, key) is not none

  claim sensors.supplied.has(key) and sensors.supplied.size <= max(room, old sensors.supplied.size)

  sensors.set_room(room)
  _ = sensors.report(now)
}

fn main() { _ = Sensors.with_room(fastest, room: 100) }
END

  stet prove --thorough || { echo "not proved with a room"; status=1; }
}

# The report's rules are private spec functions, which an importer's proofs have to see through.
# This states them in a user's terms. Takes the types of a holder, a key and a demand.
prove_rules_for() {
  cat > src/main.stet <<END
must only panic explicitly

import shared/interest { Notice, Registry, Room, is_due, is_same }

pub type Sensors = Registry<$1, $2, $3, $3, Room>

fn first_wins(demands: [$3]) -> $3 { demands.first() else panic("there's always a demand") }

pub fn hear(edit sensors: Sensors, holder: $1, key: $2, now: MonotonicTime) -> Map<$2, Notice<$3>> {
  spec before = old sensors
  spec is_held = before.demand(holder, key) is not none
  spec is_unheld = every anyone: $1 { before.demand(anyone, key) is none }
  spec deadline = before.lingers_until(key) else (now + before.linger)

  claim if is_held { result.get(key) is not some(:stop) and sensors.lingers_until(key) is none }
  claim if sensors.is_waiting(key) {
    not is_unheld and not result.has(key) and sensors.room is some(room)
      and sensors.supplied.size >= room
  }

  claim if sensors.room is some(room) and sensors.supplied.size > room {
    result.get(key) is not some(:start(_))
  }

  claim if not sensors.is_waiting(key) and sensors.combined(key) returns some(wanted) {
    is_same(sensors.supplied.get(key), some(wanted))
      and result.has(key) != is_same(before.supplied.get(key), some(wanted))
  }

  claim if is_unheld and before.supplied.has(key) and sensors.room is none {
    sensors.lingers_until(key) == if deadline > now { some(deadline) } else { none }
  }

  claim is_due(before.next_report_at(), now)
    or (result.is_empty() and sensors.is_waiting(key) == before.is_waiting(key))
  claim sensors.waiting().has(key) == sensors.is_waiting(key)
  claim if sensors.next_report_at() is :at(time) { time > now }

  sensors.report(now)
}

fn main() { _ = Sensors.with_room(first_wins, room: 100) }
END

  stet prove --thorough || { echo "the rules aren't proved for $1, $2 and $3"; status=1; }
}

status=0
prove_for Text Text Int Int 'demands.max() else 0'
prove_for Int Int F64 '(F64, Int)' '(demands.sum(), demands.size)'
prove_for '(Int, Int)' Sensor Watch 'List<Watch>' 'copy demands'
prove_with_room
prove_rules_for Text Text Int
prove_rules_for Int '(Int, Text)' F64
exit $status
