// Memory follows the most that the table has held at once, however much has passed through it.

import interest { Registry, Room }
import runtime
import sim
import tasks
import /test/rates { fastest }

type Rates = Registry<Int, Int, Int, Int, Room>

// Each round has a holder and a key of its own. A crowd of other keys, or of other holders, comes
// and goes around those.
type Step =
  | want_crowd
  | withdraw_crowd
  | replace_with_own
  | withdraw_own
  | withdraw_all
  | crowd_joins
  | crowd_leaves
  | report

type Steps = List<Step> where it.size <= 6
type RoomSize = no_limit | tight | loose

// Whether the crowd's numbers are below or above those of the rounds.
type Side = below | above

const crowd_size = 400

// The first rounds take the table to its greatest size, apart from what each round leaves.
const first_rounds = 8
const later_rounds = 240

// A round leaves at most one demand, on one key. That takes about 500 bytes, and this allows for
// tables that have just doubled.
const bytes_per_round = 2000

fn take_round(edit registry: Rates, own: Int, crowd: [Int], steps: [Step]) {
  registry.declare(own, own, 1)
  for step in steps + [Step.withdraw_crowd, :crowd_leaves, :report] {
    match step {
      :want_crowd => for key in crowd { registry.declare(own, key, 1) }
      :withdraw_crowd => for key in crowd { registry.withdraw(own, key) }
      :replace_with_own => registry.replace(own, Map.of_pairs([(own, 1)]))
      :withdraw_own => registry.withdraw(own, own)
      :withdraw_all => registry.withdraw_all(own)
      :crowd_joins => for holder in crowd { registry.declare(holder, own, 1) }
      :crowd_leaves => for holder in crowd { registry.withdraw_all(holder) }
      :report => _ = registry.report(MonotonicTime.distant_past() + own * 1ms)
    }
  }
}

fn memory_left() -> Int {
  runtime.read(:memory_left) else panic("the work has a limit")
}

fn expect_little_growth(side: Side, linger: Duration, room: RoomSize, steps: [Step]) {
  crowd = List.filled_by(crowd_size, n => n + if side is :below { -crowd_size } else { 1000 })
  growth = tasks.isolated(limits: tasks.Limits { memory: 1 << 30 }, () => {
    var registry = Rates.new(fastest, linger)
    if room is :tight { registry.set_room(2) }
    if room is :loose { registry.set_room(crowd_size) }
    for own in 0..first_rounds { take_round(edit registry, own, crowd, steps) }
    before = memory_left()
    for own in first_rounds..first_rounds + later_rounds {
      take_round(edit registry, own, crowd, steps)
    }

    used = before - memory_left()

    // This also keeps the registry alive until it has been measured.
    expect registry.holders_of(crowd[0]).is_empty()
    used
  })

  expect growth <= later_rounds * bytes_per_round
}

test "a round costs memory for what it leaves, and not for what passed" (
  side: Side,
  lingers: Bool,
  room: RoomSize,
  steps: Steps,
) {
  expect_little_growth(side, if lingers { 1h } else { 0s }, room, steps)
}

test "a holder keeps nothing for the keys that it dropped" {
  dropping = each(Step.withdraw_crowd, :replace_with_own)
  expect_little_growth(:above, 0s, :no_limit, [:want_crowd, dropping])
}

test "a key keeps nothing for the holders that left" {
  expect_little_growth(each(Side.all), 0s, :no_limit, [:crowd_joins])
}

test "a deadline keeps nothing for the lingers that were canceled" {
  expect_little_growth(:above, 1h, :no_limit, [:want_crowd, :report, :withdraw_all])
}

data Watch { fields: Frozen<Set<Int>>, rate: Int }

fn fastest_watch(watches: [Watch]) -> Int { fastest(watches.map(watch => watch.rate)) }

// Returns the bytes that a report allocates for a key with many holders.
fn cost_of_report(field_count: Size) -> Int {
  var registry = Registry<Int, Int, Watch, Int>.new(fastest_watch)
  fields = Set.of(List.filled_by(field_count, field => field))
  for holder in 0..100 {
    registry.declare(holder, 0, Watch { fields: Frozen.of(fields), rate: 1 })
  }

  sim.bytes_allocated(() => { _ = registry.report(MonotonicTime.distant_past()) })
}

test "a report doesn't copy the part of a demand that's in a Frozen, as README.md advises" {
  expect cost_of_report(1000) == cost_of_report(1)
}
