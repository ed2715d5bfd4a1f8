// Compares runs with the same runs without their passing interest. That takes no model, so it also
// covers the ties that aren't promised.

import interest { Notice, Room }
import ./runs { Seconds, Setup, Step, changing_rooms, ints, keys, long_run_with_rooms, urgency_if }

// Whether a step leaves a holder with no demand on a key.
fn ends_demand(step: Step, holder: Int, key: Int) -> Bool {
  match step {
    :withdraw(who, which) => who == holder and which == key
    :replace(who, list) => who == holder and not list.any(entry => entry.0 == key)
    :withdraw_all(who) => who == holder
    else => false
  }
}

// Whether a demand is gone again before the first report in `later`.
fn is_passing(holder: Int, key: Int, later: [Step]) -> Bool {
  later.first_where(step => step is :report(_) or ends_demand(step, holder, key)) is some(step)
    and step is not :report(_)
}

// Leaves out every demand that comes and goes between two reports.
fn without_passing_interest(steps: [Step]) -> List<Step> {
  var kept = List<Step>(), standing = Set<(Int, Int)>()
  for at, step in steps {
    later = steps[at + 1..]
    match step {
      :declare(holder, key, _) => {
        if not standing.has((holder, key)) and is_passing(holder, key, later) { continue }
        standing.add((holder, key))
        kept.push(step)
      }
      :replace(holder, list) => {
        lasting = list.filter(((key, _)) => {
          standing.has((holder, key)) or not is_passing(holder, key, later)
        })

        for (key, _) in lasting { standing.add((holder, key)) }
        kept.push(:replace(holder, lasting))
      }
      else => kept.push(step)
    }

    standing.retain(((holder, key)) => not ends_demand(step, holder, key))
  }

  kept
}

expect without_passing_interest([
  :declare(0, 1, 0),
  :replace(1, [(2, 0), (3, 0)]),
  :withdraw(1, 2),
  :withdraw_all(0),
  :report(0),
]) == [Step.replace(1, [(3, 0)]), :withdraw(1, 2), :withdraw_all(0), :report(0)]

// What a report says, and the line and the deadlines that it leaves.
data Outcome {
  notices: Map<Int, Notice<List<Int>>>,
  line: List<Int>,
  deadlines: List<MonotonicTime?>,
}

fn outcomes(setup: Setup<Int, List<Int>, Room>, steps: [Step]) -> List<Outcome> {
  var found = List<Outcome>()
  setup.run(steps, (_, registry, report) => {
    notices = report?.notices else return
    deadlines = List.filled_by(keys, key => registry.lingers_until(key))
    found.push(Outcome { notices, line: registry.waiting(), deadlines })
  })

  found
}

fn expect_no_trace(is_urgent: Bool, linger: Duration, steps: [Step]) {
  // The registry begins with no limit, so lingers that began then may have to give way later.
  setup = ints(:fastest, linger).with_room(none, urgency_if(is_urgent), changing_rooms)
  expected = outcomes(setup, without_passing_interest(steps))
  for at, outcome in outcomes(setup, steps) { expect outcome == expected[at] }
}

test "leaving out passing interest alters no report, line or deadline" (
  is_urgent: Bool,
  linger: Seconds,
  steps: List<Step>,
) {
  expect_no_trace(is_urgent, linger * 1s, steps)
}

test "leaving out passing interest alters nothing in a long run, where deadlines often tie" {
  steps = long_run_with_rooms(each(3, 20), seed: each(0..8))
  expect_no_trace(each(true, false), each(4s, 1h), steps)
}
