#!/bin/sh
# Runs README.md's loop as an importer would copy it, and checks that the compiler refuses to take
# the answer of next_report_at for a time. A refusal can only be tested from outside.
set -eu

. test/helpers.sh
enter_importer

# Writes a program in which a page comes and goes every 2s. Takes the code to run after each step.
write_program() {
  cat > src/main.stet <<END
import shared/interest { Registry }
import ./rates { fastest }

$(readme_block 'fn catch_up')

fn main() {
  var registry = Registry<Text, Text, Int, Int>.new(fastest, linger: 30s)
  began = Clock.monotonic()
  for step in 0..300 {
    now = began + step * 2s
    if step % 2 == 0 { registry.declare("page", "wind", 10) } else { registry.withdraw_all("page") }
    $1
  }

  deadline = catch_up(edit registry, began + 600s) else panic("wind should be lingering")
  Console.print("wait until {deadline - began}")
  if catch_up(edit registry, deadline) is none { Console.print("idle") }
}
END
}

write_program '_ = catch_up(edit registry, now)'
printf '%s\n' 'wind: start(10)' 'wait until 628s' 'wind: stop' idle > expected
stet run src/main.stet | diff expected -

answer='registry.next_report_at()'
write_program "while $answer is some(due) and due <= now { _ = registry.report(due) }"
expect_refused pattern-type:
write_program "_ = registry.report($answer else now)"
expect_refused not-optional:
write_program "_ = registry.report($answer)"
expect_refused type-mismatch:
write_program "if $answer is none { continue } else { _ = registry.report(now) }"
expect_refused pattern-type:
write_program "if $answer <= now { _ = registry.report(now) }"
expect_refused not-comparable:
