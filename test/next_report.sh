#!/bin/sh
# Runs README.md's loop as an importer would copy it, and checks that the compiler refuses to take
# the answer of next_report_at for a time. A refusal can only be tested from outside.
set -eu

package=$PWD
folder=$(mktemp -d)
trap 'rm -rf "$folder"' EXIT
cd "$folder"

stet new station tool empty
cd station
stet add "$package" shared/interest

# Writes a program in which a page comes and goes every 2s. Takes the code to run after each step.
write_program() {
  cat > src/main.stet <<END
import shared/interest { Registry }

fn fastest(rates: [Int]) -> Int { rates.max() else panic("there's always a demand") }

$(sed -n '/^fn catch_up/,/^}/p' "$package/README.md")

fn main() {
  var registry = Registry<Text, Text, Int, Int>.new(fastest, linger: 30s)
  began = Clock.monotonic()
  for step in 0..300 {
    now = began + step * 2s
    if step % 2 == 0 { registry.declare("page", "wind", 10) } else { registry.withdraw_all("page") }
    $1
  }

  deadline = catch_up(edit registry, began + 600s) else panic("wind should be lingering")
  Console.print("wait until {deadline - began}")
  if catch_up(edit registry, deadline) is none { Console.print("idle") }
}
END
}

write_program '_ = catch_up(edit registry, now)'
printf '%s\n' 'wind: start(10)' 'wait until 628s' 'wind: stop' idle > expected
stet run src/main.stet | diff expected -

# Takes the error that's expected, and the code that should get it.
expect_refused() {
  write_program "$2"
  if stet check > refusal 2>&1; then echo "this compiled: $2"; exit 1; fi
  grep -q "error: $1:" refusal || { cat refusal; exit 1; }
}

answer='registry.next_report_at()'
expect_refused pattern-type "while $answer is some(due) and due <= now { _ = registry.report(due) }"
expect_refused not-optional "_ = registry.report($answer else now)"
expect_refused type-mismatch "_ = registry.report($answer)"
expect_refused pattern-type "if $answer is none { continue } else { _ = registry.report(now) }"
expect_refused not-comparable "if $answer <= now { _ = registry.report(now) }"
