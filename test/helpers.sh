# What the scripts share. They test the package from outside, as a program that imports it.

package=$PWD

# Makes a program that imports the package, in a folder that's removed on exit, and goes there.
# Its files can import ./rates too.
enter_importer() {
  folder=$(mktemp -d)
  trap 'rm -rf "$folder"' EXIT
  cd "$folder"
  stet new station tool empty
  cd station
  stet add "$package" shared/interest
  cp "$package/test/rates.stet" src
}

# Prints the block of code in README.md that has the given text.
readme_block() {
  awk -v text="$1" '
    /^```/ && is_inside && index(block, text) { printf "%s", block; is_found = 1; exit }
    /^```/ { is_inside = !is_inside; block = ""; next }
    { block = block $0 "\n" }
    END { exit !is_found }
  ' "$package/README.md"
}

# Edits the program. Takes sed's arguments.
edit_program() {
  sed "$@" src/main.stet > edited
  mv edited src/main.stet
}

# Expects a command to fail. Takes a pattern for a line of what it prints, some text that's on that
# line or the next, and the command.
expect_failure() {
  pattern=$1 text=$2
  shift 2
  if "$@" > failure 2>&1; then echo "$* accepted this:"; cat src/main.stet; exit 1; fi
  grep -A 1 "$pattern" failure | grep -qF "$text" || { cat failure; exit 1; }
}

# Expects the program not to compile. Takes a pattern for how the error begins, and optionally some
# text from its message or from the line that it shows.
expect_refused() { expect_failure "error: $1" "${2-}" stet check; }
