#!/bin/sh
# Runs README.md's first program as a newcomer would, and expects it to print what's shown there.
set -eu

. test/helpers.sh
enter_importer

readme_block 'fn tell_supplier' > src/main.stet
readme_block 'start wind at 10' > expected
stet run | diff expected -
