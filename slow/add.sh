#!/bin/sh
# Adds the package to the programs that the gate has no time for. Run it from the package's folder.
#
# Each starts with an empty cache, and takes about two minutes on four cores. A smaller program
# doesn't help: `stet add` proves the same claims for any program, even an empty one.
set -eu

test/add.sh readme_example
test/add.sh upgrade
test/add.sh whole_numbers
test/add.sh no_panics
