#!/bin/sh
# Adds the package to the programs that the gate has no time for. Run it from the package's folder.
#
# Each starts with an empty cache, and takes 80 to 110 s on four cores. A smaller program doesn't
# help: `stet add` proves the same claims for any program, and takes 70 to 100 s for an empty one.
set -eu

test/add.sh readme_example
test/add.sh upgrade
test/add.sh whole_numbers
test/add.sh no_panics
