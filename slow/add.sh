#!/bin/sh
# Adds the package to the programs that the gate has no time for. Run it from the package's folder.
set -eu

test/add.sh readme_example
test/add.sh upgrade
test/add.sh whole_numbers
test/add.sh no_panics
