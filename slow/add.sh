#!/bin/sh
# Adds a clean copy of the package to new programs as README.md says, and runs them. Each starts
# with an empty cache, so this takes minutes. Run it from the package's folder, in a git clone.
set -eu

package=$(pwd)
first_built=06a4a43
work=$(mktemp -d)
trap 'rm -rf "$work"' EXIT

mkdir "$work/today" "$work/first"
git ls-files | tar -cf - -T - | tar -xf - -C "$work/today"
git archive "$first_built" | tar -xf - -C "$work/first"

fail() {
  echo "FAILED: $1" >&2
  exit 1
}

# Moves to a new program that has never proved anything.
new_program() {
  export STET_CACHE="$work/$1.cache"
  stet new "$work/$1" tool empty >/dev/null
  cd "$work/$1"
}

add() {
  status=0
  stet add "$work/$1" music/spread >"$work/log" 2>&1 || status=$?
  cat "$work/log"
  [ "$status" = 0 ] || fail "adding the package ended with exit status $status"
  if grep -qi 'not proved' "$work/log"; then fail "something was reported as not proved"; fi
}

echo "== A new program, and then README.md's example"
new_program readme
add today
sed -n '/^```stet$/,/^```$/p' "$package/README.md" | grep -v '^```' >src/main.stet
stet build
tmp/main >"$work/output"
cat "$work/output"
[ "$(wc -l <"$work/output")" -eq 3 ] || fail "the example didn't print three lines"
sed -n 2p "$work/output" | grep -qx 'Ada plays twice from position [02]' ||
  fail "the example didn't report Ada's collision"

echo "== A program that has the package as it was first built"
new_program upgrade
add first
add today

echo "== A program whose items are whole numbers"
new_program numbers
cat >src/main.stet <<'STET'
import music/spread
import random

fn keys(number: Int) -> List<Int> { [number / 100, number / 10] }

fn main() {
  var rng = random.new(1)
  order = spread.shuffle([101, 102, 111, 201], keys, edit rng)
  longer = spread.weave(order.items, 1, [301], keys, edit rng)
  shared = order.collisions.map(pair => pair.keys)
  Console.print("{shared} {longer.items[0] == order.items[0]} {longer.collisions.size}")
}
STET
add today
stet build
[ "$(tmp/main)" = "[[1]] true 0" ] || fail "the numbers gave $(tmp/main)"

echo "All passed."
