#!/bin/sh
# Adds the package to a new program as README.md says. slow/add.sh names each of the programs below,
# which then gets an empty cache. That takes over a minute, so the gate names none, and runs the first
# with the machine's own cache.
set -eu

package=$(pwd)
work=$(mktemp -d)
trap 'rm -rf "$work"' EXIT

fail() {
  echo "FAILED: $1" >&2
  exit 1
}

add() {
  status=0
  stet add "$1" music/spread >"$work/log" 2>&1 || status=$?
  cat "$work/log"
  [ "$status" = 0 ] || fail "adding the package ended with exit status $status"
  if grep -qi 'not proved' "$work/log"; then fail "something was reported as not proved"; fi
}

readme_example() {
  add "$package"
  sed -n '/^```stet$/,/^```$/p' "$package/README.md" | grep -v '^```' >src/main.stet
  stet build
  tmp/main >"$work/output"
  cat "$work/output"
  [ "$(grep -cvx 'Ada plays twice across the join' "$work/output")" -eq 7 ] ||
    fail "the example didn't print seven lines, apart from its joins"
  [ "$(grep -c '^Round [234]: ' "$work/output")" -eq 3 ] || fail "the example didn't repeat"
  sed -n 2p "$work/output" | grep -qx 'Ada plays twice from position [02]' ||
    fail "the example didn't report Ada's collision"
}

# The program already has the package as it was first built. This needs the project's git history.
upgrade() {
  mkdir "$work/first"
  git -C "$package" archive 06a4a43 | tar -xf - -C "$work/first"
  add "$work/first"
  add "$package"
}

whole_numbers() {
  cat >src/main.stet <<'STET'
import music/spread
import random

fn keys(number: Int) -> List<Int> { [number / 100, number / 10] }

fn main() {
  var rng = random.new(1)
  order = spread.shuffle([101, 102, 111, 201], keys, edit rng)
  longer = spread.weave(order.items, 1, [301], keys, edit rng)
  shared = order.collisions.map(pair => pair.keys)
  Console.print("{shared} {longer.items[0] == order.items[0]} {longer.collisions.size}")
}
STET
  add "$package"
  stet build
  [ "$(tmp/main)" = "[[1]] true 0" ] || fail "the numbers gave $(tmp/main)"
}

# The program forbids panics, so Stet checks every place in the package that its calls can reach.
no_panics() {
  cat >src/main.stet <<'STET'
must not panic

import music/spread
import random

type Genre = rock | other(Text)
data Song { genre: Genre, rating: F64 }

fn keys(song: Song) -> List<Genre> { [song.genre] }

fn main() {
  songs = Env.args().map(word => Song { genre: :other("{word}"), rating: 0.5 })
  var rng = random.new(1)
  order = spread.shuffle(songs, keys, edit rng)
  longer = spread.weave(order.items, 1, [Song { genre: :rock, rating: 1.0 }], keys, edit rng)
  again = spread.reshuffle(longer.items, 1, keys, edit rng)
  round = spread.next_round(again.items, 1, keys, edit rng)
  before = spread.measure(songs, keys)
  Console.print("{before.collisions.size} {longer.collisions.size}")
  Console.print("{again.collisions.size} {round.order.collisions.size + round.join.size}")
}
STET
  add "$package"
  stet release || fail "a program that says \`must not panic\` can't be released"
  [ "$(out/main ska ska | tr '\n' ,)" = "1 0,0 1," ] || fail "the songs gave $(out/main ska ska)"
}

if [ $# -gt 0 ]; then export STET_CACHE="$work/cache"; fi
stet new "$work/program" tool empty >/dev/null
cd "$work/program"
"${1:-readme_example}"
