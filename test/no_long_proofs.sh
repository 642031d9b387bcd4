#!/bin/sh
# Fails if any of the package's proofs takes a long search. `stet prove` saves those in
# proofs/found, but `stet add` leaves that folder behind and may give up before it finds them again.
set -eu

set -- proofs/found/*.found
[ -e "$1" ] || exit 0

echo "These proofs took a long search, so a user's \`stet add\` may not find them:"
printf '  %s\n' "$@"
echo "Add steps until you can delete them, and \`stet prove --thorough --fresh\` saves no more."
exit 1
