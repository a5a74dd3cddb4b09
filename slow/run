#!/bin/sh
# Runs the scripts in this folder, which take too long for the gate, or just those that are named.
# Run `stet build` first.
set -e
top=$(cd "$(dirname "$0")/.." && pwd)
export PROGRAM="${PROGRAM:-$top/tmp/main}" PORT="${PORT:-7100}" PYTHONPATH="$top/test"
[ $# -gt 0 ] || set -- "$top"/slow/*.py

folder=$(mktemp -d)
trap 'rm -r "$folder"' EXIT
cd "$folder"
for script in "$@"; do "$top/slow/$(basename "$script")"; done
