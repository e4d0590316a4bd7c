#!/bin/sh
# Runs the demo with its output on a full disk, and checks that the finished job isn't thrown away.
set -e
work=$(mktemp -d)
trap 'rm -rf "$work"' EXIT
stet build demo/main.stet -o "$work/demo"
cd "$work"

if ./demo local durable > /dev/full 2> log; then exit 1; fi

./demo local durable > out 2> log
grep -q "resuming from the .*_save" log
grep -qx "1270607 primes below 20000000" out

./demo local durable > out 2> log
if grep -q "resuming" log; then exit 1; fi
grep -qx "1270607 primes below 20000000" out
