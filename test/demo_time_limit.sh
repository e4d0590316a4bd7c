#!/bin/sh
# Runs the demo under a time limit again and again, on a new machine each time, until it finishes.
set -e
work=$(mktemp -d)
trap 'rm -rf "$work"' EXIT
stet build demo/main.stet -o "$work/demo"
cd "$work"

# Sets $status to the demo's.
run() {
  status=0
  ./demo "$@" > out 2> log || status=$?
}

refuses() {
  run "$@"
  [ $status = 2 ]
  grep -q "^usage" log
  [ ! -e durable ]
}

refuses local
refuses local durable 2 2
for limit in 0 -1 1.5 2s two ""; do refuses local durable "$limit"; done

stops=0
while run local durable 2; [ $status = 3 ]; do
  grep -q "^stopping at" log
  rm -r local
  stops=$((stops + 1))

  # Each run keeps at least one of the job's 200 steps, however busy the machine is.
  [ $stops -lt 200 ]
done

[ $status = 0 ]
grep -qx "1270607 primes below 20000000" out
grep -qx "lost  *0s" out

# The job takes several seconds, so this run stops. The next has no limit, and doesn't.
run local durable 1
[ $status = 3 ]
run local durable
[ $status = 0 ]
grep -qx "1270607 primes below 20000000" out
grep -qx "lost  *0s" out

# Flips the lowest bit of a file's last byte.
flip_last_bit() {
  at=$(($(wc -c < "$1") - 1))
  byte=$(od -An -tu1 -j $at "$1")
  printf "\\$(printf %o $((byte ^ 1)))" | dd of="$1" bs=1 seek=$at conv=notrunc 2> /dev/null
}

# A run that was stopped finds its durable save damaged.
rm -r local durable
run local durable 1
[ $status = 3 ]
flip_last_bit durable/durable-count-*
run local durable
[ $status = 0 ]
grep -q "damaged, so the job is starting from the beginning" log
grep -qx "1270607 primes below 20000000" out
