#!/bin/sh
# Runs the demo under a time limit again and again, on a new machine each time, until it finishes.
. test/demo_helpers.sh

refuses() {
  run "$@"
  [ $status = 2 ]
  grep -q "^usage" log
  [ ! -e durable ]
}

refuses local
refuses local durable 2 2
for limit in 0 -1 1.5 2s two ""; do refuses local durable "$limit"; done

stops=0
while run local durable 2; [ $status = 3 ]; do
  grep -q "^stopping at" log
  rm -r local
  stops=$((stops + 1))

  # Each run keeps at least one of the job's 200 steps, however busy the machine is.
  [ $stops -lt 200 ]
done

expect_right_count
expect_no_work_lost

# The job takes several seconds, so this run stops. The next has no limit, and doesn't.
run local durable 1
[ $status = 3 ]
run local durable
expect_right_count
expect_no_work_lost
