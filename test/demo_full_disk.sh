#!/bin/sh
# Runs the demo with its output on a full disk, and checks that the finished job isn't thrown away.
. test/demo_helpers.sh

if ./demo local durable > /dev/full 2> log; then exit 1; fi

run local durable
grep -q "resuming from the .*_save" log
expect_right_count

run local durable
if grep -q "resuming" log; then exit 1; fi
expect_right_count
