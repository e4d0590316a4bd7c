#!/bin/sh
# Kills the demo several times, damaging or removing its saves, and checks that it still finishes.
. test/demo_helpers.sh

# Runs the demo until the adviser has been told of a save of this kind.
kill_after_save() {
  : > log
  ./demo local durable 2>> log &
  job=$!
  until grep -q "^$1 save at" log; do kill -0 $job; sleep 0.02; done
  cp durable/adviser seen 2> /dev/null || : > seen
  while [ ! -e durable/adviser ] || cmp -s durable/adviser seen; do kill -0 $job; sleep 0.02; done
  kill -KILL $job
  wait $job || true
}

kill_after_save local
kill_after_save durable
grep -q "after a crash, resuming from the .*_save" log

kill_after_save local
for save in local/local-count-*; do : > "$save"; done
kill_after_save local
# The kill may have come just after a durable save, and then the local one wasn't needed.
grep -Eq "after a (machine_loss|crash), resuming from the durable_save" log

rm -r local
run local durable
grep -q "after a machine_loss, resuming from the durable_save" log
expect_right_count

# That run finished, so this one starts afresh. Its durable save is then lost too.
rm -r local durable
kill_after_save durable
rm -r local
for save in durable/durable-count-*; do : > "$save"; done
run local durable
grep -q "starting from the beginning" log
expect_right_count
grep -q "^lost .*[1-9]" out
