#!/bin/sh
# Stops the demo by a time limit, damages its durable save or its journal, and runs it again.
. test/demo_helpers.sh

# Flips the lowest bit of a file's last byte.
flip_last_bit() {
  at=$(($(wc -c < "$1") - 1))
  byte=$(od -An -tu1 -j $at "$1")
  printf "\\$(printf %o $((byte ^ 1)))" | dd of="$1" bs=1 seek=$at conv=notrunc 2> /dev/null
}

# A save with a flipped bit is given up.
run local durable 1
[ $status = 3 ]
flip_last_bit durable/durable-count-*
run local durable
grep -q "damaged, so the job is starting from the beginning" log
expect_right_count

# A journal that can't be read stops the demo, and costs it no save.
rm -r local durable
run local durable 2
[ $status = 3 ]
cp durable/adviser whole_journal
: > durable/adviser
ls -l local durable > files_before

run local durable
[ $status = 1 ]
grep -q "durable/adviser" log
ls -l local durable | cmp - files_before

cp whole_journal durable/adviser
run local durable
grep -q "resuming from the durable_save" log
expect_right_count
expect_no_work_lost
