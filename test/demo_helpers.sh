# The demo's scripts source this. It builds the demo in a temporary folder, and moves there.
set -e
work=$(mktemp -d)
trap 'rm -rf "$work"' EXIT
stet build demo/main.stet -o "$work/demo"
cd "$work"

# Runs the demo, and leaves its exit status in $status, its output in out and its messages in log.
run() {
  status=0
  ./demo "$@" > out 2> log || status=$?
}

expect_right_count() {
  [ $status = 0 ]
  grep -qx "1270607 primes below 20000000" out
}

expect_no_work_lost() {
  grep -qx "lost  *0s" out
}
