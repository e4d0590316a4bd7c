#!/bin/sh
# Sets the advice against the best fixed schedules. That takes too long without an optimized build.
set -e
work=$(mktemp -d)
trap 'rm -rf "$work"' EXIT
stet build simulation/contest.stet -o "$work/contest"
"$work/contest"
