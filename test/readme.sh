#!/bin/sh
# Runs each of README.md's examples in a new project, and compares what it prints with the block of
# text beneath it.
set -e
package=$(pwd)
work=$(mktemp -d)
trap 'rm -rf "$work"' EXIT
stet new "$work/my_job" tool empty
cd "$work/my_job"
stet add "$package" me/checkpoint

awk -v work="$work" '
  /^```stet$/ { example++; file = work "/" example ".example"; next }
  /^```text$/ { file = work "/" example ".expected"; next }
  /^```/ { file = "" }
  file { print > file }
' "$package/README.md"

for example in "$work"/*.example; do
  cp "$example" src/main.stet
  stet run > "$work/printed"
  diff "${example%.example}.expected" "$work/printed"
done
