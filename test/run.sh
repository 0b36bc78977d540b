#!/bin/sh
# Tests the built program, $PROGRAM, on a real disk. It runs in an empty folder.
set -eu

# wait_for TEST...: waits up to twenty seconds for the test to pass.
wait_for() {
  for _ in $(seq 400); do
    if "$@"; then return; fi
    sleep 0.05
  done
  echo "still not true: $*"
  cat log
  exit 1
}

# has FILE LINE
has() { grep -qsxF -- "$2" "$1"; }

mkdir -p docs/guide
echo '[Setup](setup.md#linux) [Style](guide/style.md)' > docs/index.md
echo '[Home](index.md)' > docs/setup.md
echo '[Setup](../setup.md)' > docs/guide/style.md

"$PROGRAM" docs --wait 500ms > log 2>&1 &
watcher=$!
trap 'kill $watcher 2> /dev/null || true' EXIT
wait_for has log 'watching 3 pages'

mv docs/guide/style.md .
wait_for has log 'broken index.md:1: guide/style.md'
