#!/bin/sh
# Tests the built program, $PROGRAM, on a real disk. It runs in an empty folder.
set -eu

# wait_for TEST...: waits up to twenty seconds for the test to pass.
wait_for() {
  for _ in $(seq 400); do
    if "$@"; then return; fi
    sleep 0.05
  done
  echo "still not true: $*"
  cat log
  exit 1
}

# has FILE LINE
has() { grep -qsxF -- "$2" "$1"; }

mkdir -p docs/guide
echo '[Setup](setup.md#linux) [Style](guide/style.md)' > docs/index.md
echo '[Home](index.md)' > docs/setup.md
echo '[Setup](../setup.md)' > docs/guide/style.md

"$PROGRAM" docs --wait 500ms > log 2>&1 &
watcher=$!
trap 'kill $watcher 2> /dev/null || true' EXIT
wait_for has log 'watching 3 pages'

# A repair keeps the page's mode.
chmod 640 docs/index.md
mv docs/guide docs/manual
wait_for has docs/index.md '[Setup](setup.md#linux) [Style](manual/style.md)'
test "$(stat -c %a docs/index.md)" = 640

# While the watcher is stopped it can't watch the new folder, so it gets only half of this rename.
kill -STOP $watcher
mkdir 'docs/first steps'
mv docs/setup.md 'docs/first steps'
kill -CONT $watcher
wait_for has docs/index.md '[Setup](first%20steps/setup.md#linux) [Style](manual/style.md)'
wait_for has 'docs/first steps/setup.md' '[Home](../index.md)'
wait_for has docs/manual/style.md '[Setup](../first%20steps/setup.md)'

# A page that's saved unseen is known by its folder. That takes birth times, which the simulated
# disk lacks.
if [ "$(stat -c %W docs/manual)" != 0 ]; then
  kill -STOP $watcher
  sed -i '$a Saved.' docs/manual/style.md
  mkdir docs/archive
  mv docs/manual docs/archive
  kill -CONT $watcher
  wait_for has docs/archive/manual/style.md '[Setup](../../first%20steps/setup.md)'
  mv docs/archive/manual docs
  wait_for has docs/manual/style.md '[Setup](../first%20steps/setup.md)'
fi

# What's restored from a copy may get its old inode, size and time, but it's a new file. The first
# restore takes the lowest free inodes, so that the second is likely to get them again.
mkdir docs/kit
touch docs/kit/map.png docs/kit/list.md
echo '[Kit](kit/list.md) ![](kit/map.png)' > docs/camp.md
for restored in kit/map.png kit/list.md kit; do
  cp -a docs/$restored copy
  for turn in 1 2; do
    kill -STOP $watcher
    echo "[Scanned]($restored-$turn)" > docs/marker.md
    rm -r docs/$restored
    cp -a copy docs/$restored
    kill -CONT $watcher
    wait_for has log "broken marker.md:1: $restored-$turn"
  done

  kill -STOP $watcher
  mkdir docs/bag
  mv docs/kit/* docs/bag
  kill -CONT $watcher
  wait_for has docs/camp.md '[Kit](bag/list.md) ![](bag/map.png)'
  mv docs/bag/* docs/kit
  wait_for has docs/camp.md '[Kit](kit/list.md) ![](kit/map.png)'
  rm -r copy docs/bag
done

# A page that's open for writing is left until it's closed.
exec 3>> docs/index.md
mv docs/manual/style.md docs/style.md
wait_for grep -q "can't repair index.md yet" log
echo 'The end.' >&3
exec 3>&-
wait_for has docs/index.md '[Setup](first%20steps/setup.md#linux) [Style](style.md)'
has docs/index.md 'The end.'

mv docs/style.md .
wait_for has log 'broken index.md:1: style.md'
test -z "$(find docs -name '.*')"

if "$PROGRAM" docs; then echo "a second watcher started"; exit 1; fi

mv docs/index.md docs/home.md
kill -TERM $watcher
status=0
wait $watcher || status=$?
test $status = 143  # This is how the shell reports SIGTERM.
has 'docs/first steps/setup.md' '[Home](../home.md)'
