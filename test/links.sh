#!/bin/sh
# Has the demo record on the real disk, where its fixture's name is a link out of the folder.
set -eu

work="$PWD/tmp/links"
rm -rf "$work"
mkdir -p "$work/tmp/fixtures" "$work/outside"
stet build demo/main.stet --dev -o "$work/demo"
cd "$work"
echo mine > outside/kept

expect_outside_untouched() {
  test "$(ls -A outside)" = kept
  test "$(cat outside/kept)" = mine
}

for target in "$work/outside/kept" ../../outside/kept ../../outside/missing ../../outside; do
  ln -s "$target" tmp/fixtures/login.json
  if ./demo 2> log; then
    echo "it saved through a link to $target"
    exit 1
  fi

  grep 'fixture login.json: ' log
  expect_outside_untouched
  rm tmp/fixtures/login.json
done

# A hard link is replaced, and not written through.
ln outside/kept tmp/fixtures/login.json
./demo
grep -q __SCRUBBED_password__ tmp/fixtures/login.json
expect_outside_untouched
