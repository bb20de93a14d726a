#!/bin/sh
# A panic in the tick function ends the real program, and its input never reaches the disk.

folder=$(mktemp -d) || exit 1
trap 'rm -r "$folder"' EXIT
stet build samples/panicking_game.stet -o "$folder/game" || exit 1

fail() {
  echo "$1"
  cat "$folder/log"
  exit 1
}

timeout 120 "$folder/game" 2> "$folder/log"
code=$?
[ $code -eq 101 ] || fail "the game ended with $code, and not with a panic"
grep -q "appended.*harmless" "$folder/log" || fail "the tick before the panic wasn't logged"
! grep -q "appended.*poison" "$folder/log" || fail "the input that panicked was logged"
! grep -q "played on" "$folder/log" || fail "play went on after the panic"
