#!/bin/sh
# README.md's examples run, and print what their comments say.

mkdir -p tmp && folder=$(mktemp -d tmp/readme_examples_XXXXXX) || exit 1
trap 'rm -r "$folder"' EXIT

for heading in "Saving and recovering a game" "Patching a game" "Retiring a release"; do
  sed -n "/^##* $heading/"',/^```$/p' README.md \
    | sed -e '1,/^```stet/d' -e '$d' -e 's|games/zigzag/|../../|' -e 's|games/|../../|' \
    > "$folder/main.stet"
  expected=$(sed -n 's|.*Console.print.*// ||p' "$folder/main.stet")
  [ -n "$expected" ] || { echo "\"$heading\" has no example that prints"; exit 1; }
  printed=$(stet run "$folder/main.stet") || exit 1
  [ "$printed" = "$expected" ] || { echo "\"$heading\" printed: $printed"; exit 1; }
done
