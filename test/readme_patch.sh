#!/bin/sh
# README.md's example of a patch runs, and prints what its comments say.

mkdir -p tmp && folder=$(mktemp -d tmp/readme_patch_XXXXXX) || exit 1
trap 'rm -r "$folder"' EXIT

sed -n '/^### Patching a game/,/^```$/p' README.md \
  | sed -e '1,/^```stet/d' -e '$d' -e 's|games/zigzag/|../../|' -e 's|games/|../../|' \
  > "$folder/main.stet"
expected=$(sed -n 's|.*Console.print.*// ||p' "$folder/main.stet")
printed=$(stet run "$folder/main.stet") || exit 1
[ "$printed" = "$expected" ] || { echo "it printed: $printed"; exit 1; }
