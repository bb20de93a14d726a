#!/bin/sh
# A program can't play one opened game twice over, since the two would write to the same files.

mkdir -p tmp && folder=$(mktemp -d tmp/copied_game_XXXXXX) || exit 1
trap 'rm -r "$folder"' EXIT

# Checks a program that plays two levels, the second of them with the game that $1 gives.
check_with_second_game() {
  cat > "$folder/main.stet" <<END
import ../../session { Game, Session }
import ../../simulated_disk { SimulatedDisk }
import ../../storage { Storage }
import ../../zigzag { World }

fn rules(edit world: World, input: [u8]) { world.set(0, world.get(0) + input.size) }

fn play_level(take game: Session, keys: Str) {
  with Game = take game {
    Game.tick(keys)
    Game.stop()
    zigzag.keep_saving()
  }
}

fn main() {
  with Storage = SimulatedDisk.new() {
    game = zigzag.open(1, rules)
    play_level(game, "up")
    play_level($1, "left")
    _ = zigzag.open(1, rules)
  }
}
END
  stet check "$folder/main.stet" > "$folder/log" 2>&1
}

fail() {
  echo "$1"
  cat "$folder/log"
  exit 1
}

check_with_second_game "zigzag.open(1, rules)" || fail "a game that's opened again was refused"
! check_with_second_game "game" || fail "a game was copied"
grep -q "main.stet:20:.*use-after-move" "$folder/log" || fail "it was refused for another reason"
