// What `open` and `open_releases` share, and which refusal comes first.

import ./disk
import ./session { Game }
import ./simulated_disk { DiskControl, SimulatedDisk }
import ./storage { Owner, Storage }
import ./test_disk { all_bytes, holder }
import ./test_game { add_size, run_until_power_cut, tick_durably }
import ./test_releases { Opened, opened, retired, variable }
import ./test_saving { play_and_stop }
import ./zigzag { Release, open_releases }

with Storage, DiskControl = SimulatedDisk.new()

fn gold_release(number: Size) -> Release {
  Release { number, variables: [variable("gold")], rules: add_size }
}

fn refusal(releases: [Release]) -> Text? {
  _ = open_releases(releases) catch failure { return "{failure}" }
  none
}

fn plain_refusal(word_count: Size) -> Text? {
  _ = zigzag.open(word_count, add_size) catch failure { return "{failure}" }
  none
}

fn crash_before_checkpoint(input_size: Size) {
  with Game = open_releases([gold_release(1)]) {
    run_until_power_cut(() => tick_durably(input_size))
  }
}

test "a plain opening and a list of just release 0 save the same bytes, and open each other's" {
  play_and_stop(zigzag.open(1, add_size), "four")
  plain_bytes = all_bytes()
  expect opened([gold_release(0)]) == Opened { tick: 1, words: [4], upgraded_from: none }
  with Storage, DiskControl = SimulatedDisk.new() {
    play_and_stop(open_releases([gold_release(0)]), "four")
    expect all_bytes() == plain_bytes
    game = zigzag.open(1, add_size)
    expect game.status().tick == 1 and game.get(0) == 4 and game.upgraded_from() is none
  }
}

test "a save of another release is refused as that, whatever its size" {
  play_and_stop(open_releases([gold_release(1)]), "four")
  expect plain_refusal(2) == "the save is from release 1, which is newer than this game"
  expect refusal([gold_release(2)]) == "the save is from release 1, which is too old for this game"
  renamed = Release { ..gold_release(1), variables: [variable("mana")] }
  expect refusal([renamed]) == "release 1 was saved with other variables than it lists"
}

test "a bad list is refused before a disk in use, and that before a wrong release or size" {
  with Game = open_releases([gold_release(1)]) {
    expect refusal([]) == "the list of releases is empty"
    expect refusal([gold_release(2)]) == "the disk is in use by another game"
    expect plain_refusal(2) == "the disk is in use by another game"
  }
}

test "a retired release's log needs its rules, even if the input is empty or the file is missing" {
  crash_before_checkpoint(input_size: 0)
  releases = [retired(gold_release(1)), gold_release(2)]
  needs_rules = "the save has inputs to replay, and this game has no tick function for release 1"
  expect refusal(releases) == needs_rules
  disk.remove(1, holder())
  DiskControl.restart()
  expect refusal(releases) == needs_rules
  expect refusal([gold_release(1), gold_release(2)]) == "file 1 of the save is missing or damaged"
}

type FailingTruncate { answer: Storage.truncate }

FailingTruncate is Storage {
  forward lock, unlock, read_root, write_root, list, read, append, sync, remove

  fn truncate(self, _file: Size, _size: Size, _owner: Owner) -> Storage.truncate { @answer }
}

test "a log that can't be cut back stops an opening if the call times out, but not if it's broken" {
  crash_before_checkpoint(input_size: 4)
  with Storage = FailingTruncate { answer: :timed_out } {
    expect refusal([gold_release(1)]) == "a call to the disk was interrupted"
  }

  with Storage = FailingTruncate { answer: :failed(:broken) } {
    expect opened([gold_release(1)]) == Opened { tick: 1, words: [4] }
  }
}
