// Opening a disk with a list of releases.

import ./disk
import ./layout { Variable }
import ./manifest
import ./session { Game, Status }
import ./simulated_disk { DiskControl, SimulatedDisk }
import ./storage { DiskError, Storage }
import ./test_disk { count_changes }
import ./test_releases {
  Opened, crashed_words, first, make_crashed_save, numbered_rules, opened, play_and_crash, second,
  second_words, third, variable,
}
import ./test_saving { save }
import ./zigzag { BadReleases, Release, TooNew, TooOld, WrongSize, WrongVariables, open_releases }

with Storage, DiskControl = SimulatedDisk.new()

test "a crashed save is replayed under its own release, upgraded, and played on under the new one" {
  make_crashed_save()
  old_files = disk.list()
  with Game = open_releases([first(), second()]) {
    expect Game.upgraded_from() == 1 and Game.words(0, 11) == second_words
    expect Game.status()
      == Status { tick: 3, durable_tick: 3, checkpoint_tick: 3, disk_error: none }
    expect disk.list() is [image] and not old_files.has(image)
    expect Game.table("units").word(1, 1) == 4 and Game.get(4) == 12 and Game.word("gold") == 10
    Game.tick("up")
    save()
  }

  DiskControl.restart()
  expect opened([second()]) == Opened { tick: 4, words: [3, 6, 0, 9, 12, 0, 0, 0, 0, 1, 32] }
}

test "an upgrade goes through each later release, and is durable without the saver" {
  make_crashed_save()
  releases = [first(), second(), third()]
  expect opened(releases) == Opened { tick: 3, words: [1207, 3, 6, 0, 0], upgraded_from: 1 }
  DiskControl.restart()
  expect opened(releases) == Opened { tick: 3, words: [1207, 3, 6, 0, 0] }
  expect opened([first(), second()]) fails TooNew { saved: 3 }
}

test "an empty disk starts at the last release, with no fix-up" {
  expect opened([second(), third()]) == Opened { tick: 0, words: [0, 0, 0, 0, 0] }
  expect opened([second()]) fails TooNew { saved: 3 }
}

test "a save with no ticks is upgraded too, and a log or a checkpoint can build on that" {
  _ = opened([second()])
  expect opened([second(), third()]) == Opened { tick: 0, words: [7, 0, 0, 0, 0], upgraded_from: 2 }
  DiskControl.restart()
  expect opened([third()]) == Opened { tick: 0, words: [7, 0, 0, 0, 0] }
  with Game = open_releases([third()]) {
    Game.tick([])
    if each(false, true) { expect Game.begin_checkpoint() }
    save()
  }

  DiskControl.restart()
  expect opened([third()]) == Opened { tick: 1, words: [8, 0, 0, 0, 0] }
}

fn zeroth(take variables: List<Variable>) -> Release {
  Release { number: 0, variables, rules: numbered_rules }
}

test "a plain opening's save is release 0" {
  play_and_crash(zigzag.open(6, numbered_rules))
  expect opened([zeroth([variable("all", 7)]), first()]) fails WrongSize { saved: 6, wanted: 7 }
  expect opened([first(), second()]) fails TooOld { saved: 0 }
  expect opened([Release { ..first(), number: 0 }, first(), second()])
    == Opened { tick: 3, words: second_words, upgraded_from: 0 }
  expect zigzag.open(11, numbered_rules) fails TooNew { saved: 2 }
}

test "only release 0's size is checked, even if it was saved with names" {
  play_and_crash(open_releases([zeroth(first().variables)]))
  expect opened([zeroth([variable("all", 3, 2)])]) == Opened { tick: 3, words: crashed_words }
  expect zigzag.open(6, numbered_rules).words(0, 6) == crashed_words
}

test "a save that's too old, or has other variables, is refused and left as it was" {
  make_crashed_save()
  changes = count_changes()
  expect opened([second(), third()]) fails TooOld { saved: 1 }
  variables: List<Variable> = each(
    [variable("mana"), variable("gold"), variable("units", 2, 2)],
    [variable("gold"), variable("mana"), variable("units", 1, 4)],
    [variable("gold"), variable("magic"), variable("units", 2, 2)],
    [variable("gold"), variable("mana"), variable("units", 3, 2)],
  )
  changed = Release { ..first(), variables }
  expect opened([changed]) fails WrongVariables { release: 1 }
  expect opened([changed, second()]) fails WrongVariables { release: 1 }
  expect count_changes() == changes
  expect opened([first()]) == Opened { tick: 3, words: crashed_words }
}

test "a bad list is refused without touching the disk, even to lock it" {
  make_crashed_save()
  calls = DiskControl.call_count() + Storage.lock.calls.size
  expect opened([]) fails BadReleases.empty
  expect opened([first(), third()]) fails BadReleases.out_of_sequence(3)
  expect opened([
    first(),
    Release { ..second(), variables: [variable("a"), variable("a")] },
  ]) fails BadReleases.repeated_name(2, "a")
  expect DiskControl.call_count() + Storage.lock.calls.size == calls
  expect opened([first()]) == Opened { tick: 3, words: crashed_words }
}

test "a save isn't upgraded under a game that has the disk" {
  with Game = open_releases([first()]) {
    expect opened([first(), second()]) fails DiskError.in_use
    DiskControl.restart()
    expect opened([first(), second()]).upgraded_from == 1
    Game.tick("late")
    expect save() fails DiskError.taken_over
  }

  expect opened([second()]).tick == 0
}

test "an upgrade's zeros take no room, and the next changes build on its image" {
  make_crashed_save()
  wide = Release {
    ..second(),
    variables: [variable("units", 100, 100), variable("gems"), variable("gold")],
  }

  same = Release { ..wide, number: 3 }
  DiskControl.set_capacity(DiskControl.used_bytes() + 100)
  with Game = open_releases([first(), wide, same]) {
    Game.tick("up")
    expect Game.begin_checkpoint()
    save()
  }

  expect manifest.load()?.chain.last()?.kind == :changes
  DiskControl.restart()
  expect opened([same]).words.filter(word => word != 0) == [3, 6, 9, 12, 1, 32]
}
