// Opening a disk with releases that have no tick function.

import ./session { Game }
import ./simulated_disk { DiskControl, Fault, SimulatedDisk }
import ./storage { DiskError, Storage }
import ./test_disk { FewCalls, count_changes }
import ./test_releases {
  Opened, crashed_words, first, make_crashed_save, numbered_rules, opened, retired, second,
  second_words, third, variable,
}
import ./test_saving { play_and_stop, save_step, stop_and_save }
import ./zigzag {
  BadReleases, NeedsRules, NotSaved, Release, World, WrongSize, WrongVariables, open_releases,
}

with Storage, DiskControl = SimulatedDisk.new()

fn make_stopped_save() {
  play_and_stop(open_releases([first()]), "four", ticks: 3)
  DiskControl.restart()
}

test "a retired release's save is upgraded, and played on under the last release" {
  make_stopped_save()
  releases = [Release { number: 1, variables: first().variables }, second()]
  with Game = open_releases(releases) {
    expect Game.upgraded_from() == 1 and Game.status().tick == 3
    expect Game.words(0, 11) == second_words
    Game.tick("up")
    stop_and_save()
  }

  expect opened(releases) == Opened { tick: 4, words: [3, 6, 0, 9, 12, 0, 0, 0, 0, 1, 32] }
}

test "an upgrade passes through a retired release, and a later game may bring both back" {
  make_stopped_save()
  expect opened([retired(first()), retired(second()), third()])
    == Opened { tick: 3, words: [1207, 3, 6, 0, 0], upgraded_from: 1 }
  expect opened([first(), second(), third()]) == Opened { tick: 3, words: [1207, 3, 6, 0, 0] }
}

fn fourth_rules(edit world: World, _input: [u8]) {
  cents = world.word("cents")
  world.set(cents, world.get(cents) + 2)
}

test "a retired release's fix-up still runs" {
  make_stopped_save()
  fourth = Release {
    number: 4,
    variables: [variable("mana"), variable("cents")],
    rules: fourth_rules,
  }

  with Game = open_releases([retired(first()), second(), retired(third()), fourth]) {
    expect Game.words(0, 2) == [0, 1207]
    Game.tick([])
    expect Game.words(0, 2) == [0, 1209]
  }
}

test "a list whose last release is retired is bad, and any other reason comes first" {
  expect opened([first(), retired(second())]) fails BadReleases.last_retired(2)
  expect opened([retired(first())]) fails BadReleases.last_retired(1)
  expect opened([first(), retired(third())]) fails BadReleases.out_of_sequence(3)
  twins = Release { number: 2, variables: [variable("a"), variable("a")] }
  expect opened([first(), twins]) fails BadReleases.repeated_name(2, "a")
  expect opened([twins, third()]) fails BadReleases.repeated_name(2, "a")
  expect DiskControl.call_count() == 0 and Storage.lock never called
}

test "a retired release's variables are checked against its save, before its inputs matter" {
  if each(true, false) { make_stopped_save() } else { make_crashed_save() }
  swapped = Release {
    number: 1,
    variables: [variable("mana"), variable("gold"), variable("units", 2, 2)],
  }

  expect opened([swapped, second()]) fails WrongVariables { release: 1 }
  expect opened([first()]) == Opened { tick: 3, words: crashed_words }
}

test "release 0 may be retired, and its size is still checked" {
  play_and_stop(zigzag.open(6, numbered_rules), "four", ticks: 3)
  DiskControl.restart()
  too_large = Release { number: 0, variables: [variable("all", 7)] }
  expect opened([too_large, retired(first()), second()]) fails WrongSize { saved: 6, wanted: 7 }
  expect opened([Release { number: 0, variables: first().variables }, retired(first()), second()])
    == Opened { tick: 3, words: second_words, upgraded_from: 0 }
}

test "an empty disk starts at the last release, whichever others are retired" {
  expect opened([retired(first()), retired(second()), third()])
    == Opened { tick: 0, words: [0, 0, 0, 0, 0] }
}

test "a retired release's save with inputs to replay is refused, until its tick function is back" {
  make_crashed_save()
  changes = count_changes()
  expect opened([retired(first()), second()]) fails NeedsRules { release: 1 }
  expect count_changes() == changes
  expect opened([first(), second()]) == Opened { tick: 3, words: second_words, upgraded_from: 1 }
}

test "it's upgraded once the older game has opened it and stopped, even with no more ticks" {
  make_crashed_save()
  with Game = open_releases([first()]) { stop_and_save() }
  expect opened([retired(first()), second()])
    == Opened { tick: 3, words: second_words, upgraded_from: 1 }
}

test "a crashed save passes through a retired release, and needs no earlier one's tick function" {
  make_crashed_save()
  expect opened([Release { number: 0, variables: [] }, first(), retired(second()), third()])
    == Opened { tick: 3, words: [1207, 3, 6, 0, 0], upgraded_from: 1 }
}

type Step = tick(u8) | checkpoint | save | stop

// Plays release 1 until a power cut. A seed always leaves the same disk.
fn play_first(steps: [Step], fault: (FewCalls<24>, Fault)?) {
  with Game = open_releases([first()]) {
    if fault is some((calls, kind)) { DiskControl.fail_after(calls, kind) }
    for step in steps {
      match step {
        :tick(size) => Game.tick(List.filled(Size(size), u8(0)))
        :checkpoint => _ = Game.begin_checkpoint()
        :save => save_step() catch _ {}
        :stop => {
          stop_and_save() catch NotSaved(_) {}
          Game.resume()
        }
      }
    }
  }

  DiskControl.restart()
}

test "however a game ended, retiring releases gives the same world, or keeps the save for later" (
  seed: u8,
  steps: List<Step>,
  fault: (FewCalls<24>, Fault)?,
  retires_second: Bool,
) {
  releases = [first(), second(), third()]
  var expected = Opened { tick: 0, words: [] }, has_inputs = false
  with Storage, DiskControl = SimulatedDisk.new(seed) {
    play_first(steps, fault)
    status = open_releases([first()]).status()
    has_inputs = status.checkpoint_tick < status.tick
    expected = opened(releases)
  }

  with Storage, DiskControl = SimulatedDisk.new(seed) {
    play_first(steps, fault)
    trimmed = [retired(first()), if retires_second { retired(second()) } else { second() }, third()]
    if has_inputs { expect opened(trimmed) fails NeedsRules { release: 1 } }
    expect opened(if has_inputs { releases } else { trimmed }) == expected
  }
}

test "a fault at any call of a retired release's upgrade leaves a save that the same list opens" {
  releases = [retired(first()), retired(second()), third()]
  make_stopped_save()
  start = DiskControl.call_count()
  _ = opened(releases)
  upgrade_calls = DiskControl.call_count() - start
  fault = each(Fault.all)
  for calls in 0..upgrade_calls {
    for seed in 0..8 {
      with Storage, DiskControl = SimulatedDisk.new(calls * 8 + seed) {
        make_stopped_save()
        DiskControl.fail_after(calls, fault)

        // The last call removes the old save's one file.
        if calls < upgrade_calls - 1 {
          expect opened(releases) fails DiskError.broken
        } else {
          expect opened(releases).upgraded_from == 1
        }

        DiskControl.restart()
        found = opened(releases)
        expect found.tick == 3 and found.words == [1207, 3, 6, 0, 0]
      }
    }
  }
}
