// An upgrade on a disk that's full, fails or loses power.

import tasks
import ./disk { Damaged }
import ./manifest
import ./session { Game }
import ./simulated_disk { DiskControl, Fault, SimulatedDisk }
import ./storage { DiskError, Storage }
import ./test_disk { FewCalls, holder }
import ./test_releases {
  Opened, crashed_words, first, make_crashed_save, opened, second, third, variable,
}
import ./test_saving { block_by_block, save }
import ./zigzag { Options, Release, TooNew, World, open_releases }

with Storage, DiskControl = SimulatedDisk.new()

const upgraded_words: List<Int> = [1207, 3, 6, 0, 0]

fn all_three() -> List<Release> { [first(), second(), third()] }

test "a full disk keeps the old save, and gets back the room that the upgrade took" {
  make_crashed_save()
  used = DiskControl.used_bytes()
  DiskControl.set_capacity(each(0, used + 20))
  expect opened(all_three()) fails DiskError.full
  expect DiskControl.used_bytes() == used
  expect opened([first()]) == Opened { tick: 3, words: crashed_words }
  DiskControl.set_capacity(none)
  expect opened(all_three()) == Opened { tick: 3, words: upgraded_words, upgraded_from: 1 }
}

fn try_opening(releases: [Release], options: Options = Options {}) -> Bool {
  _ = open_releases(releases, options) catch DiskError(_) { return false }
  true
}

// Checks that the save is wholly release 1's or wholly release 3's.
fn is_upgraded() -> Bool {
  found = opened([first()]) catch TooNew { saved: 3 } { return true }
  expect found == Opened { tick: 3, words: crashed_words }
  false
}

fn check_upgrade_completes(had_succeeded: Bool) {
  was_upgraded = is_upgraded()
  expect was_upgraded or not had_succeeded
  upgraded_from: Size? = if was_upgraded { none } else { 1 }
  expect opened(all_three()) == Opened { tick: 3, words: upgraded_words, upgraded_from }
  expect disk.list().size == 1
}

test "a fault at any call of the disk leaves the old release's save or the last one's" {
  make_crashed_save()
  start = DiskControl.call_count()
  expect try_opening(all_three())
  upgrade_calls = DiskControl.call_count() - start
  fault = each(Fault.all)
  for calls in 0..=upgrade_calls {
    for seed in 0..8 {
      with Storage, DiskControl = SimulatedDisk.new(calls * 8 + seed) {
        make_crashed_save()
        DiskControl.fail_after(calls, fault)
        had_succeeded = try_opening(all_three())
        DiskControl.restart()

        // The last two calls remove the old save's files.
        if upgrade_calls - 2 <= calls < upgrade_calls {
          expect had_succeeded
        } else {
          expect if had_succeeded { disk.list().size == 1 } else { calls < upgrade_calls }
        }

        check_upgrade_completes(had_succeeded)
      }
    }
  }
}

test "so does a cancel at any moment" {
  make_crashed_save()
  had_succeeded = tasks.limit_waits(1ms * each(0..30), () => try_opening(all_three()))
  check_upgrade_completes(had_succeeded)
}

fn add_numbers(edit world: World, _input: [u8]) {
  for word in 0..world.size { world.set(word, world.get(word) + word) }
}

fn add_one(_before: World, edit world: World) {
  for word in 0..world.size { world.set(word, world.get(word) + 1) }
}

// Each fix-up adds 1 to every word, so one that's skipped or repeated shows.
fn counting_release(number: Size) -> Release {
  Release { number, variables: [variable("all", 50, 4)], rules: add_numbers, fix_up: add_one }
}

type Number = Int where 1 <= it <= 4

data Attempt { last: Number, calls: FewCalls<24>, fault: Fault, ends_in_power_cut: Bool }

test "through any run of failed upgrades and older games, each fix-up takes effect once" (
  seed: u8,
  attempts: [Attempt; 6],
) {
  releases = List.filled_by(4, at => counting_release(at + 1))
  with Storage, DiskControl = SimulatedDisk.new(seed) {
    with Game = open_releases(releases[..1]) {
      Game.tick([])
      save()
    }

    var reached = 1
    for attempt in attempts {
      DiskControl.fail_after(attempt.calls, attempt.fault)

      // The image takes four writes.
      has_opened = try_opening(releases[..attempt.last], block_by_block) catch TooNew(_) { false }
      if has_opened {
        expect attempt.last >= reached
        reached = attempt.last
      }

      if attempt.ends_in_power_cut { DiskControl.restart() }
    }

    DiskControl.restart()
    expect manifest.load() is some(root) and root.release() >= reached
    found = opened(releases)
    expect found.tick == 1 and found.words == List.filled_by(200, word => word + 3)
    expect opened(releases) == Opened { tick: 1, words: found.words }
    expect disk.list().size == 1
  }
}

test "a file that the crash left behind takes neither the image's number nor its room" {
  make_crashed_save()
  saved = manifest.load() else panic("there's a save")
  number = saved.unused_file_number()
  expect Storage.append(number, [9; 100], holder()) is :done
    and Storage.sync(number, holder()) is :done
  DiskControl.restart()
  DiskControl.set_capacity(DiskControl.used_bytes())
  expect try_opening(all_three())
  check_upgrade_completes(had_succeeded: true)
}

test "a damaged save is refused, and not upgraded" {
  make_crashed_save()
  saved = manifest.load()
  number = disk.list()[each(0, 1)]
  disk.remove(number, holder())
  DiskControl.restart()
  expect opened(all_three()) fails Damaged.file(_)
  expect manifest.load() == saved and disk.list().size == 1
}
