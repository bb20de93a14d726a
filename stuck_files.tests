// A file that nothing needs and that can't be removed costs only its room.

import sim
import tasks
import ./disk
import ./manifest
import ./session { Game }
import ./simulated_disk { DiskControl, SimulatedDisk }
import ./storage { DiskError, Owner, Storage }
import ./test_game { add_size, fill, run, saved_fill_tick, saved_tick_and_sum, tick_durably }
import ./test_releases { variable }
import ./test_saving { block_by_block, save, save_step }
import ./zigzag

with Storage, DiskControl = SimulatedDisk.new()

// Fails to remove the file `only`, or if that's none, every file.
type StuckFiles {
  only: Size? = none,
  error: DiskError = :broken,
  delay: Duration = 0s,
  until: MonotonicTime? = none,
}

StuckFiles is Storage {
  forward lock, unlock, read_root, write_root, list, read, append, sync, truncate

  fn remove(self, file: Size, owner: Owner) -> Storage.remove {
    is_over = @until is some(end) and Clock.monotonic() >= end
    if is_over or (@only is some(stuck) and file != stuck) { return Storage.remove(file, owner) }
    _ = tasks.sleep(@delay)
    :failed(@error)
  }
}

fn unneeded_files() -> List<Size> {
  saved = manifest.load() else panic("open writes a root")
  disk.list().filter(number => not saved.needs(number))
}

test "one old file that can't be removed stops nothing, and goes once it can" {
  with Game = zigzag.open(64, add_size) { run(() => Game.tick([1])) }
  [stuck] = disk.list() else panic("a stop leaves one file")
  with Storage = StuckFiles { only: stuck } {
    with Game = zigzag.open(64, add_size) {
      run(() => {
        for _ in 2..=3000 {
          tick_durably(1)
          expect Game.status().disk_error is none
        }
      })

      expect Game.status().disk_error is none
    }

    expect unneeded_files() == [stuck]
    expect saved_tick_and_sum() == (3000, 3000)
  }

  expect saved_tick_and_sum() == (3000, 3000)
  expect unneeded_files().is_empty()
}

test "an unfinished checkpoint that can't be removed never becomes part of the save" {
  with Game = zigzag.open(192, fill, block_by_block) {
    Game.tick([1])
    save_step()
    expect Game.begin_checkpoint()
    save_step()
  }

  DiskControl.restart()
  expect unneeded_files().size == 1
  with Storage = StuckFiles {} {
    expect saved_fill_tick(192) == 1
    with Game = zigzag.open(192, fill, block_by_block) {
      run(() => {
        for _ in 0..2 { Game.tick([1]) }
      })
    }

    expect saved_fill_tick(192) == 3
  }
}

type Ending = stop | crash | crash_in_checkpoint
type Removals = work | one_fails(u8) | all_fail
type FewTicks = Int where 1 <= it <= 7

data Life { removals: Removals, is_patched: Bool, ticks: FewTicks, ending: Ending }

fn releases(count: Size) -> List<zigzag.Release> {
  List.filled_by(count, at => {
    zigzag.Release { number: at + 1, variables: [variable("all", 192)], rules: add_size }
  })
}

fn Life.live(self, release: Size, saved_tick: Size) {
  options = zigzag.Options { checkpoint_interval: 3, blocks_per_write: 1 }
  with Game = zigzag.open_releases(releases(release), options) {
    expect Game.status().tick == saved_tick
      and Game.words(0, 192) == List.filled(192, Int(saved_tick))
    for _ in 0..@ticks {
      Game.tick([1])
      save()
    }

    match @ending {
      :stop => run(() => {})
      :crash => {}
      :crash_in_checkpoint => {
        _ = Game.begin_checkpoint()
        save_step()
      }
    }

    expect Game.status().disk_error is none
  }

  DiskControl.restart()
}

test "whichever removals fail, every opening, upgrade and save succeeds, and the other files go" (
  lives: [Life; 6],
) {
  error: DiskError = each(:broken, :full, :interrupted, :in_use)
  var release = 1, saved_tick = 0
  for life in lives {
    if life.is_patched { release += 1 }
    match life.removals {
      :work => {
        life.live(release, saved_tick)
        expect life.ending is :crash_in_checkpoint or unneeded_files().is_empty()
      }
      :one_fails(at) => {
        files = disk.list() + [1]
        stuck = files[at % files.size]
        with Storage = StuckFiles { only: stuck, error } { life.live(release, saved_tick) }
        expect life.ending is :crash_in_checkpoint or unneeded_files().all(file => file == stuck)
      }
      :all_fail => with Storage = StuckFiles { error } { life.live(release, saved_tick) }
    }

    saved_tick += life.ticks
  }
}

test "files that can't be removed don't slow the log more and more as they pile up" {
  sim.set_max_delay(0ms)
  options = zigzag.Options { checkpoint_interval: 1 }
  with Storage = StuckFiles { delay: 10ms }, Game = zigzag.open(64, add_size, options) {
    run(() => {
      for tick in 1..=100 {
        Game.tick([1])
        expect zigzag.wait_until_durable(tick, 100ms)
      }
    })
  }
}

test "files that couldn't be removed go in the same run, and at once if their room is needed" {
  is_room_needed = each(true, false)
  options = zigzag.Options { checkpoint_interval: 1 }
  with Storage = StuckFiles { until: Clock.monotonic() + 1m },
      Game = zigzag.open(64, add_size, options) {
    for _ in 0..4 {
      Game.tick([1])
      save()
    }

    expect unneeded_files().size == 7
    _ = tasks.sleep(1m)
    if is_room_needed { DiskControl.set_capacity(3 * 520) }
    run(() => Game.tick([1]))
    expect unneeded_files().is_empty()
  }
}

test "a game that finds at a removal that it has lost the disk is told so" {
  with Game = zigzag.open(64, add_size) {
    Game.tick([1])
    Game.stop()
    Storage.remove.answer_next(:failed(:taken_over))
    expect zigzag.keep_saving() fails zigzag.NotSaved { cause: :taken_over, .. }
    expect Game.status().disk_error == :taken_over
  }

  Storage.remove.answer_next(:failed(:taken_over))
  expect zigzag.open(64, add_size) fails DiskError.taken_over
}

test "a removal that a cancel cuts short is made by the last save" {
  hangs_at_first = StuckFiles { error: :interrupted, delay: 1h, until: Clock.monotonic() + 1s }
  options = zigzag.Options { checkpoint_interval: 1 }
  with Storage = hangs_at_first, Game = zigzag.open(64, add_size, options) {
    Game.tick([1])
    expect tasks.limit_waits(1m, zigzag.keep_saving) fails zigzag.NotStopped {
      durable_tick: 1,
      disk_error: none,
    }

    expect unneeded_files().is_empty()
  }
}
