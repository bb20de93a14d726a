// Saves a game's world between ticks, with no save code and no long pause.
//
//     with Game = zigzag.open(word_count, rules) {
//       cores.each(2, core => {
//         if core == 1 { return zigzag.keep_saving() }
//         for input in inputs { Game.tick(input) }
//         Game.stop()
//       })
//     }
//
// That needs a provider of Storage around it, such as a SimulatedDisk. The program starts the
// thread, because a package that did so would have to be trusted with all of the program's rights.

pub module

import tasks
import ./checkpoint
import ./disk
import ./errors
import ./input_log
import ./layout
import ./lock { Lock }
import ./manifest { Manifest }
import ./opening { Opening, check_size, find_release, recover_under }
import ./options
import ./recovery
import ./release
import ./saver { Saver }
import ./saver_loop
import ./session { Game, Session }
import ./storage { DiskError }
import ./upgrade
import ./world

pub type World = world.World
pub type Rules = world.Rules
pub type Variable = layout.Variable
pub type Table = layout.Table
pub type Release = release.Release
pub type FixUp = release.FixUp
pub type Options = options.Options
pub type Positive = options.Positive

// Recovers the disk's world at its last durable tick, by loading the last complete checkpoint and
// replaying the logged inputs through `rules`. On an empty disk, it starts a world of zeros. The
// result provides Game. A save that's refused is left as it was.
//
// The game has the disk to itself until it's dropped, and another `open` fails with `in_use`.
pub fn open(word_count: Size, take rules: Rules, options: Options = Options {}) -> Session
    fails DiskError | Damaged | WrongSize | TooNew uses storage.Storage, tasks {
  // The game begins with the ticks of a root that has just been written.
  claim if succeeds {
    last Manifest.save(root) returned _
      and result.status().checkpoint_tick == root.checkpoint_tick()
      and (result.status().durable_tick == root.last_tick() or not result.world.is_original)
  }

  // That root is the one that was found, and the game has the world that was recovered from it.
  claim before Manifest.save(root) {
    last manifest.load returned found
      and root == (found else Manifest.new(word_count))
      and recovery.recover(root) returned _
  }

  claim if succeeds {
    last recovery.recover returned loaded and identical(result.world, loaded)
  }

  // It never replays the inputs of a later release, or adds its own to them.
  claim before recovery.recover(root) { root.mark is none }

  // Nothing is changed unless the whole save has been recovered.
  claim never uses storage.Storage except [
    Lock.acquire,
    storage.Storage.unlock,
    manifest.load,
    storage.Storage.read,
    Saver.start,
  ]
  claim before Saver.start(root, _) { recovery.recover(root) returned _ }

  // The save isn't read or changed until the disk has granted its lock, and the game keeps that.
  claim before manifest.load { storage.Storage.lock returned :done }
  claim before Saver.start(_, _, owner) { storage.Storage.lock(owner) returned :done }
  claim if succeeds {
    result.lock is some(held)
      and storage.Storage.lock(held.owner) returned :done
      and storage.Storage.unlock never called
  }

  save = Opening.begin(played: 0, new_root: () => Manifest.new(word_count))
  check_size(save.root, word_count)
  state = recovery.recover(save.root, rules)
  save.start_game(state, rules, options)
}

// Like `open`, for a game that lists its releases, oldest first. The last is the one that's played.
//
// An older release's save is recovered under that release's rules, and then upgraded through each
// later one. The result is durable by the time this returns. If this fails or a crash ends it, the
// save is wholly the old release's or wholly the last one's.
//
// Any release but the last may be retired. Its save is refused if it has inputs to replay.
pub fn open_releases(releases: [Release], options: Options = Options {}) -> Session
    fails DiskError | Damaged | WrongSize | TooNew | TooOld | WrongVariables | NeedsRules | BadReleases
    uses storage.Storage, tasks {
  // Inputs are replayed under the release that the save names.
  claim never uses World.play except [recover_under]
  claim before recover_under(root, listed) {
    last manifest.load returned found
      and (found == root or (found is none and root.chain.is_empty() and root.logs.is_empty()))
      and releases.any(one => identical(one, listed))
      and listed.number == root.release()
      and listed.mark() == root.mark
  }

  // Whatever is retired, no game begins without all the ticks that the save has logged.
  claim if succeeds {
    last manifest.load returned found and input_log.replay.calls.size == (found?.logs.size else 0)
  }

  // A save only needs rules if its own release is retired, and its last tick has no checkpoint.
  claim if fails NeedsRules { release: number } {
    last manifest.load returned some(found)
      and found.release() == number
      and found.checkpoint_tick() < found.last_tick()
      and releases.any(one => one.number == number and one.rules is none)
  }

  // The game plays the last release, and begins with a root that names it.
  claim if succeeds {
    last Manifest.save(root) returned _
      and releases.last() is some(latest)
      and root.release() == latest.number
      and latest.rules is some(latest_rules)
      and identical(result.rules, latest_rules)
      and result.status().checkpoint_tick == root.checkpoint_tick()
  }

  // Each later release is gone through once, in order, before anything on the disk is changed.
  claim before upgrade.to_release(_, later) {
    last recovery.recover(found) returned _
      and later.number == found.release() + upgrade.to_release.calls.size + 1
      and Manifest.save never called
  }

  // Each step is given the world that the step before it made.
  claim before upgrade.to_release(earlier, _) {
    if upgrade.to_release called {
      last upgrade.to_release returned made and identical(earlier, made)
    } else {
      last recovery.recover returned made and identical(earlier, made)
    }
  }

  claim before checkpoint.write_full(written, _) {
    last upgrade.to_release returned made and identical(written, made)
  }

  // Every root is either the one that was found, or the last release's, with just a finished image
  // at the same tick.
  claim before Manifest.save(root) {
    last recovery.recover(found) returned _
      and if root != found {
        root.release() == releases.last()?.number
          and root.release() == found.release() + upgrade.to_release.calls.size
          and root.release() > found.release()
          and last checkpoint.write_full returned file
          and root.chain == [manifest.Checkpoint { kind: :full, tick: found.last_tick(), file }]
          and root.logs.is_empty()
      }
  }

  // No byte that the latest root lists is changed.
  claim before storage.Storage.append(number, _) {
    last Manifest.save(root) returned _ and root.can_do_without(number)
  }

  claim before storage.Storage.remove(number) {
    last Manifest.save(root) returned _ and root.can_do_without(number)
  }

  claim before storage.Storage.truncate(number, size) {
    last Manifest.save(root) returned _ and root.lists_log_file(number, size)
  }

  claim never uses storage.Storage.write_root except [Manifest.save]
  claim if fails and not fails DiskError { Manifest.save never called }

  // The disk isn't touched unless the list is good, or read until it's locked.
  claim before storage.Storage.lock(_) { release.check_list returned _ }
  claim before manifest.load { storage.Storage.lock returned :done }
  claim if succeeds {
    result.lock is some(held)
      and storage.Storage.lock(held.owner) returned :done
      and storage.Storage.unlock never called
  }

  rules = release.check_list(releases)
  played = releases[releases.size - 1]
  var save = Opening.begin(played.number, () => Manifest.new(played.layout().size, played.mark()))
  at = find_release(save.root, releases)
  var state = recover_under(save.root, releases[at])
  if at == releases.size - 1 { return save.start_game(state, rules, options) }

  for done, later in releases[at + 1..] {
    invariant done == 0 or (last upgrade.to_release returned made and identical(state, made))

    state = upgrade.to_release(state, later)
  }

  save.write_upgraded(edit state, played, options)
  save.start_game(state, rules, options)
}

// Saves the game as it's played, and retries whenever the disk fails. Call it on one thread of its
// own.
//
// It ends once the game is stopped, even if that was before this call. Before it returns, it
// saves a checkpoint of the last tick, so that the next `open` has nothing to replay. If that
// fails, the world is still in memory, and another call tries again. The game stays stopped either
// way, so to play on, call `Game.resume` before starting this again.
//
// After a cancel, it goes on saving for up to a second. If there's no stop by then, it checkpoints
// the last tick played, and fails with NotStopped. To save any later ticks, wait for the
// game's thread to end, and call `Game.stop` and then this once more.
pub fn keep_saving() fails NotSaved | NotStopped uses Game, storage.Storage, tasks {
  // It only succeeds if the game has stopped, and since then had a checkpoint of its last tick.
  claim if succeeds {
    Game.is_stopped returned true
      and after Game.is_stopped returned true {
        any Game.status returned status { status.checkpoint_tick >= status.tick }
      }
  }

  // A tick or a checkpoint is only reported as saved if the latest write of the root succeeded, and
  // lists it.
  claim before Game.report_saved(durable_tick, checkpoint_tick, _) {
    last Manifest.save(root) returned _
      and durable_tick == root.last_tick()
      and checkpoint_tick == root.checkpoint_tick()
  }

  claim never uses storage.Storage.write_root except [Manifest.save]
  claim if fails NotSaved { durable_tick, .. } {
    last Game.status returned status and durable_tick == status.durable_tick
  }

  claim if fails NotStopped { durable_tick, .. } {
    last Game.status returned status and durable_tick == status.durable_tick
  }

  // A file is only removed while the disk's latest root doesn't list it.
  claim before storage.Storage.remove(number) {
    last Manifest.save(root) returned _ and root.can_do_without(number)
  }

  // A log is only cut back to the size that the latest root gives it.
  claim before storage.Storage.truncate(number, size) {
    last Manifest.save(root) returned _ and root.lists_log_file(number, size)
  }

  // Only the game itself stops or resumes.
  claim never uses Game.resume
  claim never uses Game.stop

  // It never frees the disk, or takes it back from another game.
  claim never uses storage.Storage.lock
  claim never uses storage.Storage.unlock
  claim never uses storage.Owner.new

  // Only a step takes inputs from the game or adds to a file, so a step's claims cover all of that.
  claim never uses Game.take_work except [Saver.step]
  claim never uses Game.collect_records except [Saver.step]
  claim never uses Game.restart_records except [Saver.step]
  claim never uses storage.Storage.append except [Saver.step]

  // It goes on with the game's own saver, so what every step keeps true stays true.
  claim never uses Saver.start

  var saver = Game.take_saver()
  was_stopped = saver_loop.run_until_stopped(edit saver)
  var disk_error: DiskError? = none
  as_cleanup(() => saver_loop.finish(edit saver, was_stopped)) catch error { disk_error = error }
  durable_tick = Game.status().durable_tick
  Game.park_saver(saver)
  if not was_stopped { fail NotStopped { durable_tick, disk_error } }
  if disk_error is some(cause) { fail NotSaved { cause, durable_tick } }
}

// Waits until a crash could no longer lose `tick`. Returns false if the time runs out first, or the
// task is canceled.
pub fn wait_until_durable(tick: Size, timeout: Duration) -> Bool uses Game, tasks {
  claim if result {
    any Game.status returned status { status.durable_tick >= tick }
  }

  Game.on_progress().wait_until(timeout, () => Game.status().durable_tick >= tick)
}

// What an opening can fail with, besides a DiskError.
pub type BadReleases = release.BadReleases
pub type Damaged = disk.Damaged
pub type WrongSize = errors.WrongSize
pub type TooNew = errors.TooNew
pub type TooOld = errors.TooOld
pub type WrongVariables = errors.WrongVariables
pub type NeedsRules = errors.NeedsRules

// What `keep_saving` can fail with.
pub type NotSaved = errors.NotSaved
pub type NotStopped = errors.NotStopped
