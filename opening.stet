// The steps of opening a save. Every game locks the disk, has the save checked, recovers its world
// and starts. One that lists releases also finds the save's among them, and may upgrade it.

import ./checkpoint
import ./disk { Damaged }
import ./errors { NeedsRules, TooNew, TooOld, WrongSize, WrongVariables }
import ./lock { Lock }
import ./manifest { Manifest }
import ./options { Options }
import ./recovery
import ./release { Release }
import ./saver { Saver }
import ./session { Origin, Session }
import ./storage { DiskError }
import ./upgrade
import ./world { Rules, World }

// A disk that's locked for a game which hasn't begun yet.
pub type Opening {
  lock: Lock,
  // This is the root that was found, until an upgrade replaces it.
  pub readonly root: Manifest,
  upgraded_from: Size? = none,
}

// Locks the disk and reads its root, for a game that plays the release `played`. `new_root` gives
// an empty disk's.
pub fn Opening.begin(played: Size, new_root: fn() -> Manifest) -> Opening
    fails DiskError | Damaged | TooNew {
  lock = Lock.acquire()
  root = manifest.load() else new_root()
  if root.release() > played { fail TooNew { saved: root.release() } }
  Opening { lock, root }
}

pub fn check_size(saved: Manifest, wanted: Size) fails WrongSize {
  if saved.word_count != wanted { fail WrongSize { saved: saved.word_count, wanted } }
}

// Returns the position of the release that made a save.
pub fn find_release(saved: Manifest, releases: [Release]) -> Size fails TooOld | WrongVariables {
  // `Opening.begin` has refused a save that's later than the last release.
  proved require releases.first() is some(first) and saved.release() < first.number + releases.size

  at = saved.release() - releases[0].number
  if at < 0 { fail TooOld { saved: saved.release() } }
  if saved.mark != releases[at].mark() { fail WrongVariables { release: saved.release() } }
  at
}

pub fn recover_under(saved: Manifest, listed: Release) -> World
    fails DiskError | Damaged | WrongSize | NeedsRules {
  layout = listed.layout()
  check_size(saved, layout.size)

  // To go on from the checkpoint would lose durable ticks.
  if listed.rules is none and not saved.logs.is_empty() {
    fail NeedsRules { release: listed.number }
  }

  recovery.recover(saved, listed.rules, layout)
}

// Writes an image of a world that has been upgraded to the release `played`. The old save is the
// disk's until the game starts.
pub fn Opening.write_upgraded(edit self, edit state: World, played: Release, options: Options)
    fails DiskError {
  image = upgrade.write_beside(@root, edit state, options, @lock.owner)
  @upgraded_from = @root.release()
  @root = @root.upgraded(state.size, played.mark(), image)
}

// Writes the root, removes the files that it doesn't list, and begins a game at its last tick.
pub fn Opening.start_game(
  take self,
  take state: World,
  take rules: Rules,
  options: Options,
) -> Session fails DiskError {
  Opening { lock, root, upgraded_from } = take self
  owner = lock.owner
  origin = Origin {
    checkpoint_tick: root.checkpoint_tick(),
    room_for_changes: checkpoint.room_for_changes(root.chain),
    lock,
    upgraded_from,
  }

  var game = session.new(state, rules, options, origin)
  game.park_saver(Saver.start(root, options, owner))
  game
}
