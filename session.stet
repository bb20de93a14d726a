// What the game's thread and the saver's share. Each operation of Game holds one lock, so the saver
// only ever sees the world between ticks. None of them touches the disk.

pub module

import tasks
import ./checkpoint
import ./copier { Batch, Collected, Copier }
import ./input_log { Inputs }
import ./layout
import ./lock { Lock }
import ./manifest { Kind }
import ./options { Options }
import ./saver { Saver }
import ./storage { DiskError }
import ./world { Rules, World }

pub type Table = layout.Table

pub data Status {
  // The last tick that was played.
  tick: Size,
  // After a crash, recovery reaches at least this tick.
  durable_tick: Size,
  // The tick of the last complete checkpoint, or 0.
  checkpoint_tick: Size,
  // Why saving has stalled, if it has. The saver keeps trying.
  disk_error: DiskError?,
}

// A checkpoint that has begun.
internal data Freeze { tick: Size, kind: Kind }

// What the saver hasn't collected yet.
internal data Work { inputs: Inputs = Inputs.new(), freeze: Freeze? = none }

pub locked port Game = Session

pub port type Session {
  internal readonly world: World,
  internal readonly rules: Rules,
  options: Options,
  upgraded_from: Size?,
  work: Work = Work {},
  internal readonly copier: Copier,
  room_for_changes: Int,
  frozen_tick: Size,
  checkpoint_tick: Size,
  durable_tick: Size,
  disk_error: DiskError? = none,
  has_stopped: Bool = false,
  // The saver is kept here whenever no thread is using it.
  parked_saver: Saver? = none,
  // The game keeps its disk for as long as it lives. Only those of proofs and tests have none.
  internal readonly lock: Lock?,
  work_added: tasks.Notify,
  progress_made: tasks.Notify,
}
  // The snapshot only changes when a checkpoint begins, after the one before it is complete. It's
  // then the world at the end of the tick that the saver is told of.
  claim every method {
    if @world.is_original {
      if @frozen_tick == old @frozen_tick {
        @world.snapshot == old @world.snapshot
      } else {
        old @frozen_tick == old @checkpoint_tick
          and @frozen_tick == @world.tick
          and @work.freeze?.tick == @world.tick
          and @world.snapshot.words == @world.all_latest()
          and @world.snapshot.earlier == old @world.snapshot.words
      }
    }
  }

  // Whether a tick or the saver copied them, the batches so far are exactly that snapshot's.
  claim if @world.is_original { @copier.is_exact(@world.snapshot) }

  // Copying only starts over when a checkpoint begins, or the saver asks.
  claim every method except [collect_records, restart_records] {
    if @frozen_tick == old @frozen_tick {
      @copier.collected == old @copier.collected and @copier.kind == old @copier.kind
    } else {
      @copier.collected == (Collected {}) and @work.freeze?.kind == @copier.kind
    }
  }

  // Only the saver's report changes what the game says is saved.
  claim every method except [report_saved] {
    @durable_tick == old @durable_tick and @checkpoint_tick == old @checkpoint_tick
  }

  // Only a tick changes the words, and an input stays queued until the saver takes it.
  claim every method except [tick] {
    @world.tick == old @world.tick and @world.all_latest() == (old @world).all_latest()
  }

  claim every method except [tick, take_work] { @work.inputs.list == old @work.inputs.list }

  // A stopped game stays stopped until it's resumed, and gets no more ticks to save.
  claim every method except [resume] {
    if old @has_stopped {
      @has_stopped
        and @world.tick == old @world.tick
        and @work.inputs.count <= old @work.inputs.count
    }
  }

  // Only a call of `stop` stops it.
  claim every method except [stop] { old @has_stopped or not @has_stopped }

  claim every method { identical(@rules, old @rules) }

// What a game takes over from its opening. The defaults are for one with no disk or checkpoint.
internal data Origin {
  checkpoint_tick: Size = 0,
  room_for_changes: Int = 0,
  lock: Lock? = none,
  upgraded_from: Size? = none,
}

// Takes over a world whose tick is durable.
internal fn new(
  take world: World,
  take rules: Rules,
  options: Options,
  take origin: Origin = Origin {},
) -> Session {
  Origin { checkpoint_tick, room_for_changes, lock, upgraded_from } = take origin
  durable_tick = world.tick
  copier = Copier.new(world.size, options)
  Session {
    world,
    rules,
    options,
    upgraded_from,
    copier,
    room_for_changes,
    frozen_tick: checkpoint_tick,
    checkpoint_tick,
    durable_tick,
    lock,
    work_added: tasks.Notify.new(),
    progress_made: tasks.Notify.new(),
  }
}

// Plays the next tick, and queues its input to be logged. Begins a checkpoint if one is due. It
// panics if the game is stopped.
pub fn Session.tick(edit self, input: [u8]) uses tasks {
  claim World.play.calls.size == 1 and @work.inputs.list == old @work.inputs.list + [input]
  claim if @world.is_original { @world.tick == old @world.tick + 1 }

  // A stopped game's tick function is never called.
  claim before World.play { not old @has_stopped }

  // An input that makes the tick function panic is never queued.
  claim before Inputs.push(_, queued) { World.play(input: queued) returned _ }

  if @has_stopped {
    panic("this game is stopped, so call Game.resume before its next tick")
  }

  @world.play(@rules, input)
  if not @has_work() { @work_added.wake_all() }
  @work.inputs.push(input)
  if @world.tick - @frozen_tick >= @options.checkpoint_interval { _ = @begin_checkpoint() }
  @copier.end_tick(@world, @options)
}

// Begins a checkpoint of the last tick, without waiting for the interval to pass. Returns false if
// that tick has one already, or if an earlier one is still being saved.
pub fn Session.begin_checkpoint(edit self) -> Bool uses tasks {
  // The frozen words stay as they are until their checkpoint is complete.
  claim if old @frozen_tick != old @checkpoint_tick { identical(self, old self) }
  claim result == (old @frozen_tick == @checkpoint_tick and @checkpoint_tick != @world.tick)
  claim if result { @frozen_tick == @world.tick }

  if @frozen_tick != @checkpoint_tick or @frozen_tick == @world.tick { return false }
  @frozen_tick = @world.tick
  changed_blocks = @world.freeze()
  kind = checkpoint.choose_kind(@world, changed_blocks, @room_for_changes)
  @copier.start(kind)
  @work.freeze = Freeze { tick: @frozen_tick, kind }
  @work_added.wake_all()
  true
}

// Has `zigzag.keep_saving` make its last save and return. Call this after the last tick. The game
// stays stopped until it's resumed, and another stop changes nothing.
pub fn Session.stop(edit self) uses tasks {
  claim @has_stopped
  claim if old @has_stopped { identical(self, old self) }

  @has_stopped = true
  @work_added.wake_all()
}

// Lets a stopped game play on. Call this before starting the next `zigzag.keep_saving`, since it
// panics while one is under way. It does nothing to a game that isn't stopped.
pub fn Session.resume(edit self) {
  claim not @has_stopped
  claim if old @has_stopped { @parked_saver is not none } else { identical(self, old self) }

  if @has_stopped and @parked_saver is none {
    panic("a stopped game can't resume while a call of zigzag.keep_saving is under way")
  }

  @has_stopped = false
}

// These two find a variable by its name, as World's do.
pub fn Session.table(self, name: Str) -> Table { @world.table(name) }

pub fn Session.word(self, name: Str) -> Size { @world.word(name) }

// Returns a word as the last tick left it.
pub fn Session.get(self, word: Int) -> Int {
  claim 0 <= word < @world.size and result == @world.latest(word)

  @world.get(word)
}

pub fn Session.get_float(self, word: Int) -> F64 {
  claim 0 <= word < @world.size and identical(result, @world.get_float(word))

  @world.get_float(word)
}

// Returns the words in `from..to`. To draw a frame, this is quicker than a `get` for each.
pub fn Session.words(self, from: Int, to: Int) -> List<Int> {
  claim result.size == to - from and every at, value in result { value == @world.latest(from + at) }

  @world.words(from, to)
}

pub fn Session.status(self) -> Status {
  claim result.tick == @world.tick
  claim result.durable_tick == @durable_tick and result.checkpoint_tick == @checkpoint_tick

  Status {
    tick: @world.tick,
    durable_tick: @durable_tick,
    checkpoint_tick: @checkpoint_tick,
    disk_error: @disk_error,
  }
}

// Returns the release that the save was from, if opening this game upgraded it.
pub fn Session.upgraded_from(self) -> Size? { @upgraded_from }

internal spec fn Session.is_saving_checkpoint(self) -> Bool { @frozen_tick != @checkpoint_tick }

internal fn Session.has_work(self) -> Bool { @work.inputs.count > 0 or @work.freeze is not none }

internal fn Session.take_work(edit self) -> Work {
  claim result == old @work and @work.inputs.count == 0 and @work.freeze is none

  replace(edit @work, Work {})
}

internal fn Session.collect_records(edit self, count: Size, edit batch: Batch) -> Bool {
  // Each batch has its blocks' frozen words, and it's only the last if no block is left to save.
  claim if @world.is_original {
    @copier.has_handed_over(batch, old @copier, @world.snapshot, count, result)
  }

  @copier.collect(@world, count, edit batch)
}

// After a failure, the frozen words are still there to copy.
internal fn Session.restart_records(edit self, kind: Kind) {
  claim @copier.kind == kind and @copier.collected == Collected {}

  @copier.start(kind)
}

// Records what the disk's root now says. Once that has the frozen tick, the next checkpoint may
// begin.
internal fn Session.report_saved(
  edit self,
  durable_tick: Size,
  checkpoint_tick: Size,
  room_for_changes: Int,
) uses tasks {
  claim @durable_tick == durable_tick and @checkpoint_tick == checkpoint_tick

  @room_for_changes = room_for_changes
  @durable_tick = durable_tick
  @checkpoint_tick = checkpoint_tick
  @progress_made.wake_all()
}

internal fn Session.report_error(edit self, error: DiskError?) { @disk_error = error }

internal fn Session.on_work(self) -> tasks.Notify { @work_added }

internal fn Session.on_progress(self) -> tasks.Notify { @progress_made }

internal fn Session.is_stopped(self) -> Bool { @has_stopped }

internal fn Session.take_saver(edit self) -> Saver {
  @parked_saver.take() else panic("only one call of zigzag.keep_saving may be under way")
}

internal fn Session.park_saver(edit self, take saver: Saver) { @parked_saver = saver }
