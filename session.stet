// What the game's thread and the saver's share. Each operation of Game holds one lock, so the saver
// only ever sees the world between ticks. None of them touches the disk.

import tasks
import ./input_log { Inputs }
import ./storage { DiskError }
import ./world { Rules, World }

pub data Status {
  // The last tick that was played.
  tick: Size,
  // After a crash, recovery reaches at least this tick.
  durable_tick: Size,
  // The tick of the last complete checkpoint, or 0.
  checkpoint_tick: Size,
  // Why saving has stalled, if it has. The saver keeps trying.
  disk_error: DiskError?,
}

// A checkpoint that has begun: its tick, and which blocks were written since the one before.
pub data Freeze { tick: Size, is_changed: List<Bool> }

// What the saver hasn't collected yet.
pub data Work { inputs: Inputs = Inputs.new(), freeze: Freeze? = none }

pub locked port Game = Session

pub port type Session {
  world: World,
  rules: Rules,
  checkpoint_interval: Size,
  work: Work = Work {},
  frozen_tick: Size,
  checkpoint_tick: Size,
  durable_tick: Size,
  disk_error: DiskError? = none,
  work_added: tasks.Notify,
  progress_made: tasks.Notify,
}

// Takes over a world whose tick is durable.
internal fn new(
  take world: World,
  take rules: Rules,
  checkpoint_tick: Size,
  checkpoint_interval: Size,
) -> Session {
  durable_tick = world.tick
  Session {
    world,
    rules,
    checkpoint_interval,
    frozen_tick: checkpoint_tick,
    checkpoint_tick,
    durable_tick,
    work_added: tasks.Notify.new(),
    progress_made: tasks.Notify.new(),
  }
}

// Plays the next tick, and queues its input to be logged. Begins a checkpoint if one is due.
pub fn Session.tick(edit self, input: [u8]) uses tasks {
  @world.play(@rules, input)
  if not @has_work() { @work_added.wake_all() }
  @work.inputs.push(input)
  if @world.tick - @frozen_tick >= @checkpoint_interval { _ = @begin_checkpoint() }
}

// Begins a checkpoint of the last tick, without waiting for the interval to pass. Returns false if
// that tick has one already, or if an earlier one is still being saved.
pub fn Session.begin_checkpoint(edit self) -> Bool uses tasks {
  if @frozen_tick != @checkpoint_tick or @frozen_tick == @world.tick { return false }
  @frozen_tick = @world.tick
  @work.freeze = Freeze { tick: @frozen_tick, is_changed: @world.freeze() }
  @work_added.wake_all()
  true
}

// Returns a word as the last tick left it.
pub fn Session.get(self, word: Int) -> Int { @world.get(word) }

pub fn Session.get_float(self, word: Int) -> F64 { @world.get_float(word) }

// Returns the words in `from..to`. To draw a frame, this is quicker than a `get` for each.
pub fn Session.words(self, from: Int, to: Int) -> List<Int> {
  List.filled_by(to - from, offset => @world.get(from + offset))
}

pub fn Session.status(self) -> Status {
  Status {
    tick: @world.tick,
    durable_tick: @durable_tick,
    checkpoint_tick: @checkpoint_tick,
    disk_error: @disk_error,
  }
}

internal fn Session.has_work(self) -> Bool { @work.inputs.count > 0 or @work.freeze is not none }

internal fn Session.take_work(edit self) -> Work { replace(edit @work, Work {}) }

internal fn Session.copy_frozen(self, blocks: [Size], edit into: [Int]) {
  @world.copy_frozen(blocks, edit into)
}

// Records what the disk's root now says. Once that has the frozen tick, the next checkpoint may
// begin.
internal fn Session.report_saved(edit self, durable_tick: Size, checkpoint_tick: Size) uses tasks {
  @durable_tick = durable_tick
  @checkpoint_tick = checkpoint_tick
  @progress_made.wake_all()
}

internal fn Session.report_error(edit self, error: DiskError?) { @disk_error = error }

internal fn Session.on_work(self) -> tasks.Notify { @work_added }

internal fn Session.on_progress(self) -> tasks.Notify { @progress_made }
