// Moves inputs and checkpoints from the game to the disk, a step at a time.
//
// Everything is saved in the same order: sync the bytes, write a root that lists them, and only
// then tell the game or remove a file. So wherever a crash falls, the root describes a whole save.

import ./checkpoint
import ./copier { Batch }
import ./disk { SavedFile }
import ./input_log { Inputs }
import ./last_log { LastLog }
import ./manifest { Checkpoint, InputLog, Manifest, max_logs }
import ./options { Options }
import ./session { Game }
import ./storage { DiskError, Owner, Storage }
import ./sweeper { Sweeper }

// Two savers would append to the same files, so there's no copying one, or the game that holds it.
internal unique type Saver {
  internal readonly options: Options,
  owner: Owner,
  // This lists only what's synced, so it's always safe to write as the root.
  manifest: Manifest,
  next_file_number: Size,
  sweeper: Sweeper,
  unlogged: Inputs = Inputs.new(),
  last_log: LastLog = LastLog.new(),
  // The checkpoint that's being written.
  draft: Checkpoint? = none,
  batch: Batch,
  health: Health = :healthy,
}
  // Only a log that's listed can be open or bad.
  claim @last_log.condition is :closed or not @manifest.logs.is_empty()

  claim every method { @owner == old @owner }

  // Inputs are only ever added to a save of the release that the game was opened with.
  claim every method { @manifest.mark == old @manifest.mark }

  // File numbers only go up, so an abandoned file's isn't given out again.
  claim every method { @next_file_number >= old @next_file_number }

  // Whatever fails, the logs don't outgrow the root. An earlier version may have left more of them.
  claim every method {
    @manifest.logs.size <= max(old @manifest.logs.size, max_logs)
  }

// After a failure, the root is uncertain and there may be abandoned files. Once those are dealt
// with, the saver is `catching_up` until it has saved the inputs and the checkpoint that it has in
// hand.
type Health = healthy | failed(Remedy) | catching_up(Remedy)

// What's to be done with the inputs that are waiting. If they're to be replaced, they wait until a
// checkpoint is complete or has failed. To try them again before that would cost the checkpoint its
// progress.
type Remedy = log_inputs | replace_inputs

// The waiting inputs don't fit, or the log that they have to follow has gone bad. The next step
// turns to a checkpoint in their place, so it's worth taking at once.
internal data CannotLog { cause: DiskError }

// Takes over a disk. The root that was read may not be durable yet, if the last run ended while
// writing it, so it's written again.
internal fn Saver.start(take manifest: Manifest, options: Options, owner: Owner) -> Saver
    fails DiskError {
  claim before Storage.remove(number) {
    last Manifest.save(root) returned _ and root.can_do_without(number)
  }

  claim before Storage.truncate(number, size) {
    last Manifest.save(root) returned _ and root.lists_log_file(number, size)
  }

  (sweeper, next_file_number) = Sweeper.start(manifest, owner)
  batch = Batch.new(manifest.word_count, options)
  Saver { options, owner, manifest, next_file_number, sweeper, batch }
}

internal fn Saver.has_work(self) -> Bool {
  @health is not :healthy or @draft is not none or Game.has_work()
}

// Logs the inputs that are waiting, and then writes part of a checkpoint if one is under way. A
// failure loses nothing. If the inputs can't be logged, the next steps save a checkpoint in their
// place, and if that fails too, the inputs get another turn.
internal fn Saver.step(edit self) fails DiskError | CannotLog {
  claim never uses Storage.remove except [Sweeper.save_and_sweep]
  claim never uses Game.collect_records except [Saver.write_checkpoint_part]
  claim never uses Game.take_work except [Saver.collect_work]
  claim never uses Manifest.record_log except [Saver.write_inputs]

  // Every root has the ticks that were listed before this step.
  claim before Manifest.save(root) { root.last_tick() >= (old @manifest).last_tick() }

  claim before Manifest.save(root) { root.mark == old @manifest.mark }

  // A checkpoint is only listed once its last batch has been collected, and its file synced.
  claim before Manifest.record_checkpoint(_, listed) {
    last Game.collect_records returned true
      and last checkpoint.write_part returned true
      and last Storage.sync(number) returned :done
      and number == listed.file.number
  }

  // No root lists a draft yet, but it keeps its file until the game begins another checkpoint.
  claim before Storage.remove(number) {
    number != (old @draft)?.file.number
      or any Game.take_work returned work { work.freeze is not none }
  }

  // After a failure, the draft and the copier start over together. Nothing else restarts the
  // copier.
  claim if fails and @draft is some(draft) {
    draft.file.size == 0
      and draft.file.checksum == 0
      and draft.file.number >= old @next_file_number
      and Game.restart_records(draft.kind) called
  }

  claim if succeeds { Game.restart_records never called }
  claim before Game.collect_records(_, _) { Game.restart_records never called }

  // Whatever fails, the inputs that wait are exactly those whose ticks aren't listed, in order.
  claim Game.take_work.calls.size <= 1
  claim Game.take_work called or @keeps_inputs(old self, [])
  claim every Game.take_work returned work { @keeps_inputs(old self, work.inputs.list) }

  @save_work() catch failure {
    match failure {
      DiskError(error) => @note_failure(error, :log_inputs)
      CannotLog { cause } => @note_failure(cause, :replace_inputs)
    }

    fail failure
  }

  @note_success()
}

spec fn Saver.keeps_inputs(self, before: Saver, taken: [List<u8>]) -> Bool {
  waiting = before.unlogged.list + taken
  listed = @manifest.last_tick() - before.manifest.last_tick()
  0 <= listed <= waiting.size and @unlogged.list == waiting[listed..]
}

fn Saver.save_work(edit self) fails DiskError | CannotLog {
  if @health is :failed(remedy) {
    @save_and_sweep()
    report(@manifest)
    @health = :catching_up(remedy)
  }

  if @health is :catching_up(:replace_inputs) {
    _ = Game.begin_checkpoint()
    @collect_work()
  } else {
    @collect_work()
    @write_inputs() catch error {
      if @calls_for_checkpoint(error) { fail CannotLog { cause: error } }
      fail error
    }
  }

  @write_checkpoint_part()
}

fn Saver.note_failure(edit self, error: DiskError, remedy: Remedy) {
  if error is :full { @sweeper.retry_every_file() }
  @restart_draft()
  @health = :failed(remedy)
  Game.report_error(error)
}

fn Saver.note_success(edit self) {
  if @health is :healthy or @draft is not none { return }
  if @unlogged.count > 0 {
    // These came after the checkpoint that replaced the others.
    @health = :catching_up(:log_inputs)
  } else {
    @health = :healthy
    Game.report_error(none)
  }
}

// Whether this failure to log shows that the inputs can't be logged. It doesn't if a draft had
// taken room, since they may fit once that's given up.
fn Saver.calls_for_checkpoint(self, error: DiskError) -> Bool {
  @last_log.condition is :bad or (error is :full and (@draft?.file.size else 0) == 0)
}

fn Saver.collect_work(edit self) {
  // A draft begins empty, with the tick and the kind that the game gave.
  claim last Game.take_work returned work
    and if work.freeze is some(freeze) {
      @draft == Checkpoint {
        kind: freeze.kind,
        tick: freeze.tick,
        file: SavedFile { number: old @next_file_number },
      }
    } else {
      @draft == old @draft
    }

  claim Game.take_work.calls.size == 1
  claim last Game.take_work returned work
    and @unlogged.list == old @unlogged.list + work.inputs.list

  work = Game.take_work()
  @unlogged.extend(work.inputs)
  freeze = work.freeze else return
  file = @new_file()
  @draft = Checkpoint { kind: freeze.kind, tick: freeze.tick, file }

  // The logs so far have no tick after this checkpoint's. Keeping it so lets it replace them all.
  @last_log.close()
}

fn Saver.write_inputs(edit self) fails DiskError {
  // The inputs are logged as the ticks after the manifest's last, and listed once they're synced.
  claim before input_log.append(log, inputs) {
    log.last_tick == (old @manifest).last_tick() and inputs.list == old @unlogged.list
  }

  claim before Manifest.record_log(_, listed) {
    last input_log.append returned log and log == listed
  }

  // They follow all that the last log has, or begin an empty file. Only a log whose appends have
  // all succeeded goes on in the same file.
  claim before input_log.append(log, _) {
    if log.after_tick == log.last_tick {
      log.file.size == 0 and log.file.checksum == 0
    } else {
      (old @manifest).logs.last() is some(listed)
        and log.after_tick == listed.after_tick
        and log.file.size == listed.file.size
        and log.file.checksum == listed.file.checksum
    }
  }

  claim before input_log.append(log, _) {
    (old @last_log).condition is :open or log.file.number >= old @next_file_number
  }

  claim if input_log.append failed _ { @last_log.condition is not :open }

  // Even after a failure, they're either all listed or all still waiting.
  claim if @unlogged.count == 0 {
    @manifest.last_tick() == (old @manifest).last_tick() + old @unlogged.count
  } else {
    fails and @unlogged.list == old @unlogged.list and @manifest == old @manifest
  }

  if @unlogged.count == 0 { return }
  destination = @last_log.destination(@manifest.logs.size)
  log = match destination {
    :same_file => @last_listed_log()
    :new_log => @new_log()
    :copy_of_log => @copy_last_log()
  }

  // A failed append leaves the file's end unknown.
  @last_log.close()
  @manifest.record_log(input_log.append(log, @unlogged, @owner))
  @unlogged = Inputs.new()
  @last_log.note_appended()
  if destination is :copy_of_log { @save_and_sweep() } else { @manifest.save(@owner) }
  report(@manifest)
}

fn Saver.last_listed_log(self) -> InputLog {
  @manifest.logs.last() else panic("there's a log to go on with")
}

fn Saver.new_log(edit self) -> InputLog {
  tick = @manifest.last_tick()
  InputLog { after_tick: tick, last_tick: tick, file: @new_file() }
}

fn Saver.copy_last_log(edit self) -> InputLog fails DiskError {
  log = @last_listed_log()
  logged = @last_log.read(log.file)
  var file = @new_file()
  file.add_unsynced(logged, @owner)
  InputLog { ..log, file }
}

fn Saver.write_checkpoint_part(edit self) fails DiskError {
  // Each batch is appended to the draft's file once, before the next is collected.
  claim before Storage.append(number, bytes) {
    number == (old @draft)?.file.number
      and last Game.collect_records(_, batch) returned _
      and bytes == batch.bytes
      and Storage.append.calls.size + 1 == Game.collect_records.calls.size
  }

  claim before Manifest.record_checkpoint(_, listed) {
    old @draft is some(draft)
      and listed.kind == draft.kind
      and listed.tick == draft.tick
      and listed.file.number == draft.file.number
      and Storage.append.calls.size == Game.collect_records.calls.size
      and (every Storage.append(_, _) returned outcome { outcome is :done })
  }

  claim if succeeds {
    Storage.append.calls.size == Game.collect_records.calls.size
      and (every Storage.append(_, _) returned outcome { outcome is :done })
  }

  // A draft that's written either is listed, or stays the same checkpoint's.
  claim if succeeds and old @draft is some(before) {
    last Game.collect_records returned is_last
      and if is_last {
        @draft is none and @manifest.checkpoint_tick() == before.tick
      } else {
        @draft is some(after)
          and after.kind == before.kind
          and after.tick == before.tick
          and after.file.number == before.file.number
      }
  }

  edit draft = @draft else return
  is_complete = checkpoint.write_part(
    edit draft.file,
    @options,
    edit @batch,
    @owner,
    (count, edit batch) => { Game.collect_records(count, edit batch) },
  )

  if not is_complete { return }
  last_listed = @manifest.last_tick()
  @manifest.record_checkpoint(draft)
  @draft = none
  if @manifest.logs.is_empty() { @last_log.note_replaced() }
  @unlogged.drop_first(@manifest.last_tick() - last_listed)
  @save_and_sweep()
  report(@manifest)
}

// A failed call leaves a file's end unknown. The draft goes even if it was the log that failed,
// since it may be what filled the disk.
fn Saver.restart_draft(edit self) {
  // With no draft, this number is just skipped. No save needs the gap to be safe, but the numbers
  // are in the root and in messages, so closing it would change both.
  file = @new_file()
  edit draft = @draft else return
  draft.file = file
  Game.restart_records(draft.kind)
}

fn Saver.save_and_sweep(edit self) fails DiskError {
  @sweeper.save_and_sweep(@manifest, @owner, draft_number: @draft?.file.number)
}

fn Saver.new_file(edit self) -> SavedFile {
  @next_file_number += 1
  SavedFile { number: @next_file_number - 1 }
}

fn report(saved: Manifest) {
  room = checkpoint.room_for_changes(saved.chain)
  Game.report_saved(saved.last_tick(), saved.checkpoint_tick(), room)
}
