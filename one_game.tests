// Only one game at a time can change a disk's save.

import cores
import sim
import tasks
import ./disk
import ./session { Game }
import ./simulated_disk { DiskControl, SimulatedDisk }
import ./storage { DiskError, Storage }
import ./test_disk { SlowSync, all_bytes }
import ./test_game { Quit, add_size, run, saved_tick_and_sum }
import ./test_saving { block_by_block, save_step }
import ./zigzag

with Storage, DiskControl = SimulatedDisk.new()

test "a second open during a checkpoint is refused, and the save is unharmed" {
  sim.set_max_delay(0ms)
  with Storage = SlowSync { time: 20ms }, Game = zigzag.open(4096, add_size, block_by_block) {
    run(() => {
      Game.tick([1])
      expect Game.begin_checkpoint()
      _ = tasks.sleep(210ms)
      expect zigzag.open(4096, add_size) fails DiskError.in_use
    })
  }

  DiskControl.restart()
  expect saved_tick_and_sum(4096) == (1, 1)
}

test "a game that's gone, or an open that failed, leaves the disk free" {
  with Game = zigzag.open(64, add_size) { run(() => Game.tick([1])) }
  expect zigzag.open(65, add_size) fails zigzag.WrongSize { saved: 64, wanted: 65 }
  expect saved_tick_and_sum() == (1, 1)
  expect saved_tick_and_sum() == (1, 1)
}

type Ending = returns | gives_up | is_canceled | panics

test "the disk is free once its game is gone, however it ended and even if the disk was failing" {
  ending = each(Ending.all)
  sim.allow_panics(1)
  tasks.isolated(() => tasks.limit_waits(1m, () => with Game = zigzag.open(64, add_size) {
    expect tick_and_save() is none
    DiskControl.fail_after(0, :power_cut)
    expect tick_and_save() == :broken
    expect zigzag.open(64, add_size) fails DiskError.in_use
    match ending {
      :returns => {}
      :gives_up => fail Quit {}
      // This also uses up the time that cleanups get.
      :is_canceled => as_cleanup(() => { _ = tasks.sleep(1h) })
      :panics => panic("a bug in the game")
    }
  })) catch _ {}

  // The power is still off, so this gets the lock and then can't read.
  expect zigzag.open(64, add_size) fails DiskError.broken
}

test "an open that fails at any call holds nothing" {
  with Game = zigzag.open(64, add_size) { run(() => Game.tick([1])) }
  before = DiskControl.call_count()
  expect saved_tick_and_sum() == (1, 1)
  for calls in 0..DiskControl.call_count() - before {
    DiskControl.fail_after(calls, :error)
    expect zigzag.open(64, add_size) fails DiskError.broken
    expect saved_tick_and_sum() == (1, 1)
  }
}

test "a game from before a restart is told that it has lost the disk, even in the middle of a call" {
  sim.set_max_delay(0ms)
  with Storage = SlowSync { time: 20ms }, Game = zigzag.open(4096, add_size, block_by_block) {
    expect run(() => {
      Game.tick([1])
      expect Game.begin_checkpoint()
      _ = tasks.sleep(210ms)
      DiskControl.restart()
      expect saved_tick_and_sum(4096) == (1, 1)
      Game.tick([1])
    }) fails zigzag.NotSaved { cause: :taken_over, durable_tick: 1 }
  }

  expect saved_tick_and_sum(4096) == (1, 1)
}

test "a game that plays on through a restart, at any moment, doesn't list what the restart lost" {
  sim.set_max_delay(0ms)
  with Storage, DiskControl = SimulatedDisk.new(each(0..4)) {
    delay = 10ms * each(0..10)
    with Storage = SlowSync { time: 20ms }, Game = zigzag.open(192, add_size, block_by_block) {
      run(() => {
        Game.tick([1])
        expect Game.begin_checkpoint()
        _ = tasks.sleep(delay)
        DiskControl.restart()
        _ = tasks.sleep(1m)
      })
    }

    expect saved_tick_and_sum(192) == (1, 1)
  }
}

test "of several opens at the same moment, exactly one succeeds" {
  were_opened = simulate(only: [], () => cores.map([1, 2, 3], _ => {
    game = zigzag.open(64, add_size) catch DiskError.in_use { return false }
    with Game = take game { _ = tasks.sleep(1h) }
    true
  }))

  expect were_opened.count(was_opened => was_opened) == 1
}

// Plays a tick and takes one step of its checkpoint. Returns the disk's error, if there was one.
fn tick_and_save() -> DiskError? {
  Game.tick([1])
  _ = Game.begin_checkpoint()
  save_step() catch _ {}
  Game.status().disk_error
}

// Games are numbered as they're opened.
data Expected { last_opened: Int = 0, is_in_use: Bool = false, ticks: Int = 0 }

shared port Model = Expected { get, open, play, free }

fn Expected.get(self) -> Expected { self }

fn Expected.open(edit self) -> Int {
  @is_in_use = true
  @last_opened += 1
  @last_opened
}

fn Expected.play(edit self) { @ticks += 1 }

fn Expected.free(edit self) { @is_in_use = false }

type Action = open_or_play | open_wrong_size | quit | restart
type Player { actions: List<Action> }

// Waits for this player's next turn with a game. The other actions are taken on the way.
fn Player.next_turn(edit self) -> Action? {
  loop {
    _ = tasks.sleep(1h)
    action = try @actions.pop()
    match action {
      :open_or_play | :quit => return action
      :open_wrong_size => expect_refusal(1)
      :restart => {
        DiskControl.restart()
        Model.free()
      }
    }
  }
}

fn expect_refusal(size: Size) {
  before = all_bytes()
  if Model.get().is_in_use {
    expect zigzag.open(size, add_size) fails DiskError.in_use
  } else {
    expect zigzag.open(size, add_size) fails zigzag.WrongSize { .. }
  }

  expect all_bytes() == before
}

fn Player.open_and_play(edit self) {
  if Model.get().is_in_use { return expect_refusal(192) }
  with Game = zigzag.open(192, add_size, block_by_block) {
    game = Model.open()
    while @next_turn() == :open_or_play {
      before = all_bytes()
      if game == Model.get().last_opened {
        expect tick_and_save() is none
        Model.play()
      } else {
        expect tick_and_save() == :taken_over and all_bytes() == before
      }
    }

    if game == Model.get().last_opened { Model.free() }
  }
}

test "whatever several games do, only the last to open the disk can change it" (
  scripts: [[Action; 16]; 3],
) with Model = Expected {} {
  expect saved_tick_and_sum(192) == (0, 0)
  tasks.each_index(3, at => {
    _ = tasks.sleep(10m * at)
    var player = Player { actions: copy scripts[at][..] }
    while player.next_turn() is some(action) {
      if action is :open_or_play { player.open_and_play() }
    }
  })

  expect saved_tick_and_sum(192) == (Model.get().ticks, Model.get().ticks)
}
