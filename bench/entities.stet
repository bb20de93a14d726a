// Plays a world of a million entities while a second thread saves it, cuts the power, and recovers.
// Its argument is the gap between ticks in milliseconds. With none, it plays with 1 and then
// with 0.

import cores
import random
import tasks
import ../session { Game }
import ../simulated_disk { DiskControl, SimulatedDisk }
import ../storage { Storage }
import ../zigzag { World }

const ticks = 3500
const entities = 1_000_000
const entity_words = 16
const word_count = entities * entity_words

// Each of these is three floats of an entity.
const position = 0
const velocity = 3

const active_entities = 50_000
const drawn_words = 16_000

fn first_active(tick: Int) -> Int { tick * 100 % (entities - active_entities) }

fn rules(edit world: World, input: [u8]) {
  first = first_active(world.tick)
  for entity in first..first + active_entities {
    for axis in 0..3 {
      at = entity * entity_words + axis
      moved = world.get_float(at + position) + world.get_float(at + velocity)
      world.set_float(at + position, moved)
    }
  }

  var rng = random.new(input.load_le64(0))
  for _ in 0..10_000 {
    nudge(edit world, first + rng.below(active_entities), edit rng)
  }

  for _ in 0..100 { nudge(edit world, rng.below(entities), edit rng) }
}

// Changes one of an entity's words, other than its position.
fn nudge(edit world: World, entity: Int, edit rng: random.Rng) {
  word = entity * entity_words + velocity + rng.below(entity_words - velocity)
  world.set_float(word, world.get_float(word) + 0.1)
}

fn input_for(tick: Int) -> List<u8> { u64(tick).le_bytes().repeat(4) }

fn digest(words: [Int], start: Int) -> Int {
  var sum = start *% 31
  for at, word in words { sum = sum +% (word ^ at) }
  sum
}

fn summary(times: [Duration]) -> Text {
  sorted = times.sorted()
  usual = "median {sorted[times.size / 2]}, 99% {sorted[times.size * 99 / 100]}"
  "{usual}, longest {sorted[times.size - 1]}, first {times[0]}"
}

fn play(gap: Duration) {
  var tick_times = List<Duration>(), read_times = List<Duration>(), starts = List<MonotonicTime>()
  var checkpoints = List<Text>(), checkpoint_tick = 0, most_unsaved = 0, drawn = 0
  for tick in 1..=ticks {
    input = input_for(tick)
    from = first_active(tick) * entity_words
    start = Clock.monotonic()
    Game.tick(input)
    ticked = Clock.monotonic()
    words = Game.words(from, from + drawn_words)
    status = Game.status()
    read_times.push(Clock.monotonic() - ticked)
    tick_times.push(ticked - start)
    starts.push(start)
    drawn = digest(words, drawn)
    most_unsaved = max(most_unsaved, tick - status.durable_tick)
    if status.checkpoint_tick != checkpoint_tick {
      checkpoint_tick = status.checkpoint_tick
      checkpoints.push("{checkpoint_tick} in {Clock.monotonic() - starts[checkpoint_tick - 1]}")
    }

    if gap > 0s { _ = tasks.sleep(gap) }
  }

  Console.print("  played in {Clock.monotonic() - starts[0]}, and drew {drawn}")
  Console.print("  tick: {summary(tick_times)}")
  Console.print("  read: {summary(read_times)}")
  Console.print("  checkpoints: {checkpoints.join(", ")}; at most {most_unsaved} ticks unsaved")
}

fn play_and_recover(gap: Duration) {
  Console.print("Gaps of {gap}:")
  with Storage, DiskControl = SimulatedDisk.new() {
    var start = Clock.monotonic()
    with Game = zigzag.open(word_count, rules) {
      Console.print("  opened in {Clock.monotonic() - start}")
      cores.each(2, core => {
        if core == 1 { return zigzag.keep_saving() }
        play(gap)
        DiskControl.fail_after(0, :power_cut)
        Game.stop()
      }) catch zigzag.NotSaved(_) {}
    }

    DiskControl.restart()
    start = Clock.monotonic()
    with Game = zigzag.open(word_count, rules) {
      took = Clock.monotonic() - start
      status = Game.status()
      Console.print("  recovered tick {status.tick} from tick {status.checkpoint_tick} in {took}")

      // With the lost ticks played again, every run ends with the same world.
      for tick in status.tick + 1..=ticks { Game.tick(input_for(tick)) }
      var sum = 0
      for from in 0..word_count by drawn_words {
        sum = digest(Game.words(from, from + drawn_words), sum)
      }

      Console.print("  the world's digest is {sum}")
    }
  }
}

fn main() {
  gaps: List<Int> = match Env.args() {
    [gap] => [gap.to_int() else panic("the gap is a whole number of milliseconds")]
    else => [1, 0]
  }

  for gap in gaps { play_and_recover(1ms * gap) }
}
