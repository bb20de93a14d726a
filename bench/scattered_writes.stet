// Times ticks of scattered writes with and without saving, and sets them beside the pause of
// copying the whole world.

import cores
import tasks
import ../session { Game }
import ../simulated_disk { SimulatedDisk }
import ../storage { Storage }
import ../zigzag { World }

const ticks = 3000
const writes_per_tick = 10_000

// Scattered writes are the worst case: most miss the cache, and every checkpoint is a full image.
fn rules(edit world: World, _input: [u8]) {
  var state = u64(world.tick)
  for _ in 0..writes_per_tick {
    state = state *% 6364136223846793005 +% 1442695040888963407
    word = Int(state.mul_high(u64(world.size)))
    world.set(word, world.get(word) + 1)
  }
}

// `gap` stands for the rest of a frame, such as drawing.
fn time_ticks(gap: Duration) -> (Text, Int) {
  var times = List<Duration>(), most_unsaved = 0
  for _ in 0..ticks {
    start = Clock.monotonic()
    Game.tick("keys")
    status = Game.status()
    times.push(Clock.monotonic() - start)
    most_unsaved = max(most_unsaved, status.tick - status.durable_tick)
    if gap > 0s { _ = tasks.sleep(gap) }
  }

  times.sort()
  summary = "median {times[ticks / 2]}, 99% {times[ticks * 99 / 100]}, worst {times[ticks - 1]}"
  (summary, most_unsaved)
}

fn time_without_saving(word_count: Size) {
  options = zigzag.Options { checkpoint_interval: 2 * ticks }
  with Storage = SimulatedDisk.new(), Game = zigzag.open(word_count, rules, options) {
    Console.print("  not saving: {time_ticks(1ms).0}")
    start = Clock.monotonic()
    if Game.begin_checkpoint() {
      Console.print("  a freeze pauses for {Clock.monotonic() - start}")
    }
  }
}

fn time_with_saving(word_count: Size, gap: Duration) {
  with Storage = SimulatedDisk.new() {
    with Game = zigzag.open(word_count, rules, zigzag.Options { checkpoint_interval: 300 }) {
      cores.each(2, core => {
        if core == 1 { return zigzag.keep_saving() }
        (summary, most_unsaved) = time_ticks(gap)
        Console.print("  saving, gaps of {gap}: {summary}; at most {most_unsaved} ticks unsaved")
        Console.print("    last checkpoint during play: tick {Game.status().checkpoint_tick}")
        Game.stop()
      })
    }

    start = Clock.monotonic()
    with Game = zigzag.open(word_count, rules) {
      Console.print("    loaded tick {Game.status().tick} in {Clock.monotonic() - start}")
    }
  }
}

fn time_plain_copy(word_count: Size) {
  words = List.filled_by(word_count, word => word)
  var snapshot = List.filled(word_count, 1)
  start = Clock.monotonic()
  snapshot.copy_from(words)
  pause = Clock.monotonic() - start
  if snapshot == words { Console.print("  a plain copy would pause for {pause}") }
}

fn main() {
  for word_count in [1 << 16, 1 << 20, 1 << 24] {
    Console.print("{word_count.with_commas()} words, {writes_per_tick.with_commas()} writes a tick")
    time_plain_copy(word_count)
    time_without_saving(word_count)
    time_with_saving(word_count, gap: 1ms)
    time_with_saving(word_count, gap: 0s)
  }
}
