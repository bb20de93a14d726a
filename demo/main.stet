// A gardener walks about and sows seeds, which grow as time passes. The power fails, and the garden
// comes back as it stood at the last durable tick. The rules have no save code.

import cores
import ../session { Game }
import ../simulated_disk { DiskControl, SimulatedDisk }
import ../storage { Storage }
import ../zigzag { World }

const width = 36
const height = 7

// The game's variables are words of the world. Each plot has the age of its plant, or 0.
const gardener_x = 0
const gardener_y = 1
const first_plot = 2
const word_count = first_plot + width * height

// One tick of the game. The input is the keys that were pressed.
fn rules(edit world: World, keys: [u8]) {
  for plot in first_plot..word_count {
    if world.get(plot) > 0 { world.set(plot, world.get(plot) + 1) }
  }

  x = (world.get(gardener_x) + Int(keys.has('d')) - Int(keys.has('a'))).floor_mod(width)
  y = (world.get(gardener_y) + Int(keys.has('s')) - Int(keys.has('w'))).floor_mod(height)
  world.set(gardener_x, x)
  world.set(gardener_y, y)
  if world.get(plot_at(x, y)) == 0 { world.set(plot_at(x, y), 1) }
}

fn plot_at(x: Int, y: Int) -> Int { first_plot + y * width + x }

// Plays on this thread while another one saves.
fn play_and_save(play: concurrent fn()) {
  cores.each(2, core => {
    if core == 1 { return zigzag.keep_saving() }
    play()
    Game.stop()
  })
}

// The player walks in a zigzag.
fn walk_until(last_tick: Int) {
  for tick in Game.status().tick..last_tick {
    Game.tick(if tick % 13 == 12 { "d" } else if tick % 13 < 6 { "ds" } else { "dw" })
  }
}

fn main() {
  options = zigzag.Options { checkpoint_interval: 50 }
  with Storage, DiskControl = SimulatedDisk.new() {
    with Game = zigzag.open(word_count, rules, options) {
      play_and_save(() => {
        walk_until(70)
        if zigzag.wait_until_durable(70, 10s) { draw("Safe on the disk") }
        DiskControl.fail_after(0, :power_cut)
        walk_until(85)
        draw("Played on after the disk lost power")
      }) catch zigzag.NotSaved(failure) {
        Console.print("{failure}\n")
      }
    }

    DiskControl.restart()
    with Game = zigzag.open(word_count, rules, options) { draw("Recovered") }
  }
}

table plant(age: Int) -> Str {
  0       => " "
  1..=15  => "."
  16..=40 => "v"
  else    => "Y"
}

fn draw(title: Str) {
  words = Game.words(0, word_count)
  gardener = plot_at(words[gardener_x], words[gardener_y])
  Console.print("{title}, at tick {Game.status().tick}:")
  for y in 0..height {
    plots = List.filled_by(width, x => plot_at(x, y))
    row = plots.map(plot => if plot == gardener { "@" } else { plant(words[plot]) })
    Console.print("|{row.join("")}|")
  }

  Console.print("")
}
