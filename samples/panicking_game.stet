// A game whose second tick panics, on real threads. test/panic.sh reads what it logs.

import cores
import ../session { Game }
import ../simulated_disk { SimulatedDisk }
import ../storage { Owner, Storage }
import ../zigzag { World }

type LoggedAppends {}

LoggedAppends is Storage {
  forward lock, unlock, read_root, write_root, list, read, sync, truncate, remove

  fn append(self, file: Size, bytes: [u8], owner: Owner) -> Storage.append {
    Log.line("appended {bytes.utf8_lossy()}")
    Storage.append(file, bytes, owner)
  }
}

// The world has one word, so word 1 is in the spare end of its block.
fn rules(edit world: World, input: [u8]) { world.set(Int(input == "poison".bytes), 7) }

fn main() {
  with Storage = SimulatedDisk.new() {
    with Storage = LoggedAppends {}, Game = zigzag.open(1, rules) {
      cores.each(2, core => {
        if core == 1 { return zigzag.keep_saving() }
        Game.tick("harmless")
        if zigzag.wait_until_durable(1, 1m) { Game.tick("poison") }
        Log.line("played on")
        Game.stop()
      })
    }
  }
}
