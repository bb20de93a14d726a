# zigzag

A checkpoint package that captures a game world exactly as it stood at one tick, using two copies of
each word and no long pause.

You keep the game's variables in a world of 64-bit words, and change them in a tick function. A
background thread logs each tick's input and saves checkpoints while play goes on. After a crash,
`open` loads the last complete checkpoint and replays the logged inputs through your tick function.

## Using it

Run `stet add path/to/this/folder games/zigzag`, and make sure that its entry in package.stet has
`may use tasks` below it.

```stet
import cores
import games/zigzag { World }
import games/zigzag/session { Game }
import games/zigzag/simulated_disk { DiskControl, SimulatedDisk }
import games/zigzag/storage { Storage }

const score = 0  // A variable is the number of a word.
const word_count = 1

fn rules(edit world: World, input: [u8]) { world.set(score, world.get(score) + input.size) }

fn main() {
  with Storage, DiskControl = SimulatedDisk.new() {
    with Game = zigzag.open(word_count, rules) {
      cores.each(2, core => {
        if core == 1 { return zigzag.keep_saving() }
        for keys in ["up", "left"] { Game.tick(keys) }
        Game.stop()
      })
    }

    DiskControl.restart()
    with Game = zigzag.open(word_count, rules) { Console.print("{Game.get(score)}") }  // 6
  }
}
```

| Call | What it does |
|-|-|
| `zigzag.open(word_count, rules, options)` | Recovers the disk's world, or starts one of zeros. options.stet lists the options. |
| `zigzag.keep_saving()` | Saves until `Game.stop()` or a cancel, and then checkpoints the last tick. |
| `zigzag.wait_until_durable(tick, timeout)` | Waits until a crash can't lose that tick. |
| `Game.tick(input)` | Plays one tick. It never waits for the disk. |
| `Game.get(word)`, `get_float(word)`, `words(from, to)` | Read the world between ticks. |
| `Game.begin_checkpoint()` | Begins a checkpoint now. Otherwise there's one every 600 ticks. |
| `Game.status()` | Gives the last tick played, durable and checkpointed, and any disk error. |
| `world.get`, `set`, `get_float`, `set_float`, `tick`, `size` | What the tick function uses. |

- The tick function can't use a port, so put the time or a random seed in the input or in a word. A
  panic in it ends the program before that input is logged, so recovery doesn't meet it again.
- Replay needs the same tick function. A clean stop leaves nothing to replay, so change it then.
- The saver copies words out between ticks. If ticks run back to back it gets few turns and falls
  behind, so have such a loop call `wait_until_durable` on a recent tick.
- `DiskControl` fills the simulated disk, fails its calls and cuts its power. To save anywhere else,
  provide the port in storage.stet.

demo/main.stet is a garden that survives a power cut:

    stet build demo/main.stet -o tmp/demo && tmp/demo

## How it works

Each word has two copies, a bit for which to read and a bit for which to write (world.stet). A
checkpoint begins by pointing every write bit away from the latest value, 64 words at a time. Later
writes go to the other copy, so the saver can take as many ticks as it needs over the untouched
ones. It copies out 128 KB at a time under the game's lock, and encodes and writes outside it.

A checkpoint has just the changed blocks of 64 words, unless the changes since the last full image
would add up to as much as a new one (checkpoint.stet). The disk's root lists each checkpoint and
log that recovery needs, with its size and checksum (manifest.stet). Bytes are synced before the root
lists them, and files are removed only after it has stopped listing them (saver.stet).

## Speed

bench/main.stet plays ticks of 10,000 scattered writes, 1 ms apart. On a shared four-core machine:

| Words | Pause to begin a checkpoint | Pause to copy them all instead | Median tick, not saving and saving | 99th percentile | Loading |
|-|-|-|-|-|-|
| 1 million | 0.03 ms | 1.6 ms | 0.32 and 0.36 ms | 1.0 and 1.8 ms | 9 ms |
| 16 million | 0.4 ms | 29 ms | 0.38 and 0.47 ms | 0.8 and 2.5 ms | 33 ms |

A word takes 16.25 bytes of memory.

## What's proved

- A word reads back what was last written to it. Writing another word, or beginning a checkpoint,
  doesn't change it.
- Whatever words are set after a checkpoint begins, the blocks that are copied out hold the world as
  it stood then. Every word that differs from the checkpoint before is in a block marked as changed.
- Asking for a checkpoint does nothing until the saver has reported the one before it complete.
- The manifest never lists changes without a full image, or logs with a gap in their ticks. Listing
  a checkpoint loses no tick, and listing changes drops no older checkpoint.
- The saver removes a file only after it has saved a manifest that doesn't list it.
- Adding to a file succeeds only if the disk has appended the bytes and then synced them.

## What's only tested

- That the whole package recovers the last durable tick exactly, which takes in the file formats,
  replay and the order of the saver's steps. It's compared with a plain list after a fault at each
  disk call, generated runs of crashes and full disks, interleaved threads, and 40 power cuts on
  real threads.
- The choice between a full image and changes, and that files do get removed once they're not needed.
- That a damaged save is refused. Checksums are checked on every load.
- That ticks go on while the disk is slow or down, and that floats keep their bits.

A word's number is checked at run time, and one outside the world panics. So is the order of the
ticks that the saver lists in the manifest.
