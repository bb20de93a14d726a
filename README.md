# zigzag

This package saves a game's world while it's being played, so that you write no save code and no frame
waits for the disk. After a crash, you get the world back exactly as it stood at the last saved tick.

You keep the game's variables in a *world* of numbered 64-bit *words*, each of which holds an integer or a
float. You change them in a *tick function*, which plays one step of the game from that step's input. A
second thread logs each input, and from time to time saves a *checkpoint*, which is the world at the end of
one tick. A tick is *durable* once a crash can no longer lose it.

The package comes with a simulated disk, which lives in memory. To save to a real one, see "Providing a disk".

## Saving and recovering a game

Run `stet add path/to/this/folder games/zigzag`. Then add the line `may use tasks`, indented, below the
package's entry in your package.stet. This program plays two ticks, restarts the disk and gets its score back.

```stet
import cores
import games/zigzag { World }
import games/zigzag/session { Game }
import games/zigzag/simulated_disk { DiskControl, SimulatedDisk }
import games/zigzag/storage { Storage }

const score = 0  // A variable is the number of a word.
const word_count = 1

fn rules(edit world: World, input: [u8]) { world.set(score, world.get(score) + input.size) }

fn main() {
  with Storage, DiskControl = SimulatedDisk.new() {
    with Game = zigzag.open(word_count, rules) {
      // One thread saves while the other plays.
      cores.each(2, core => {
        if core == 1 { return zigzag.keep_saving() }
        for keys in ["up", "left"] { Game.tick(keys) }
        Game.stop()
      })
    }

    DiskControl.restart()
    with Game = zigzag.open(word_count, rules) { Console.print("{Game.get(score)}") }  // 6
  }
}
```

Every game does these four things:

1. **Open the disk** with `zigzag.open`. On an empty disk, that starts a world of zeros. Otherwise it recovers
   the save, by loading the last complete checkpoint and replaying the later inputs through your tick function.
   The call is the same after a crash as after a normal exit.
2. **Run `zigzag.keep_saving()`** on one thread of its own. A second call while it's under way panics.
3. **Play each tick** with `Game.tick(input)`. The same world and input must always give the same result. So the
   tick function can't use a port, and the time or a random seed has to be in the input or in a word.
4. **Call `Game.stop()`** after the last tick. `keep_saving` then saves a checkpoint of that tick, and returns.

A save needs the tick function and the number of words that it was made with. To change either, see "Patching
a game".

demo/main.stet is a garden that survives a power cut in the middle of play:

    stet build demo/main.stet -o tmp/demo && tmp/demo

### The calls

| Call | What it does |
|-|-|
| `zigzag.open(word_count, rules, options)` | Recovers the disk's world, or starts one of zeros. options.stet lists the options. |
| `zigzag.open_releases(releases, options)` | Does the same for a game that gets patched. |
| `zigzag.keep_saving()` | Saves until the game is stopped, and then checkpoints the last tick. |
| `zigzag.wait_until_durable(tick, timeout)` | Waits until a crash can't lose that tick. |
| `Game.tick(input)` | Plays one tick. It never waits for the disk. |
| `Game.stop()`, `Game.resume()` | Stop the game after its last tick, and let it play on. |
| `Game.get(word)`, `get_float(word)`, `words(from, to)` | Read the world between ticks. |
| `Game.begin_checkpoint()` | Begins a checkpoint now. Otherwise there's one every 600 ticks. |
| `Game.status()` | Gives the last tick played, durable and checkpointed, and any disk error. |
| `world.get`, `set`, `get_float`, `set_float`, `tick`, `size` | Read and change the world in the tick function. |

### The tick function

- A panic in the tick function ends the program before that input is logged, so recovery doesn't meet it again.
- The tick function may copy its `World`, as for an undo. But one that compares copies, such as by
  binding them into stored functions, isn't deterministic. It sees when checkpoints fell, so its replay
  can differ.

### Stopping and resuming

- A stopped game stays stopped until you call `Game.resume()`. Until then, a tick panics, another stop changes
  nothing, and every `keep_saving` makes the last save and returns.
- If the last save fails, `keep_saving` fails with `NotSaved`, which has the last durable tick. The world is
  still in memory, so you can call `keep_saving` again.
- Resume after one `keep_saving` has returned, and before you start the thread of the next. Resuming a
  stopped game while one is under way panics. It does nothing to a game that isn't stopped, such as a
  newly opened one.

### Canceling

- If its task is canceled, `keep_saving` goes on saving until `Game.stop()`, for up to 1 s. If there's no stop by
  then, it checkpoints the last tick played, and fails with `NotStopped`, which has the last durable tick.
  The cancel itself doesn't stop the game.
- If your stop may be later than that second, wait for your game's thread to end, and then call
  `Game.stop()` and `keep_saving()` once more, outside the canceled task. Otherwise the late ticks
  aren't saved. That's safe even if the thread did stop the game. To play on afterward, resume it.

### The disk

- A game has its disk to itself until it's dropped, as it is when its `with` ends, or the disk
  restarts. Until then, another opening fails with `DiskError.in_use` and changes nothing. Provide
  `Storage` outside the `with Game`, and keep the game inside that, since that's the disk it frees.
- A checkpoint is either a *full image* of the world, or the changes since the checkpoint before it. Give the
  disk room for two full images, one more for changes, and the inputs of about two intervals between
  checkpoints. A full image takes 8 bytes for each word that was ever written, and up to 16 for each block of
  64 words that has one, so the empty part of a world needs no room.
- If the disk is full or fails, play goes on, `Game.status()` has the error, and the saver keeps trying. A
  checkpoint that doesn't fit doesn't stop inputs from being logged.
- An unneeded file that can't be removed isn't a disk error, and stops nothing. It's tried again later,
  and takes up room until it goes.
- An opening fails with `Damaged` if saved bytes are missing or have changed, and with `WrongSize` if the save
  has another number of words.
- In your tests, `DiskControl` can fill the simulated disk, fail its calls and cut its power.

## Patching a game

A *release* is one version of your game, with its number, its named variables and its tick function. List your
releases, oldest first, and an older save is upgraded as it's opened. The last is played. A release may also
have a *fix-up*, which is a function that adjusts the world as it's upgraded to that release.

```stet
import games/zigzag { Release, Variable, World }
import games/zigzag/session { Game }
import games/zigzag/simulated_disk { SimulatedDisk }
import games/zigzag/storage { Storage }

fn launch() -> Release {
  Release {
    number: 1,
    variables: [Variable { name: "gold" }, Variable { name: "units", rows: 2, columns: 2 }],
    rules: launch_rules,
  }
}

fn launch_rules(edit world: World, input: [u8]) {
  gold = world.word("gold")
  world.set(gold, world.get(gold) + input.size)
  units = world.table("units")
  for row in 0..units.rows { world.set(units.word(row, 1), 50) }
}

// The patch has more units, and counts money in cents.
fn patch() -> Release {
  Release {
    number: 2,
    variables: [Variable { name: "units", rows: 3, columns: 3 }, Variable { name: "cents" }],
    rules: patch_rules,
    fix_up: gold_to_cents,
  }
}

fn patch_rules(edit world: World, input: [u8]) {
  cents = world.word("cents")
  world.set(cents, world.get(cents) + 70 * input.size)
}

fn gold_to_cents(before: World, edit world: World) {
  world.set(world.word("cents"), 100 * before.get(before.word("gold")))
}

fn main() {
  with Storage = SimulatedDisk.new() {
    with Game = zigzag.open_releases([launch()]) {
      Game.tick("left")
      Game.stop()
      zigzag.keep_saving()  // A real game runs this on a thread of its own, as above.
    }

    with Game = zigzag.open_releases([launch(), patch()]) {
      if Game.upgraded_from() is some(release) { Console.print("from {release}") }  // from 1
      Console.print("{Game.get(Game.word("cents"))}")  // 400
      Console.print("{Game.get(Game.table("units").word(1, 1))}")  // 50
    }
  }
}
```

- **A changed tick function can't be noticed, so it needs a new release,** even with the same variables.
  That goes for anything that it calls. Keep each old release as it was, since it replays its own inputs,
  or else retire it as below.
- Variables lie in the order listed, from word 0, row after row. On a `World` or on `Game`, `word(name)`
  and `table(name).word(row, column)` give a word's number. An unknown name, or a place outside its
  variable, panics. For a fast sweep, call `table` once, before the loops.
- An upgrade recovers the last durable tick under the save's own release, and then goes through each
  later one. A word whose name, row and column are in both releases keeps its bits, new words are 0 and
  the rest are dropped. Then the new release's fix-up runs. The tick's number doesn't change.
- In a fix-up, ask each world for its own word numbers. The same name may lie elsewhere in the other.
- Once the opening succeeds, the upgrade is durable and the old files are gone, unless they can't be
  removed. If the disk is full or a fix-up panics, the older game can still open the save. After any other
  disk error or a crash, the save is wholly the old release's or wholly the last one's.
- An empty disk starts at the last release, all zeros, with no fix-up.
- A plain `open` saves as release 0. To carry such a save on, list a release 0
  that names its words. Only its size is checked, so begin a new game at release 1.

A save that's refused is left as it was:

| Error | Why |
|-|-|
| `BadReleases` | The list is `empty`, is `out_of_sequence`, has a `repeated_name` or is `last_retired`. The disk isn't touched. |
| `TooNew { saved }` | The save's release is after the last listed, or for a plain `open`, after 0. |
| `TooOld { saved }` | It's before the first listed. |
| `WrongVariables { release }` | It's listed with other names, order or shapes than it was saved with. |
| `WrongSize { saved, wanted }` | It's release 0, and has another number of words. |
| `NeedsRules { release }` | Its release is retired, and it has inputs to replay. |

### Retiring a release

To delete an old tick function, list its release without `rules`. Any release but the last may be retired.

```stet
import games/zigzag { Release, Variable, World }
import games/zigzag/session { Game }
import games/zigzag/simulated_disk { SimulatedDisk }
import games/zigzag/storage { Storage }

fn earn(edit world: World, input: [u8]) {
  gold = world.word("gold")
  world.set(gold, world.get(gold) + input.size)
}

fn main() {
  gold = Variable { name: "gold" }
  with Storage = SimulatedDisk.new() {
    with Game = zigzag.open_releases([Release { number: 1, variables: [gold], rules: earn }]) {
      Game.tick("left")
      Game.stop()
      zigzag.keep_saving()
    }

    retired = Release { number: 1, variables: [gold] }
    patch = Release { number: 2, variables: [Variable { name: "gems" }, gold], rules: earn }
    with Game = zigzag.open_releases([retired, patch]) {
      if Game.upgraded_from() is some(release) { Console.print("from {release}") }  // from 1
      Console.print("{Game.get(Game.word("gold"))}")  // 4
    }
  }
}
```

- Keep its number, its variables and any fix-up. They're checked and used like any other release's.
- **A retired release's save is refused if it has inputs after its last checkpoint,** as it usually does
  after a crash. Those ticks are durable, and only the deleted function can replay them. A save has none
  if it was last played until a stop, and `keep_saving` succeeded.
- That refusal is `NeedsRules`, and it loses nothing. Have the player open the save in the older game and
  stop it, or list the tick function again in a later version. Only the save's own release needs one.
- A `Release`'s `rules` is optional, so code that reads that field has to unwrap it to call it.

## Providing a disk

To save anywhere but the simulated disk, provide the port `Storage`. storage.stet gives each call's exact
terms, and simulated_disk.stet is a whole provider. A disk holds one world, and has three parts.

**Numbered files** hold the checkpoints and the logs.
- `append` adds to a file, and creates it if it's missing. `sync` makes the file and its bytes survive a power
  cut. `read` returns part of a file, `list` returns the files' numbers, and `remove` deletes one.
- `truncate(file, size, owner)` frees the end of a file, even on a full disk. It mustn't put the first
  `size` bytes at risk, and succeeds with no change if the file is missing or no longer than that.

**The root** lists the files that recovery needs.
- `write_root` replaces it durably and in one step, so that a power cut leaves the old root or the new one.
  `read_root` returns it.
- Writing the root has to work even on a full disk, so keep 4 KB for it.

**A lock** keeps the disk for one game.
- `lock(owner)` gives the disk to that owner, or fails with `in_use` if another has it. It can't wait.
  The lock mustn't outlast the process or a restart, so use one like the system's lock on a file.
- `unlock(owner)` frees it, if that owner has it. It can't wait or fail, even on a failing disk.
- Each call that changes the disk names its `owner`. If that one has lost the disk to another, change
  nothing and fail with `taken_over`. The test and the change have to be one step.

A call that fails may have taken effect, but it mustn't do so after it has returned.

## Limits

- If ticks run back to back, the saver gets few turns and the log can fall some tens of ticks behind.
  To limit that, call `wait_until_durable` on a recent tick.
- A disk smaller than advised can fill for good. If the log fills it first, a checkpoint has nowhere to go.
- The advised room is enough while saving keeps up. A save has at most 24 logs, and a crash or a disk
  error can begin a new one. Once there are 24, the last is copied to a new file instead, which needs room for
  both. So 23 failures in each of two intervals in a row count as not keeping up, and can fill the disk for a
  moment. A checkpoint then takes the inputs' place at once, and no tick is lost.
- Saving doesn't check the files that it builds on, so damage during play may only be found by the next
  opening.
- A list of releases is trusted wherever the save can't check it. A changed tick function, a dropped fix-up
  or release 0's variables in the wrong order give a wrong world, with no warning.
- A retired release's save that has inputs to replay is refused. There's no option to drop those ticks.

## How it works

Each word has two copies (world.stet), and a tag byte that says which to read and which to write
(tags.stet). The tag holds the read bit and the era of the word's last write, and the write bit
follows from those. A checkpoint begins a new era, which points every write bit away from the latest
value at once. Later writes go to the other copy, so the saver can take as many ticks as it needs
over the untouched ones. It copies out up to 1 MB at a time under the game's lock, and checksums and
writes outside it. If it gets no turn between two ticks, the second copies a batch for it
(copier.stet).

A checkpoint has just the changed words of the changed blocks of 64, unless the changes since the
last full image could add up to that image's size (checkpoint.stet). A full image leaves out the words
that were never written (records.stet).

The disk's root lists each checkpoint and log that recovery needs, with its size and checksum
(manifest.stet). Bytes are synced before the root lists them, and files are removed only after it has
stopped listing them (saver.stet, sweeper.stet).

If the waiting inputs don't fit, or the log that they must follow has gone bad, the saver saves a
checkpoint in their place at once. They stay in memory until it's complete, and logging then goes on
after its tick. If neither fits, it keeps trying both.

The root also has the save's release, and a SHA-256 hash of its variables (release.stet). An upgrade is
made in memory (upgrade.stet), and written as a full image beside the old save. One write of the root
then lists that image and the new release in place of all the rest.

## Speed

These are the medians of seven runs on a shared four-core machine. Times there vary with its load, and one
run's usual tick can be over half as long again as another's.

bench/entities.stet plays 3,500 ticks of 160,000 writes each in a world of 16 million words, cuts the
power and recovers. Play goes on while its five checkpoints are saved. The world is still filling up, so
the slowest of them are full images.

| Between ticks | Usual tick | Longest tick | A checkpoint | Recovery, with 500 ticks to replay | Peak memory, with the simulated disk |
|-|-|-|-|-|-|
| 1 ms | 1.06 ms | 6.9 ms | 28 to 69 ms | 404 ms | 358 MB |
| Nothing | 0.68 ms | 2.1 ms | 40 to 116 ms | 373 ms | 361 MB |

bench/scattered_writes.stet plays the worst case, where writes fall all over the world. At 16 million words,
a tick of 10,000 writes takes about 0.5 ms. Beginning a checkpoint pauses for 0.15 ms, where a plain copy
takes 20 ms. That pause is longer if it has to measure blocks to choose between changes and a full image,
which it does for at most 2,048 of them.

A word takes just over 17 bytes of memory. `open` has the system map all of it, using every core, so
that the first ticks don't have to.

test/large_upgrade.stet grows a full table of 1,000,000 rows from 16 columns to 18. That opening takes
0.25 s, and memory peaks at 717 MB, counting the simulated disk. Two releases' worlds are in memory at a
time, and each release on the way takes one pass over the words.

In bench/sweep.stet, a tick that changes all of 10,000 rows of 16 takes 0.24 ms by row and column, and
0.22 ms by word number. At 1,000,000 rows, both take about 29 ms.

## What's proved

A proof covers every case, where a test covers only those that it tries. In short, these things are proved:

- Your script reads back what it last wrote, whether or not a checkpoint is being saved.
- The words that are copied out for a checkpoint are exactly as they stood at the end of one tick, whatever
  later ticks `set` meanwhile.
- A tick is only called durable once the disk has said that it's saved, and a file is only removed once the
  save no longer lists it.
- Recovery plays each logged input after the last checkpoint once, in order, under the release that the save names.
- An upgrade keeps each value that both releases have a place for, until your fix-up runs.

Those are steps of saving and loading, and they're proved one by one. **That a save will open again, with
the world of the last durable tick, is only tested.** Keeping the tick function the same is up to you.

### The proofs in detail

Below, the *root* is the disk's list of the files that recovery needs. A *freeze* is the moment that a
checkpoint begins, and a *batch* is a part of that checkpoint that's copied out in one go.

**Words**
- A word or a float reads back what was last written to it, counting all NaNs as one. Writing another
  word, beginning a checkpoint or copying one out doesn't change it.

**Checkpoints**
- A checkpoint freezes the world as it stands at the end of the tick that it's labeled with. Later
  calls of `Game.tick` leave those words alone, whatever they `set` or `set_float`, until the saver
  has reported that checkpoint complete.
- Every word of a batch is in its right place in a whole record, and is as it stood at the freeze.
  A word is only left out if it's the same as at the freeze before, or for a full image, if it's 0.
- The batches cover the blocks in order, with no gap and none past the end, whether a tick or the
  saver copied them, and after starting over. Asking for at least one block always gets further,
  and a batch is only called the last when no block is left to save.
- The saver appends each batch once, and lists a checkpoint only after it has collected the last and
  synced the file. After a failure, it starts both the file and the copying over.
- Loading a file gives each word in it its saved value and leaves the rest alone, wherever the pieces
  that are read happen to end. The first changes after a recovery build on what was loaded.
- proved.stet joins the copying and the loading, with no disk between them: after any mix of real
  ticks, batches and restarts, a finished checkpoint loads as exactly the world that was frozen.

**Inputs**
- A tick's input is queued only after the tick function has returned. It stays in order until the
  saver lists a log or a checkpoint that reaches its tick, even if the disk fails, and then it's
  dropped. A log is only listed once its bytes are synced.
- Each input reads back from a log's bytes in its place. Recovery loads each listed checkpoint once,
  oldest first, and then plays each later input once and in order, up to the root's last tick.

**The root**
- A tick or a checkpoint is only reported as saved, by `open` or later, once a root that lists it has
  been written.
- The root never lists changes without a full image, or logs with a gap in their ticks. Listing
  a checkpoint loses no tick, and listing changes drops no older checkpoint.
- `open` and the saver remove a file only if the last root was written, and doesn't list it. They only
  cut a log back to its listed size.
- No step of the saver removes the file of a checkpoint that an earlier step left for it to go on with.
- `open` starts a new world only on a disk with no root and no files. It changes nothing in the save
  until all of it has been recovered, and the game begins with that world.
- The saver never lets the list of logs grow past 24, whatever fails.

**Stopping**
- `keep_saving` only succeeds if it has seen the stop, and the root then lists a checkpoint of the game's
  last tick. When it fails, the tick that it names is the one last reported durable.
- Only `Game.stop` stops a game, only `Game.resume` undoes that, and `keep_saving` calls neither. A stopped
  game plays no tick and queues no input, and another stop changes nothing.

**One game at a time**
- `open` doesn't read or change the save until the disk has granted its lock, and the game that it
  returns holds that lock. `keep_saving` never frees a lock or takes one.

**Releases**
- A list is accepted exactly if it isn't empty, its numbers go up by one, no release repeats a name and
  the last has a tick function. It's only called `last_retired` if that's all that's wrong with it.
  `open_releases` checks that first, and has the disk's lock before it reads the save.
- Variables lie in the order listed, from word 0, and no two share a word.
- A save's inputs are only replayed under the listed release whose number and hash its root has, and by a
  plain `open` only if that's release 0. The game then has the last release's tick function and a root
  that names that release, and the saver's steps never write a root that names another.
- Whatever is retired, an opening only succeeds once it has replayed every log that the root lists. It
  only fails with `NeedsRules` if the save's own release is retired, and its last tick has no checkpoint.
- Before a release's fix-up, or if it has none, each of its words has the value that the same name, row
  and column had in the release before, or else 0. What a fix-up then does is only tested.
- An upgrade passes the recovered world through each later release once, in order, before it changes the
  disk. A refusal changes nothing.
- Each root that `open_releases` writes is either the one that it found, or the last release's, with the
  same tick, no log and just a synced full image of that last world. It never appends to or removes a
  file that the latest root lists.

### Where the proofs stop

- The claims that span a tick assume that your tick function doesn't put some other `World` in place
  of the one that it's given. That's proved of one tick function, in proved.stet, which writes any
  words and floats that its input names. The only other `World` that yours can get is a copy from the
  same tick, and putting that back is tested.
- The saver's claims are each about one call. Even with no crash, nothing proves that a file still holds
  what earlier calls appended to it, or matches the size and checksum that the root lists.
  That waiting inputs are kept is proved of each step, and not of the loops that take the steps.
- What's said of `open` is proved of that call, and not of `open_releases`. For that one, it's only tested
  that the recovered world has its own release's variables, which an upgrade goes by, and that the game
  begins with the recovered or upgraded world, at its tick.
- The claims say what's true if a save or a load succeeds, and not that one on a disk ever does.
- record_format.stet and log_format.stet say what the bytes mean, so read them as part of the claims.

## What's only tested

- That the whole package recovers the last durable tick exactly, which joins those proofs across the
  disk and a crash, and takes in reading the root back. It's compared with a plain list after a fault
  at each disk call, generated runs of crashes and full disks, interleaved threads, every checkpoint
  while the eras' numbers go round twice, and power cuts on real threads with up to 16 million words.
- That the save is whole after each step of the saver, even once errors or crashes have begun 24 logs.
- That playing a tick calls your tick function once, with that input, and that a panic in it ends the
  program and leaves nothing of that tick on the disk.
- That the simulated disk refuses a second game, and one that has lost the disk in a restart, and that
  the disk is free once a game is gone or an `open` has failed.
- That a save from the package's first version opens, and that release 0's root has that version's format.
- That an upgrade is whole or absent after a fault at each disk call, a cancel or a run of failed tries,
  and that the old files do go. That the root's release reads back, which error a refusal gets, and that
  other variables give another hash.
- That a plain `open` and a list of just release 0 save the same bytes, and open each other's saves.
- That a retired release's save does open after a stop, and gives the same world as with none retired.
- When a checkpoint falls due, the choice between a full image and changes, and that files do get
  removed once they're not needed.
- That a disk of the advised size is enough, wherever a game writes, and that a few changed words make a
  small checkpoint.
- That a file which can't be removed stops no save, opening or upgrade, and that its bytes never become
  part of a save.
- That a damaged save is refused. Checksums are checked on every load.
- That ticks go on while the disk is slow or down, and that the saver wakes and retries.
- That each `keep_saving` of a stopped game returns, that a new game isn't stopped, and that resuming a
  stopped one during a save panics.
- That a canceled `keep_saving` goes on for its second, and checkpoints a game that wasn't stopped.
- That the root fits in 4 KB, and that inputs are logged while a checkpoint doesn't fit.
- That a checkpoint does take the place of inputs that can't be logged, that it gets the room of a
  failed append, and that a crash at any disk call of it loses no durable tick.

A word's number is checked at run time, and one outside the world panics, even in the spare end of the
last block. That's tested for each call that takes one. Also checked at run time are a name, a row and a
column, that a fix-up leaves the new release's variables in place, and the order of the ticks that the
saver lists in the root.
