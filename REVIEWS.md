# Reviews

## 2027-01-08, after retired releases

### Bug (fixed): the whole save is lost, after `keep_saving` has succeeded

It takes 24 logs in the root, a checkpoint that begins while no input is waiting and takes more than
one write, and a tick while that's being written. With default options, on a `SimulatedDisk`:

1. Open 4,000,000 words. The tick function sets each word to its number plus 1 at tick 1, and word 0 to
   the tick's number at every tick. Run `keep_saving` on a thread of its own.
2. Do this 24 times: `DiskControl.fail_after(0, :error)`, `Game.tick("x")`, and `wait_until_durable` on
   that tick.
3. Call `Game.begin_checkpoint()`, sleep for 1 ms, play 100 ticks 1 ms apart, and call `Game.stop()`.
4. Drop the game, and open the disk again.

**The right answer** is the world at tick 124, by rules 2, 3 and 8 of NOTES.md. The disk damaged nothing
that was synced, and had no fault after step 2.

**What it did:** `keep_saving` succeeded, with tick 124 durable and checkpointed, and no disk error. Then
`open` failed with "file 50 of the save is missing or damaged". It did so in three runs of three, and
also with 30 in place of 24. With 23, it opened.

The save is lost in these ways too:
- In place of step 2, play 24 runs of one durable tick, and end each with a power cut.
- For a test in simulated time, use 192 words, `blocks_per_write: 1` and a disk whose `sync` takes 10 ms.
  In step 3, sleep for 5 ms, play one tick and sleep for 1 s before the stop.
- With that small world, never call `begin_checkpoint`. After step 2, cancel `keep_saving`, and play a
  tick 1,005 ms later. It fails with `NotStopped`, and says that tick 25 is durable. A stop and one more
  `keep_saving` then succeed, as README.md advises, and `open` fails as above.

A later full image hides the bug, as when every tick writes every word and the game is then stopped.

### Known gaps (settled)

The owner has kept each as it is, and README.md gives it as a limit.
- **A player who crashed can't open a patch that retires their release.** It's refused with `NeedsRules`,
  though the ticket says that such a save is upgraded as usual. Nothing is lost, but they need the older
  game.
- **Damage during play isn't noticed.** A full image was removed under a running game. Its next
  `keep_saving` succeeded, and then `open` refused the save. The whole world was still in memory at the
  stop. Should the last save check the files that it builds on?
- **A small disk can fill for good.** With 64 words, 3,000 bytes and inputs of 99 bytes, saving stopped at
  tick 30, and two more runs saved nothing. A checkpoint needs only 520 bytes.
- **Three slips in a list of releases give a wrong world, with no warning.** Changing a tick function
  without a new release replayed 12, 15, 3, 6, 9, 12 as 12, 14, 6, 8, 10, 12. Swapping two variables of
  release 0 gave gold the value of mana. Deleting a retired release's fix-up along with its tick function
  left cents at 0.

### What else was tried, with no other bug found

- 20,000 random histories of 12 runs each, against a plain record of every tick. They mixed disk errors,
  full disks, restarts under a live game, stops, failed upgrades and retired releases. Two ended with a
  damaged save. None did in a scratch copy with the bug above masked.
- An upgrade through 2,000 releases, nearly all retired, with reordered variables, odd names and empty
  tables.
- Roots that are empty, all zeros or all ones, which were refused as damaged.
- Keeping a `World` from one tick for a later one through a shared value, which doesn't compile.

## 2027-01-08, a second look

This used the package from a separate project, by `stet add`, in built programs with real threads. The code
hadn't changed since the review above.

### Bug 1 (fixed): saving stops for good on a disk of the size that README.md advises

It takes a world in which most words are never written, such as one with a large table that's mostly
empty. There's no fault or crash. With default options, on a `SimulatedDisk`:

1. Set the capacity to 200,000 bytes, and open 1,000,000 words. The tick function sets words 0 to 6,399 to
   the tick's number. Run `keep_saving` on a thread of its own.
2. Play 10,000 ticks of 9 bytes, slowly enough for the saver to keep up, and stop.
3. Twice more, open the disk, play 100 ticks and stop.

**The right answer** is that every tick is saved. README.md asks for "room for two full images, one more
for changes, and the inputs of about two intervals", and says that a full image leaves out the words that
were never written. This world's full image takes 52,000 bytes, and an interval's inputs take 6,000, so
that comes to 168,000.

**What it did:** the last checkpoint was at tick 1,800. `keep_saving` failed with "saving stopped at tick
6200: the disk is full", and 3,800 ticks were lost. Both later runs opened at tick 6,200 and saved nothing.
It stopped at that tick in four tries of four.

- With a capacity of 1,000,000, saving stopped at tick 12,400. With 3,300,000, it stopped at tick 39,800.
- With no limit, the save peaked at 3,333,990 bytes, which is 20 times the advised room.
- The same ticks in a world of 6,400 words, whose full image is the same size, were all saved in 168,000
  bytes, up to tick 45,000.
- For a test with no threads, repeat this on step 1's disk: open, play 500 ticks, stop and call
  `keep_saving`. The fourth call fails as full, and so does each one after it. Nothing past tick 5,500 is
  ever saved, until the disk is given more room.

### Bug 2 (fixed): calling `keep_saving` again after it fails never returns

Open one word on a `SimulatedDisk`. Call `Game.tick("x")`, `Game.stop()` and
`DiskControl.fail_after(0, :error)`. `keep_saving()` then fails with `NotSaved`, as it should. Call it again.

**The right answer** is that it saves tick 1 and returns. Its documentation says that it "ends when
`Game.stop` is called, even if that was before this call", and that if the last save fails, "another call
tries again".

**What it did:** it never returned, and the program ended with "Deadlock: every task is waiting for another
one" and exit code 101. Under a time limit, it failed with "the game wasn't stopped", though it had been.
Calling `Game.stop()` again first avoids this, but a user is only told to do that after a cancel.

### Gaps

- **Fixed: one stop too many silently loses the whole next run.** Play a tick, stop and save, as in README.md's
  first example. Call `Game.stop()` again, and then run the same game that way for 100 ticks, 16 ms apart.
  Both calls of `keep_saving` succeeded, with no disk error, and the next `open` gave tick 1. That follows
  from the rule that a stop before the call counts, but README.md only warns of it after a cancel.
- **Fixed: one old file that can't be removed stops all saving, and `open` too.** With a provider on real files,
  `remove` kept failing for one file that the root didn't list. Logging stopped, though the disk could
  still append and sync, and 2,300 ticks were lost, with `NotSaved`. `open` also refused a sound save with
  "the disk failed" while that file was there. Should a failure to tidy up stop play from being saved?

### What else was tried, with no other bug found

- A provider on real files, written from README.md, over 1,000 runs of a process. About 800 were ended by
  SIGKILL, SIGTERM or SIGINT, as the game went through 21 releases. Options were drawn from their extremes,
  and inputs from both sides of 128 and 16,384 bytes. Every opening matched a plain model, had each tick
  that was reported durable, and had run each fix-up once. `io.File.lock` doesn't compile in a provider's
  `lock`, since it may wait, but `Disk.lock` does.
- On those files: a second process, which was refused, a checkpoint cut short, which was refused, and one
  with bytes added, which opened.
- Replaying one input of over 2 GB, and 20,000,000 ticks with no checkpoint. Each took about 3 s or less.
- Ticks back to back, in worlds of 64 to 10,000,000 words, and on one core. The saver was never starved.
  Ticks of 2 to 20 ms left the log under 60 behind, and far shorter ones up to 6,500, or about 1 ms of play.
- A second game on its own disk, opened inside the first one's `with`.
