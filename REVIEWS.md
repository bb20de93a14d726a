# Reviews

## 2027-01-08, after retired releases

### Bug: the whole save is lost, after `keep_saving` has succeeded

It takes 24 logs in the root, a checkpoint that begins while no input is waiting and takes more than
one write, and a tick while that's being written. With default options, on a `SimulatedDisk`:

1. Open 4,000,000 words. The tick function sets each word to its number plus 1 at tick 1, and word 0 to
   the tick's number at every tick. Run `keep_saving` on a thread of its own.
2. Do this 24 times: `DiskControl.fail_after(0, :error)`, `Game.tick("x")`, and `wait_until_durable` on
   that tick.
3. Call `Game.begin_checkpoint()`, sleep for 1 ms, play 100 ticks 1 ms apart, and call `Game.stop()`.
4. Drop the game, and open the disk again.

**The right answer** is the world at tick 124, by rules 2, 3 and 8 of NOTES.md. The disk damaged nothing
that was synced, and had no fault after step 2.

**What it did:** `keep_saving` succeeded, with tick 124 durable and checkpointed, and no disk error. Then
`open` failed with "file 50 of the save is missing or damaged". It did so in three runs of three, and
also with 30 in place of 24. With 23, it opened.

The save is lost in these ways too:
- In place of step 2, play 24 runs of one durable tick, and end each with a power cut.
- For a test in simulated time, use 192 words, `blocks_per_write: 1` and a disk whose `sync` takes 10 ms.
  In step 3, sleep for 5 ms, play one tick and sleep for 1 s before the stop.
- With that small world, never call `begin_checkpoint`. After step 2, cancel `keep_saving`, and play a
  tick 1,005 ms later. It fails with `NotStopped`, and says that tick 25 is durable. A stop and one more
  `keep_saving` then succeed, as README.md advises, and `open` fails as above.

A later full image hides the bug, as when every tick writes every word and the game is then stopped.

### Known gaps, for the owner to decide

Each was tried, and does what README.md or NOTES.md says or allows.
- **A player who crashed can't open a patch that retires their release.** It's refused with `NeedsRules`,
  though the ticket says that such a save is upgraded as usual. Nothing is lost, but they need the older
  game. This is the open question in NOTES.md.
- **Damage during play isn't noticed.** A full image was removed under a running game. Its next
  `keep_saving` succeeded, and then `open` refused the save. The whole world was still in memory at the
  stop. Should the last save check the files that it builds on?
- **A small disk can fill for good.** With 64 words, 3,000 bytes and inputs of 99 bytes, saving stopped at
  tick 30, and two more runs saved nothing. A checkpoint needs only 520 bytes.
- **Three slips in a list of releases give a wrong world, with no warning.** Changing a tick function
  without a new release replayed 12, 15, 3, 6, 9, 12 as 12, 14, 6, 8, 10, 12. Swapping two variables of
  release 0 gave gold the value of mana. Deleting a retired release's fix-up along with its tick function
  left cents at 0.

### What else was tried, with no other bug found

- 20,000 random histories of 12 runs each, against a plain record of every tick. They mixed disk errors,
  full disks, restarts under a live game, stops, failed upgrades and retired releases. Two ended with a
  damaged save. None did in a scratch copy with the bug above masked.
- An upgrade through 2,000 releases, nearly all retired, with reordered variables, odd names and empty
  tables.
- Roots that are empty, all zeros or all ones, which were refused as damaged.
- Keeping a `World` from one tick for a later one through a shared value, which doesn't compile.
