# Notes

## Rules that must always hold
1. My script reads back what it last wrote, whether or not a save is under way.
2. A checkpoint holds exactly my world at the end of one tick, whatever is written while it's being
   saved.
3. After a crash at any moment, even while a checkpoint is taking the place of inputs, I get back
   exactly the world of the last durable tick. A tick that I was told is durable is never lost.
4. An older checkpoint or log is kept until nothing depends on it, and then it's removed, if it can be.
5. A damaged save is refused. It's never loaded as some other world, and no spare checkpoint is kept to
   fall back on.
6. A tick never waits for the disk.
7. Only one game at a time can change a disk's save.
8. When `keep_saving` succeeds, every tick played before the stop is durable. The save opens at the last
   of them, however many errors and crashes came before, unless the disk damages what was synced.
9. Once `keep_saving` has succeeded, no tick is played until I resume the game.
10. While saving keeps up, a working disk of the advised size never fills.
11. An input is only ever replayed under the release that played it.
12. An upgrade keeps every word that both releases have, unless a fix-up changes it.
13. An upgrade takes effect wholly and once, or not at all, wherever a crash falls.
14. The release that's played always has a tick function.

## Other rules

### Words and variables
- Every NaN that's written with `set_float` reads back as the one standard NaN.
- `Game.words(n, n)` is empty for any n, even one outside the world.
- A variable of one word is a table of 1 row of 1, so it keeps its value if it grows into a larger one.
  A table may have no rows or no columns. A name is any text, and is compared byte for byte.

### Checkpoints and logs
- A tick is durable once the disk's root lists it. Recovery may reach a later tick than the last one
  that was reported durable, and whatever an opening returns is durable.
- The first checkpoint is a full image, and at most 63 of changes follow each full one.
- A checkpoint that has begun is finished first, even if it takes the only room from a newer one. One that
  falls due meanwhile begins at the first tick after that, or at once if the inputs can't be logged.
- A running game only reads a log when it has to copy the last one, so only then can it find that the log
  has gone bad. It's bad if it's missing or changed, or if this read and the one before it both failed.

### A full or failing disk
- While nothing at all can be saved, inputs wait in memory with no limit.
- The waiting inputs are logged all together or not at all. Those that fit are always logged, with no room
  kept for a checkpoint. They only count as not fitting once an unfinished checkpoint has given up its room.
- Every file that couldn't be removed is tried again at each opening, and whenever the disk is full.
  After a checkpoint or another disk error, they're tried in turn until one fails again.
- A failed removal is only reported if it's `taken_over`, or a cancel cut it short. A failure to list the
  files is a disk error.

### Stopping
- The last save of `keep_saving` tries both the inputs and a checkpoint in their place, and gives up
  at any other disk error.
- A canceled `keep_saving` has 5 s in all, counting the second that it waits for a stop. If there's no
  stop and the last save fails too, the failure is `NotStopped`, with the disk's error in it.

### Opening
- A disk holds one world, and a game can't be copied.
- An opening reports a bad list of releases first, and `in_use` before any other error. A wrong release
  comes before a wrong size, and both come before `NeedsRules`.
- `NeedsRules` goes by the root alone, so it's given even if the save's files are damaged too, and even if
  the inputs are empty or changed no word.
- After a restart of the simulated disk, a game from before it can go on saving until another opens
  the disk. An opening that refuses the save doesn't count. If the older game tries to save after that,
  its status has `taken_over`, and its `keep_saving` fails with that at the stop.

### Upgrades
- An upgrade needs room for one full image beside the old save, less the words that it carries over as 0.
  If that doesn't fit, the room that it took is freed.
- A fix-up sees the save's tick in both worlds. If it puts the old `World` in the new one's place, and
  their variables differ, that's a panic.
- Only the opening that makes an upgrade reports it. If that one fails after the upgrade has taken
  effect, the next finds a current save.

### Other versions of this package
- An earlier version's save opens, even if it has more than 24 logs, or more changes than the advised room
  allows for. It keeps them until its next checkpoint. After too many changes that's a full image, which
  needs room beside them all.
- A version from before there were releases opens a save of release 0, even from a game that lists that
  release, and refuses a later release as damaged. The first version also refuses as damaged a checkpoint
  whose records have masks.
