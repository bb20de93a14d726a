# Notes

## Open questions
- Should the log leave room for a checkpoint? Inputs that fit are always logged, so on a small disk
  they can fill it before a checkpoint is due, and then neither fits. With 10,000 bytes, 64 words and
  a steady 100 bytes a tick, saving stops at tick 99. Keeping room would need the disk's free space.
- Should a newer checkpoint replace one that has begun and can't be saved yet? The older one is finished
  first, and can take the only room. If a new disk has no room for 1,000 such ticks, and then gets 600
  bytes, it keeps tick 1 and not tick 1,000. But a newer one may be too large where the older fits.

## Rules that must always hold
1. My script reads back what it last wrote, whether or not a save is under way.
2. A checkpoint holds exactly my world at the end of one tick, whatever is written while it's being
   saved.
3. After a crash at any moment, even while a checkpoint is taking the place of inputs, I get back
   exactly the world of the last durable tick. A tick that I was told is durable is never lost.
4. An older checkpoint or log is kept until nothing depends on it, and then it's removed.
5. A damaged save is reported. It's never loaded as some other world.
6. A tick never waits for the disk.
7. Only one game at a time can change a disk's save.
8. When `keep_saving` succeeds, every tick played before the stop is durable.

## Other rules
- A tick is durable once the disk's root lists it. Recovery may reach a later tick than the last one
  that was reported durable, and whatever `open` returns is durable.
- The first checkpoint is a full image, and at most 63 of changes follow each full one.
- A checkpoint that falls due while another is being saved begins at the first tick after that one
  is complete.
- While nothing at all can be saved, inputs wait in memory with no limit, and the saver keeps
  retrying. A checkpoint that doesn't fit on the disk doesn't stop inputs from being logged.
- The waiting inputs are logged all together or not at all. They only count as not fitting once an
  unfinished checkpoint has given up its room to them.
- If a checkpoint has already begun when inputs can't be logged, it's finished first. Another follows
  at once if the inputs after it still can't be.
- The root lists at most 24 logs. Once failures or restarts have begun that many, the next one has
  the last log copied to a new file, which needs room for both. A save from an earlier version may
  have more, until its next checkpoint.
- That copy is the only time that a running game reads a log, and so can find that it has gone bad.
  It's bad if it's missing or changed, or if two reads in a row fail.
- The last save of `keep_saving` tries both the inputs and a checkpoint in their place, and gives up
  at any other disk error. If it doesn't finish, the call fails with the last durable tick.
- A canceled `keep_saving` has 5 s in all, counting the second that it waits for a stop. If there's no
  stop and the last save fails too, the failure is `NotStopped`, with the disk's error in it.
- A disk holds one world, and a game can't be copied. `in_use` comes before any other error of `open`.
- After a restart of the simulated disk, a game from before it can go on saving until another opens
  the disk. An `open` that refuses the save doesn't count. If the older game tries to save after that,
  its status has `taken_over`, and its `keep_saving` fails with that at the stop.
- Saves from the first version, whose records have no masks, still open. That version refuses a
  checkpoint with masks as damaged.
- No spare checkpoint is kept against damage. A damaged save is refused.
- A plain `open` with another size is refused.
- A save that `open` refuses is left as it was.
- Every NaN that's written with `set_float` reads back as the one standard NaN.
- `Game.words(n, n)` is empty for any n, even one outside the world.
