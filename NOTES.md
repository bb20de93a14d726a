# Notes

## Open questions
- Does rule 14 cover a game that crashes or meets a disk error 23 times in each of two intervals in a row?
  Copying its last log can then need a third interval's room, so a disk of the advised size is full for a
  moment. A checkpoint takes the inputs' place at once, and no tick is lost. For now, that many failures
  count as saving not keeping up. If they shouldn't, the advice or the limit of 24 logs has to change.

## Rules that must always hold
1. My script reads back what it last wrote, whether or not a save is under way.
2. A checkpoint holds exactly my world at the end of one tick, whatever is written while it's being
   saved.
3. After a crash at any moment, even while a checkpoint is taking the place of inputs, I get back
   exactly the world of the last durable tick. A tick that I was told is durable is never lost.
4. An older checkpoint or log is kept until nothing depends on it, and then it's removed, if it can be.
5. A damaged save is reported. It's never loaded as some other world.
6. A tick never waits for the disk.
7. Only one game at a time can change a disk's save.
8. When `keep_saving` succeeds, every tick played before the stop is durable.
9. An input is only ever replayed under the release that played it.
10. An upgrade keeps every word that both releases have, unless a fix-up changes it.
11. An upgrade takes effect wholly and once, or not at all, wherever a crash falls.
12. The release that's played always has a tick function.
13. A save that succeeded opens at its last tick, however many errors and crashes came before, unless
    the disk damages what was synced.
14. While saving keeps up, a working disk of the advised size never fills.
15. Once saving has succeeded, no tick is played until I resume the game.

## Other rules
- A tick is durable once the disk's root lists it. Recovery may reach a later tick than the last one
  that was reported durable, and whatever `open` returns is durable.
- The first checkpoint is a full image, and at most 63 of changes follow each full one.
- A save from an earlier version may have more changes than the advised room allows for. Its next
  checkpoint is a full image, which needs room beside them all.
- A checkpoint that falls due while another is being saved begins at the first tick after that one
  is complete.
- While nothing at all can be saved, inputs wait in memory with no limit, and the saver keeps
  retrying. A checkpoint that doesn't fit on the disk doesn't stop inputs from being logged.
- The waiting inputs are logged all together or not at all. They only count as not fitting once an
  unfinished checkpoint has given up its room to them.
- The log leaves no room for a checkpoint. Inputs that fit are always logged, so on a small disk they
  can fill it before a checkpoint is due, and then neither fits.
- A checkpoint that has begun is finished first, even if it takes the only room from a newer one.
  Another follows at once if the inputs after it can't be logged.
- The root lists at most 24 logs. Once failures or restarts have begun that many, the next one has
  the last log copied to a new file, which needs room for both. A save from an earlier version may
  have more, until its next checkpoint.
- That copy is the only time that a running game reads a log, and so can find that it has gone bad.
  It's bad if it's missing or changed, or if two reads in a row fail.
- Every file that couldn't be removed is tried again at each opening, and whenever the disk is full.
  After a checkpoint or another disk error, they're tried in turn until one fails again.
- A failed removal is only reported if it's `taken_over`, or a cancel cut it short. A failure to list the
  files is still a disk error.
- The last save of `keep_saving` tries both the inputs and a checkpoint in their place, and gives up
  at any other disk error. If it doesn't finish, the call fails with the last durable tick.
- A canceled `keep_saving` has 5 s in all, counting the second that it waits for a stop. If there's no
  stop and the last save fails too, the failure is `NotStopped`, with the disk's error in it.
- A disk holds one world, and a game can't be copied. `in_use` comes before any other error of an
  opening, except a bad list of releases. A wrong release comes before a wrong size, and both come
  before `NeedsRules`.
- After a restart of the simulated disk, a game from before it can go on saving until another opens
  the disk. An `open` that refuses the save doesn't count. If the older game tries to save after that,
  its status has `taken_over`, and its `keep_saving` fails with that at the stop.
- Saves from the first version, whose records have no masks, still open. That version refuses a
  checkpoint with masks as damaged.
- No spare checkpoint is kept against damage. A damaged save is refused.
- A plain `open` with another size is refused.
- A save that an opening refuses is left as it was.
- A variable of one word is a table of 1 row of 1, so it keeps its value if it grows into a larger one.
  A table may have no rows or no columns. A name is any text, and is compared byte for byte.
- Every listed release is checked for a repeated name, even one that the save doesn't go through.
- Any release but the last may be retired, which means listed without a tick function. Its saves are
  checked and upgraded like any others, unless they have inputs to replay, and its fix-up still runs.
- A save doesn't record whether a release was retired, so a later game may list its tick function again.
- A list whose last release is retired is `last_retired`, unless it's also bad for another reason.
- `NeedsRules` goes by the root alone, so it's given even if the save's files are damaged too, and even if
  the inputs are empty or changed no word.
- A save of release 0 is written as it was before there were releases, even if the game lists that
  release. So the package from before then still opens it. It refuses a later release as damaged.
- An upgrade needs room for one full image beside the old save, less the words that it carries over as 0.
  If that doesn't fit, the room that it took is freed.
- A fix-up sees the save's tick in both worlds. If it puts the old `World` in the new one's place, and
  their variables differ, that's a panic.
- Only the opening that makes an upgrade reports it. If that one fails after the upgrade has taken
  effect, the next finds a current save.
- Every NaN that's written with `set_float` reads back as the one standard NaN.
- `Game.words(n, n)` is empty for any n, even one outside the world.
