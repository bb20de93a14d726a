# Notes

## Open questions
- The spec doesn't say what recovery does when saved bytes have gone bad. An older checkpoint is
  removed once nothing depends on it, so there's none to fall back on, and `open` refuses the save.
  Should a spare one be kept?
- The spec doesn't say whether a world may change its size between runs. `open` refuses that, since
  a replay in a world of another size could end differently.

## Rules that must always hold
1. My script reads back what it last wrote, whether or not a save is under way.
2. A checkpoint holds exactly my world at the end of one tick, whatever is written while it's being
   saved.
3. After a crash at any moment, I get back exactly the world of the last durable tick. A tick that
   I was told is durable is never lost.
4. An older checkpoint or log is kept until nothing depends on it, and then it's removed.
5. A damaged save is reported. It's never loaded as some other world.
6. A tick never waits for the disk.
