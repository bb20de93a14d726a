# zigzag

A checkpoint package that captures a game world exactly as it stood at one tick, using two copies of
each word and no long pause.
