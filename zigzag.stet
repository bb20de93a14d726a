// Saves a game's world between ticks, with no save code and no long pause.

pub module

import ./world

pub type World = world.World
