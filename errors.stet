// Why a save was refused, or a game's last ticks weren't saved.

import ./storage { DiskError }

// The disk holds a world with another number of words.
pub data WrongSize { saved: Size, wanted: Size }

WrongSize is Shown {
  fn text(self) -> LogLine { "the saved world has {@saved} words, and not {@wanted}" }
}

// The save is from release `saved`, which is later than the game's.
pub data TooNew { saved: Size }

TooNew is Shown {
  fn text(self) -> LogLine {
    "the save is from release {@saved}, which is newer than this game"
  }
}

// The save is from release `saved`, which is earlier than any that the game lists.
pub data TooOld { saved: Size }

TooOld is Shown {
  fn text(self) -> LogLine {
    "the save is from release {@saved}, which is too old for this game"
  }
}

// The save's release is listed with variables of other names, order or shapes than it was saved
// with.
pub data WrongVariables { release: Size }

WrongVariables is Shown {
  fn text(self) -> LogLine {
    "release {@release} was saved with other variables than it lists"
  }
}

// The save's release is retired, but the save has inputs after its last checkpoint, which only that
// release's tick function can replay. A game that lists the function can open it.
pub data NeedsRules { release: Size }

NeedsRules is Shown {
  fn text(self) -> LogLine {
    "the save has inputs to replay, and this game has no tick function for release {@release}"
  }
}

// The disk failed while `keep_saving` was making its last save. Ticks after `durable_tick` may be
// lost.
pub data NotSaved { cause: DiskError, durable_tick: Size }

NotSaved is Shown {
  fn text(self) -> LogLine { "saving stopped at tick {@durable_tick}: {@cause}" }
}

// `keep_saving` was canceled, and `Game.stop` wasn't called within a second. Ticks after
// `durable_tick` aren't saved. If the last save failed too, `disk_error` says why.
pub data NotStopped { durable_tick: Size, disk_error: DiskError? = none }

NotStopped is Shown {
  fn text(self) -> LogLine {
    match @disk_error {
      none => "the game wasn't stopped, and tick {@durable_tick} is durable"
      some(error) => "the game wasn't stopped, {error}, and tick {@durable_tick} is durable"
    }
  }
}
