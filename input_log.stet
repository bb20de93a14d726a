// Logs each tick's input, and replays a log. A log's file is a row of inputs, each with its length
// before it.

import cursor
import ./disk { Damaged }
import ./manifest { InputLog }
import ./storage { DiskError }
import ./world { Rules, World }

// The inputs of some ticks in a row, encoded as in a log.
pub type Inputs { pub readonly count: Size = 0, bytes: List<u8> = [] }

pub fn Inputs.new() -> Inputs { Inputs {} }

pub fn Inputs.push(edit self, input: [u8]) {
  cursor.put_length_prefixed(edit @bytes, input)
  @count += 1
}

pub fn Inputs.extend(edit self, later: Inputs) {
  @bytes.extend(later.bytes)
  @count += later.count
}

// Durably adds the inputs of the ticks that follow the log's last, and returns the longer log.
pub fn append(log: InputLog, inputs: Inputs) -> InputLog fails DiskError {
  var file = log.file
  file.add(inputs.bytes)
  InputLog { after_tick: log.after_tick, last_tick: log.last_tick + inputs.count, file }
}

// Plays the log's ticks that come after the world's. The whole log is checked first, so the rules
// never see an input that has gone bad.
pub fn replay(log: InputLog, rules: Rules, edit world: World) fails DiskError | Damaged {
  require log.after_tick <= world.tick <= log.last_tick

  bytes = log.file.read_whole()
  var reader = cursor.new(bytes)
  for tick in log.after_tick + 1..=log.last_tick {
    input = reader.length_prefixed() catch _ { fail Damaged.file(log.file.number) }
    if tick > world.tick { world.play(rules, input) }
  }
}
