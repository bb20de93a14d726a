// Logs each tick's input, and replays a log. A log's file is a row of inputs, each with its length
// before it.

import cursor
import ./disk { Damaged, SavedFile }
import ./log_format { after_inputs, log_of, log_reads_back, nth_input }
import ./manifest { InputLog }
import ./storage { DiskError, Owner, Storage }
import ./world { Rules, World }

// The inputs of some ticks in a row, encoded as in a log.
pub type Inputs {
  pub readonly count: Size = 0,
  bytes: List<u8> = [],
  pub readonly list: ProofOnly<List<List<u8>>> = proof_only([]),
}
  claim @count == @list.size and @bytes == log_of(@list)
  claim every input in @list { input.size <= u64.max_value() }

pub fn Inputs.new() -> Inputs { Inputs {} }

pub fn Inputs.push(edit self, input: [u8]) {
  claim @list == old @list + [input]

  cursor.put_length_prefixed(edit @bytes, input)
  @count += 1
  @list = proof_only(@list + [input])
}

pub fn Inputs.extend(edit self, later: Inputs) {
  claim @list == old @list + later.list

  @bytes.extend(later.bytes)
  @count += later.count
  @list = proof_only(@list + later.list)
}

pub fn Inputs.drop_first(edit self, count: Size) {
  require count <= @count
  claim @list == (old @list)[count..]

  var reader = cursor.new(@bytes)
  for dropped in 0..count {
    invariant after_inputs(@bytes, dropped) == reader.rest

    _ = reader.length_prefixed() catch _ { panic("each input was pushed with its length") }
  }

  // What's left unread is the log of the later inputs.
  proof log_reads_back(@list, count)
  self = Inputs { count: @count - count, bytes: copy reader.rest, list: proof_only(@list[count..]) }
}

// Durably adds the inputs of the ticks that follow the log's last, and returns the longer log.
pub fn append(log: InputLog, inputs: Inputs, owner: Owner) -> InputLog fails DiskError {
  claim before Storage.append(number, bytes) {
    number == log.file.number and bytes == log_of(inputs.list) and Storage.append never called
  }

  claim if succeeds {
    Storage.append returned :done
      and Storage.sync(log.file.number) returned :done
      and result.after_tick == log.after_tick
      and result.last_tick == log.last_tick + inputs.list.size
      and result.file == log.file.followed_by(log_of(inputs.list))
  }

  var file = log.file
  file.add(inputs.bytes, owner)
  InputLog { after_tick: log.after_tick, last_tick: log.last_tick + inputs.count, file }
}

// Plays the log's ticks that come after the world's. The whole log is checked first, so the rules
// never see an input that has gone bad.
pub fn replay(log: InputLog, rules: Rules, edit world: World) fails DiskError | Damaged {
  require log.after_tick <= world.tick <= log.last_tick

  // Each tick is played with the next of the file's inputs, from the one after the world's tick.
  claim before World.play(_, _, input) {
    last SavedFile.read_whole(file) returned bytes
      and file == log.file
      and nth_input(bytes, old world.tick - log.after_tick + World.play.calls.size) == input
  }

  claim if succeeds { World.play.calls.size == log.last_tick - old world.tick }
  claim if succeeds and world.is_original {
    world.follows(old world, log.last_tick - old world.tick)
  }

  bytes = log.file.read_whole()
  start = world.tick
  var reader = cursor.new(bytes)
  for ticks_before in log.after_tick..log.last_tick {
    invariant after_inputs(bytes, ticks_before - log.after_tick) == reader.rest
    invariant World.play.calls.size == max(ticks_before - start, 0)
    invariant if world.is_original { world.follows(old world, max(ticks_before - start, 0)) }

    input = reader.length_prefixed() catch _ { fail Damaged.file(log.file.number) }
    if ticks_before >= start { world.play(rules, input) }
  }
}
