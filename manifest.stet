// The manifest, kept in the disk's root, lists everything that recovery reads. Writing it is the
// one step that makes a tick durable or a checkpoint complete.

import bytes { Bytes }
import ./disk { Damaged, SavedFile }
import ./storage { DiskError, Owner, Storage }

// A `full` checkpoint has every word that was ever written. One of `changes` has those written
// since the checkpoint before it, and so depends on that one.
internal type Kind = full | changes

// This keeps the root small when failures or restarts keep beginning new logs.
pub const max_logs = 24

pub data Checkpoint { kind: Kind, tick: Size, file: SavedFile }

// A file with the inputs of the ticks after `after_tick`, up to and including `last_tick`.
pub data InputLog { after_tick: Size, last_tick: Size, file: SavedFile }

// Marks a save as that of a release after 0. A list of its variables might not fit in the root, so
// this has their hash.
pub data ReleaseMark { number: Size, variables_hash: [u8; 32] } where number > 0

ReleaseMark is Bytes

pub type Manifest {
  pub readonly word_count: Size,
  // The release that played every tick of the logs, and laid out the words. Release 0 has no mark.
  pub readonly mark: ReleaseMark? = none,
  // The last full checkpoint and those since, oldest first.
  pub readonly chain: List<Checkpoint> = [],
  // The logs that have ticks after the last checkpoint's, oldest first.
  pub readonly logs: List<InputLog> = [],
}
  // Changes are never listed without the full image that they build on.
  claim every at, checkpoint in @chain { (checkpoint.kind is :full) == (at == 0) }

  // The logs have every tick after the last checkpoint's, with no gap.
  claim if @logs.first() is some(log) { log.after_tick <= tick_of(@chain) }
  claim every at in 1..@logs.size { @logs[at].after_tick == @logs[at - 1].last_tick }
  claim every log in @logs {
    log.after_tick < log.last_tick and tick_of(@chain) < log.last_tick
  }

  claim every method { @mark == old @mark }

// Any mark follows the rest in the root. Even an empty field would make earlier versions of the
// package refuse a save of release 0.
Manifest is Bytes { skip mark }

pub fn Manifest.new(word_count: Size, mark: ReleaseMark? = none) -> Manifest {
  Manifest { word_count, mark }
}

// Returns the same tick's manifest under a later release, which lists just a full image.
pub fn Manifest.upgraded(self, word_count: Size, mark: ReleaseMark?, file: SavedFile) -> Manifest {
  Manifest { word_count, mark, chain: [Checkpoint { kind: :full, tick: @last_tick(), file }] }
}

pub fn Manifest.release(self) -> Size { @mark?.number else 0 }

pub fn Manifest.checkpoint_tick(self) -> Size { tick_of(@chain) }

// A new world needs no checkpoint, since it's all zeros at tick 0.
fn tick_of(chain: [Checkpoint]) -> Size { chain.last()?.tick else 0 }

// The tick that recovery reaches.
pub fn Manifest.last_tick(self) -> Size { @logs.last()?.last_tick else @checkpoint_tick() }

pub fn Manifest.needs(self, number: Size) -> Bool {
  @chain.any(checkpoint => checkpoint.file.number == number)
    or @logs.any(log => log.file.number == number)
}

// The claims say this in their own words, so that a slip in `needs` can't change them too.
pub spec fn Manifest.can_do_without(self, number: Int) -> Bool {
  (every checkpoint in @chain { checkpoint.file.number != number })
    and (every log in @logs { log.file.number != number })
}

pub spec fn Manifest.lists_log_file(self, number: Int, size: Int) -> Bool {
  any log in @logs { log.file.number == number and log.file.size == size }
}

// Returns a number above those of all the files that are needed.
pub fn Manifest.unused_file_number(self) -> Size {
  claim every number: Int { number < result or @can_do_without(number) }

  numbers = @chain.map(checkpoint => checkpoint.file.number) + @logs.map(log => log.file.number)
  (numbers.max() else 0) + 1
}

// Lists a new log, or the last one again now that it has grown.
pub fn Manifest.record_log(edit self, log: InputLog) {
  require log.last_tick > @last_tick()
  require log.after_tick == @last_tick() or @logs.last()?.after_tick == log.after_tick
  claim @last_tick() == log.last_tick and @chain == old @chain

  if @logs.last()?.after_tick == log.after_tick { @logs.pop() }
  @logs.push(log)
}

// Lists a checkpoint that's all on the disk, and drops what it makes unnecessary. It may be of a
// tick that the logs haven't reached.
pub fn Manifest.record_checkpoint(edit self, checkpoint: Checkpoint) {
  require @checkpoint_tick() < checkpoint.tick
  require checkpoint.kind is :full or not @chain.is_empty()

  // No tick is lost, and changes keep all the checkpoints that they build on.
  claim @last_tick() == max((old self).last_tick(), checkpoint.tick)
  claim @chain == if checkpoint.kind is :full { [checkpoint] } else { old @chain + [checkpoint] }

  if checkpoint.kind is :full { @chain.clear() }
  @chain.push(checkpoint)
  first_needed = @logs.find_where(log => log.last_tick > checkpoint.tick) else @logs.size
  @logs.remove_range(0, first_needed)
}

pub fn Manifest.save(self, owner: Owner) fails DiskError {
  claim before disk.write_root(contents) { contents == @encode() }
  claim if succeeds {
    disk.write_root returned _ and last Storage.write_root returned :done
  }

  claim never uses Storage except [disk.write_root]

  disk.write_root(@encode(), owner)
}

fn Manifest.encode(self) -> List<u8> {
  claim result == match @mark {
    none => bytes.encode(self)
    some(mark) => bytes.encode(self) + bytes.encode(mark)
  }

  var root = bytes.encode(self)
  if @mark is some(mark) { root.extend(bytes.encode(mark)) }
  root
}

fn decode(root: [u8]) -> Manifest? {
  var end = 0
  var manifest = try bytes.try_decode_at<Manifest>(root, edit end)
  if end < root.size {
    manifest.mark = try bytes.try_decode<ReleaseMark>(root[end..])
  }

  manifest
}

// Returns none if nothing was ever saved to the disk.
pub fn load() -> Manifest? fails DiskError | Damaged {
  claim if succeeds and result is none {
    last Storage.read_root returned :missing and last Storage.list returned :files([])
  }

  claim never uses Storage except [Storage.read_root, Storage.list]

  root = disk.read_root() else {
    // A root is written before any file. Taking this disk for a new one would erase its world.
    if not disk.list().is_empty() { fail Damaged.root }
    return none
  }

  decode(root) else fail Damaged.root
}
