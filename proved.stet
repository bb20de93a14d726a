// Laws about several calls of a Session. This file is only here for its proofs.

import ./copier { Batch, Collected }
import ./manifest { Kind }
import ./options { Options }
import ./record_format { covers }
import ./records
import ./session { Origin, Session }
import ./world { Rules, Snapshot, World }

// A tick function that runs its input as a script, so it may write any values to any words.
fn scripted_rules(edit world: World, script: [u8]) {
  claim world.snapshot == old world.snapshot
  claim world.tick == old world.tick and world.size == old world.size

  for command in script.chunks(17) {
    (word, operand) = (Int.wrap(command.load_le64(1)), command.load_le64(9))
    match command[0] {
      0 => world.set(word, Int.wrap(operand))
      1 => world.set(word, world.get(Int.wrap(operand)) +% world.tick)
      2 => world.set_float(word, F64.from_bits(operand))
      else => world.set_float(word, world.get_float(word) + F64.from_bits(operand))
    }
  }
}

fn scripted() -> Rules { scripted_rules }

spec fn is_scripted(game: Session) -> Bool { identical(game.rules, scripted()) }

// A real tick with that function meets the condition of the session's claims.
fn play(edit game: Session, input: [u8]) {
  claim if is_scripted(game) and old game.world.is_original { game.world.is_original }

  game.tick(input)
}

// Whatever ticks a game plays after a checkpoint begins, its snapshot is the world as it was then.
// This holds even if the checkpoint is never finished, where `save_and_load` says nothing.
pub fn play_during_checkpoint(take world: World, options: Options, inputs: [List<u8>]) -> Session {
  require world.tick > 0
  claim if world.is_original {
    result.world.is_original and result.world.snapshot.words == world.all_latest()
  }

  var game = session.new(world, scripted_rules, options)
  _ = game.begin_checkpoint()
  for input in inputs {
    invariant is_scripted(game) and game.is_saving_checkpoint()

    play(edit game, input)
  }

  game
}

// What the game and the saver may do while a checkpoint is under way, in any order.
pub type Step = tick(List<u8>) | collect(Size) | start_over

pub type Outcome = unfinished | loaded | damaged

// Begins a checkpoint, takes the steps until a batch is called the last, and loads the batches as
// recovery would. `saved` starts as the checkpoint before, and ends as exactly the world that was
// frozen, whether this one is a full image or changes.
pub fn save_and_load(
  take world: World,
  options: Options,
  room_for_changes: Int,
  steps: [Step],
  edit saved: World,
) -> Outcome {
  require world.tick > 0 and saved.size == world.size
  claim if world.is_original { result is not :damaged }
  claim if world.is_original and result is :loaded {
    every word in 0..world.size {
      (old saved).latest(word) != world.frozen(word) or saved.latest(word) == world.latest(word)
    }
  }

  (kind, file) = save(world, options, room_for_changes, steps) else return :unfinished
  if kind is :full { saved = World.new(saved.size) }
  if records.load(file, edit saved) == file.size { :loaded } else { :damaged }
}

spec fn snapshot_of(world: World) -> Snapshot {
  Snapshot { words: world.all_latest(), earlier: world.snapshot.words }
}

fn save(
  take world: World,
  options: Options,
  room_for_changes: Int,
  steps: [Step],
) -> (Kind, List<u8>)? {
  spec snapshot = snapshot_of(old world)
  spec is_original = old world.is_original

  require world.tick > 0
  claim if is_original and result is some((kind, file)) {
    covers(file, snapshot, kind, 0, snapshot.blocks())
  }

  var game = session.new(world, scripted_rules, options, Origin { room_for_changes })
  _ = game.begin_checkpoint()
  kind = game.take_work().freeze?.kind else panic("a checkpoint has begun")
  var file = List<u8>(), batch = Batch {}
  for step in steps {
    invariant if is_original { is_under_way(game, snapshot, kind, file) }

    if take_step(edit game, step, kind, edit file, edit batch, proof_only(snapshot)) {
      return (kind, file)
    }
  }

  none
}

// Returns whether the step collected the last batch.
fn take_step(
  edit game: Session,
  step: Step,
  kind: Kind,
  edit file: List<u8>,
  edit batch: Batch,
  snapshot: ProofOnly<Snapshot>,
) -> Bool {
  claim if is_under_way(old game, snapshot, kind, old file) {
    is_under_way(game, snapshot, kind, file)
      and (not result or covers(file, snapshot, kind, 0, snapshot.blocks()))
  }

  match step {
    :tick(input) => play(edit game, input)
    :collect(count) => {
      is_last = game.collect_records(count, edit batch)
      file.extend(batch.bytes)
      return is_last
    }
    :start_over => {
      game.restart_records(kind)
      file.clear()
    }
  }

  false
}

// Whether the game is saving this snapshot, and `file` has the batches so far.
spec fn is_under_way(game: Session, snapshot: Snapshot, kind: Kind, file: [u8]) -> Bool {
  is_scripted(game)
    and game.is_saving_checkpoint()
    and game.world.is_original
    and game.world.snapshot == snapshot
    and game.copier.kind == kind
    and game.copier.collected is some(collected)
    and collected.bytes == file
}
