// Rebuilds a world from what its manifest lists.

import ./checkpoint
import ./disk { Damaged }
import ./input_log
import ./layout { Layout }
import ./manifest { Manifest }
import ./storage { DiskError }
import ./world { Rules, World }

// Returns the world at the manifest's last tick. Just the blocks that the replay wrote count as
// changed, so the next checkpoint can build on the same chain.
internal fn recover(manifest: Manifest, rules: Rules?, take layout: Layout = Layout.of([])) -> World
    fails DiskError | Damaged {
  proved require rules is not none or manifest.logs.is_empty()

  // Every checkpoint is loaded once, oldest first, and then every log is replayed likewise.
  claim before checkpoint.load(file, _, _) {
    file == manifest.chain.get(checkpoint.load.calls.size)?.file
  }

  claim before input_log.replay(log, _, _) {
    checkpoint.load.calls.size == manifest.chain.size
      and log == manifest.logs.get(input_log.replay.calls.size)
  }

  claim if succeeds {
    checkpoint.load.calls.size == manifest.chain.size
      and input_log.replay.calls.size == manifest.logs.size
  }

  claim if succeeds and result.is_original {
    result.tick == manifest.last_tick()
      and result.size == manifest.word_count
      and World.play.calls.size == manifest.last_tick() - manifest.checkpoint_tick()
  }

  // The next changes build on the words as the chain left them, so they take in what replay wrote.
  claim if succeeds and result.is_original and not manifest.chain.is_empty() {
    last checkpoint.load(_, loaded, _) returned _
      and result.snapshot == loaded.snapshot
      and loaded.is_as_frozen()
  }

  var world = World.new(manifest.word_count, manifest.checkpoint_tick(), layout)
  for at, saved in manifest.chain {
    invariant world.is_as_frozen()
    invariant at == 0
      or (last checkpoint.load(_, loaded, _) returned _ and identical(loaded, world))

    checkpoint.load(saved.file, edit world)
  }

  replay_rules = rules else return world
  for at, log in manifest.logs {
    invariant input_log.replay.calls.size == at
    invariant if world.is_original {
      world.tick
          == (if at == 0 { manifest.checkpoint_tick() } else { manifest.logs[at - 1].last_tick })
        and world.size == manifest.word_count
        and World.play.calls.size == world.tick - manifest.checkpoint_tick()
    }

    input_log.replay(log, replay_rules, edit world)
  }

  world
}
