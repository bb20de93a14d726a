// Rebuilds a world from what its manifest lists.

import ./checkpoint
import ./disk { Damaged }
import ./input_log
import ./manifest { Manifest }
import ./storage { DiskError }
import ./world { Rules, World }

// Returns the world at the manifest's last tick. Just the blocks that the replay wrote count as
// changed, so the next checkpoint can build on the same chain.
pub fn recover(manifest: Manifest, rules: Rules) -> World fails DiskError | Damaged {
  var world = World.new(manifest.word_count, manifest.checkpoint_tick())
  for saved in manifest.chain { checkpoint.load(saved.file, edit world) }
  for log in manifest.logs { input_log.replay(log, rules, edit world) }
  world
}
