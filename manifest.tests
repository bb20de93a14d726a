import codec
import ./checkpoint { max_chain_size }
import ./simulated_disk { SimulatedDisk }
import ./storage { Storage }
import ./test_disk { holder }

with Storage = SimulatedDisk.new()

fn Manifest.needed(self) -> List<Int> { List.filled_by(10, n => n).filter(n => @needs(n)) }

test "a file is needed until nothing depends on it" {
  var manifest = Manifest.new(1)
  manifest.record_log(InputLog { after_tick: 0, last_tick: 3, file: SavedFile { number: 1 } })
  manifest.record_log(InputLog { after_tick: 3, last_tick: 5, file: SavedFile { number: 2 } })
  manifest.record_checkpoint(Checkpoint { kind: :full, tick: 4, file: SavedFile { number: 3 } })
  expect manifest.needed() == [2, 3]
  expect manifest.checkpoint_tick() == 4 and manifest.last_tick() == 5

  manifest.record_checkpoint(Checkpoint { kind: :changes, tick: 5, file: SavedFile { number: 4 } })
  expect manifest.needed() == [3, 4] and manifest.last_tick() == 5

  manifest.record_log(InputLog { after_tick: 5, last_tick: 6, file: SavedFile { number: 5 } })
  manifest.record_checkpoint(Checkpoint { kind: :full, tick: 6, file: SavedFile { number: 6 } })
  expect manifest.needed() == [6]
}

test "a log that grows is listed once" {
  var manifest = Manifest.new(1)
  grown = InputLog { after_tick: 0, last_tick: 2, file: SavedFile { number: 1, size: 2 } }
  manifest.record_log(InputLog { ..grown, last_tick: 1 })
  manifest.record_log(grown)
  expect manifest.logs == [grown]
}

test "a manifest reads back" (manifest: Manifest) {
  expect load() is none
  manifest.save(holder())
  expect load() == manifest
}

test "the longest chain and the most logs fit in the root, with the largest numbers" {
  largest = Size.largest()
  file = SavedFile { number: largest, size: largest, checksum: u32.max_value() }
  tick = largest - max_logs
  Manifest {
    word_count: largest,
    mark: ReleaseMark { number: largest, variables_hash: [255; 32] },
    chain: List.filled_by(max_chain_size, at => {
      Checkpoint { kind: if at == 0 { :full } else { :changes }, tick, file }
    }),
    logs: List.filled_by(max_logs, at => {
      InputLog { after_tick: tick + at, last_tick: tick + at + 1, file }
    }),
  }.save(holder())

  expect Storage.read_root() is :found(root) and root.size <= storage.max_root_size
}

test "a disk that has files and no root, or some other root, isn't taken for a new one" {
  expect Storage.append(1, [1], holder()) is :done
  expect load() fails Damaged.root
  disk.write_root("not a manifest", holder())
  expect load() fails Damaged.root
}

test "a root whose mark is cut short isn't taken for release 0's" {
  root = Manifest.new(1, ReleaseMark { number: 2, variables_hash: [7; 32] }).encode()
  disk.write_root(root[..each(Manifest.new(1).encode().size + 1..root.size)], holder())
  expect load() fails Damaged.root
}

test "a root with a mark stays as saves have it" {
  root = Manifest.new(6, ReleaseMark { number: 2, variables_hash: [7; 32] }).encode()
  expect codec.hex(root) == "838477398962c360066082766bf8c7025820" + "07".repeat(32)
}
