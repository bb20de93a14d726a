import ./test_disk { holder }

with Storage, DiskControl = SimulatedDisk.new()

fn contents(file: Size) -> List<u8> {
  :found(bytes) = Storage.read(file, 0, 100) else panic("the file should be readable")
  bytes
}

test "a power cut keeps what was synced, and may keep, lose or garble the rest" {
  var seen = Set<List<u8>>()
  for seed in 0..40 {
    with Storage, DiskControl = SimulatedDisk.new(seed) {
      expect Storage.append(1, [1, 2], holder()) is :done and Storage.sync(1, holder()) is :done
      expect Storage.append(1, [3], holder()) is :done
      DiskControl.restart()
      seen.add(contents(1))
    }
  }

  expect seen.keys().sorted() == [[1, 2], [1, 2, 3], [1, 2, 252]]
}

test "a root whose write failed may be read, and still be undone by a power cut" {
  var seen = Set<(Bool, Bool)>()
  for seed in 0..40 {
    with Storage, DiskControl = SimulatedDisk.new(seed) {
      expect Storage.write_root([1], holder()) is :done
      DiskControl.fail_after(0, :error)
      expect Storage.write_root([2], holder()) is :failed(:broken)
      was_new = Storage.read_root() is :found([2])
      DiskControl.restart()
      expect Storage.read_root() is :found([1] | [2])
      seen.add((was_new, Storage.read_root() is :found([2])))
    }
  }

  expect seen.keys().sorted() == [(false, false), (true, false), (true, true)]
}

test "an error fails one call, and a power cut all of them until a restart" {
  fault = each(Fault.all)
  DiskControl.fail_after(1, fault)
  expect Storage.list() is :files([])
  expect Storage.list() is :failed(:broken)
  expect (Storage.list() is :files([])) == (fault is :error)
  DiskControl.restart()
  expect Storage.list() is :files([])
  expect DiskControl.call_count() == 4
}

test "a fault can be put off for as many calls as a Size holds" {
  DiskControl.fail_after(0, :power_cut)
  DiskControl.fail_after(Size.largest(), :power_cut)
  expect Storage.list() is :files([])
}

test "a second sync doesn't bring back what a failed one lost" {
  expect Storage.append(1, [1], holder()) is :done
  DiskControl.fail_after(0, :error)
  expect Storage.sync(1, holder()) is :failed(:broken) and Storage.sync(1, holder()) is :done
  expect contents(1) != [1]
}

test "a full disk takes what fits, and has room again after a removal" {
  DiskControl.set_capacity(2)
  expect Storage.append(1, [1, 2, 3], holder()) is :failed(:full)
  expect contents(1) == [1, 2] and DiskControl.used_bytes() == 2
  expect Storage.write_root([1], holder()) is :done
  expect Storage.remove(1, holder()) is :done and Storage.read(1, 0, 1) is :missing
  expect Storage.append(2, [4, 5], holder()) is :done
}

test "an empty file that was synced survives a power cut" {
  expect Storage.append(1, [], holder()) is :done and Storage.sync(1, holder()) is :done
  for _ in 0..10 { DiskControl.restart() }
  expect Storage.list() is :files([1])
}
