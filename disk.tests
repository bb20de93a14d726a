import ./simulated_disk { DiskControl, SimulatedDisk }
import ./test_disk { holder }

with Storage, DiskControl = SimulatedDisk.new()

fn SavedFile.pieces(self, piece_size: Size) -> List<List<u8>> {
  var pieces = List<List<u8>>(), reader = @reader()
  while reader.next_piece(piece_size) is some(piece) { pieces.push(piece) }
  pieces
}

test "a file reads back without the bytes of a failed addition" {
  var file = SavedFile { number: 4 }
  file.add([1, 2], holder())
  file.add([3], holder())
  DiskControl.fail_after(each(0, 1), each(:error, :power_cut))
  expect file.add([4, 5, 6], holder()) fails :broken
  DiskControl.restart()
  expect file.read_whole() == [1, 2, 3]
  expect file.pieces(2) == [[1, 2], [3]]
}

test "a file that's missing, short or changed is damaged" {
  var file = SavedFile { number: 4 }
  file.add([1, 2], holder())
  remove(4, holder())
  expect file.read_whole() fails Damaged.file(4)
  for byte in [u8(1), 9] {
    expect Storage.append(4, [byte], holder()) is :done
    expect file.read_whole() fails Damaged.file(4)
    expect file.pieces(1) fails Damaged.file(4)
  }
}

test "a root reads back, unless it has changed" {
  expect read_root() is none
  write_root([7, 8], holder())
  expect read_root() is some([7, 8])
  :found(root) = Storage.read_root() else panic("the root was just written")
  expect Storage.write_root(root[..each(0..6)], holder()) is :done
  expect read_root() fails Damaged.root
}

test "a call that fails gives the disk's own error, and leaves the file's size as it was" {
  var file = SavedFile { number: 4 }
  error = each(DiskError.all)
  Storage.append.answer_next(:failed(error))
  expect file.add([1], holder()) fails error
  Storage.sync.answer_next(:failed(error))
  expect file.add([1], holder()) fails error
  expect file == SavedFile { number: 4 }
  Storage.truncate.answer_next(:failed(error))
  expect file.trim(holder()) fails error
  Storage.write_root.answer_next(:failed(error))
  expect write_root([1], holder()) fails error
  Storage.remove.answer_next(:failed(error))
  expect remove(4, holder()) fails error
}

test "a call that gets no proper answer is never taken for a success or a missing file" {
  var file = SavedFile { number: 4 }
  Storage.append.answer_next(each(:timed_out, :canceled, :malformed))
  expect file.add([1], holder()) fails :interrupted
  Storage.sync.answer_next(:canceled)
  expect file.add([1], holder()) fails :interrupted
  Storage.read.answer_next(:canceled)
  expect file.read_whole() fails DiskError.interrupted
  Storage.write_root.answer_next(:canceled)
  expect write_root([1], holder()) fails :interrupted
  Storage.read_root.answer_next(:canceled)
  expect read_root() fails DiskError.interrupted
  Storage.list.answer_next(:canceled)
  expect list() fails :interrupted
  Storage.remove.answer_next(:canceled)
  expect remove(4, holder()) fails :interrupted
}
