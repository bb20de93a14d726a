import system { FakeLog, FakeStdout }

test "the garden comes back as it was at the last durable tick"
    with Console = FakeStdout.new(), Log = FakeLog.new() {
  expect main() == 0
  printed = Console.out.utf8_lossy()
  [safe, lost, failure, recovered, ""] = printed.split_text("\n\n") else panic("three gardens")
  expect safe.starts_with("Safe on the disk, at tick 70:") and lost.contains("at tick 85:")
  expect failure == "saving stopped at tick 70: the disk failed"
  expect recovered == safe.replace("Safe on the disk", "Recovered")
}
