import system { FakeLog, FakeStdout }

test "the demo spills into the pools, and catches each mistake" {
  var stdout = FakeStdout.new()
  code = with Console = edit stdout, Log = FakeLog.new() { main() }
  expect code == 0

  lines = stdout.out.utf8_lossy().lines()
  expect lines.has("small has \"Now it's full.\" at offset 2816")
  expect lines.last_items(3) == [
    "Freeing twice: the block was freed already, was replaced by a shrunk one, or came from "
      + "another allocator",
    "Writing past the end: the guard byte at offset 58 was overwritten",
    "Narrowing the guard: blocks from 'large' can only have an alignment of 4",
  ]
}
