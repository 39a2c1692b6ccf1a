import system { FakeLog, FakeStdout }

const expected = """
  filter: 1500 bytes of slow memory, at 16384
  motor loop: 400 bytes of fast memory, at 0
  route: 512 bytes of slow memory, at 17884
  frame: 9600 bytes of camera memory, at 6784
  second frame: can't place 9,600 bytes in device-reachable memory: no zone has more than 4,736 free for it
  edge finder: can't place 256 bytes in fast and device-reachable memory: no zone is fast and device-reachable
  a match takes 159200 cycles
  promoted 512 bytes to fast memory
  a match takes 71200 cycles
  the route is still left, right

  """

test "the route is promoted between matches" {
  var stdout = FakeStdout.new()
  code = with Console = edit stdout, Log = FakeLog.new() { main() }
  expect code == 0
  expect stdout.out.utf8_lossy() == expected
}
