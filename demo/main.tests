import system { FakeEnv, FakeLog, FakeStdout }

test "with no arguments, it prints the examples for an order" {
  var stdout = FakeStdout.new()
  code = with Console = edit stdout, Log = FakeLog.new(), Env = FakeEnv.new() { main() }
  expect code == 0

  printed = stdout.out.utf8_lossy()
  lines = printed.lines()
  expect lines[0] == `Smallest: {"item":"a","quantity":1}`
  expect lines.has(`  #/properties/quantity/maximum breaks maximum 99: {"item":"a","quantity":100}`)
  expect lines.has("  #/$defs/History")
}
