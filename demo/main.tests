import system { FakeLog, FakeStdout }

test "whatever the seed, the demo's two spread orders have no alike neighbors" {
  var stdout = FakeStdout.new()
  code = with Console = edit stdout, Log = FakeLog.new() { main() }
  expect code == 0
  [_, shuffled, woven, ..] = stdout.out.utf8_lossy().split_text("\n\n").list() else panic("3 parts")
  expect shuffled.ends_with(" 0 pairs of alike neighbors")
  expect woven.ends_with(" 0 pairs of alike neighbors")
}
