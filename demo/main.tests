import system { FakeLog, FakeStdout }

test "tasks only help once the battle begins, and the renderer never does" {
  var stdout = FakeStdout.new()
  code = with Console = edit stdout, Log = FakeLog.new() { main() }
  expect code == 0

  (calm, battle) = stdout.out.utf8_lossy().cut_text("The battle begins")
  expect calm.lines()[2..].all(row => row.words().list()[6..9] == ["0", "0", "0"])
  rows = (battle else "").lines()[1..].map(row => row.words().filter_map(word => word.to_int()))
  expect rows.size >= 3 and rows.all(row => row[2] <= 1000 and row[6] > row[7] > row[8] == 0)
}
