import system { FakeLog, FakeStdout }

test "the van's leap is rejected, and the move to the bus restarts its track" {
  var stdout = FakeStdout.new()
  _ = with Console = edit stdout, Log = FakeLog.new() { main() }
  output = stdout.out.utf8_lossy()
  rows = output.lines()[1..]
  expect rows[5].words().list()
    == ["5", "50.0", "751.7", "outlier", "51.8", "±", "4.4", "50.8", "±", "1.9"]
  expect rows[17].contains("restarted") and output.count("restarted") == 1
  expect rows[22] == "Forecast for 3 seconds later: 2002.8 ± 10.5"
}
