import system { FakeLog, FakeStdout }

test "the demo explains a relationship without London" {
  var stdout = FakeStdout.new()
  code = with Console = edit stdout, Log = FakeLog.new() { main() }
  expect code == 0
  expect stdout.out.utf8_lossy().trim_end() == """
    Lovelace and Darwin, in 7 nodes:
      0.257  Lovelace - Babbage - Herschel - Darwin
      0.190  Lovelace - Somerville - Herschel - Darwin
      0.200  Lovelace - Somerville - Lyell - Darwin
      0.129  Lovelace - Analytical Engine - Babbage - Herschel - Darwin
    Lovelace and Darwin, in 4 nodes, without Herschel:
      0.200  Lovelace - Somerville - Lyell - Darwin
    Lovelace and Darwin, in 2 nodes:
      Lovelace and Darwin are connected, but it takes 3 nodes to show how
    Lovelace and Hokusai, in 7 nodes:
      Lovelace and Hokusai aren't connected
    """
}
