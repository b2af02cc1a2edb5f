import system { FakeEnv, FakeLog, FakeStdout }

fn run_with(arguments: List<Text>) -> (u8, Text) {
  var stdout = FakeStdout.new()
  code = with Console = edit stdout, Log = FakeLog.new(), Env = FakeEnv { arguments } { main() }
  (code, stdout.out.utf8_lossy())
}

test "the demo draws a solved maze, and rates the cables" {
  (code, output) = run_with([])
  rows = output.lines().filter(line => line.starts_with("██"))
  expect code == 0 and rows.size == 2 * height + 1
  expect rows[1].starts_with("██··") and rows[rows.size - 2].ends_with("··██")
  expect output.contains("office to depot  0.643 = 9/14\n")
}

test "another seed gives another maze" {
  expect run_with(["1"]) == run_with([]) and run_with(["2"]) != run_with([])
  expect run_with(["two"]) == (2, "")
}
