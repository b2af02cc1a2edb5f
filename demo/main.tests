import system { FakeEnv, FakeLog, FakeStdout }

fn run_with(arguments: List<Text>) -> (u8, Text) {
  var stdout = FakeStdout.new()
  code = with Console = edit stdout, Log = FakeLog.new(), Env = FakeEnv { arguments } { main() }
  (code, stdout.out.utf8_lossy())
}

// The rows of the first or the second drawing.
fn drawn_rows(output: Str, index: Size) -> List<Text> {
  rows = output.lines().filter(line => line.starts_with("██"))
  expect rows.size == 2 * (2 * height + 1)
  rows[index * (2 * height + 1)..].first_items(2 * height + 1).map(row => "{row}")
}

test "the demo draws a solved maze, and rates the cables" {
  (code, output) = run_with([])
  rows = drawn_rows(output, 1)
  expect code == 0 and rows.size == 2 * height + 1
  expect rows[1].starts_with("██··") and rows[rows.size - 2].ends_with("··██")
  expect output.contains("office to depot  0.643 = 9/14\n")
}

test "the demo first draws that maze half made, with its walk" {
  (_, output) = run_with(["{each(1..=10)}"])
  half = drawn_rows(output, 0).join("").char_list()
  whole = drawn_rows(output, 1).join("").char_list()
  expect half.has('▒') and not half.has('·') and not whole.has('▒')
  for at, tile in half { expect tile != ' ' or whole[at] != '█' }

  percent = 100 * half.count(tile => tile != '█') / whole.count(tile => tile != '█')
  expect 50 <= percent <= 75
}

test "another seed gives another maze" {
  expect run_with(["1"]) == run_with([]) and run_with(["2"]) != run_with([])
  expect run_with(["two"]) == (2, "")
}
