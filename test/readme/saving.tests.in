// test/readme_saving.sh makes this the test module of the README's saving example. Its name keeps
// Stet from reading it here, where there's no such program.

import system { FakeDisk }

with Fs, Disk, FileInfo, FileControl = FakeDisk.new()

fn expect_refused(damaged: List<u8>) {
  Fs.files["paused.bin"] = damaged
  expect main() == 1
  expect Log.line.calls.last()?.args.s
    == "error: the bytes aren't a whole, undamaged save of a sampler"
  expect Fs.files["paused.bin"] == damaged
}

test "a run goes on from the file that the last one wrote, and from no other that's like it" {
  set_time_limit(120s)
  for _ in 0..each(1..=3) { expect main() == 0 }

  whole = Fs.files["paused.bin"]
  at = each(0..whole.size)
  expect_refused(whole[..at])
  expect_refused(whole[..at] + whole[at + 1..])
  expect_refused(whole[..at + 1] + whole[at..])
  for byte in u8(0)..=255 {
    if byte != whole[at] { expect_refused(whole[..at] + [byte] + whole[at + 1..]) }
    if at == whole.size - 1 { expect_refused(whole + [byte]) }
  }

  Fs.files["paused.bin"] = whole
  expect main() == 0
}
