#!/bin/sh
# Builds the README's examples in a project of their own.
set -eu
package=$PWD
work=$(mktemp -d)
trap 'rm -rf "$work"' EXIT

stet new "$work/app" tool empty > /dev/null
cd "$work/app"
stet add "$package" you/spanning > /dev/null

use_example() {
  sed -n "/^##* $1/,/^\`\`\`\$/p" "$package/README.md" | sed '1,/^```stet$/d; $d' > src/main.stet
}

# These have to print what their comments say.
for heading in 'spanning' 'Running in every frame' 'Choosing which node'; do
  use_example "$heading"
  stet needs --fix
  stet build src/main.stet --dev -o example
  test "$(./example)" = "$(sed -n 's|.*Console.print.*// ||p' src/main.stet)"
done

# This one has to notice any change to its file, whether it has paused or finished.
use_example 'Stopping in one run'
stet needs --fix
stet build src/main.stet --dev -o in_stages

cat > src/main.tests <<'END'
import system { FakeDisk }

with Fs, Disk, FileInfo, FileControl = FakeDisk.new()

fn expect_refused(damaged: List<u8>) {
  Fs.files["paused.bin"] = damaged
  expect main() == 1
  expect Log.line.calls.last()?.args.s
    == "error: the bytes aren't a whole, undamaged save of a sampler"
  expect Fs.files["paused.bin"] == damaged
}

test "a run goes on from the file that the last one wrote, and from no other that's like it" {
  set_time_limit(120s)
  for _ in 0..each(1..=3) { expect main() == 0 }

  whole = Fs.files["paused.bin"]
  at = each(0..whole.size)
  expect_refused(whole[..at])
  expect_refused(whole[..at] + whole[at + 1..])
  expect_refused(whole[..at + 1] + whole[at..])
  for byte in u8(0)..=255 {
    if byte != whole[at] { expect_refused(whole[..at] + [byte] + whole[at + 1..]) }
    if at == whole.size - 1 { expect_refused(whole + [byte]) }
  }

  Fs.files["paused.bin"] = whole
  expect main() == 0
}
END
stet test src/main.tests

# Run again and again, it has to end with the tree that it makes in one go.
sed -i 's/sampler.run(20,/sampler.run(1000000,/' src/main.stet
stet build src/main.stet --dev -o whole

expected=$(./whole)
test "$expected" = "Finished with [0, 1, 2, 3, 5, 6, 7, 8, 9]"
rm paused.bin
test "$(./in_stages)" = "Paused after 20 steps"
test "$(./in_stages)" = "Paused after 40 steps"
for _ in 1 2 3 4 5 6 7 8 9 10; do last=$(./in_stages); done
test "$last" = "$expected"

# The built program has to say that a file is damaged, and leave it as it was.
expect_refused() {
  cp damaged.bin paused.bin
  if ./in_stages 2> errors.txt || ! grep -q "aren't a whole, undamaged save" errors.txt; then
    echo "A file wasn't refused as damaged, with $1" >&2
    exit 1
  fi

  cmp damaged.bin paused.bin
}

rm paused.bin
test "$(./in_stages)" = "Paused after 20 steps"
mv paused.bin whole.bin
at=0
for byte in $(od -An -v -tu1 whole.bin); do
  head -c "$at" whole.bin > damaged.bin
  expect_refused "only $at bytes"
  printf "\\$(printf %o $((byte ^ 1)))" >> damaged.bin
  tail -c "+$((at + 2))" whole.bin >> damaged.bin
  expect_refused "a bit of byte $at flipped"
  at=$((at + 1))
done

{ cat whole.bin; printf '\0'; } > damaged.bin
expect_refused "a byte added"
