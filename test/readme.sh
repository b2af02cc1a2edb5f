#!/bin/sh
# Builds the README's examples of requesting and saving in a project of their own.
set -eu
package=$PWD
work=$(mktemp -d)
trap 'rm -rf "$work"' EXIT

stet new "$work/app" tool empty > /dev/null
cd "$work/app"
stet add "$package" you/spanning > /dev/null

use_example() {
  sed -n "/^## $1/,/^\`\`\`\$/p" "$package/README.md" | sed '1,/^```stet$/d; $d' > src/main.stet
}

# This one has to print what its comment says.
use_example 'Choosing which node'
stet needs --fix
stet build src/main.stet --dev -o requesting
test "$(./requesting)" = "$(sed -n 's|.*Console.print.*// ||p' src/main.stet)"

# Run again and again, this one has to end with the tree that it makes in one go.
use_example 'Stopping in one run'
stet needs --fix
stet build src/main.stet --dev -o in_stages
sed -i 's/sampler.run(20,/sampler.run(1000000,/' src/main.stet
stet build src/main.stet --dev -o whole

expected=$(./whole)
test "$expected" = "Finished with [0, 1, 2, 3, 5, 6, 7, 8, 9]"
rm paused.bin
test "$(./in_stages)" = "Paused after 20 steps"
test "$(./in_stages)" = "Paused after 40 steps"
for _ in 1 2 3 4 5 6 7 8 9 10; do last=$(./in_stages); done
test "$last" = "$expected"

# It has to refuse a damaged file, and leave it as it was.
expect_refused() {
  cp damaged.bin paused.bin
  if ./in_stages 2> errors.txt || ! grep -q "aren't a whole, undamaged save" errors.txt; then
    echo "A file wasn't refused as damaged, with $1" >&2
    exit 1
  fi

  cmp damaged.bin paused.bin
}

rm paused.bin
test "$(./in_stages)" = "Paused after 20 steps"
mv paused.bin whole.bin
at=0
for byte in $(od -An -v -tu1 whole.bin); do
  head -c "$at" whole.bin > damaged.bin
  expect_refused "only $at bytes"
  printf "\\$(printf %o $((byte ^ 1)))" >> damaged.bin
  tail -c "+$((at + 2))" whole.bin >> damaged.bin
  expect_refused "a bit of byte $at flipped"
  at=$((at + 1))
done

{ cat whole.bin; printf '\0'; } > damaged.bin
expect_refused "a byte added"
