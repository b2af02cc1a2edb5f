#!/bin/sh
# The README's saving example has to go on from its file, and to refuse one that's damaged.
. test/readme/project.sh

use_example 'Stopping in one run'
stet build src/main.stet --dev -o in_stages

# This damages every byte of the file in every way, on a fake disk.
cp "$package/test/readme/saving.tests.in" src/main.tests
stet test src/main.tests

# Run again and again, it has to end with the tree that it makes in one go.
sed -i 's/sampler.run(20,/sampler.run(1000000,/' src/main.stet
stet build src/main.stet --dev -o whole

expected=$(./whole)
test "$expected" = "Finished with [0, 1, 2, 3, 5, 6, 7, 8, 9]"
rm paused.bin
test "$(./in_stages)" = "Paused after 20 steps"
test "$(./in_stages)" = "Paused after 40 steps"
for _ in 1 2 3 4 5 6 7 8 9 10; do last=$(./in_stages); done
test "$last" = "$expected"

# On a real disk too, a refusal is reported and leaves the file as it was.
printf '\0' >> paused.bin
cp paused.bin damaged.bin
if ./in_stages 2> errors.txt; then
  echo "A damaged file wasn't refused" >&2
  exit 1
fi

grep -q "aren't a whole, undamaged save" errors.txt
cmp damaged.bin paused.bin
