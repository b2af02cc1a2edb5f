#!/bin/sh
# Builds the README's example of saving in a project of its own. Run again and again, it has to end
# with the tree that it makes in one go.
set -eu
package=$PWD
work=$(mktemp -d)
trap 'rm -rf "$work"' EXIT

stet new "$work/app" tool empty > /dev/null
cd "$work/app"
stet add "$package" you/spanning > /dev/null
sed -n '/^## Stopping in one run/,/^```$/p' "$package/README.md" | sed '1,/^```stet$/d; $d' > src/main.stet
stet needs --fix
stet build src/main.stet --dev -o in_stages
sed -i 's/sampler.run(20,/sampler.run(1000000,/' src/main.stet
stet build src/main.stet --dev -o whole

expected=$(./whole)
echo "$expected" | grep '^Finished with'
rm paused.bin
test "$(./in_stages)" = "Paused after 20 steps"
test "$(./in_stages)" = "Paused after 40 steps"
for _ in 1 2 3 4 5 6 7 8 9 10; do last=$(./in_stages); done
test "$last" = "$expected"
