#!/bin/sh
# Builds the README's examples of requesting and saving in a project of their own.
set -eu
package=$PWD
work=$(mktemp -d)
trap 'rm -rf "$work"' EXIT

stet new "$work/app" tool empty > /dev/null
cd "$work/app"
stet add "$package" you/spanning > /dev/null

use_example() {
  sed -n "/^## $1/,/^\`\`\`\$/p" "$package/README.md" | sed '1,/^```stet$/d; $d' > src/main.stet
}

# This one has to print what its comment says.
use_example 'Choosing which node'
stet needs --fix
stet build src/main.stet --dev -o requesting
test "$(./requesting)" = "$(sed -n 's|.*Console.print.*// ||p' src/main.stet)"

# Run again and again, this one has to end with the tree that it makes in one go.
use_example 'Stopping in one run'
stet needs --fix
stet build src/main.stet --dev -o in_stages
sed -i 's/sampler.run(20,/sampler.run(1000000,/' src/main.stet
stet build src/main.stet --dev -o whole

expected=$(./whole)
echo "$expected" | grep '^Finished with'
rm paused.bin
test "$(./in_stages)" = "Paused after 20 steps"
test "$(./in_stages)" = "Paused after 40 steps"
for _ in 1 2 3 4 5 6 7 8 9 10; do last=$(./in_stages); done
test "$last" = "$expected"
