#!/bin/sh
# The README's examples have to build, and print just what their comments say.
. test/readme/project.sh

for heading in 'Sampling a tree' 'Running in every frame' 'Choosing which node'; do
  use_example "$heading"
  stet build src/main.stet --dev -o example
  ./example > printed.txt
  sed -n 's|.*Console.print.*// ||p' src/main.stet | diff - printed.txt
done
