#!/bin/sh
# Tests that the examples in README.md print just what it shows. An example is a fenced block that
# begins with "$ " and a command, which may go on through a here-document that ends with END.
set -eu
. "$(dirname "$0")/helpers.sh"

mkdir tmp examples
ln -s "$PROGRAM" tmp/barcut
cp "$here"/../examples/*.txt examples

awk '
  /^```/ { file = ""; next }
  sub(/^\$ /, "") { file = "command." ++count; has_input = /<<END$/ }
  file { print > file }
  file && (!has_input || $0 == "END") { file = "shown." count }' "$here/../README.md"

for command in command.*; do
  sh "$command" > out
  diff "shown.${command#command.}" out
done
