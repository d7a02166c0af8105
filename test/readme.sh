#!/bin/sh
# Runs each of README.md's examples, and compares what it prints with the output that's shown.
set -eu
command -v dpkg-deb > /dev/null || { echo "dpkg isn't installed" > "$SKIP_FILE"; exit 0; }

mkdir bin
ln -s "$PROGRAM" bin/leftovers
PATH=$PWD/bin:$PATH

# The first sh block goes to 1.sh, the text block after it to 1.text, and so on.
awk '
  /^```$/ { file = "" }
  file { print > file }
  /^```sh$/ { file = ++number ".sh" }
  /^```text$/ { file = number ".text" }
' "$(dirname "$0")/../README.md"

for example in *.sh; do
  number=${example%.sh}
  mkdir "$number"
  code=0
  (cd "$number" && sh -e "../$example") > out 2>&1 || code=$?
  diff "$number.text" out
  [ "$code" = 1 ]
done
