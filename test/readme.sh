#!/bin/sh
# Runs README.md's examples on the built program, $PROGRAM. Each `sh` block has to succeed, and to
# print the `text` block after it, if there is one.
set -eu

project=$(dirname "$0")/..
mkdir tmp
ln -s "$PROGRAM" tmp/main
ln -s "$project/examples" examples

awk '
  /^```sh$/   { file = sprintf("%02d.sh", ++count); next }
  /^```text$/ { file = sprintf("%02d.shown", count); next }
  /^```$/     { file = "" }
  file != "" && $0 != "stet build" { print > file }
' "$project/README.md"

for example in *.sh; do
  sh -e "$example" > printed
  shown=${example%.sh}.shown
  if [ -f "$shown" ]; then diff "$shown" printed; fi
done
