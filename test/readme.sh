#!/bin/sh
# Runs each of README.md's whole programs, and compares what it prints with what README.md shows.
set -eu
folder=tmp/readme
rm -rf "$folder"
mkdir -p "$folder"

# A program is a block that begins with an import. Its output is the next indented line.
awk -v folder="$folder" '
  /^import local\/cassette/ { count += 1; program = folder "/example" count; sub("local/", "") }
  /^```$/ && program { shown = program; program = "" }
  program { print > (program ".stet") }
  /^    / && shown { print substr($0, 5) > (shown ".txt"); shown = "" }
' README.md

for number in 1 2; do
  stet run "$folder/example$number.stet" > "$folder/printed.txt"
  diff "$folder/example$number.txt" "$folder/printed.txt"
done
