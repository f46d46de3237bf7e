#!/bin/sh
# Runs each program in README.md from a project that has added the package, and compares what it
# prints with the indented lines that follow it there.
set -eu

package=$PWD
project=$(mktemp -d)
trap 'rm -rf "$project"' EXIT
cd "$project"
cp "$package/package.stet" .
stet add "$package" local/retell

awk '
  /^```stet/ { count++; part = "program"; next }
  /^```/ { part = "output"; next }
  part == "program" { print > ("example" count ".stet"); next }
  part == "output" && /^    / { print substr($0, 5) > ("example" count ".txt"); next }
  /./ { part = "" }
' "$package/README.md"

for program in example*.stet; do
  stet run "$program" > printed.txt
  diff "${program%.stet}.txt" printed.txt
done
