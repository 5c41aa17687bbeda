#!/bin/sh
# Each program in README.md has to print just what the comments beside its prints say.
set -eu
package=$PWD
folder=$(mktemp -d)
trap 'rm -rf "$folder"' EXIT

stet new "$folder/app" tool empty
cd "$folder/app"
stet add "$package" local/jagged
awk '
  /^```$/ { program = "" }
  program { print > program }
  /^```stet$/ { program = "../line_" NR ".stet" }
' "$package/README.md"

for program in ../line_*.stet; do
  echo "README.md, $(basename "$program" .stet)"
  cp "$program" src/main.stet
  stet run > ../printed
  sed -n 's|.*Console\.print.* // ||p' "$program" | diff - ../printed
done
