#!/bin/sh
# Runs each example in README.md as a new user would, and checks that it prints the lines below it.
set -eu

package=$PWD
work=$(mktemp -d)
trap 'rm -rf "$work"' EXIT
cd "$work"

# This saves the programs as 1.stet, 2.stet and so on, and what they should print as 1.text, 2.text.
awk '
  /^```stet$/ { file = ++count ".stet"; next }
  /^```text$/ { file = count ".text"; next }
  /^```$/ { file = "" }
  file { print > file }
' "$package/README.md"

stet new user tool empty
cd user
stet add "$package" local/keyspread

for example in "$work"/*.stet; do
  cp "$example" src/main.stet
  stet run > "$work/output.txt"
  while IFS= read -r line; do
    grep -qxF -- "$line" "$work/output.txt" || { echo "An example didn't print: $line"; exit 1; }
  done < "${example%.stet}.text"
done
