#!/bin/sh
# Releases and runs a program that imports the package, as a user would. Its release mustn't have to
# prove the package's claims, which is slow, and may fail for a key type such as this tree.
set -eu

package=$PWD
work=$(mktemp -d)
trap 'rm -rf "$work"' EXIT
cd "$work"
stet new user tool empty
cd user
stet add "$package" local/keyspread

cat > src/main.stet <<'PROGRAM'
import local/keyspread { Field, Options }

data Point { x: Int, y: Int }
type Tree = leaf(Int) | node(List<Tree>)

fn hash_point(point: Point) -> u64 { u32.wrap(point.x ^ point.y) }

fn main() {
  report = keyspread.examine(
    [Field.signed("x", 32), Field.signed("y", 32)],
    values => Point { x: values[0], y: values[1] },
    hash_point,
    Options { hash_bits: 32, indexings: [:low_bits] },
  )

  Console.print(report.text())
  trees = keyspread.examine([Field.signed("x", 32)], values => Tree.leaf(values[0]), _ => 0)
  Console.print(trees.findings[0].explanation)
}
PROGRAM

stet release > "$work/release.txt" 2>&1 || { cat "$work/release.txt"; exit 1; }
if grep '^Proved' "$work/release.txt"; then
  echo "The user's release had to prove the package's claims."
  exit 1
fi

out/main > "$work/output.txt"
grep 'Grade: poor, with 21 findings' "$work/output.txt"
grep 'keys with x and y swapped had the same hash in 970 of 970' "$work/output.txt"
grep 'Ignored field: keys that differ only in x' "$work/output.txt"
