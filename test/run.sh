#!/bin/sh
# Runs README.md's examples, and checks each exit code of the built program, $PROGRAM.
set -eu

project=$(cd "$(dirname "$0")/.." && pwd)
cp "$project/examples/rules.txt" "$project/examples/genesis.txt" .

# Runs the program, saves what it prints in the files out and err, and checks its exit code.
expect_exit() {
  expected_code=$1
  shift
  code=0
  "$PROGRAM" "$@" > out 2> err || code=$?
  if [ "$code" != "$expected_code" ]; then
    echo "$*: expected exit code $expected_code, but got $code: $(cat err)"
    exit 1
  fi
}

expect_text() {
  grep -qF -- "$2" "$1" || { echo "expected '$2' in $1, but got: $(cat "$1")"; exit 1; }
}

# The guide's letters are the text's letters, and README.md shows the guide as it's printed.
expect_exit 0 rules.txt genesis.txt
sed -n '/^ *[0-9]/s/.*| //p' out | sed 's/\[[0-9.]*\]//g' | tr -s ' ' '\n' | grep . > drafted
grep -v '^[#{]' genesis.txt | tr ' ' '\n' | diff - drafted
sed -n '/^Draft for review/,/^```/p' "$project/README.md" | sed '$d' | diff - out

# README.md shows its refusal as it's printed too.
(cat rules.txt; echo end-on-last-line) > ending.txt
expect_exit 1 ending.txt genesis.txt
grep '^scribe: no draft' "$project/README.md" | diff - err

sed 's/^gap פ line-end 30/gap פ line-end 130/; /^gap פ blank-lines/d' rules.txt > strict.txt
expect_exit 1 strict.txt genesis.txt
expect_text err "the gap {פ} after 'אחד' (word 52, on line 6 of the text) can't be met"
test ! -s out

expect_exit 2 rules.txt missing
expect_text err 'no such file or folder'

if [ -w /dev/full ]; then
  code=0
  "$PROGRAM" rules.txt genesis.txt > /dev/full 2> err || code=$?
  test "$code" = 3
fi

expect_exit 0 --help
expect_text out usage
