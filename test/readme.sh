#!/bin/sh
# Follows README.md's first steps in a new program, and runs each of its examples there. Each has to
# print the text that comes after it.
set -e
package=$PWD
work=$(mktemp -d)
trap 'rm -rf "$work"' EXIT
cd "$work"

awk '
  /^```stet/ { file = "example" ++count ".stet"; next }
  /^```text/ { file = "example" count ".txt"; next }
  /^```/     { file = ""; next }
  file       { print > file }
' "$package/README.md"

stet new locktest tool empty > /dev/null
cd locktest
stet add "$package" local/lockorder > /dev/null

# Takes an example's number, and the code that it should exit with.
check() {
  cp "../example$1.stet" src/main.stet
  code=0
  stet run > printed.txt || code=$?
  diff "../example$1.txt" printed.txt
  test "$code" = "$2"
}

check 1 0
check 2 1
test ! -e ../example3.stet
