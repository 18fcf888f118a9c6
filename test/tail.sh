#!/bin/sh
# Runs the built demo's `tail` on a million lines.
set -eu

folder=$(mktemp -d)
trap 'rm -r "$folder"' EXIT
stet build demo/main.stet --dev -o "$folder/demo"
cd "$folder"

# `expect_tail COUNT FIRST` says that tail prints the numbers from FIRST on.
expect_tail() {
  ./demo tail numbers.sk "$1" > printed
  seq "$2" 1000000 | cmp - printed
}

expect_tails() {
  expect_tail 3 999998
  expect_tail 0 1000001
  expect_tail 9223372036854775807 1
}

seq 1000000 > numbers
./demo pack numbers numbers.sk
expect_tails

truncate -s -100 numbers.sk
cp numbers.sk without_index.sk
expect_tails
cmp numbers.sk without_index.sk

# `expect_lost COUNT FIRST SAID` is the same without the numbers 208897 to 724992, which are lost.
expect_lost() {
  status=0
  ./demo tail numbers.sk "$1" > printed 2> said || status=$?
  { seq "$2" 208896; seq 724993 1000000; } | cmp - printed
  [ "$status" = 1 ]
  echo "$3" | cmp - said
}

expect_losses() {
  expect_lost 1000000 1 'lines 208896 to 724991 are lost'
  expect_lost 275010 724991 'lines 724990 to 724991 are lost'
}

./demo pack numbers numbers.sk
dd if=/dev/zero of=numbers.sk bs=1048576 seek=1 count=2 conv=notrunc 2> /dev/null
expect_losses
./demo repair numbers.sk
expect_losses

# While tail waits for its reader, an append replaces the index with a line of just the same size.
./demo pack numbers numbers.sk
size=$(wc -c < numbers.sk)
mkfifo output input
./demo tail numbers.sk 1000000 > output &
tailing=$!
exec 3< output
read -r first <&3

./demo append numbers.sk < input 3<&- &
appending=$!
exec 4> input
LC_ALL=C tr -dc 'A-Za-z0-9' < /dev/urandom 2> /dev/null | head -c 2017 > line
echo >> line
cat line >&4
until ./demo tail numbers.sk 1 | cmp -s - line; do kill -0 "$appending"; done
[ "$(wc -c < numbers.sk)" = "$size" ]

{ echo "$first"; cat <&3; } | cmp numbers -
wait "$tailing"
exec 4>&-
wait "$appending"
