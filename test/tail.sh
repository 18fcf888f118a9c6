#!/bin/sh
# Runs the built demo's `tail`, and once its `bytes`, on a million lines.
set -eu

folder=$(mktemp -d)
trap 'rm -r "$folder"' EXIT
stet build demo/main.stet --dev -o "$folder/demo"
cd "$folder"

# `expect_tail COUNT FIRST` says that tail prints the numbers from FIRST on.
expect_tail() {
  ./demo tail numbers.sk "$1" > printed
  seq "$2" 1000000 | cmp - printed
}

expect_tails() {
  expect_tail 3 999998
  expect_tail 0 1000001
  expect_tail 9223372036854775807 1
}

seq 1000000 > numbers
./demo pack numbers numbers.sk
expect_tails

truncate -s -100 numbers.sk
cp numbers.sk without_index.sk
expect_tails
cmp numbers.sk without_index.sk

# `expect_lost COUNT FIRST SAID` is the same without the numbers 208897 to 724992, which are lost.
expect_lost() {
  status=0
  ./demo tail numbers.sk "$1" > printed 2> said || status=$?
  { seq "$2" 208896; seq 724993 1000000; } | cmp - printed
  [ "$status" = 1 ]
  echo "$3" | cmp - said
}

expect_losses() {
  expect_lost 1000000 1 'lines 208896 to 724991 are lost'
  expect_lost 275010 724991 'lines 724990 to 724991 are lost'
}

./demo pack numbers numbers.sk
dd if=/dev/zero of=numbers.sk bs=1048576 seek=1 count=2 conv=notrunc 2> /dev/null
expect_losses

# Unlike tail, `bytes` stops at the first damaged block. A --dev build adds a trace to its message.
status=0
./demo bytes numbers.sk 0 6888896 > printed 2> said || status=$?
seq 208896 | cmp - printed
[ "$status" = 1 ]
[ "$(head -n 1 said)" = 'error: the block with bytes 1351167..1379839 is damaged' ]

./demo repair numbers.sk
expect_losses

# Leaves a tail of every line waiting for its reader, and then an append waiting for input on
# descriptor 4. An argument is the append's id.
start_tail_and_append() {
  ./demo tail numbers.sk 1000000 > output &
  tailing=$!
  exec 3< output
  read -r first <&3

  ./demo append numbers.sk "$@" < input 3<&- &
  appending=$!
  exec 4> input
}

# Reads the rest of that tail while the append still waits. Both have to succeed.
expect_whole_tail() {
  { echo "$first"; cat <&3; } | cmp numbers -
  wait "$tailing"
  exec 4>&-
  wait "$appending"
}

mkfifo output input

# The append replaces the index with a line of just the same size.
./demo pack numbers numbers.sk
size=$(wc -c < numbers.sk)
start_tail_and_append
LC_ALL=C tr -dc 'A-Za-z0-9' < /dev/urandom 2> /dev/null | head -c 2017 > line
echo >> line
cat line >&4
until ./demo tail numbers.sk 1 | cmp -s - line; do kill -0 "$appending"; done
[ "$(wc -c < numbers.sk)" = "$size" ]
expect_whole_tail

# The file has another stream too, so tail's rebuild has to name the one that it began with.
echo old | ./demo append old.sk 1
./demo append new.sk 2 < numbers
cat old.sk new.sk > numbers.sk
./demo repair numbers.sk 2
start_tail_and_append 2
echo new >&4
until tail -c 4 numbers.sk | grep -aqx new; do kill -0 "$appending"; done
expect_whole_tail
