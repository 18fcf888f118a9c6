#!/bin/sh
# Runs the built demo's `tail` on a million lines.
set -eu

folder=$(mktemp -d)
trap 'rm -r "$folder"' EXIT
stet build demo/main.stet --dev -o "$folder/demo"
cd "$folder"

# `expect_tail COUNT FIRST` says that tail prints the numbers from FIRST on.
expect_tail() {
  ./demo tail numbers.sk "$1" > printed
  seq "$2" 1000000 | cmp - printed
}

expect_tails() {
  expect_tail 3 999998
  expect_tail 0 1000001
  expect_tail 9223372036854775807 1
}

seq 1000000 > numbers
./demo pack numbers numbers.sk
expect_tails

truncate -s -100 numbers.sk
cp numbers.sk without_index.sk
expect_tails
cmp numbers.sk without_index.sk
