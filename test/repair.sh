#!/bin/sh
# Races the built demo's `repair` against an `append`, with the system's real locks.
set -eu

folder=$(mktemp -d)
trap 'rm -r "$folder"' EXIT
stet build demo/main.stet --dev -o "$folder/demo"
cd "$folder"

seq 300000 > numbers
for _ in $(seq 20); do
  rm -f log.sk
  seq 300000 | ./demo append log.sk &
  appending=$!
  until [ -s log.sk ]; do kill -0 "$appending" || [ -s log.sk ]; done

  # It only succeeds if the append has already ended.
  ./demo repair log.sk 2> said || grep -q 'being written' said
  wait "$appending"
  ./demo tail log.sk 300000 > printed
  cmp numbers printed
done
