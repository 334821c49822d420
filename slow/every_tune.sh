#!/bin/sh
# Sets every tune in the book, to show that the setter never runs out of drafts. It takes some
# minutes, so run it by hand, from the project's top, after changing the composer or the setter.
set -eu

# `stet eval` allows a call 15 seconds, so a level's 9,999 tunes go in 99 batches of 101.
for level in lesson hymn anthem; do
  for batch in $(seq 0 98); do
    id="TuneId { level: :$level, number: $batch * 101 + i + 1 }"
    answer=$(stet eval site/src/setter.stet "List.filled_by(101, i => set_leaf($id)).size" 2>&1)
    case $answer in
      *"=> 101"*) ;;
      *) echo "$answer" >&2; exit 1 ;;
    esac
  done
  echo "Every $level was set."
done
