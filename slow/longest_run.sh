#!/bin/sh
# Checks the memory of a survey, and of run with all five sizes, on nearly 30 million instructions.
# It takes over a minute, so the gate leaves it out. It needs GNU time, and the built tool's whole
# path in $PROGRAM.
set -eu
. "$(dirname "$0")/helpers.sh"

peak_kilobytes() {
  env time -f %M -o peak "$PROGRAM" "$@" > out || exit 1
  grep -q '^29,999,986 instructions took' out || exit 1
  cat peak
}

longest_loop > long.s
"$PROGRAM" assemble long.s -o long.bin

plain=$(peak_kilobytes run long.bin)
survey=$(peak_kilobytes survey long.bin)
sizes=$(peak_kilobytes run long.bin --bigger width=1024 --bigger window=1024 \
  --bigger multipliers=1024 --bigger memory-slots=1024 --bigger cache-lines=16777216)

echo "plain run: $plain KB, survey: $survey KB, all five sizes: $sizes KB"
[ $((4 * survey)) -le $((5 * plain)) ]
[ $((4 * sizes)) -le $((5 * plain)) ]
