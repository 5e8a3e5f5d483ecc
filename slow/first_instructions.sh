#!/bin/sh
# Checks that no command needs over 100 MB with --first 100000. That depends on the computer, so
# the gate leaves it out. It needs GNU time, and the built tool's whole path in $PROGRAM.
set -eu
. "$(dirname "$0")/helpers.sh"

best_parts='--faster memory=0 --faster multiply=0 --faster cache=0 --faster branch=0
  --bigger width=1024 --bigger window=1024 --bigger multipliers=1024 --bigger memory-slots=1024
  --bigger cache-lines=16777216'

expect_little_memory() {
  "$PROGRAM" assemble "$1.s" -o "$1.bin"
  for command in run "run $best_parts" survey 'trace --count 100000' 'chain --count 100000'; do
    env time -f %M -o peak "$PROGRAM" $command "$1.bin" --first 100000 > out
    [ "$(head -n 1 out)" = 'Cut off after 100,000 instructions.' ]
    echo "${command%% *} $1.bin: $(cat peak) KB"
    [ $(($(cat peak) * 1024)) -le 100000000 ]
  done
}

longest_loop > loop.s
expect_little_memory loop

# A loop that prints long numbers, and fills all of memory.
cat > fill.s <<'END'
set r1, 1048576
again: sub r1, r1, 1
shl r2, r1, 44
store r2, r1, 0
print r2
bne r1, r0, again
halt
END
expect_little_memory fill

# A million instructions and no loop, so that each one that's recorded has its own row in a report.
awk 'BEGIN {
  for (i = 0; i < 250000; i++) {
    word = i * 7919 % 1000000
    print "load r11, r0, " word "\nmul r12, r11, -2000000000\nstore r12, r0, " word "\nprint r12"
  }
  print "halt"
}' > straight.s
expect_little_memory straight
