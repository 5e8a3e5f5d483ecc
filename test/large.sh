#!/bin/sh
# Runs the examples, which have millions of events, through the built program.
set -eu
. "$(dirname "$0")/helpers.sh"
examples=$(dirname "$0")/../examples

# Prints the number of cycles that the emulator counted in a report.
cycles_in() { sed -n 's/.* took \([0-9,]*\) cycles.*/\1/p' "$1"; }

for name in together sieve; do
  "$PROGRAM" assemble "$examples/$name.s" -o "$name.bin"
  "$PROGRAM" run "$name.bin" > "$name.txt"
  expect_line "$name.txt" "^The critical chain has $(cycles_in "$name.txt") cycles"

  # The prediction is what the faster machine really takes.
  "$PROGRAM" run "$name.bin" --memory 50 --multiply 5 --faster branch=12 > faster.txt
  expect_line "$name.txt" "^  memory \+ multiply +$(cycles_in faster.txt) "

  # So is the prediction for a bigger machine, and for one that's faster too.
  "$PROGRAM" run "$name.bin" --bigger window=1024 --bigger cache-lines=16777216 --faster memory=50 \
    > better.txt
  "$PROGRAM" run "$name.bin" --window 1024 --cache-lines 16777216 > bigger.txt
  "$PROGRAM" run "$name.bin" --window 1024 --cache-lines 16777216 --memory 50 > both.txt
  expect_line better.txt "^  window \+ cache-lines +$(cycles_in bigger.txt) "
  expect_line better.txt "^  memory \+ window \+ cache-lines +$(cycles_in both.txt) "
done

expect_line sieve.txt '^Printed 78498$'
expect_line together.txt '^  memory \+ multiply +0 +2 +5,000,000  HELP ONLY TOGETHER$'

"$PROGRAM" survey together.bin > survey.txt
expect_line survey.txt '^  memory \+ multiply +0 +2 +5,000,000  HELP ONLY TOGETHER$'

# Both listings end with the print, in the run's last cycle.
"$PROGRAM" trace together.bin --from 2100000 > trace.txt
expect_line trace.txt '^2100002 +23  print r3 +[0-9]+ +10600002 +10600003 +0  '
"$PROGRAM" chain together.bin --from 2100000 > chain.txt
expect_line chain.txt '^2100002 +23  print r3 +1 +10600003  completion'

# The first 100,000 instructions take as long as a program that has no others but its halt.
awk 'BEGIN { for (i = 0; i < 100000; i++) print "mul r1, r1, 3"; print "halt" }' > short.s
{ grep -v halt short.s; cat "$examples/together.s"; } > long.s
"$PROGRAM" assemble short.s -o short.bin
"$PROGRAM" assemble long.s -o long.bin
"$PROGRAM" run short.bin > short.txt
"$PROGRAM" run long.bin --first 100000 > first.txt
expect_line first.txt '^Cut off after 100,000 instructions\.$'
expect_line first.txt "^100,000 instructions took $(cycles_in short.txt) cycles"

# A program that never halts is stopped at the default limit.
echo 'again: jump again' > endless.s
"$PROGRAM" assemble endless.s -o endless.bin
code=0
"$PROGRAM" run endless.bin > out 2> err || code=$?
[ "$code" = 1 ]
[ ! -s out ]
expect_line err "hadn't halted after 30,000,000 instructions"
