#!/bin/sh
# Gives the built program pipes, which a simulated machine doesn't have.
set -eu
mkfifo pipe

# The pipe holds these bytes, and never ends while this script has it open.
expect_refusal() {
  exec 3<> pipe
  printf "$2" >&3
  code=0
  timeout 30 "$PROGRAM" "$1" pipe > out 2> err || code=$?
  exec 3>&-
  [ "$code" = 1 ] || { echo "$1 on '$2': expected exit code 1, but got $code"; exit 1; }
  [ ! -s out ]
  echo "holdup: pipe: this isn't an assembled program, which would start with HELD" | cmp - err
}

for command in run survey trace chain; do
  for start in 'halt\n' '\0' 'Hi' 'HEL\0' 'HELP me\n'; do expect_refusal "$command" "$start"; done
done

# A real program still runs, however its bytes are split up on the way.
(yes 'add r1, r1, 1' | head -n 100000; echo halt) > long.s
"$PROGRAM" assemble long.s -o long.bin
"$PROGRAM" trace long.bin --from 99990 > expected
for split in 1 3 4 5; do
  { head -c $split long.bin; sleep 0.2; tail -c +$((split + 1)) long.bin; } > pipe &
  "$PROGRAM" trace pipe --from 99990 | cmp - expected
  wait
done

printf HELDabc > pipe &
if "$PROGRAM" run pipe 2> err; then exit 1; fi
echo 'holdup: pipe: the last instruction is cut short' | cmp - err
wait
