#!/bin/sh
# Checks that no command needs more memory than README.md allows. It takes minutes and 5 GB, so the
# gate leaves it out. It needs GNU time, and the built tool's whole path in $PROGRAM.
set -eu
. "$(dirname "$0")/helpers.sh"
exceeded=0

# Runs a command on program.bin, which prints in at most half of its $timed instructions or else in
# most of them, as $per_timed says. The first argument is the largest cache that it tries.
measure() {
  largest_cache=$1
  shift
  env time -f %M -o peak "$PROGRAM" "$@" program.bin --memory-words "$words" \
    --cache-lines "$lines" --first "$timed" > /dev/null
  peak=$(($(cat peak) * 1024))
  written=$(($(wc -c < program.bin) / 8))
  allowed=$((40000000 + per_timed * timed + 200 * written + 16 * words + 16 * largest_cache))
  echo "  $1: $((peak / 1000000)) MB of $((allowed / 1000000))"
  if [ "$peak" -gt "$allowed" ]; then
    echo "  THAT'S TOO MUCH"
    exceeded=$((exceeded + 1))
  fi
}

# Assembles program.s, and tries each command on it. Its first argument is for --first.
try_commands() {
  first=$1 words=$2 lines=$3
  "$PROGRAM" assemble program.s -o program.bin
  "$PROGRAM" run program.bin --memory-words "$words" --first "$first" > report
  timed=$(sed -n 's/ instructions* took .*//p' report | tr -d ,)
  prints=$(grep -c '^Printed' report || true)
  per_timed=$((2 * prints > timed ? 95 : 76))
  echo "$timed timed, $prints printed, $words words and $lines lines"

  doubled=$((2 * lines < 16777216 ? 2 * lines : 16777216))
  measure "$doubled" survey
  measure "$doubled" run --bigger cache-lines="$doubled" --bigger window=1024 --faster memory=1
  measure "$lines" trace --count 100000
  measure "$lines" chain --count 100000
  measure "$lines" run
}

everything=30000000

# With no loop, each instruction has its own row in the report. The allowance has to be close, too.
(yes 'add r1, r1, 1' | head -n 5000000; echo halt) > program.s
try_commands $everything 1048576 512
[ "$allowed" -le $((2 * peak)) ]

{
  echo 'set r9, 200'
  echo 'again:'
  yes 'add r1, r1, 1' | head -n 100000
  printf 'sub r9, r9, 1\nbne r9, r0, again\nhalt\n'
} > program.s
try_commands 100000 1048576 512

# This stores to every 512th word of the largest memory.
cat > program.s <<'END'
set r1, 268435456
again: sub r1, r1, 512
store r1, r1, 0
bne r1, r0, again
halt
END
try_commands $everything 268435456 16777216

# Just under half of these print, so they get no more than those that don't.
cat > program.s <<'END'
set r9, 5000000
again: print r9
sub r9, r9, 1
print r9
bne r9, r0, again
halt
END
try_commands $everything 0 1

# Draws a loop, and a machine for it. Each count is as likely to have few digits as many. The loop
# prints long numbers, may come after a sweep of memory, and may be followed by code that never runs.
draw() {
  awk -v seed="$1" -v everything=$everything '
    function between(low, high) { return int(low * (high / low) ^ rand()) }
    BEGIN {
      srand(seed)
      timed = between(100000, 8000000)
      body = rand() < 0.5 ? 100 : between(100, timed < 2000000 ? timed : 2000000)
      words = between(1024, 2 ^ 25)
      split("0 49 49 100", shares)
      prints = shares[1 + int(4 * rand())]

      print "set r1, 1\nshl r1, r1, 63"
      if (rand() < 0.5) {
        print "set r2, " words - 1 "\nsweep: store r1, r2, 0\nsub r2, r2, 512\nbge r2, r0, sweep"
      }

      print "set r9, " int(timed / body) "\nagain:"
      for (i = 0; i < body; i++) {
        if (i % 100 < prints) print "print r1"
        else if (i % 2) print "mul r12, r11, -2000000000"
        else print "load r11, r0, " int(words * rand())
      }

      print "sub r9, r9, 1\nbne r9, r0, again\nhalt"
      for (i = rand() < 0.25 ? between(1000, 3000000) : 0; i > 0; i--) print "halt"
      print rand() < 0.25 ? between(1, timed) : everything, words, between(1, 2 ^ 24) > "options"
    }' > program.s
}

for seed in $(seq 60); do
  draw "$seed"
  printf 'seed %s: ' "$seed"
  try_commands $(cat options)
done

[ "$exceeded" = 0 ]
