#!/bin/sh
# Checks that no command needs more memory than README.md allows. It takes minutes and 5 GB, so the
# gate leaves it out. It needs GNU time, and the built tool's whole path in $PROGRAM.
set -eu
folder=$(mktemp -d)
trap 'rm -r "$folder"' EXIT
cd "$folder"
exceeded=0

# Runs a command on program.bin, which prints in at most half of its $timed instructions or else in
# most of them, as $per_timed says. The first argument is the largest cache that it tries.
measure() {
  largest_cache=$1
  shift
  env time -f %M -o peak "$PROGRAM" "$@" program.bin --memory-words "$words" \
    --cache-lines "$lines" --first "$timed" > /dev/null
  peak=$(($(cat peak) * 1024))
  written=$(($(wc -c < program.bin) / 8))
  allowed=$((40000000 + per_timed * timed + 200 * written + 16 * words + 16 * largest_cache))
  echo "  $1: $((peak / 1000000)) MB of $((allowed / 1000000))"
  if [ "$peak" -gt "$allowed" ]; then
    echo "  THAT'S TOO MUCH"
    exceeded=$((exceeded + 1))
  fi
}

# Assembles program.s, and tries each command on it. Its first argument is for --first.
try_commands() {
  first=$1 words=$2 lines=$3
  "$PROGRAM" assemble program.s -o program.bin
  "$PROGRAM" run program.bin --memory-words "$words" --first "$first" > report
  timed=$(sed -n 's/ instructions* took .*//p' report | tr -d ,)
  prints=$(grep -c '^Printed' report || true)
  per_timed=$((2 * prints > timed ? 95 : 76))
  echo "$timed timed, $prints printed, $words words and $lines lines"

  doubled=$((2 * lines < 16777216 ? 2 * lines : 16777216))
  measure "$doubled" survey
  measure "$doubled" run --bigger cache-lines="$doubled" --bigger window=1024 --faster memory=1
  measure "$lines" trace --count 100000
  measure "$lines" chain --count 100000
  measure "$lines" run
}

everything=30000000

# With no loop, each instruction has its own row in the report. The allowance has to be close, too.
(yes 'add r1, r1, 1' | head -n 5000000; echo halt) > program.s
try_commands $everything 1048576 512
[ "$allowed" -le $((2 * peak)) ]

{
  echo 'set r9, 200'
  echo 'again:'
  yes 'add r1, r1, 1' | head -n 100000
  printf 'sub r9, r9, 1\nbne r9, r0, again\nhalt\n'
} > program.s
try_commands 100000 1048576 512

# This stores to every 512th word of the largest memory.
cat > program.s <<'END'
set r1, 268435456
again: sub r1, r1, 512
store r1, r1, 0
bne r1, r0, again
halt
END
try_commands $everything 268435456 16777216

# Just under half of these print, so they get no more than those that don't.
cat > program.s <<'END'
set r9, 5000000
again: print r9
sub r9, r9, 1
print r9
bne r9, r0, again
halt
END
try_commands $everything 0 1

[ "$exceeded" = 0 ]
