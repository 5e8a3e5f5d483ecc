#!/bin/sh
# Runs the built program on the largest machine that the options allow. That takes about 2.5 GB.
set -eu
. "$(dirname "$0")/helpers.sh"

cat > far.s <<'END'
load r1, r0, 268435455   ; The last word of memory, at the last place in the cache.
add r2, r1, 3
store r2, r0, 268435455
load r3, r0, 268435455   ; This waits for the store.
load r4, r0, 134217727   ; This doesn't. It's one cache away, so it takes that place.
load r4, r0, 67108863    ; This is half a cache away, so it has a place of its own.
load r4, r0, 134217727
load r4, r0, 268435454
halt
END
"$PROGRAM" assemble far.s -o far.bin
"$PROGRAM" trace far.bin --memory-words 268435456 --cache-lines 16777216 --width 1024 > far.txt
expect_line far.txt '^3 .* 0 +110 +114 +0  stored value \(#2\) for 109$'
expect_line far.txt '^4 .* 0 +1 +105 +5  its own cache miss$'
expect_line far.txt '^5 .* 0 +1 +105 +9  its own cache miss$'
expect_line far.txt '^6 .* 0 +105 +109 +5  line being filled \(#4\) for 104$'
expect_line far.txt '^7 .* 0 +1 +105 +9  its own cache miss$'

# Fetches 1,024 jobs at once. All of them start if there are 1,024 units, but not with one fewer.
expect_units() {
  option=$1 cause=$2
  echo halt >> jobs.s
  "$PROGRAM" assemble jobs.s -o jobs.bin
  "$PROGRAM" trace jobs.bin --width 1024 --window 1024 --count 1024 "$option" 1024 > enough.txt
  "$PROGRAM" trace jobs.bin --width 1024 --window 1024 --count 1024 "$option" 1023 > fewer.txt
  if grep "$cause" enough.txt; then exit 1; fi
  grep "$cause" fewer.txt > waits.txt
  expect_line waits.txt "^1023 .*  $cause \(#0\) "
  [ "$(wc -l < waits.txt)" -eq 1 ]
}

seq 1024 | sed 's/.*/mul r1, r0, &/' > jobs.s
expect_units --multipliers 'busy multiplier'
seq 0 8 8184 | sed 's/.*/load r1, r0, &/' > jobs.s
expect_units --memory-slots 'busy memory'
