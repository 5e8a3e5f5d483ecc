# What the scripts here share. Sourcing it moves to an empty folder, which is removed at the end.
golden=$(cd "$(dirname "$0")/../src/golden" && pwd)
folder=$(mktemp -d)
trap 'rm -r "$folder"' EXIT
cd "$folder"

# Prints the source of a loop that runs 29,999,986 instructions, just under the default limit.
longest_loop() { sed 's/set r9, 2000$/set r9, 1874999/' "$golden/gather.s"; }
