# What the scripts here share. It has no #! line, so it isn't run as a test.

# Fails unless a line of the file $1 matches the pattern $2.
expect_line() {
  grep -qE -- "$2" "$1" || { echo "expected '$2' in $1, but got: $(cat "$1")"; exit 1; }
}
